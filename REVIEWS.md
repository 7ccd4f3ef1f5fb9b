# Reviews

## 2027-01-09, after `publish --only` (a0f9764)

One small bug. I saw no lost data, no panic, and no edition whose two languages had different pairs.

### What I tried, on the built program
- 600 random runs of up to 70 steps (saves, edits in place, approvals, withdrawals, retirements and both kinds of publish), with the live pages compared to a model written from the rules. All agreed.
- 1,680 kills and failed system calls in a `publish --only`. Readers always had the old edition or the new, and the next run put it right. Twelve at once undid none of the others.
- Titles with every Unicode character or with markup, odd command lines, stray files and links, a workspace inside another or reached through a link, and `status` piped into `save`.
- 20,000 linked sections, a text of 11 MB, and an entry with 5,000 pairs. No command took over 5 s.
- Live files and records that were edited, cut short, deleted or restored, and the limits that README.md and NOTES.md name.

The cases below start from this workspace:

```sh
pair() {
  printf "$3" | both g save $1 en -
  printf "$4" | both g save $1 fr -
  both g approve $1 --en $2 --fr $2
}
both g init
pair fees 1 'Fees\n\n$5\n' 'Droits\n\n5 $\n'
pair apply 1 'Apply\n\nSee [[fees]].\n' 'Demande\n\nVoir [[fees]].\n'
pair hours 1 'Hours\n\n9\n' 'Heures\n\n9\n'
both g publish
```

### Bug: `--only` won't repair the named entry's page if its title was changed, and blames another entry
Someone patches the live fee page by hand, and then sends the approved change out properly:

```sh
sed -i 's/Fees/Fees for 2027/; s/\$5/$9/' g/live/en/section-fees.html
pair fees 2 'Fees for 2027\n\n$9\n' 'Droits pour 2027\n\n9 $\n'
both g publish --only fees
```

**Right answer:** `Published fees (en 2 = fr 2) in edition 2.` NOTES.md says that `--only` "repairs the named entry's pages", and none of the refusals that README.md lists applies. Only the page for fees was touched.

**What it did:** it exited with 1, saying "apply has live pages that match none of its approved pairs". That's untrue, as apply's pages are just as they were published. Reinstating apply and approving it again change nothing, and `publish --only apply` is refused because of fees. Of the message's advice, only a plain `publish` works, and that sends out all that was meant to wait.

Cutting the page short in the middle of its `<title>` does the same. If the page is emptied, or cut after the title, it's repaired.

### For the owner to decide
Each of these follows from a rule or a limit in README.md or NOTES.md. I saw each happen, and each could hurt. The worst come first.

1. **A refused publish can put withdrawn wording in front of readers who never had it.** Approve a wrong hours 2, kill `publish` just before it flips the link, and withdraw that pair. `status` says "Edition 1 is still current". Then `publish --only fees` finishes the interrupted edition, refuses because hours is withdrawn, and leaves the wrong hours live. A plain `publish` does the same if it's refused for a lost approval, though README.md says that it "goes straight on to replace it". Should recovery discard such an edition?
2. **Without a whole live/contents.txt, a lost approval isn't noticed.** Delete it and approvals/section-fees.json, and a plain `publish` takes down fees and apply, with exit code 0. Cutting it short has the same effect on the entries whose lines are gone. `--only` refuses a missing contents.txt, but advises that plain `publish`. Should this need `--accept-loss`?
3. **A restored backup can bring back an old fee.** Back up the approval of fees, change $5 to $9 in place, approve 1 = 1 again and publish. Restore the backup, and `publish` puts $5 back, with exit code 0. The only hint is a step in the list. `--only` can already tell such wordings apart. Should a plain `publish` do so too?
4. **Two live entries with withdrawn pairs block each other.** With corrections approved for both fees and hours, `--only` refuses each and says to publish the other first. So withdrawing two wrong fees leaves no way to correct just those. This bears on the first open question in NOTES.md.
5. **A lost approval hides a knock-on change.** Move apply's approval file away, and `retire fees` succeeds without `--accept-knock-on`. Restore the file, and `publish` takes apply down. Should retiring and withdrawing wait while an approval is lost?
6. **`--only` can act on another entry's waiting wording, if it looks like the live one.** Change apply's `[[fees]]` to `[[fees|Fees]]` in place, and approve 1 = 1 again. After `--only` retitles fees, the English link keeps the old title, while the French one follows. With the opposite edit, a live link loses its own words.

Deleting removals.json also put a withdrawn fee back without a word. The owner has already accepted that.
