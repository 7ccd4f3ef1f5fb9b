# Reviews

## 2027-01-09, after `publish --only` (a0f9764)

One small bug. I saw no lost data, no panic, and no edition whose two languages had different pairs.

### What I tried, on the built program
- 600 random runs of up to 70 steps (saves, edits in place, approvals, withdrawals, retirements and both kinds of publish), with the live pages compared to a model written from the rules. All agreed.
- 1,680 kills and failed system calls in a `publish --only`. Readers always had the old edition or the new, and the next run put it right. Twelve at once undid none of the others.
- Titles with every Unicode character or with markup, odd command lines, stray files and links, a workspace inside another or reached through a link, and `status` piped into `save`.
- 20,000 linked sections, a text of 11 MB, and an entry with 5,000 pairs. No command took over 5 s.
- Live files and records that were edited, cut short, deleted or restored, and the limits that README.md and NOTES.md name.

The cases below start from this workspace:

```sh
pair() {
  printf "$3" | both g save $1 en -
  printf "$4" | both g save $1 fr -
  both g approve $1 --en $2 --fr $2
}
both g init
pair fees 1 'Fees\n\n$5\n' 'Droits\n\n5 $\n'
pair apply 1 'Apply\n\nSee [[fees]].\n' 'Demande\n\nVoir [[fees]].\n'
pair hours 1 'Hours\n\n9\n' 'Heures\n\n9\n'
both g publish
```

### Bug: `--only` won't repair the named entry's page if its title was changed, and blames another entry
Someone patches the live fee page by hand, and then sends the approved change out properly:

```sh
sed -i 's/Fees/Fees for 2027/; s/\$5/$9/' g/live/en/section-fees.html
pair fees 2 'Fees for 2027\n\n$9\n' 'Droits pour 2027\n\n9 $\n'
both g publish --only fees
```

**Right answer:** `Published fees (en 2 = fr 2) in edition 2.` NOTES.md says that `--only` "repairs the named entry's pages", and none of the refusals that README.md lists applies. Only the page for fees was touched.

**What it did:** it exited with 1, saying "apply has live pages that match none of its approved pairs". That's untrue, as apply's pages are just as they were published. Reinstating apply and approving it again change nothing, and `publish --only apply` is refused because of fees. Of the message's advice, only a plain `publish` works, and that sends out all that was meant to wait.

Cutting the page short in the middle of its `<title>` does the same. If the page is emptied, or cut after the title, it's repaired.

### For the owner to decide
Each of these follows from a rule or a limit in README.md or NOTES.md. I saw each happen, and each could hurt. The worst come first.

1. **A refused publish can put withdrawn wording in front of readers who never had it.** Approve a wrong hours 2, kill `publish` just before it flips the link, and withdraw that pair. `status` says "Edition 1 is still current". Then `publish --only fees` finishes the interrupted edition, refuses because hours is withdrawn, and leaves the wrong hours live. A plain `publish` does the same if it's refused for a lost approval, though README.md says that it "goes straight on to replace it". Should recovery discard such an edition?
2. **Without a whole live/contents.txt, a lost approval isn't noticed.** Delete it and approvals/section-fees.json, and a plain `publish` takes down fees and apply, with exit code 0. Cutting it short has the same effect on the entries whose lines are gone. `--only` refuses a missing contents.txt, but advises that plain `publish`. Should this need `--accept-loss`?
3. **A restored backup can bring back an old fee.** Back up the approval of fees, change $5 to $9 in place, approve 1 = 1 again and publish. Restore the backup, and `publish` puts $5 back, with exit code 0. The only hint is a step in the list. `--only` can already tell such wordings apart. Should a plain `publish` do so too?
4. **Two live entries with withdrawn pairs block each other.** With corrections approved for both fees and hours, `--only` refuses each and says to publish the other first. So withdrawing two wrong fees leaves no way to correct just those. This bears on the first open question in NOTES.md.
5. **A lost approval hides a knock-on change.** Move apply's approval file away, and `retire fees` succeeds without `--accept-knock-on`. Restore the file, and `publish` takes apply down. Should retiring and withdrawing wait while an approval is lost?
6. **`--only` can act on another entry's waiting wording, if it looks like the live one.** Change apply's `[[fees]]` to `[[fees|Fees]]` in place, and approve 1 = 1 again. After `--only` retitles fees, the English link keeps the old title, while the French one follows. With the opposite edit, a live link loses its own words.

Deleting removals.json also put a withdrawn fee back without a word. The owner has already accepted that.

## 2027-01-09, a second look, at everything but `--only` (c5d85fb)

Two small bugs. I saw no panic, and no edition whose two languages had different pairs. The code hasn't changed, so the bug and the gaps above still stand.

### What I tried, on the built program
- 3,051 kills and failed system calls in `init`, `save`, `approve`, `withdraw`, `retire`, `reinstate`, `recover`, `status`, `history` and a plain `publish`. None left a change half made or claimed a false success, and repeating the command always put it right.
- 3,000 random workspaces, with drafts that were edited in place, broken and deleted. What `withdraw` and `retire` said always matched the next publish. Doing the listed steps always emptied the list and published the latest drafts.
- Odd text, ids, numbers and workspace paths, input from pipes, closed or full output, and the order of the contents. Also 60 editors at once, and six `init`s at once.
- 5,000 sections with ten pairs each, and an index with 101 pairs that links to up to 5,000 sections. Run alone, no command took over 5 s.
- Whole folders restored from a backup, and a workspace that was copied without its links.

I didn't try power cuts, or editors with separate Linux accounts. The cases below start from the first review's workspace.

### Bug 1: after a restore, `save` gives out the live pair's numbers again, for other text
A wrong fee goes live, the drafts and approvals are restored from an earlier backup, and an editor types in the right fee:

```sh
cp -a g backup
pair fees 2 'Fees\n\n$90\n' 'Droits\n\n90 $\n'
both g publish
rm -rf g/drafts g/approvals; cp -a backup/drafts backup/approvals g/
both g publish    # refused, as fees (en 2 = fr 2) has lost its approval
pair fees 2 'Fees\n\n$9\n' 'Droits\n\n9 $\n'
```

**Right answer:** the two saves are en 3 and fr 3. NOTES.md says that "an approved number is never given out again", and the program has just named en 2 = fr 2 as the live pair. README.md only proves that for numbers whose approval or withdrawal is still recorded.

**What it did:** it printed `Saved fees as en 2.` and `Saved fees as fr 2.` Once they were approved, the loss was no longer reported, and `history fees` said `en 2 = fr 2: approved, live` while readers had $90. Withdrawing the wrong fee by its numbers, 2 and 2, then withdrew the correction too, and the next `publish` showed the old $5.

### Bug 2: overlapping runs of `status` can keep every change waiting for minutes
Take a workspace of 5,000 sections of 300 words, with ten links each, where `status` takes 0.6 s. Two scripts poll it with no pause:

```sh
for i in 1 2; do
  sleep 0.2; timeout 180 sh -c 'while :; do both g status >/dev/null; done' &
done
sleep 2; time both g publish
```

**Right answer:** `publish` waits for the runs that are under way, and is done in a few seconds. README.md says that "commands take turns".

**What it did:** it waited for 178 s, until the polling stopped, while runs of `status` that began later went ahead of it. All four tries of `publish`, with two to four scripts, waited for as long as the polling lasted, and so did a `withdraw`. A `save` got through in 3 s. One script alone, or four that pause for a second, held nothing up, and nor did four on a workspace of three sections.

### For the owner to decide
Each of these follows from a rule or a limit in README.md or NOTES.md, or from how Linux works. I saw each happen. The worst come first.

1. **A restored `next` link takes readers back to an old edition.** Kill the publish of edition 2 just before it flips the link, and take a backup. Publish, and then publish a new fee as edition 3. Restore any missing files with `cp -an backup/. g/`. `status` says that edition 3 is still current, but `recover` "finishes" edition 2 and puts the old fee back. So does `publish --only hours`, with exit code 0. Should recovery ever flip to a lower number?
2. **The advice to move `live` away turns off the check for lost approvals.** A copy made with `cp -rL` has a folder for `live`, so `publish` says "move it away". Do that while fees' approval is missing, and `publish` leaves out fees and apply, with exit code 0. A link made by hand to `editions/1/`, with the final slash, gets the same advice, and following it takes the site down until the next publish. Should the message say how to put the link back?
3. **`history` can call a correction live while readers have the withdrawn wording.** Withdraw hours 1 = 1, correct both drafts in place, and approve 1 = 1 again. Before any publish, `history hours` says `en 1 = fr 1: approved, live`. Only `status` shows that a publish is due.
4. **The list can ask for a withdrawn wording to be translated.** Approve a wrong fee as 2 = 2 and withdraw it. The list says "revise en 2 or fr 2", so save the old English again. It now says "translate fr 2 into English", which is the wrong fee, with no word of the withdrawal. It does likewise for en 2 after en 2 = fr 1 is withdrawn.
5. **The live pages get the umask of whoever publishes.** With `umask 077`, the new edition's folder and pages are private, so a web server under another account couldn't read either language. `publish` reports success, and a later one with the usual umask says "still current" and repairs nothing.
