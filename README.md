# Both Languages or Neither

`both` is a Linux command for editors who keep guidance in English and French, with either language sometimes ahead. It publishes each section in both languages or in neither, so readers never get wording that has no approved counterpart.

You save revisions in either language, and approve an English one and a French one as a *pair* when they say the same thing. `both` then makes an *edition* from the newest pairs. That's two static websites, which go live at the same moment. It holds back any section that refers to something that isn't ready, and tells you which translations hold up the most material.

Start with [the example](#try-it), and read the [limits](#limits) before you rely on it. [What's proved and what's tested](#whats-proved-and-whats-tested) comes last.

## Try it

From the top of this project, build the program, put it on your PATH, and move to an empty folder:

```sh
stet build
cp tmp/main tmp/both
export PATH="$PWD/tmp:$PATH"
cd "$(mktemp -d)"
```

Make a workspace named guide. Save a section in both languages and approve the pair, save the English of a term that the section uses, and publish:

```sh
both guide init
printf 'Fees\n\nThe fee is $5 for each [[term:dependant]].\n' | both guide save fees en -
printf 'Droits\n\nLes droits sont de 5 $ par [[term:dependant]].\n' | both guide save fees fr -
both guide approve fees --en 1 --fr 1
printf 'dependant\n\nA child under 19.\n' | both guide save term:dependant en -
both guide publish
```

The term has no French yet, so the section waits in both languages. The last command prints this:

```text
Edition 1 is now live, with 0 sections and 0 terms in both languages.

Held back:
fees (en 1 = fr 1) waits for term:dependant

Translations holding up the most material:
words  entries  id              next step
   13        2  term:dependant  translate en 1 into French
```

Translate the term, approve it, and publish again:

```sh
printf 'personne à charge\n\nEnfant de moins de 19 ans.\n' | both guide save term:dependant fr -
both guide approve term:dependant --en 1 --fr 1
both guide publish
```

```text
Edition 2 is now live, with 1 section and 1 term in both languages.

No translations are outstanding.
```

Now open guide/live/en/index.html or guide/live/fr/index.html. To serve the sites, point a web server at guide/live. The examples below go on from here.

## Commands

| `both WORKSPACE …` | What it does |
|-|-|
| `init` | Makes a workspace in a new or empty folder. |
| `save ID en\|fr FILE` | Saves the next revision, and prints its number. `-` is standard input. |
| `approve ID --en N --fr N` | Records two revisions as equivalent. They have to refer to the same sections and terms. |
| `withdraw ID --en N --fr N` | Takes back every approval with those numbers. |
| `retire ID` | Leaves an entry out of editions and the list. It can still be saved, but not approved. |
| `reinstate ID` | Undoes `retire`. Withdrawn pairs stay withdrawn. |
| `history ID` | Lists an entry's pairs as approved or withdrawn, and marks the live one. It changes nothing. |
| `publish` | Recovers from any crash, switches both editions live if they'd change, and lists what's waiting. It refuses while a live pair has lost its approval. |
| `publish --accept-loss` | Does the same, but goes by the approvals that are left. |
| `publish --only ID` | Recovers from any crash, and switches both editions live with that entry's newest pair, and every other entry as readers have it. |
| `recover` | Finishes or discards an interrupted publish, and lists what's waiting. |
| `status` | Says whether a publish is due, and lists what's waiting. It changes nothing. |

The exit code is 0 for success (even if something is held back), 1 for a refusal or a failure, and 2 for a malformed command line. Commands take turns, and each is safe to repeat after a crash. `status` and `history` can run side by side, but they wait for every change that started before them, so polling can't keep a change waiting.

## Writing

An entry is a section, such as `fees` or `2.1-late-fees`, or a defined term, such as `term:dependant`. Both kinds are saved, approved and held back in the same way. An entry's id is the same in both languages, and is made of a-z, 0-9, `-` and `.`. Sections are listed in the order of their ids, with 2.9 before 2.10.

A revision is UTF-8 text, with Unix or Windows line ends. Text with a NUL, or with a carriage return that no line feed follows, is garbled, and can't be saved or approved. The first line is the section's title, or the term. A blank line ends a paragraph, and `- ` starts an item of a list. `[[fees]]` is a link that shows its target's title, and `[[term:dependant|personnes à charge]]` shows words of your own. Only these links count as references.

## What gets published

Each entry gets its newest pair. That's the one whose two revision numbers add up to more, or on a tie the one that was approved later. If that pair refers to an entry that isn't ready, it's held back, and the newest older pair whose references are all ready stands in. An entry with no such pair is left out. Entries that refer to each other go live together.

If you edit a revision after it was approved, readers keep the approved wording until you approve the new one.

A publish ends with *the list* of steps that are left to do. Its columns `words` and `entries` count the unpublished sections and terms that can't go out without that step, directly or through other references, including the entry itself. They're the ones whose latest wording would still wait after every other step on the list.

## Publishing one entry ahead of the rest

Use `--only` to send out one change while others wait:

```sh
printf 'Fees\n\nThe fee is $9 for each [[term:dependant]].\n' | both guide save fees en -
printf 'Droits\n\nLes droits sont de 9 $ par [[term:dependant]].\n' | both guide save fees fr -
both guide approve fees --en 2 --fr 2
both guide publish --only fees
```

```text
Published fees (en 2 = fr 2) in edition 3.
```

The section or term gets its newest pair, and is added if it wasn't live. If readers have that pair already, the command says so. The tables of contents, and links that show the entry's title, follow its new wording. If its pages or the tables of contents were changed by hand or cut short, they're repaired.

Nothing else changes, and nothing is remembered. `status` still compares the live edition with what a plain `publish` would show, and the next plain `publish` sends out the rest. `--only` can't be given twice, or with `--accept-loss`.

In these cases `--only` makes no edition, says why and exits with 1:

| If | You can |
|-|-|
| The entry is retired, or has no approved pair. | Reinstate it, or approve one. |
| Its newest pair refers to an entry that isn't live. | Publish that one first. New entries that refer to each other need a plain `publish`. |
| Another live entry is retired, or its live pair is withdrawn. | Reinstate it, approve that pair again, publish that entry first, or use a plain `publish`. |
| A live pair has lost its approval, or a record is damaged. | See [Lost approvals](#lost-approvals). |
| Another entry's live pages match none of its approved pairs, or live/contents.txt is gone. | Restore what was changed, or use a plain `publish`. |

## Withdrawing and retiring

Withdraw a pair that was approved by mistake, and retire an entry that readers should no longer have. Neither command publishes, so run `publish` afterwards. Each says which entries that will change:

```sh
both guide withdraw fees --en 2 --fr 2
```

```text
Withdrew fees (en 2 = fr 2).
fees will go back to en 1 = fr 1.
```

It's a *knock-on change* if any other entry would be left out or go back to an older pair. The command then names each one, records nothing and exits with 1, unless you add `--accept-knock-on`. An entry that keeps its pair doesn't count as changed, though its links show the titles that their targets then have.

A withdrawal covers every wording that was approved under its two numbers. Withdrawn numbers are never given out again. Approving them again brings back only the wording that's approved then. The list asks for a revision in place of that approval, and asks whatever refers to a retired entry to drop the reference.

Restoring or deleting files in approvals/ undoes no withdrawal or retirement, and nothing is published or finished while removals.json is damaged.

## Lost approvals

The live pairs are those that live/contents.txt lists. One has lost its approval if its entry has no approved pair with those two numbers, as when a file in approvals/ was deleted or restored from an older backup. That holds even if the entry has a newer pair, but not if the pair is withdrawn or its entry is retired.

`publish` then recovers from any crash, but makes no edition, names those pairs and exits with 1. `status` and `recover` list them too, and `save` and `approve` work as usual. To go on, restore the file, approve the pair again, or use `publish --accept-loss`, which may put older wording back or take entries down. A damaged file in approvals/ stops that too.

A new revision is numbered above its entry's live pair, as well as its drafts, approvals and withdrawals. So after a restore, a correction gets new numbers, and approving it leaves the live pair lost until you restore it, withdraw it or accept the loss.

## On disk, and after a crash

```text
drafts/section-fees/en-1.txt   every revision, as a read-only file
approvals/section-fees.json    every approved pair, with its own copy of the wording
removals.json                  every withdrawal and retirement, once there is one
editions/2/                    en/, fr/, and contents.txt, which lists the pairs
live -> editions/2             the one link that's flipped
```

An edition is first *staged*, which means that it's written to editions/staging. It's only given its number once it's synced. After a crash, `recover` or the next `publish` discards an edition that didn't get its number, and finishes one that did.

A numbered edition is discarded too if it isn't numbered above the live one, as after a restore from a backup. So is one that has a withdrawn wording or a retired entry, or for which recovery can't tell. Its folder stays, and the next edition gets a higher number.

Every recovery also removes whatever is at editions/staging, such as a staging that came from a backup, and follows no link to do so. If it finishes an edition, it only reports that.

A program that reads many pages, as a mirror does, should follow `live` once. Old editions are kept for such readers, and you may delete them.

## Limits

**Serving the pages**
- The live pages get the umask of whoever publishes, so a web server under another account may be unable to read them. A publish that finds them current doesn't repair that, so change their permissions yourself.

**Backups and lost approvals**
- Deleting removals.json, or restoring an older copy of it, undoes what it recorded, and that isn't noticed. So back it up with the rest.
- The check for lost approvals tells pairs apart by their numbers alone. So an approval of other wording under the same numbers passes for the live one, though `publish --only` won't put it in another entry's place.
- The loss of a pair that isn't live goes unnoticed.
- If live/contents.txt is missing or cut short, a plain `publish` can take an entry down without noticing that its approval was lost.
- Moving `live` away turns off the check for lost approvals, even when a message has told you to move it.
- While an entry's approval is lost, `withdraw` and `retire` don't see a knock-on change to it.
- Revision numbers that are neither live nor recorded any more can be given out again, such as those of an older edition, or of one that waits to be finished. So can the live ones while live/contents.txt can't be read, since saving still works then.
- The checksums in approvals/ and removals.json catch accidents, and not forgery.

**Publishing one entry**
- Two live entries whose pairs are withdrawn block each other's `--only`. Its refusal lists remedies that don't all apply to each entry. A plain `publish` still works.
- If two wordings under the same numbers give the same pages, as `[[fees]]` and `[[fees|Fees]]` can, a link to the named entry may follow the wording that wasn't published.
- Editions don't record their titles, so `--only` works out which title the links to the named entry were published with, from the approvals, that entry's page and the table of contents. Damage and a lost approval can look just alike, which matters in two cases:
  - A link that was changed by hand passes, and is repaired, if it shows the same new title as the entry's page or the table of contents, and neither of those still has the approved one.
  - If the live wording's approval is gone, and neither the entry's page nor the table of contents still has its title, `--only` can refuse and name an entry that nobody touched. That happens if other wording is approved under the live numbers, or if those two pages agree on another title. A plain `publish` doesn't need the title.

**`history` and the list**
- `history` marks a pair as live by its numbers alone, even after a correction in place that isn't published yet. `status` does show that a publish is due.
- The list can ask for a withdrawn pair's draft to be translated.

## Finding your way in the code

| Where | What's there |
|-|-|
| src/main.stet | The start of the program, and the claims that hold for all of it. |
| src/command_line.stet, src/commands/ | The options, and what each command does. |
| src/edition.stet, src/one_entry.stet, src/holdups.stet | The choice of pairs for a plain `publish` and for `--only`, and the list. |
| src/layout.stet, src/pages.stet, src/manifest.stet | An edition's pages, and its contents.txt, which the code calls the manifest. |
| src/live.stet, src/clearance.stet | The switch to a new edition, and recovery. |
| src/edition_files.stet, src/site.stet, src/titles.stet | Reading an edition back, and telling which wording it has. |
| src/scenes/ | The tests of each command, on a simulated machine. A module's own tests are beside it. |
| test/ | Scripts that run the built program. |

Check a change with `stet prove --thorough`, and then `stet test --thorough --scripts`. NOTES.md has the rules that must always hold, and the finer ones that this page leaves out.

## What's proved and what's tested

A proof covers every input, while a test tries only some. These things are **proved**:
- Every entry in a new edition is a pair that was approved for it and isn't withdrawn or retired, and it gets a page in both languages.
- Every cross-reference in a new edition leads to an entry in that edition, and an entry's two pages link to the same entries.
- A plain `publish` takes each entry's newest pair that can go out, and leaves out no entry that could go out.
- A publish writes and syncs both languages before it switches them live, and it switches them in one step.
- No command replaces or removes a draft, and a new approval keeps the earlier ones.
- Unless you accept the loss, no edition is staged while a pair in live/contents.txt has lost its approval.

These are **checked on every call**: that `--only` keeps every other entry as readers have it, and that a withdrawal or a retirement makes no knock-on change unless you accept it.

The rest is **only tested**. That includes finding the links in your text, most of the HTML, reading the live pages back, the counts in the list and all messages. It's also only tested that the steps of a publish are enough to survive any crash, and that commands take turns.

The proofs follow a wording from `approve` to the files that are staged. They take for granted that the disk gives back what was saved, and that a rename or a sync does what it says. They say nothing of a command that panics or runs out of memory, except that it too keeps to the rules on what's written and in what order.

### In detail

An editor can stop here. Each statement below is proved, unless it says that it's tested or checked.

**Saving and approving**
- No command replaces or removes a draft. A save that succeeds has synced its text as a revision of the entry and the language that the command line named. Reading that text in, and printing the revision's number, are only tested.
- A new revision is numbered above every one in its language that has a recorded approval or withdrawal, even if their drafts are gone. It's also above the entry's pair in live/contents.txt, unless that can't be read.
- A pair is only recorded by `approve`, and holds the English and French revisions that the command line named, as they were read then.
- A new approval keeps all of the entry's earlier ones, in order, and adds nothing else. If the saved file is accepted, it reads back as the same numbers and text. That it's accepted is only tested.
- Garbled text is never saved or approved, and no other text is taken for garbled. That a garbled pair from an earlier version still reads, and how its drafts are listed, are only tested.

**Withdrawing and retiring**
- No edition is staged with an entry that removals.json has as retired, or a wording that it has as withdrawn, with or without `--accept-loss`.
- Once that file records anything, recovery only finishes an edition whose contents.txt lists every entry that has a page, and none that's retired. Where the listed numbers were ever withdrawn, the entry's two pages are those of a wording that isn't withdrawn now. Reading those pages is only tested, and so is finishing an edition that has nothing taken back.
- If removals.json can't be read or fails its check, it's never taken for an empty record.
- That file only changes as the command line asked. A withdrawal covers every wording with its numbers, and only an approval of that very wording lets one in again. An entry is retired until it's reinstated, and nothing is approved for it meanwhile.
- Without `--accept-knock-on`, nothing is withdrawn or retired unless every other entry would get the same pair as before. That's checked on every call, by assembling both editions.
- `withdraw`, `retire` and `reinstate` replace that one file at most once, and only succeed once it's synced. If the file is accepted, it reads back as what was saved.
- It's only tested that the file is accepted, that damage is noticed, and that a repeat changes nothing. So is which entries and pairs these commands accept or refuse, and all that they and `history` print.

**Choosing an edition**
- What a plain `publish` shows is assembled from the recorded approvals alone, less exactly those that are withdrawn or retired, after both records have been synced. Below, an entry's pairs are those that remain. No entry's file is skipped, and the wording is parsed from the approval's own copy.
- Each entry in the edition is one of that entry's approved pairs.
- Both sides of a pair refer to the same entries, and all of those are in the edition. An entry's references are exactly the links that were parsed from its text. The parsing is only tested.
- In a plain `publish`, each entry has its newest pair whose references are all in the edition, and no entry is left out if there's any way to publish it.

**Publishing one entry**
- The entry that `--only` names gets its newest remaining pair. It only counts as already live if, after recovery, the live edition has that pair's numbers and its two pages.
- No other entry is added or taken down. An entry counts as live if contents.txt lists it, or it has a page.
- Each of the others keeps a remaining pair that has its live numbers and gives its two live pages byte for byte, with the titles that its links are taken to show. That's checked on every call.
- Their pages are laid out as before, apart from the words of links to the named entry. Those words come from the pair that's kept. That pair may not be the one that was published, if both give the same pages (see [Limits](#limits)).
- `--only` writes nothing but an edition, and a plain `publish` doesn't choose its pages by what's live. So a later plain `publish` shows the same pages, unless it's refused because a pair that `--only` made live has lost its approval.
- The rules above rely on reading the live pages and working out their titles, which is only tested. So are the messages, the repair of the tables of contents when the entry is already live, and that `--only` is refused only in the cases that are listed for it.

**Pages**
- Every entry in the edition gets a page in both languages, and is listed in both tables of contents. No other entry gets one, and no two pages share a file.
- An entry's page is laid out from its own language's side of the pair: the title, and all of the text and links, in order. All that it has of the other side is a term's title.
- Every link in that layout leads to a page that's written, and the HTML for a link names that page's file. Links in the text stay in their language, and an entry's two pages link to the same entries.
- The rest of the step from a layout to HTML is only tested.

**Publishing and recovering**
- Without `--accept-loss`, nothing is staged unless each pair that the live contents.txt lists, after recovery, is still approved, or is withdrawn or retired. That only protects the pairs that it lists.
- A publish that's refused for a loss changes nothing after its recovery. A plain one never counts a pair as lost if it's still approved, or is withdrawn or retired.
- That contents.txt is written with the edition's pairs, and how a loss is reported, are only tested.
- A publish stages all of the edition's files and no others, and only once the old staging has been durably removed. It goes no further if a write failed.
- It then syncs them, makes the link `next`, renames the staging to an unused number, and renames `next` over `live`. Each step is durable before the following one.
- No command removes `live` or moves it away. It's only ever replaced, by that one rename. Nothing is removed but `next` and the staging.
- Only `publish` stages an edition, only it and `recover` flip the link, and `status` and `history` change nothing. Opening the workspace to change it takes its lock exclusively. That the lock is held to the end is only tested.
- Every publish recovers first. Recovery either flips the link to an edition that exists, or removes `next`. Either way, it only succeeds once it has then removed the staging, and all of that is durable. It only discards an edition that got its number if that isn't above the live one's, or the check for withdrawals and retirements didn't pass.
- The link is only ever flipped to an edition that's numbered above the live one.
- A plain `publish` only calls the live edition current if it has every file that would be staged, byte for byte. That it notices an extra file is only tested.
- That these steps are enough, whenever a crash comes, is only tested. So is that removing the staging clears whatever was left there, and follows no link.

**The list**
- The step chosen for an entry is only "approve" if its two latest drafts refer to the same entries, its newest pair wouldn't outrank them, and their numbers aren't withdrawn. An entry is only asked to drop a reference if its target is retired. Otherwise, a step is chosen exactly if one of those drafts is neither in that pair nor older than it.
- Finding those drafts, that pair and the references to retired entries, leaving retired entries out, and listing the steps with their counts, are only tested. One test does each step just as it's listed. Others check a step's counts by doing all the other steps, and seeing what still isn't published.

**Checks at run time**
- Whenever they're read, removals.json and each stored approval are checked against their checksums, and an approval's two sides are checked to still parse and match.

**The rest of the tests**
- The names and numbers of draft files and the order of the tables of contents are only tested. So is that commands take turns, and that `status` and `history` wait for earlier changes.
- Saving, approving, withdrawing, retiring, reinstating and publishing are tested on a simulated disk, with kills, power cuts, disk failures and other commands at the same time, and generated runs of commands are compared with a plain model.
- The built program is killed while a reader checks the live pages.
- It's also run on 5,000 sections of 300 words, which it publishes in about a second. The tests take them all down by retiring one term, revise them all and publish just one, clear them out of a restored staging, and publish them while four scripts poll `status`. They also time the list when that many wait for translations, with several patterns of references.
