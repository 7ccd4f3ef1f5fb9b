# Both Languages or Neither

`both` publishes guidance in English and French, on Linux. Editors save revisions in either language and approve pairs of them as equivalent. `both` assembles the newest pairs whose cross-references are ready into two static sites, switches both live by flipping one link, and lists the translations that hold up the most material.

Build it with `stet build`, and copy tmp/main to your PATH as `both`.

## Try it

```sh
both guide init
printf 'Fees\n\nThe fee is $5 for each [[term:dependant]].\n' | both guide save fees en -
printf 'Droits\n\nLes droits sont de 5 $ par [[term:dependant]].\n' | both guide save fees fr -
both guide approve fees --en 1 --fr 1
printf 'dependant\n\nA child under 19.\n' | both guide save term:dependant en -
both guide publish
```

The term has no French yet, so the section that uses it waits in both languages:

```text
Edition 1 is now live, with 0 sections and 0 terms in both languages.

Held back:
fees (en 1 = fr 1) waits for term:dependant

Translations holding up the most material:
words  entries  id              next step
   13        2  term:dependant  translate en 1 into French
```

```sh
printf 'personne à charge\n\nEnfant de moins de 19 ans.\n' | both guide save term:dependant fr -
both guide approve term:dependant --en 1 --fr 1
both guide publish
```

Now open guide/live/en/index.html or guide/live/fr/index.html. Point a web server at guide/live.

## Commands

| `both WORKSPACE …` | |
|-|-|
| `init` | Makes a workspace in a new or empty folder. |
| `save ID en\|fr FILE` | Saves the next revision, and prints its number. `-` is standard input. |
| `approve ID --en N --fr N` | Records two revisions as equivalent. They have to refer to the same sections and terms. |
| `publish` | Recovers from any crash, switches both editions live if they'd change, and lists what's waiting. It refuses while a live pair has lost its approval. |
| `publish --accept-loss` | Does the same, but goes by the approvals that are left. |
| `recover` | Finishes or discards an interrupted publish, and lists what's waiting. |
| `status` | Says whether a publish is due, and lists what's waiting. It changes nothing. |

The exit code is 0 for success (even if something is held back), 1 for a refusal or a failure, and 2 for a malformed command line. Commands take turns, and each is safe to repeat after a crash.

In the list, `words` and `entries` count the unpublished sections and terms that can't go out without that step, directly or through other references, including the entry itself. They're the ones whose latest wording would still wait after every other step on the list.

## Writing

An entry is a section, such as `fees` or `2.1-late-fees`, or a defined term, such as `term:dependant`. Its id is the same in both languages, and is made of a-z, 0-9, `-` and `.`. Sections are listed in the order of their ids, with 2.9 before 2.10.

A revision is UTF-8 text, with Unix or Windows line ends. Text with a NUL, or with a carriage return that no line feed follows, is garbled, and can't be saved or approved. The first line is the section's title, or the term. A blank line ends a paragraph, and `- ` starts an item of a list. `[[fees]]` is a link that shows its target's title, and `[[term:dependant|personnes à charge]]` shows words of your own. Only these links count as references.

## On disk

```text
drafts/section-fees/en-1.txt   every revision, as a read-only file
approvals/section-fees.json    every approved pair, with its own copy of the wording
editions/2/                    en/, fr/, and contents.txt, which lists the pairs
live -> editions/2             the one link that's flipped
```

An edition is written to editions/staging, synced, and only then given its number. After a crash, one that got its number is finished, and any other is discarded. A program that reads many pages, as a mirror does, should follow `live` once. Old editions are kept for such readers, and you may delete them.

## Lost approvals

The live pairs are those that live/contents.txt lists. One has lost its approval if its entry has no approved pair with those two numbers, as when a file in approvals/ was deleted or restored from an older backup. That holds even if the entry has a newer pair. `publish` then recovers from any crash, but stages nothing, names those pairs and exits with 1. `status` and `recover` list them too, and `save` and `approve` work as usual. To go on, restore the file, approve the pair again, or use `publish --accept-loss`, which may put older wording back or take entries down. A damaged file in approvals/ stops that too.

The check has two limits. Pairs are told apart by their numbers alone, so an approval of other wording under the same numbers passes for the live one. And the loss of a pair that isn't live goes unnoticed.

## What's proved, and what's tested

The proofs follow a wording from `approve` to the files that are staged. They take for granted that the disk gives back what was saved, and that a rename or a sync does what it says. They say nothing of a command that panics or runs out of memory, except that it too keeps to the rules on what's written and in what order.

**Saving and approving**
- No command replaces or removes a draft. A save that succeeds has synced that very text, under the number that it returns, for the entry and the language that the command line named.
- A new revision is numbered above every approved one in its language, even if their files are gone.
- A pair is only recorded by `approve`, and holds the English and French revisions that the command line named, as they were read then.
- A new approval keeps all of the entry's earlier ones, in order, and adds nothing else. If the saved file is accepted, it reads back as the same numbers and text. That it's accepted is only tested.
- Garbled text is never saved or approved, and no other text is taken for garbled. That a garbled pair from an earlier version still reads, and how its drafts are listed, are only tested.

**Choosing an edition**
- What's published is assembled from the recorded approvals alone, after they've been synced. No entry's file is skipped, and the wording is parsed from the approval's own copy.
- Each entry in the edition is one of that entry's approved pairs.
- Both sides of a pair refer to the same entries, and all of those are in the edition. An entry's references are exactly the links that were parsed from its text. The parsing is only tested.
- Each entry has its newest pair whose references are all in the edition, and no entry is left out if there's any way to publish it.

**Pages**
- Every entry in the edition gets a page in both languages, and is listed in both tables of contents. No other entry gets one, and no two pages share a file.
- An entry's page is laid out from its own language's side of the pair: the title, and all of the text and links, in order. All that it has of the other side is a term's title.
- Every link in that layout leads to a page that's written, and the HTML for a link names that page's file. Links in the text stay in their language, and an entry's two pages link to the same entries.
- The rest of the step from a layout to HTML is only tested.

**Publishing and recovering**
- Without `--accept-loss`, nothing is staged unless each pair in the live contents.txt, as it's read after recovery, is among its entry's approvals. No line that spells a pair is missed. A publish that's refused for a loss changes nothing after its recovery, and none is refused for a pair that's still approved.
- That contents.txt is written with the edition's pairs, and how a loss is reported, are only tested.
- A publish stages all of the edition's files and no others. It goes no further if a write failed.
- It then syncs them, makes the link `next`, renames the staging to an unused number, and renames `next` over `live`. Each step is durable before the following one.
- No command removes `live` or moves it away. It's only ever replaced, by that one rename. Nothing is removed but `next` and the staging.
- Only `publish` stages an edition, only it and `recover` flip the link, and `status` changes nothing. Opening the workspace to change it takes its lock exclusively. That the lock is held to the end is only tested.
- Every publish recovers first. Recovery flips the link if `next` leads to an edition that exists, and otherwise removes `next` and then the staging. It never discards a staging that got its number.
- A publish only finds the live edition current if it has read each of those files there, byte for byte. That it notices an extra file is only tested.
- That these steps are enough, whenever a crash comes, is only tested.

**The list**
- The step chosen for an entry is only "approve" if its two latest drafts refer to the same entries, and its newest pair wouldn't outrank them. A step is chosen exactly if one of those drafts is neither in that pair nor older than it.
- Finding those drafts and that pair, and listing the steps with their counts, are only tested. One test does each step just as it's listed. Others check a step's counts by doing all the other steps, and seeing what still isn't published.

**Checked at run time:** each stored approval's checksum, and that its two sides still parse and match. That catches accidents, and not forgery.

**Also only tested:** the names and numbers of draft files, the order of the contents, and that commands take turns. Saving, approving and publishing are tested on a simulated disk, with kills, power cuts, disk failures and other commands at the same time, and generated runs of commands are compared with a plain model. The built program is tested by killing it while a reader checks the live pages, and on 5,000 sections of 300 words, which it publishes in about a second. It's also timed on listing as many that all wait for translations, with several patterns of references.
