# Both Languages or Neither

`both` publishes guidance in English and French, on Linux. Editors save revisions in either language and approve pairs of them as equivalent. `both` assembles the newest pairs whose cross-references are ready into two static sites, switches both live by flipping one link, and lists the translations that hold up the most material.

Build it with `stet build`, and copy tmp/main to your PATH as `both`.

## Try it

```sh
both guide init
printf 'Fees\n\nThe fee is $5 for each [[term:dependant]].\n' | both guide save fees en -
printf 'Droits\n\nLes droits sont de 5 $ par [[term:dependant]].\n' | both guide save fees fr -
both guide approve fees --en 1 --fr 1
printf 'dependant\n\nA child under 19.\n' | both guide save term:dependant en -
both guide publish
```

The term has no French yet, so the section that uses it waits in both languages:

```text
Edition 1 is now live, with 0 sections and 0 terms in both languages.

Held back:
fees (en 1 = fr 1) waits for term:dependant

Translations holding up the most material:
words  entries  id              next step
   13        2  term:dependant  translate en 1 into French
```

```sh
printf 'personne à charge\n\nEnfant de moins de 19 ans.\n' | both guide save term:dependant fr -
both guide approve term:dependant --en 1 --fr 1
both guide publish
```

Now open guide/live/en/index.html or guide/live/fr/index.html. Point a web server at guide/live.

## Commands

| `both WORKSPACE …` | |
|-|-|
| `init` | Makes a workspace in a new or empty folder. |
| `save ID en\|fr FILE` | Saves the next revision, and prints its number. `-` is standard input. |
| `approve ID --en N --fr N` | Records two revisions as equivalent. They have to refer to the same sections and terms. |
| `publish` | Recovers from any crash, switches both editions live if they'd change, and lists what's waiting. |
| `recover` | Finishes or discards an interrupted publish, and lists what's waiting. |
| `status` | Says whether a publish is due, and lists what's waiting. It changes nothing. |

The exit code is 0 for success (even if something is held back), 1 for a refusal or a failure, and 2 for a malformed command line. Commands take turns, and each is safe to repeat after a crash.

In the list, `words` and `entries` count the unpublished sections and terms that can't go out without that step, directly or through other references, including the entry itself. They're the ones whose latest wording would still wait after every other step on the list.

## Writing

An entry is a section, such as `fees` or `2.1-late-fees`, or a defined term, such as `term:dependant`. Its id is the same in both languages, and is made of a-z, 0-9, `-` and `.`. Sections are listed in the order of their ids, with 2.9 before 2.10.

A revision is UTF-8 text. The first line is the section's title, or the term. A blank line ends a paragraph, and `- ` starts an item of a list. `[[fees]]` is a link that shows its target's title, and `[[term:dependant|personnes à charge]]` shows words of your own. Only these links count as references.

## On disk

```text
drafts/section-fees/en-1.txt   every revision, as a read-only file
approvals/section-fees.json    every approved pair, with its own copy of the wording
editions/2/                    en/, fr/, and contents.txt, which lists the pairs
live -> editions/2             the one link that's flipped
```

An edition is written to editions/staging, synced, and only then given its number. After a crash, one that got its number is finished, and any other is discarded. A program that reads many pages, as a mirror does, should follow `live` once. Old editions are kept for such readers, and you may delete them.

## What's proved, and what's tested

Proved, of the edition that's assembled from any set of approved pairs:
- Each entry in it is one of that entry's approved pairs, with both languages' wording just as it was approved.
- Both sides of a pair refer to the same entries, and all of those are in the edition. That covers every link that was parsed from the text.
- Each entry has its newest pair whose references are all in the edition, and no entry is left out if there's any way to publish it.

It's also proved that a publish doesn't give its staging a number, or flip the link to it, if one of its writes failed or before it has been synced.

Checked at run time: each stored approval's checksum, and that its two sides still parse and match.

Only tested: parsing the text, storing revisions and approvals, turning an edition into pages and links, the ranking of translations, and the flip and its recovery. Saving, approving and publishing are tested on a simulated disk, with kills, power cuts, disk failures and other commands at the same time. The built program is tested by killing it while a reader checks the live pages, and on 5,000 sections of 300 words, which it publishes in about a second.
