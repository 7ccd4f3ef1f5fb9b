# Notes

## Open questions about the spec
None.

## Rules that must always hold
1. Every live section has an approved counterpart in the other language, at every moment.
2. Every cross-reference leads to a live section or term, and to the same one in both editions.
3. Wording that's edited after approval stays unpublished until it's paired again.
4. A plain `publish` gives readers the newest approved pair that can go out, among those that aren't withdrawn or retired, and nothing is held back without cause. Its pages are the same as if `--only` had never been used, unless it's refused because a pair that only `--only` made live is lost, as any other can be.
5. Whenever a publish crashes, readers have all of the old editions or all of the new. The next run finishes or discards what was staged, and once a recovery has succeeded, nothing is left for another. A new edition holds its own files and no others, whatever was left in editions/staging, and whenever a crash comes.
6. No saved revision or approval is lost, even if editors work at once or the power fails, and an approval that was once accepted still reads, even if its text is garbled. After a crash, a `withdraw`, `retire` or `reinstate` has happened wholly or not at all, and one that reported success survives a power cut.
7. Each listed step can be done as it's written, and is only blamed for what can't go out without it.
8. Without `--accept-loss`, nothing is staged while a live pair's approval is lost. One that's withdrawn, or whose entry is retired, isn't lost. A publish that's refused, for this or any other reason, leaves readers with just what they had once recovery was done.
9. No edition is staged, or finished by recovery, with a withdrawn wording until it's approved again, or with a retired entry until it's reinstated. That holds even with `--accept-loss`, and whatever is restored or deleted in approvals/. Recovery never switches readers to an older edition either.
10. Without `--accept-knock-on`, withdrawing or retiring changes what would be published for no other entry.
11. `publish --only` changes no other entry's wording, apart from the title shown in links to the named one, and it adds or takes down no other entry.
12. A new revision never gets a number that its entry's live pair has in that language, so long as the live edition can be read.
13. `status` and `history` change nothing, never see a change half made, and keep no change waiting that started before them.

## Other rules that a user would notice

**Saving and approving**
- An id's name starts with a letter or a digit, and has at most 242 bytes, so that it fits in a file's name.
- Saving the same text as the latest revision adds no revision.
- A text with several faults is refused for the first of these: it isn't UTF-8, it has a NUL, it has a lone carriage return, it doesn't parse.
- A revision that's edited in place counts as unpaired, and approving it again records the file as it stands then. Deleting its file doesn't withdraw its approval.
- A pair that's already approved with garbled text isn't damaged, and is published as it stands. If it loses its approval, it can't be approved again.

**Withdrawing and retiring**
- A withdrawal covers even a wording that's restored later. Once its numbers are approved again, they no longer count as withdrawn, so the pair can be lost like any other.
- An entry counts as saved or approved if it has a revision's file or an approval, is live, or was ever withdrawn from or retired. So a live pair that has lost its approval can be withdrawn, and its entry retired. Until then, `history` leaves that pair out.
- Reinstating an entry that isn't retired succeeds, and changes nothing. A retired entry's pairs can still be withdrawn.

**Publishing**
- With nothing ready, a publish still makes an edition, whose two tables of contents say that nothing has been published.
- A term's page ends with the other language's term, and each language lists its terms in its own alphabetical order.
- A plain publish replaces a live edition whose files were changed, added to or removed, or whose folder is no longer a folder.
- `--only` tells which wording readers have from the live pages, since one pair of numbers can have several. If two approved wordings give the very same pages, the later one counts as live.
- `--only` never lets an older pair stand in. If the newest was withdrawn, it sends out the newest that remains, even if that's older than the live one.
- `--only` makes its repairs even if the entry's newest pair is live, and any edition that it makes drops stray files. It refuses if another entry has a page but isn't in contents.txt.
- `--only` says that an entry is already live even while other entries would stop a new edition, unless a record is damaged. It then repairs no table of contents.

**Recovery and taking turns**
- Recovery finishes an edition whose withdrawn wording was approved again, or whose retired entry was reinstated. While there's no link `live`, no edition counts as older than the live one.
- Once anything has been withdrawn or retired, recovery can't tell about an edition that can't be read, or whose contents.txt is missing or cut short. Nor can it about numbers that were ever withdrawn, unless the entry's pages are those of a wording in approvals/ that's approved again, and of no withdrawn one there.
- While an interrupted publish waits to be finished, `status` and `history` go by the edition that readers have. `recover` and `publish` check the one that they finish, so they may name other lost pairs.
- If editions/staging can't be removed, as when permission is denied, `recover` and `publish` exit with 1 and stage nothing. They still finish an edition that's waiting, and their message says so.
- Who started first is told by the system's clock, and a `save` starts once it has read its text. Changes that wait aren't served in order.

**The list**
- A revised entry counts whole, however little of it changed. Its words are those of its longest unpublished wording in either language, among its latest drafts and its newest pair. Equal totals are ranked by the number of entries, and then by id.
- An entry that either of two translations would let out is counted under neither. Nobody is asked to write an entry that only an older pair refers to, so that pair doesn't count as a way to go out.
- If an entry's two latest drafts refer to different entries, the list says how they differ, and asks for a revision and not an approval. It counts them as needing all that either one refers to.
- An entry that's asked to drop its references to retired entries is still taken to need the others. So is one whose draft is broken.
- Drafts that are numbered below the newest pair's aren't listed. A garbled draft is listed as broken, unless the newest pair has it, with the same number and text. So is a latest revision that's anything but a plain file, and the next save takes the following number.
- If the drafts can't be read, as when permission is denied, a publish still switches the editions and says so, and then exits with 1 in place of the list.

**Damaged and stray files**
- If a file in approvals/ is damaged, or a pair in it no longer matches its checksum, nothing is published, withdrawn or retired, every command on that entry is refused, and what's live stays. Each pair has its own checksum, so reordering whole pairs in a file isn't noticed.
- If removals.json is damaged, every command but `init` exits with 1, since even `save` needs the withdrawn numbers. `publish` and `recover` still discard an interrupted publish first.
- If the live edition's contents.txt is missing or isn't a plain file, or the edition's folder isn't a folder, nothing counts as lost, and `publish --only` refuses. A line that isn't a pair, spelled as `both` writes one, is passed over. If the file can't be read, as when permission is denied, `status` and `recover` exit with 1, and a publish needs `--accept-loss`.
- If `live` is anything but a link to an edition, it's left alone, and nothing is published or finished until it's moved away.
- Links inside a workspace aren't followed, and files in drafts/ or approvals/ whose names `both` wouldn't use are ignored. So is anything but a folder directly in drafts/, though it stops a save of the entry whose name it has.
