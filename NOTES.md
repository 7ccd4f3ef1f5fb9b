# Notes

## Open questions about the spec
- **What do readers see while a section's newest pair is held back?** Its newest older pair whose references are all ready. A section with no such pair is left out. The other reading is to drop the section, but then one approval could take down guidance that's live, and all that refers to it.
- **Where is a term defined?** In an entry of its own, which is saved, approved and held back just as a section is. So a term can't be defined twice, or vanish when some section is revised.
- **Which pair is newest when two cross,** as English 3 with French 2 and English 2 with French 3 do? The one whose revision numbers add up to more, and on a tie the one approved later. Neither language outranks the other.
- **How is "the most material" measured?** In words of unpublished wording. A revised entry counts whole, however little of it changed.
- **Can an approval be withdrawn, or a section retired?** The spec doesn't ask for either, so no command does it. A wrong pair is superseded by approving a newer one.

## Rules that must always hold
1. Every live section has an approved counterpart in the other language, at every moment.
2. Every cross-reference leads to a live section or term, and to the same one in both editions.
3. Wording that's edited after approval stays unpublished until it's paired again.
4. Readers get the newest approved pair that can go out, and nothing is held back without cause.
5. Whenever a publish crashes, readers have all of the old editions or all of the new, and the next run finishes or discards what was staged.
6. No saved revision or approval is lost, even if editors work at once or the power fails.
