# Notes

## Open questions
SPEC.md is a short brief. These are the decisions that its owner is most likely to want a say in.

- **Is a modification that an aircraft's record doesn't list "not installed", or "unknown"?** It's
  taken as not installed. So a record that is out of date shows the passages for before the
  modification.
- **What should an excerpt show if the manual was revised after the search?** It's refused as
  `superseded`, and the mechanic searches again. Showing the old text would be smoother, but it
  could be an instruction that has just been withdrawn.
- **Who may do what?** The brief names no users. Anyone who can connect may search, and changing an
  aircraft or a manual takes an editor's token.

## Rules that must always hold
1. I'm never shown a passage that doesn't apply to the aircraft that I named, in a search or in an
   excerpt.
2. My search finds every passage that applies to my aircraft and matches what I asked for.
3. My search sees one complete revision of each manual, and never a mix of two or a part of one.
4. If indexing is canceled or refused, the old revision is still there, whole.
5. A highlight covers exactly the characters that matched.
6. My searches are answered while a revision is being indexed.
7. A revision or an aircraft that the server has confirmed is still there after a crash.
