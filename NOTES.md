# Notes

## Open questions
None.

## Rules that must always hold
1. I'm never shown a passage that doesn't apply to the aircraft that I named, whether as a hit, an
   excerpt, a title, a warning or a step.
2. My search finds every passage that applies to my aircraft and matches what I asked for.
3. My search sees one complete revision of each manual, and never a mix of two or a part of one.
4. If indexing is canceled or refused, the old revision is still there, whole.
5. A highlight covers exactly the characters that matched.
6. My searches are answered while a revision is being indexed, and my short call never has to wait
   for the end of a long one that I'm still reading.
7. A revision or an aircraft that the server has confirmed is still there after a crash, so long as
   the data file isn't cut short.
8. A fragment never begins or ends inside a part number, or cuts the sign off a value like -40.
9. Spelling a modification another way, within README.md's rule, never changes which passages I get.
10. A step's text never reaches me without every earlier warning of its task that applies to my
    aircraft, whole.
11. A task that I read to its result is all from one revision, in order, and lacks nothing that
    applies, from its top or from the place that I name. If that place can't be found, I'm told so,
    and never started somewhere else.
12. A revision is never published from a draft that had a load refused.
13. However a value's point, diameter sign or degree sign is typed, within README.md's rules, I get
    the same passages and highlights.

## Other rules

### Names and records
- Names of aircraft, models, modifications, manuals, tasks and passages are 1 to 64 of `A-Z0-9-./_`.
  Lower case is refused.
- A separator is only left out of a modification's name if it touches a letter as it was written, so
  SB--32 isn't SB-32.
- A record is refused if it lists one spelling of a modification twice. Two spellings of one
  modification are both kept, in the order that they were sent.
- A field that the server doesn't know is refused, since it may be a misspelled condition.

### Revisions
- Each model has its own manuals, which are listed in order of name. A search covers all of them
  unless it names one, and fails with `unknown_manual` if there are none.
- An empty revision withdraws a manual. Nothing removes a manual's name or an aircraft.
- A passage is refused if its id is already in the revision, if it has no groups, or if no aircraft
  could be in one of its groups, as when one spelling is in `installed` and another in
  `not_installed`. Such a group that was saved earlier includes no aircraft.
- A task's limit of 250 warnings counts all of them, whichever aircraft they're for.
- A load with several faults is told of the first of these: more passages than the revision was
  begun with, a passage that's refused, too many warnings, and too large a revision.
- `begin` drops the connection's earlier draft, even if it's refused or its arguments are wrong.
  `index` uses the draft up, even if it's canceled, unless it fails as `incomplete`.

### Tasks
- A task needn't have a title or a step, and its title may be loaded after its steps.
- Tasks of one name in two manuals have nothing to do with each other, and a warning of 32-41
  doesn't cover 32-41-01.

### Searches and excerpts
- A search or a `read_task` keeps to the aircraft's record and the revisions as they were when it
  began. An excerpt looks at both again, and is refused unless a search would now return its
  passage.
- A `query` with no words is refused, even in `read_task`, where it can be left out.
- Ranking is BM25 over all the passages of the manuals searched, whether or not they apply. Ties are
  in order of manual name, and then in the order loaded.
- A phrase or a part number is highlighted whole, with its spaces and punctuation. Nearby words are
  highlighted one by one. Highlights that overlap are merged.

### Words and part numbers
- A word is a run of letters and digits, and a number keeps its point and commas, so "5 psi" isn't
  found in "2.5 psi". There's no stemming, and text without spaces, as in Chinese, isn't split.
- Next to ·, Ø or º, a digit is 0 to 9 in any script, but not a raised one or a fraction. So the Ø
  of "Ø½" is a letter. So is that of "Ø·250", whose raised point isn't between digits.
- Text is read as if its invisible characters, such as soft hyphens and zero-width spaces, weren't
  there.
- In `words`, something typed without a space, such as "O-ring", is a phrase. In `near`, it's two
  words, and all the words have to differ.
- A hyphen, a slash or a dot in a part number only counts between two digits, so AN3-4A isn't AN34A.
  A dash up to an en dash, or a minus sign, counts as a hyphen.
- A part number with a raised digit, such as "AN4-5¹", is refused in `parts`.

### Connections
- A client can only cancel calls on its own connection. Closing it, or just its sending side,
  cancels indexing that hasn't begun to save. Searches and `read_task` are still answered after a
  half close.
- A cancel or a close takes effect when it's read. It waits behind the lines before it, and while
  the client isn't reading its replies.
- A connection that sends nothing for ten minutes is closed, even in the middle of a long task. So
  is one that reads nothing for a minute while replies are waiting.
