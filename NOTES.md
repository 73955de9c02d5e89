# Notes

## Open questions
None.

## Rules that must always hold
1. I'm never shown a passage that doesn't apply to the aircraft that I named, in a search or in an
   excerpt.
2. My search finds every passage that applies to my aircraft and matches what I asked for.
3. My search sees one complete revision of each manual, and never a mix of two or a part of one.
4. If indexing is canceled or refused, the old revision is still there, whole.
5. A highlight covers exactly the characters that matched.
6. My searches are answered while a revision is being indexed.
7. A revision or an aircraft that the server has confirmed is still there after a crash, so long as
   the data file isn't cut short.
8. A fragment never begins or ends inside a part number, or cuts the sign off a value like -40.
9. Spelling a modification another way, within README.md's rule, never changes which passages I get.
10. A step's text never reaches me without every earlier warning of its task that applies to my
    aircraft, whole.
11. I'm never shown a title, a warning or a step that doesn't apply to my aircraft.
12. A task that I read to its result is all from one revision, in order, and lacks nothing that
    applies, from its top or from the place that I name.
13. If the place that I name in a task can't be found, I'm told so, and never started somewhere else.
14. A revision is never published from a draft that had a load refused.
15. However a value's point, diameter sign or degree sign is typed, within README.md's rules, I get
    the same passages and highlights.
16. My short call never has to wait for the end of a long one that I'm still reading.

## Other rules
- Names of aircraft, models, modifications, manuals, tasks and passages are 1 to 64 of `A-Z0-9-./_`.
  Lower case is refused. Only a modification can be spelled in more than one way.
- A separator is only left out of a modification's name if it touches a letter as it was written, so
  SB--32 isn't SB-32.
- A field that the server doesn't know is refused, since it may be a misspelled condition.
- A passage is refused if its id is already in the revision, if it has no groups, or if no aircraft
  could be in one of its groups, as when one spelling is in `installed` and another in
  `not_installed`. Such a group that was saved earlier includes no aircraft.
- A task's limit of 250 warnings counts all of them, whichever aircraft they're for.
- A task needn't have a title or a step, and its title may be loaded after its steps. Tasks of one
  name in two manuals have nothing to do with each other, and a warning of 32-41 doesn't cover
  32-41-01.
- Each model has its own manuals. A search covers all of them unless it names one, and fails with
  `unknown_manual` if there are none.
- A revision replaces the whole manual. An empty revision withdraws a manual. Nothing removes a
  manual's name or an aircraft.
- `begin` drops the connection's earlier draft, even if it's refused or its arguments are wrong.
  `index` uses the draft up, even if it's canceled, unless it fails as `incomplete`.
- A client can only cancel calls on its own connection. Closing it, or just its sending side,
  cancels indexing that hasn't begun to save. Searches and `read_task` are still answered after a
  half close.
- A cancel or a close takes effect when it's read. It waits behind the lines before it, and while
  the client isn't reading its replies.
- A search or a `read_task` keeps to the aircraft's record and the revisions as they were when it
  began. An excerpt looks at both again, and is refused unless a search would now return its
  passage.
- `read_task` refuses a `query` with no words, as a search does. Leave it out to get no highlights.
- A title that was loaded after the place that `from` names is sent, like any later passage.
- Ranking is BM25 over all the passages of the manuals searched, whether or not they apply. Ties are
  in order of manual name, and then in the order loaded.
- A word is a run of letters and digits, and a number keeps its point and commas, so "5 psi" isn't
  found in "2.5 psi". There's no stemming, and text without spaces, as in Chinese, isn't split.
- Next to ·, Ø or º, a digit is 0 to 9 in any script, but not a raised one or a fraction. So the Ø
  of "Ø½" is a letter. So is that of "Ø·250", whose raised point isn't between digits.
- Text is read as if its invisible characters, such as soft hyphens and zero-width spaces, weren't
  there.
- In `words`, something typed without a space, such as "O-ring", is a phrase. In `near`, it's two
  words, and all the words have to differ.
- A part number needs a digit. A hyphen, a slash or a dot in it only counts between two digits, so
  AN3-4A isn't AN34A. One with a raised digit, such as "AN4-5¹", is refused in `parts`.
- A part number may have a line break after each of its hyphens. A dash up to an en dash, or a minus
  sign, counts as a hyphen.
- A phrase or a part number is highlighted whole, with its spaces and punctuation. Nearby words are
  highlighted one by one. Highlights that overlap are merged.
- A connection that sends nothing for ten minutes is closed, even in the middle of a long task. So
  is one that reads nothing for a minute while replies are waiting.
