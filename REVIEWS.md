# Reviews

## 2027-01-08, at b85e626
One small bug was found. No call returned a passage that doesn't apply, a mix of revisions, a wrong
highlight, or a step without an earlier warning.

### What I tried, on the built server
- 7,200 reads and pick-ups over 120 random revisions, with excerpts, searches and restarts, against
  a model of my own. Some were at the edges of segments. All agreed, including which refusal is given.
- Odd text (marks, dashes, invisible characters, other scripts), malformed JSON, and calls without
  a token.
- Four editors racing with three readers, and nine indexings at once. 160 cancels, resets, kills and
  shutdowns near the moment of saving.
- A write that fails, a second server on the same folder through a link, and data files that are cut
  short, replaced or removed. A change is refused once the folder has been swapped, though one sent
  within 50 ms was confirmed and wasn't in the new folder.
- Seven shapes of revision, up to 64 MiB or 250,000 passages. A pick-up took at most 0.2 s, and a
  search during indexing 0.3 s. Filling `STET_MEMORY` and restarting, and slow readers for 11 minutes.

### Bugs
1. **`null` is refused for some optional arguments** (minor).
   - Input: `search` with `{"aircraft":"A","query":{"words":"bolt"},"limit":null}`.
   - Right answer: the hits, as with no `limit`. NOTES.md says that null is the same as none, "as with
     any optional argument", and it is for `manual`, `task` and `from`.
   - What it did: `bad_request`, `"limit": is null`. A null `words` or `parts` in a query is refused
     too, as is a null `installed` in a group.

### Gaps for the owner to decide
Each follows README.md or NOTES.md, but could hurt a mechanic. I saw each one. The worst is first.

1. **Should a warning that's loaded after all of its task's steps be accepted silently?** It can
   happen by accident. An editor sends two loads without waiting: warning W, which is a byte too
   long, and then step S. W is refused and S is taken. The editor shortens W, sends it again and
   indexes. S's excerpt now has `"warnings":[]`, and `read_task` sends S before W.
2. **Should a pick-up say that the aircraft's record has changed?** S1 and S4 are for before SB-32-1,
   S2 and S5 for after it, and S3 for all. A mechanic does S1. Over the break the record gains
   SB-32-1. From S3 they get S3 and S5, so they finish the other procedure without its S2, and
   nothing tells them.
3. **Should a task's warnings cover the tasks under it?** A search in task T covers T-1, but T-1 is
   read without T's warnings.
4. **Should a pick-up repeat the earlier warnings?** This is NOTES.md's open question. From S3 the
   first reply is W1, so a tablet can't take its first reply for its place. I'd keep it, as rule 10
   needs it.
5. **Should readers who stall be able to make searches fail?** README.md says so only of a server
   that's near `STET_MEMORY`. With 1400M and a library of 360 MB, sixty connections each left eight
   reads of a 100,000-step task unread, and another client's search failed as `internal`. With one
   read each they took 470 MB, and the search worked. The server recovers when they close.
6. **Should a client that's still reading be cut off?** At 80 KB/s, a 61 MB task ended after ten
   minutes with no result and no error. A call every 30 s prevents that. At 600 B/s the connection
   was reset after 90 s even so.
7. **Should these be found?** The word rules miss them, and "What's still missed" doesn't list them:
   "hydraulic" in "hydrau-" and "lic" on two lines, "6 mm" in "Ø6 mm", "40" in "40ºC" (with an ordinal
   mark), "CO2" in "CO₂", and "0.015" in ".015". `parts` misses both numbers in "65-1234-1/65-1234-2",
   AN3-4A in "P/N.AN3-4A", and AN4-5 in "AN4-5①".

The owner has already settled these, and they're still as README.md says:
- A record with SB-32-01 gets the steps for before SB-32-1.
- A data file that's cut short after a crash brought back revision 1 and an aircraft's old record,
  and only the log said so. After a clean stop, the server refuses to start on such a file.
- A fragment can lose "Do not", a sign that a space follows (even a no-break one), or the 1 of
  "1 ½". It also loses the 1 of "1 1/2" when that's broken by CR LF, though not by LF.
- "+40" finds "-40", and the examples in "What's still missed" are missed.
- Revision 42 is refused after a mistyped 420.
- Eighty costly searches hold up another, by 2 s in my run.

## 2027-01-09, at a9d744c
This looked where the review above didn't, and found one more bug, a delay. No call returned a
passage that doesn't apply, a mix of revisions or a wrong highlight, and nothing confirmed was lost.

### What I tried, on the built server
- 5,200 searches and 3,600 excerpts against a model of my own, over five models and 52 manuals with
  look-alike names, with restarts. Totals, scores, the order of ties, titles and highlights agreed.
- Data saved by three earlier commits, going back to each of them, and a hand-over by
  `STET_TAKE_OVER`. README.md is right about which releases open which data.
- 40 kills and stops over about 580 revisions, some while the data file was being rewritten. A
  failed save and the saves after it, and editors who drop out during a save under `STET_MEMORY`.
- 24 revisions of 100,000 passages in a row, with no growth in memory. Withdrawing a manual when
  memory is full. 5,000 manuals, 20,000 aircraft, and nine odd shapes of 64 MiB revision.
- Repeated JSON keys, extreme numbers, lines at their limits, near-miss tokens, case and accents in
  other scripts, and repeated cancels of a costly search.
- Several calls on one connection over a slow link.

### Bugs
1. **A search can wait minutes behind a long task on the same connection** (moderate).
   - Input: task T is 100,000 steps of 300 bytes, and one other passage has the text "nut". A client
     sends `read_task` for T, and reads steadily at 250 KB/s. After 1,000 replies it sends `search`
     with `"query":{"words":"nut"}`. The server has no other client.
   - Right answer: the one hit and the result within a few seconds, among the task's passages.
     README.md says that these calls "run side by side, so their replies can interleave". An
     `excerpt` sent at that point is answered in 1.4 s, and the search takes 3 ms on a new connection.
   - What it did: the search's result came after 148 s, behind all 99,000 remaining passages. The
     wait varies: at 4 MB/s it was behind all of them in nine runs of ten, and behind half in the
     other. A `read_task` of one passage also waited 148 s, and an `index` of one passage 90 s. A
     pick-up of T's last two steps waited behind 50,000 to 80,000 passages.

### Gaps for the owner to decide
Both follow NOTES.md, and I saw each one.

1. **Should a point next to a number be read this way?** "What's still missed" doesn't list these.
   A table's row of dots can hide its value: "40" misses "Torque . . . .40 Nm", and ".005" misses
   "Clearance.......005 in". A raised decimal point splits a number, so the phrase "5 psi" finds
   "2·5 psi".
2. **Should searches go on after their client has gone?** A close is taken for a half close. Three
   clients each sent eight of the costliest searches and closed, and the server worked on them for
   65 s. A small search meanwhile wasn't held up, and a `cancel` stops such work at once.
