# Search the Right Manual

This is a full-text search server for aircraft manuals. A manual covers many aircraft, and the right
instruction for one can be wrong for another that was built later or has been modified. So a
mechanic names the aircraft in front of them, and the server only returns the passages that apply to
it.

An editor records each aircraft, and publishes each revision of a manual as a list of passages. A
mechanic's tablet can then search for words, phrases and part numbers, get highlighted excerpts, and
read a whole task with its warnings. Searches carry on while a new revision is indexed. Clients talk
to the server in lines of JSON over TCP.

## Try it
Build the server, and start it with an empty data folder and one editor, who is called eve:

    stet build
    EDITOR_TOKENS=eve:replace-with-a-random-token tmp/main --listen 127.0.0.1:7300 --data data

In another terminal, paste this into bash. It records an aircraft, publishes a manual of two
passages, and searches it.

```bash
exec 3<>/dev/tcp/127.0.0.1/7300
call() {
  echo "{\"id\":1,\"call\":\"$1\",\"args\":${2//$'\n'/}}" >&3
  while read -r line <&3; do echo "$line"; [[ $line =~ ^.\"id\":1,\"(result|error) ]] && break; done
}

call sign_in '{"token":"replace-with-a-random-token"}'
call set_aircraft '{"name":"C-FAAA",
  "aircraft":{"model":"DHC8","serial":7,"modifications":["SB-32-1"]}}'

call begin '{"model":"DHC8","manual":"AMM","revision":1,"passage_count":2}'
call load '{"passages":[
  {"id":"32-41-A","text":"Torque the brake bolt AN6-12A to 40 Nm.",
   "applies_to":[{"first_serial":1,"last_serial":100,"not_installed":["SB-32-1"]}]},
  {"id":"32-41-B","text":"Torque the brake bolt NAS6606-12 to 55 Nm.",
   "applies_to":[{"first_serial":1,"last_serial":100,"installed":["SB-32-1"]},{"first_serial":101}]}]}'
call index '{}'

call search '{"aircraft":"C-FAAA","query":{"phrases":["brake bolt"]}}'
call excerpt '{"aircraft":"C-FAAA","manual":"AMM","revision":1,"passage":"32-41-B",
  "query":{"phrases":["brake bolt"]},"context":2}'
```

The last two calls print these lines. The aircraft has had SB-32-1, so it never sees 32-41-A.

    {"id":1,"hit":{"manual":"AMM","revision":1,"passage":"32-41-B","score":0.1823215567939546}}
    {"id":1,"result":{"total":1,"searched":[{"model":"DHC8","manual":"AMM","revision":1,"passage_count":2}]}}
    {"id":1,"result":{"fragments":[{"start":0,"end":32,"text":"Torque the brake bolt NAS6606-12","highlights":[{"start":11,"end":21}]}]}}

The next revision has a task, which is then read from start to end:

```bash
call begin '{"model":"DHC8","manual":"AMM","revision":2,"passage_count":4}'
call load '{"passages":[
  {"id":"T1","task":"32-41-01","kind":"title","text":"Brake installation",
   "applies_to":[{"first_serial":1}]},
  {"id":"W1","task":"32-41-01","kind":"warning","text":"Do not work on the brake under pressure.",
   "applies_to":[{"first_serial":1}]},
  {"id":"S1","task":"32-41-01","text":"Torque the bolt to 40 Nm.",
   "applies_to":[{"first_serial":1,"not_installed":["SB-32-1"]}]},
  {"id":"S2","task":"32-41-01","text":"Torque the bolt to 55 Nm.",
   "applies_to":[{"first_serial":1,"installed":["SB-32-1"]}]}]}'
call index '{}'

call read_task '{"aircraft":"C-FAAA","manual":"AMM","task":"32-41-01","query":{"words":"bolt"}}'
```

    {"id":1,"passage":{"id":"T1","kind":"title","text":"Brake installation","highlights":[]}}
    {"id":1,"passage":{"id":"W1","kind":"warning","text":"Do not work on the brake under pressure.","highlights":[]}}
    {"id":1,"passage":{"id":"S2","kind":"step","text":"Torque the bolt to 55 Nm.","highlights":[{"start":11,"end":15}]}}
    {"id":1,"result":{"revision":2,"total":3}}

After a break, the job is picked up at S2. The title isn't sent again, but the warning is, since it
still covers that step:

```bash
call read_task '{"aircraft":"C-FAAA","manual":"AMM","task":"32-41-01","revision":2,"from":"S2"}'
```

    {"id":1,"passage":{"id":"W1","kind":"warning","text":"Do not work on the brake under pressure.","highlights":[]}}
    {"id":1,"passage":{"id":"S2","kind":"step","text":"Torque the bolt to 55 Nm.","highlights":[]}}
    {"id":1,"result":{"revision":2,"total":2}}

## Calls
A call is one line, `{"id":1,"call":"search","args":{…}}`, with an integer id that no open call on
the connection has. Each reply carries that id. A call gets any number of `hit`, `passage` or
`progress` replies, and then exactly one `result` or `error`. Wherever a field may be left out, even
`args` itself, null means the same.

Anyone who can connect may search and read, but a change takes an editor's token.

| Call | Arguments (`?` is optional) | Result |
|-|-|-|
| `search` | `aircraft`, `query`, `manual`?, `task`?, `limit`? (20) | A `hit` for each passage, best first. Then the `total` that matched, and the revisions `searched` |
| `excerpt` | `aircraft`, `query`, a hit's `manual`, `revision` and `passage`, `context`? | `fragments`, with `context` words on each side of each match, or the whole passage without it. In a task, also `warnings` |
| `read_task` | `aircraft`, `manual`, `task`, `revision`? (the current one), `from`?, `query`? | A `passage` for each of the task's that applies, in order, from the top or from `from`. Then the `revision` that was read, and the `total` sent |
| `cancel` | `id` | `canceled`. If it's true, that call changes nothing, and ends with the error `canceled` |
| `get_aircraft` | `name` | `model`, `serial`, `modifications` |
| `list_manuals` | `model` | `manuals`, each at its current revision |
| `sign_in` | `token`, from `EDITOR_TOKENS` | Lets this connection make the calls below |
| `set_aircraft` | `name`, `aircraft` | Adds or replaces its record |
| `begin` | `model`, `manual`, `revision`, `passage_count` | Starts a draft on this connection |
| `load` | `passages` | Adds them to the draft. `loaded` is the count so far |
| `index` | | `progress` notices. Then the draft replaces the manual, once it's on disk |

`search`, `excerpt`, `read_task` and `index` run side by side, so their replies can interleave. The
other calls take effect in the order that they were sent.

**Open calls share their connection equally,** so a short one is answered promptly beside long ones,
even on a slow link. It only waits behind replies that are already on their way, and a few more. A
reply is never split, so one huge excerpt still has to be read to its end.

**An error** has a `message` and a `code`, which [src/refusal.stet](src/refusal.stet) lists. After
`outcome_unknown`, `internal` or a lost connection, a change may or may not have been made, so check
with `list_manuals` or `get_aircraft`. An error whose id is null ends the connection, as does
`forbidden`. For any other call that's still open, that counts as a lost connection.

## Publishing a revision
An editor starts a draft with `begin`, sends its passages in any number of `load` calls, and then
calls `index`. The new revision replaces the whole manual. Each passage has an `id`, a `text`, and a
list of groups of aircraft called `applies_to`. It may also have a `task` and a `kind`.

**A `load` that's refused drops the draft,** whatever the reason, so loads can be sent without
waiting and none gets ahead of one that was refused. Until the next `begin`, a valid `load` or
`index` is refused as `no_draft`.

**A revision's number** has to go up, even after a slip. If 420 is published in place of 42, the
next has to be over 420. An excerpt or a `read_task` that names a revision that has been replaced is
refused as `superseded`, so search again.

## Which passages apply
**A passage applies** to an aircraft of its manual's model if any group in `applies_to` includes it.
A group includes the serial numbers from `first_serial` through `last_serial`, or from there on if
it has none, that have all of `installed` and none of `not_installed`. A modification that a record
doesn't list is not installed, so a record that's out of date gets the passages for before it.

**Two names are the same modification** if they agree once every `-`, `.`, `/` or `_` that's next to
a letter is left out. So SB32-1, SB-32-1 and SB_32-1 are one, and SB-3-21, SB-321 and SB-32.1 are
three others. Any other slip in a name goes unnoticed, and is taken for another modification.
`get_aircraft` returns the spellings that were sent. Any other kind of name has just one spelling.

## Tasks
**A task** is the passages of one revision that name it as their `task`, in the order loaded, even
if others come between. Each has a `kind`, which is `title`, `warning` or `step` (the default).
Titles and warnings have their own `applies_to`, and are searched like any passage. **A warning only
covers what's loaded after it,** so load it before its steps.

- A hit in a task also has `task`, `kind` and `title`. That's the text of the task's first title
  that applies to the aircraft, and is left out if none does.
- A search with a `task` finds and counts only passages whose task has that name, or begins with it
  and a hyphen. So 32-41 covers 32-41-01, but not 32-410. Scores stay the same.
- An excerpt's `warnings` are all those that come before its passage in the task and apply, in
  order, each as its `id` and whole `text`. A warning's own excerpt is all of it, whatever the
  `context`.
- `read_task` takes a task's exact name. Each `passage` has its `id`, `kind`, whole `text` and
  `highlights`, which are empty unless it matches all of the `query`. The call is refused as
  `unknown_task` if the revision has no such task, and as `not_applicable` if none of it applies. A
  task is only complete once its `result` has come.

### Picking a task up
To pick a task up after a break, give `read_task` the id of any of its passages as `from`. That
passage is sent, and each later one that applies. If there's a step among them, **the task's earlier
warnings that apply are sent first,** whole and in order, and count in `total`. So your place is the
passage that you named, which may not be the first reply. Nothing else from before it is sent.

An id only means something in its revision, so `from` without `revision` is a `bad_request`. After
all the other refusals, the call is refused as `unknown_passage` if this task has no passage with
that id, and as `not_applicable` if that passage doesn't apply. A refused call sends no passage.

**A pick-up doesn't notice that the aircraft's record has changed.** If a modification is recorded
during the break, a mechanic who began the procedure for before it may be sent the end of the one
for after it. So a tablet should keep what `get_aircraft` gave when the job began, and compare it
with the current record before it picks the task up.

## What a query matches
A query has any of these, and a passage has to match all that it has. Case and accents are
ignored.

| Field | Matches |
|-|-|
| `"words":"torque bolt"` | Each word, anywhere |
| `"phrases":["brake bolt"]` | The words in order, with only spaces or punctuation between them |
| `"near":[{"words":"brake wear","within":3}]` | The words in any order, with the last at most 3 words after the first |
| `"parts":["MS20995-C32"]` | That whole part number, or MS20995C32, but not MS20995-C320 or MS20995-C32-1 |

Signs and fractions aren't part of a number when matching. So "+40 °C" finds "-40 °C", "2 inch"
finds "1/2 inch", and "500 psi" finds "1 500 psi".

**A value is read the same however its signs are typed,** in texts and in queries. A raised point
(·, U+00B7) between two digits is a ".". Ø or ø straight before a digit, or before a "." and a
digit, is the diameter sign ⌀. The ordinal mark º (U+00BA) straight after a digit is the degree sign
°. So "2.5 psi" finds "2·5 psi", "6 mm" finds "Ø6 mm", and "40" finds "40ºC". Elsewhere · is
punctuation, and the others are letters. Text is always returned as it was loaded.

**A part number** is words that are joined by single hyphens, slashes or dots, with a digit among
them. A slash ends one that already has a digit, if what follows, up to the next slash or the end of
the number, begins with a letter and has a digit. So "AN3-4A/AN3-5A" is two, which `parts` takes one
at a time, but M83248/1-012 and AN3-4A/B stay whole. A run of raised digits, ⁰ to ⁹, is a word of
its own in texts and queries, and is never part of a part number. A part number goes on over one
line break, LF or CR LF, straight after each of its hyphens.

### What's missed or misread
A search can miss a passage that a person would say it matches:
- "hydraulic" isn't found when it's hyphenated over two lines.
- "CO2" isn't found in "CO₂", and "0.015" isn't found in ".015".
- A row of dots can hide a value. "40" isn't found in "Torque . . . .40 Nm", and ".005" isn't found
  in "Clearance.......005 in".
- A point after a letter is dropped, as in "fig.2", so ".250" isn't found in "R.250".

`parts` can miss a part number too:
- It reads "65-1234-1,65-1234-2" or "65-1234-1/65-1234-2" as one number, and finds neither part.
- It misses AN3-4A in "P/N.AN3-4A", and AN4-5 in "AN4-5①".
- It misses one that's broken over two lines anywhere but straight after a hyphen, or whose second
  line is indented, and finds the two pieces instead.
- A soft hyphen in place of its hyphen makes AN3-4A into AN34A.

A search can also find the wrong value. A number in full-width digits doesn't keep its point, so
"5 psi" finds "２.５ psi".

## Excerpts and highlights
**A fragment** runs on from its `context` to the nearest white space, so it shows "-40" and
"AN3-4A-1" whole. It passes white space inside a part number, and a single white space character
between two digits, as in "1 1/2". Fragments that then overlap are merged. It stops at any other
white space, so "1 ½ inch" can be shown as "½ inch", and a "-40" with a space or a line break after
its sign as "40". It can also leave out a unit, or words such as "Do not", so show the whole passage
before anyone works from it.

**Positions** count Unicode code points from 0, and leave out the `end`. A fragment's are in its
passage, and a highlight's are in the `text` that it comes with.

## Limits
| What | At most |
|-|-|
| A line | 64 KiB, or 1 MiB for an editor |
| A passage's text | 60,000 bytes, but 200 for a title and 4,000 for a warning |
| A revision | 250,000 passages and 64 MiB |
| A task | 250 warnings, and otherwise all of its revision |
| A query | 64 words |
| A search's `limit` | 10,000 hits |
| An excerpt's `context` | 100 words |

A revision's size is that of its passages as JSON with both lists of modifications written out,
which adds up to about 50 bytes for each group.

Keep to eight open calls on a connection. After a ninth, the connection isn't read until one ends,
so even a cancel has to wait.

## Running a server
`--listen` gives the address to listen on, and `--data` the folder that holds the library.
`EDITOR_TOKENS` lists the editors as `NAME:TOKEN`, with commas between them.

**Run it on a network that you trust.** There's no TLS, and no limit for each client across its
connections. On a 64 MiB manual, ten connections with eight of the costliest queries each can hold
up another search for 20 s. Near `STET_MEMORY`, sixty that don't read their hits can make it fail.

### Memory and speed
The library is held in memory and indexed again at each start. A 64 MiB revision of prose takes
about 370 MB, and about 1 GB while it's being replaced.

On four cores, such a revision is indexed in 2 s, and a search of it meanwhile takes about 10 ms. A
search with 10,000 hits in one task takes under 0.1 s. A task of 100,000 steps is sent in 0.1 s, or
in 1 s with a `query`, and picking it up near its end takes about 0.03 s. With the costliest query,
a task of 64 MiB can take half a minute.

`STET_MEMORY`, as in `STET_MEMORY=2G`, limits the server's memory. A `load` or an `index` is refused
as `unavailable` once the library and the drafts come within 32 MiB of 70% of that.

### Saved data
A data file that's cut short after a crash can lose the latest changes. The server starts without
them, and only its log says so.

Data from before there were tasks still opens. A release from before then won't start on data that
has them, so going back takes a backup.

## What's proved
Stet's compiler proves the claims that are written in the code, for every input. The numbers below
are those of the rules in [NOTES.md](NOTES.md). The proofs start from a call that has been parsed,
and end at the hits, the passages and the result that it comes up with. They're about calls that
finish, and take the store's word for what its tables and saves do.

Several rules rest on two jobs that are only tested:
- **Telling which names are the same modification.** This decides what "applies" means in every rule.
- **Splitting a text or a query into words and part numbers.** Rules 2, 5 and 8 are about the ones
  that are found, so they don't cover "What's missed or misread" above.

1. **Only what applies is shown.** A search or an excerpt uses the saved record of the aircraft that
   was named, and the manuals of that record's model. Each passage that it returns fits that record
   by the rule above for groups. The hits that are sent are those that were ranked, in that order,
   each under its own manual and revision. No call returns both a passage that's only for before a
   modification and one that's only for after it. Each passage of `read_task` and each warning of
   an excerpt fits the record too. A hit's title is the first of its own task and revision that fits
   it, and is only left out if none does.
2. **No match is missed.** `total` counts just the passages that apply and match, within any `task`.
   The hits are as many of those as `limit` allows, and none is repeated. The index finds just the
   phrases, nearby words and part numbers that [src/matching.stet](src/matching.stet) describes.
   The scores, and that the best hits come first, are only tested.
3. **A revision is whole.** A draft holds just the passages that were loaded since its `begin`,
   unaltered, in order and with no id twice. Indexing keeps them all, and they're as many as it was
   begun with. One change saves them in place of the manual's old ones, and touches no other manual.
   A search looks at the library once, and gets each manual once.
4. **A cancel leaves the old revision.** Indexing only saves after passing a point that a canceled
   call can't pass, and from then on a cancel is told that it's too late. A canceled call gets no
   more hits, passages or notices, and its last reply is `canceled`. A revision that isn't newer
   changes nothing. It's only tested that a cancel is read in time, that closing the connection
   cancels indexing, and that a failed save or a lack of memory leaves the old revision.
5. **Highlights are exact.** A character of a fragment is highlighted exactly when it's part of a
   match, and a fragment's text is the passage's own. The fragments show every match with its
   `context`, run on as described above, and nothing else. Without a `context`, or for a warning,
   they show the whole passage. In `read_task`, a passage that matches the query is highlighted by
   the same rule, and any other has no highlights.
6. **Searches go on during indexing,** and a short call doesn't wait for a long one. This is only
   tested.
7. **What's confirmed is kept.** A revision or an aircraft is only confirmed after the store has
   saved it. No change removes an aircraft, takes a manual back to an earlier revision or leaves one
   partly saved. A restart indexes just the passages that the store gives back. That the store keeps
   them through a crash is only tested.
8. **A fragment is only cut at white space,** and never inside a part number. So "-40" keeps its
   sign, but a sign with a space or a line break after it can be lost. Keeping "1 1/2" together is
   only tested.
9. **A modification's spelling doesn't matter.** Putting another name for the same modification in a
   record or a group never changes whether a passage applies. Refusing a group that has one spelling
   in `installed` and another in `not_installed` is only tested.
10. **No step comes without its task's earlier warnings.** An excerpt has just those that apply,
    whole and in order. `read_task` sends them whole before the step, even if the task is picked up
    after them or the call ends early. A warning that was loaded after the step, or in another task,
    isn't covered.
11. **A task is read whole.** If `read_task` ends with a result, it has sent every passage of the
    task that applies, in order, from the top or from `from`. The only others are the earlier
    warnings, which a pick-up sends first if a step is still to come. All are from the revision that
    was current when the call began, and the result has its number and their count. A pick-up is a
    new call, so it goes by the aircraft's record as it is then, even if that has changed.
    A call with `from` has to name the current revision, and a passage of that task that applies.
    Otherwise it gets no passage and no result.
12. **A refused load leaves no draft,** whatever it was refused for. Only `begin` makes another, which
    starts empty, and `index` needs one. An `index` that's `incomplete` leaves the draft as it was.
13. **It doesn't matter how a value's signs are typed.** This is only tested.

It's also proved that only a connection whose token was accepted can change an aircraft or have a
draft indexed, and that a refused `begin` leaves no draft.

**Checked as it runs.** A proof doesn't follow an index from where it's stored to the search that
uses it. So each call checks that the index has the heading of the manual's saved revision.

## What's only tested
Besides what the list above calls only tested, these have tests and no proof:
- Reading and writing JSON, and passing a call to its job and its replies to the socket.
- Checking a token.
- The limits on titles and warnings.
- Which error a refused call gets, and that a valid call isn't refused.

The tests compare the server with a plain library through changes and restarts, and the index with a
plain scan. They simulate races, crashes and bad disks, and run the built server at full size and
short of memory.

These two commands check all of the proofs and the tests, and [AGENTS.md](AGENTS.md) says where
things are in the code.

    stet prove --thorough
    stet test --thorough --scripts
