import ./fleet
import ./passages { Group }
import ./queries { Query }
import ./samples { Drawn, Task, aircraft, drawn_revision, for_all, revision_of }

// Searches passages whose ids are their positions, and returns the ids in order of rank.
fn ranked(texts: [Str], words: Str) -> Text {
  revision = revision_of(List.filled_by(texts.size, i => for_all("{i}", texts[i])))
  ranking = rank([revision], aircraft(1), Query { words }.clauses(), 10)
  ranking.hits.map(hit => hit.passage.id).join(" ")
}

test "more occurrences, a shorter passage and a rarer word each rank higher" {
  expect ranked(["pump x x", "pump pump x", "x x x"], "pump") == "1 0"
  expect ranked(["pump x x x", "pump x"], "pump") == "1 0"
  expect ranked(["fuel fuel shim", "fuel shim shim", "fuel", "fuel"], "fuel shim") == "1 0"
}

test "ties keep the manual's order, and empty manuals and passages have no hits" {
  expect ranked(["pump", "pump", "pump"], "pump") == "0 1 2"
  expect ranked([], "pump") == ""
  expect ranked(["", "--"], "pump") == ""
}

test "a score is BM25's" {
  revision = revision_of([for_all("A", "pump pump seal"), for_all("B", "seal")])
  ranking = rank([revision], aircraft(1), Query { words: "pump" }.clauses(), 10)

  // That's ln 2 * 2 * 2.2 / (2 + 1.2 * (0.25 + 0.75 * 3 / 2)).
  expect ranking.hits.map(hit => hit.score.to_fixed(4)) == ["0.8356"]
}

// ## Against a scan of each passage

type Token = a | b | c
type Small = Int where 0 <= it <= 3
type Condition = either | before | after
data Sample { tokens: List<Token>, first: Small, last: Small?, condition: Condition }

fn Sample.passage(self, id: Int) -> Passage {
  group = Group {
    first_serial: @first,
    last_serial: @last.map(last => fleet.Serial(last)),
    installed: if @condition is :after { ["SB-1"] } else { [] },
    not_installed: if @condition is :before { ["SB-1"] } else { [] },
  }

  Passage { id: "{id}", text: @tokens.map(token => token.name).join(" "), applies_to: [group] }
}

test "a search finds just what a scan does, and a limit keeps the best" (
  samples: List<Sample>,
  serial: Small,
  is_modified: Bool,
) {
  contents = List.filled_by(samples.size, i => samples[i].passage(i))
  library = [revision_of(contents[..samples.size / 2]), revision_of(contents[samples.size / 2..])]
  plane = if is_modified { aircraft(serial, ["SB-1"]) } else { aircraft(serial) }
  clauses = Query { words: "a b" }.clauses()

  var expected = List<Text>()
  for i, sample in samples {
    is_in_range = sample.first <= serial <= (sample.last else 3)
    is_excluded = sample.condition == if is_modified { :before } else { :after }
    if is_in_range and not is_excluded and sample.tokens.has(:a) and sample.tokens.has(:b) {
      expected.push("{i}")
    }
  }

  all = rank(library, plane, clauses, samples.size)
  expect all.hits.map(hit => "{hit.passage.id}").sorted() == expected.sorted()
  expect every i in 1..all.hits.size { all.hits[i - 1].score >= all.hits[i].score }

  best = rank(library, plane, clauses, 1)
  expect best.hits == all.hits.first_items(1) and best.total == expected.size
}

test "a task keeps just its own hits and those under it, with the same scores" (
  contents: List<Drawn>,
  task: Task,
) {
  library = [drawn_revision(contents)]
  clauses = Query { words: "brake" }.clauses()
  expected = rank(library, aircraft(1), clauses, contents.size).hits.filter(hit => {
    passage = contents[hit.passage.id.to_int() else panic("an id is a position")]
    passage.is_in(task) or (task is :chapter and passage.is_in(:inside))
  })

  found = rank(library, aircraft(1), clauses, contents.size, Name(task.number))
  expect found.hits == expected and found.total == expected.size

  best = rank(library, aircraft(1), clauses, 1, Name(task.number))
  expect best.hits == expected.first_items(1) and best.total == expected.size
}

test "a hit has the title that a scan of its own manual finds" (
  first: List<Drawn>,
  second: List<Drawn>,
  is_late: Bool,
) {
  library = [drawn_revision(first), drawn_revision(second)]
  plane = aircraft(if is_late { 2 } else { 1 })
  for hit in rank(library, plane, Query { words: "brake" }.clauses(), 10_000).hits {
    contents = if hit.manual == 0 { first } else { second }
    passage = contents[hit.passage.id.to_int() else panic("an id is a position")]
    at = contents.find_where(
      it => passage.place is some((task, _))
        and it.is_in(task)
        and it.is_a(:title)
        and (is_late or not it.is_late)
    )
    expect hit.title == at.map(found => contents[found].text(found))
  }
}
