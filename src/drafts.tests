import ./passages { Group }

fn draft_of(passage_count: PassageCount) -> Draft {
  Draft(Heading { model: "DHC8", manual: "AMM", revision: 1, passage_count })
}

// Begins a draft, and makes each of these loads.
fn draft_after(passage_count: PassageCount, loads: [List<Passage>]) -> Draft {
  var draft = draft_of(passage_count)
  for more in loads { draft = draft.with_load(more) }
  draft
}

fn passage(id: Name, text: Str = "Check the brakes.") -> Passage {
  Passage { id, text, applies_to: [Group { first_serial: 1 }] }
}

test "a draft makes a manuscript only once every passage has arrived" {
  half = draft_after(2, [[passage("A")]])
  expect half.manuscript() fails Refusal { code: :incomplete, .. }

  whole = half.with_load([passage("B")])
  expect whole.manuscript().batches.map(batch => batch.map(it => it.id).join(" ")) == ["A B"]
}

test "a load is refused for one bad passage, or for one too many" {
  wrong: List<Passage> = match each(0..4) {
    0 => [passage("A")]
    1 => [passage("B")]
    2 => [Passage { ..passage("C"), applies_to: [] }]
    else => [passage("C"), passage("D")]
  }

  expect draft_after(3, [[passage("A")], [passage("B")] + wrong]) fails Refusal {
    code: :bad_request,
    ..,
  }

  expect draft_after(3, [[passage("A")], [passage("B"), passage("C")]]).manuscript() succeeds
}

test "a batch ends when it has enough passages or enough text" {
  many = draft_after(2050, [List.filled_by(2050, i => passage("P{i}"))])
  expect many.manuscript().batches.map(batch => batch.size) == [2048, 2]

  long = draft_after(7, List.filled_by(7, i => [passage("P{i}", "x".repeat(60_000))]))
  expect long.manuscript().batches.map(batch => batch.size) == [5, 2]
}

test "a revision can't grow past its limit" {
  nearly_full = Draft { ..draft_of(2), size: max_revision_size - json.encode(passage("A")).size }
  full = nearly_full.with_load([passage("A")])
  expect full.with_load([passage("B")]) fails Refusal { code: :bad_request, .. }
}

test "a passage without a task counts for as much as it did before there were tasks" {
  expect draft_after(1, [[passage("A", "x")]]).size
    == `{"id":"A","text":"x","applies_to":[{"first_serial":1,"installed":[],"not_installed":[]}]}`.size
}

fn warnings(task: Name, from: Size, count: Size) -> List<Passage> {
  List.filled_by(count, i => Passage { ..passage("{task}/{from + i}"), task, kind: :warning })
}

test "a task can have 250 warnings but not 251, however they're loaded" {
  loaded = each(0, 1, 249, 250)
  first = warnings("A", 0, loaded)
  too_many = warnings("B", 0, 1) + warnings("A", loaded, 251 - loaded)
  expect draft_after(600, [first, too_many]) fails Refusal { code: :bad_request, .. }

  draft = draft_after(600, [
    first,
    warnings("A", loaded, 250 - loaded) + warnings("B", 0, 250),
    [Passage { ..passage("T"), task: "A", kind: :title }],
    [Passage { ..passage("S"), task: "A" }],
  ])
  expect draft.passage_count() == 502
}
