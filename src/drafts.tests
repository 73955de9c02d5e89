import ./passages { Effectivity }

fn draft_of(passage_count: PassageCount) -> Draft {
  Draft(Heading { model: "DHC8", manual: "AMM", revision: 1, passage_count })
}

fn passage(id: Name, text: Str = "Check the brakes.") -> Passage {
  Passage { id, text, applies_to: [Effectivity { first_serial: 1 }] }
}

test "a draft makes a manuscript only once every passage has arrived" {
  var draft = draft_of(2)
  draft.add([passage("A")])
  expect draft.manuscript() fails Refusal { code: :incomplete, .. }

  draft.add([passage("B")])
  expect draft.manuscript().batches.map(batch => batch.map(it => it.id).join(" ")) == ["A B"]
}

test "a load with one bad passage adds none of them" {
  var draft = draft_of(3)
  draft.add([passage("A")])
  rest: List<Passage> = match each(0..4) {
    0 => [passage("A")]
    1 => [passage("B")]
    2 => [Passage { ..passage("C"), applies_to: [] }]
    else => [passage("C"), passage("D")]
  }

  expect draft.add([passage("B")] + rest) fails Refusal { code: :bad_request, .. }
  draft.add([passage("B"), passage("C")])
  expect draft.manuscript() succeeds
}

test "a batch ends when it has enough passages or enough text" {
  var many = draft_of(2050), long = draft_of(7)
  many.add(List.filled_by(2050, i => passage("P{i}")))
  expect many.manuscript().batches.map(batch => batch.size) == [2048, 2]

  for i in 0..7 { long.add([passage("P{i}", "x".repeat(60_000))]) }
  expect long.manuscript().batches.map(batch => batch.size) == [5, 2]
}

test "a revision can't grow past its limit" {
  var draft = Draft { ..draft_of(2), size: max_revision_size - json.encode(passage("A")).size }
  draft.add([passage("A")])
  expect draft.add([passage("B")]) fails Refusal { code: :bad_request, .. }
}

test "a passage without a task counts for as much as it did before there were tasks" {
  var draft = draft_of(1)
  draft.add([passage("A", "x")])
  expect draft.size
    == `{"id":"A","text":"x","applies_to":[{"first_serial":1,"installed":[],"not_installed":[]}]}`.size
}

fn warnings(task: Name, from: Size, count: Size) -> List<Passage> {
  List.filled_by(count, i => Passage { ..passage("{task}/{from + i}"), task, kind: :warning })
}

test "a task's 251st warning is refused however they're loaded, and a refused load isn't counted" {
  var draft = draft_of(600)
  loaded = each(0, 1, 249, 250)
  draft.add(warnings("A", 0, loaded))
  expect draft.add(warnings("B", 0, 1) + warnings("A", loaded, 251 - loaded)) fails Refusal {
    code: :bad_request,
    ..,
  }

  draft.add(warnings("A", loaded, 250 - loaded) + warnings("B", 0, 250))
  draft.add([Passage { ..passage("T"), task: "A", kind: :title }])
  draft.add([Passage { ..passage("S"), task: "A" }])
  expect draft.passage_count() == 502
}
