// Searches, and the excerpts of their hits.
import json
import server/scenarios
import ../main { with_server }
import ./client {
  aircraft_record, before_and_after_restart, call, excerpt, excerpt_args, heading, hit_ids,
  modified, outcome, passage, publish, publish_manual, result_of, search, search_args, set_aircraft,
  total_of, unmodified, words_query,
}
import ./libraries { bolt_excerpt_args, with_brake_manual, with_brake_task }

with scenarios

// ## Searches

test "hits are streamed best first, and the result says what was searched" {
  with_brake_manual(() => {
    lines = call("mechanic", "search", `{"aircraft":"C-FAAA","query":{"words":"brake"},"limit":1}`)
    expect lines.size == 2
    expect lines[0].starts_with(
      `{"id":1,"hit":{"manual":"AMM","revision":1,"passage":"WEAR","score":0.1`
    )
    expect lines[1] == "\{\"id\":1,\"result\":\{\"total\":2,\"searched\":[{heading(1, 3)}]}}"
  })
}

test "each kind of search finds only what applies to the aircraft, before and after a restart" {
  with_brake_manual(() => {
    before_and_after_restart(() => {
      expect search("C-FAAA", `{"phrases":["brake bolt"]}`) == "AFTER"
      expect search("C-FBBB", `{"phrases":["brake bolt"]}`) == "BEFORE"
      expect search("C-FCCC", `{"near":[{"words":"bolt torque","within":3}]}`) == "AFTER"
      expect search("C-FAAA", `{"parts":["AN6-12A"]}`) == ""
      expect search("C-FBBB", `{"parts":["AN6-12A"],"words":"torque"}`) == "BEFORE"
    })
  })
}

test "a modification changes what the next search finds" {
  with_brake_manual(() => {
    expect search("C-FBBB", `{"words":"torque"}`) == "BEFORE"
    expect set_aircraft("C-FBBB", modified) == "ok"
    expect search("C-FBBB", `{"words":"torque"}`) == "AFTER"
  })
}

test "a search covers the manuals of the aircraft's own model, or the one that it names" {
  with_brake_manual(() => {
    for (model, manual) in [("DHC8", "IPC"), ("DHC8-400", "AMM"), ("DHC", "SRM")] {
      publish_manual(model, manual, 9, [passage("{model}/{manual}", "wear")])
    }

    expect search("C-FAAA", `{"words":"wear"}`) == "DHC8/IPC WEAR"
    in_amm = `{"aircraft":"C-FAAA","manual":"AMM","query":{"words":"wear"}}`
    expect hit_ids(call("mechanic", "search", in_amm)) == ["WEAR"]
    expect outcome(call("mechanic", "search", in_amm.replace("AMM", "SRM"))) == "unknown_manual"
    expect outcome(call("mechanic", "search", in_amm.replace("FAAA", "FZZZ"))) == "unknown_aircraft"
  })
}

// Three manuals, which aren't published in order of name. The last is then withdrawn.
fn with_three_manuals(scenario: fn()) {
  with_server(() => {
    text = "Torque the bolt."
    expect set_aircraft("A", unmodified) == "ok"
    publish_manual("DHC8", "SRM", 1, [passage("S", text)])
    publish_manual("DHC8", "IPC", 4, [passage("I", text)])
    publish_manual("DHC8", "AMM", 2, [passage("Z", text), passage("B", text)])
    publish_manual("DHC8", "SRM", 2, [])
    scenario()
  })
}

test "manuals are listed and searched in order of name, and ties stay in the order loaded" {
  with_three_manuals(() => {
    manuals = "[{heading(2, 2)},{heading(4, 1, manual: "IPC")},{heading(2, 0, manual: "SRM")}]"
    expect result_of(call("mechanic", "list_manuals", `{"model":"DHC8"}`))
      == "\{\"manuals\":{manuals}}"
    expect result_of(call("mechanic", "list_manuals", `{"model":"ATR72"}`)) == `{"manuals":[]}`

    lines = call("mechanic", "search", search_args("A", words_query("bolt")))
    expect hit_ids(lines) == ["Z", "B", "I"]
    scores = lines[..3].map(line => json.parse(line).at("hit").at("score").json())
    expect scores.all(score => score == scores[0])
    expect result_of(lines[3..]) == "\{\"total\":3,\"searched\":{manuals}}"
  })
}

test "a limit is from 0 to 10,000, and doesn't change the total" {
  with_three_manuals(() => {
    for (limit, hit_count) in [(0, 0), (10_000, 3)] {
      lines = call("mechanic", "search", search_args("A", words_query("bolt"), limit))
      expect hit_ids(lines).size == hit_count and total_of(lines) == 3
    }

    for limit in [10_001, -1] {
      lines = call("mechanic", "search", search_args("A", words_query("bolt"), limit))
      expect outcome(lines) == "bad_request"
    }
  })
}

// ## Excerpts

test "an excerpt's highlights count from the start of its fragment" {
  with_brake_manual(() => {
    expect excerpt(bolt_excerpt_args()) == [
      `{"id":1,"result":{"fragments":[{"start":17,"end":32,"text":"bolt AN6-12A to","highlights":[{"start":5,"end":12}]}]}}`,
    ]
  })
}

test "an excerpt is refused if the aircraft was modified after the search" {
  with_brake_manual(() => {
    expect search("C-FBBB", `{"parts":["an6-12a"]}`) == "BEFORE"
    expect set_aircraft("C-FBBB", modified) == "ok"
    expect outcome(excerpt(bolt_excerpt_args())) == "not_applicable"
  })
}

test "an excerpt is refused if the manual was revised after the search" {
  with_brake_manual(() => {
    publish(2, [passage("BEFORE", "Never use AN6-12A.")])
    expect outcome(excerpt(bolt_excerpt_args())) == "superseded"
  })
}

test "an excerpt is refused for an aircraft of another model" {
  with_brake_manual(() => {
    expect set_aircraft("C-FBBB", aircraft_record(model: "ATR72")) == "ok"
    expect outcome(excerpt(bolt_excerpt_args())) == "unknown_manual"
  })
}

test "a context is from 0 to 100 words" {
  with_three_manuals(() => {
    bolt = words_query("bolt")
    expect result_of(excerpt(excerpt_args("A", "Z", bolt, context: 100, revision: 2)))
      == `{"fragments":[{"start":0,"end":16,"text":"Torque the bolt.","highlights":[{"start":11,"end":15}]}]}`
    for context in [101, -1] {
      expect outcome(excerpt(excerpt_args("A", "Z", bolt, context, revision: 2))) == "bad_request"
    }
  })
}

// ## In a task

// Returns each hit's id, and whatever follows its score.
fn labeled_hits(aircraft: Str, query: Str) -> List<Text> {
  lines = call("mechanic", "search", search_args(aircraft, query))
  lines[..lines.size - 1].map(line => {
    from_score = line.cut_text(`"score":`).1 else panic("a hit has a score")
    "{hit_ids([line])[0]} {(from_score.cut(',').1 else "").trim_suffix("}}")}"
  })
}

test "a hit in a task has the task, its kind, and the first title that applies" {
  with_brake_task(() => {
    steel = `"title":"Steel brake installation"`
    carbon = `"title":"Carbon brake installation"`
    expect labeled_hits("LATE", `{"words":"torque"}`)
      == [`S4 "task":"32-410","kind":"step"`, `S2 "task":"32-41-01","kind":"step",` + steel]
    expect labeled_hits("POST", `{"words":"torque"}`)
      == [`S3 "task":"32-41-01","kind":"step",` + carbon]
    expect labeled_hits("POST", `{"words":"brake"}`) == [
      `T2 "task":"32-41-01","kind":"title",` + carbon,
      "X ",
      `S1 "task":"32-41-01","kind":"step",` + carbon,
      `W1 "task":"32-41-01","kind":"warning",` + carbon,
    ]
  })
}

fn search_in(task: Str, aircraft: Str, words: Str) -> List<Text> {
  args = json.object().put("aircraft", aircraft).put("task", task)
  call("mechanic", "search", args.object("query", json.object().put("words", words)).finish())
}

test "a search's task covers that name, and names that go on from it with a hyphen" {
  with_brake_task(() => {
    everywhere = call("mechanic", "search", search_args("LATE", `{"words":"torque"}`))
    expect hit_ids(everywhere) == ["S4", "S2"]
    for task in ["32-41", "32-41-01"] {
      lines = search_in(task, "LATE", "torque")
      expect lines.size == 2 and lines[0] == everywhere[1] and total_of(lines) == 1
    }

    for task in ["32-4", "32-41-", "32-41-01-1", "41"] {
      lines = search_in(task, "LATE", "torque")
      expect lines.size == 1 and total_of(lines) == 0
    }

    expect hit_ids(search_in("32", "LATE", "torque")) == ["S4", "S2"]
    expect hit_ids(search_in("32", "POST", "brake")) == ["T2", "S1", "W1"]
    expect outcome(search_in("", "LATE", "torque")) == "bad_request"
  })
}

// Returns the result of an excerpt with no words of context, as JSON.
fn excerpt_of(aircraft: Str, id: Str, words: Str) -> Text {
  result_of(excerpt(excerpt_args(aircraft, id, words_query(words), context: 0)))
}

const first_warning = `{"id":"W1","text":"Do not work on the brake under pressure."}`
const second_warning = `{"id":"W2","text":"Do not breathe carbon dust."}`

test "an excerpt in a task has the earlier warnings that apply, and any other has no such field" {
  with_brake_task(() => {
    bolt = `{"fragments":[{"start":11,"end":15,"text":"bolt","highlights":[{"start":0,"end":4}]}]`
    before_and_after_restart(() => {
      expect excerpt_of("POST", "S3", "bolt")
        == "{bolt},\"warnings\":[{first_warning},{second_warning}]}"
      expect excerpt_of("PRE", "S2", "bolt") == "{bolt},\"warnings\":[{first_warning}]}"
      expect excerpt_of("POST", "T2", "brake").ends_with(`}]}],"warnings":[]}`)
      expect excerpt_of("LATE", "S4", "valve").ends_with(`}]}],"warnings":[]}`)
      expect excerpt_of("POST", "X", "brake")
        == `{"fragments":[{"start":0,"end":5,"text":"Brake","highlights":[{"start":0,"end":5}]}]}`
    })
  })
}

test "a warning's own excerpt is the whole of it" {
  with_brake_task(() => {
    whole = `{"start":0,"end":27,"text":"Do not breathe carbon dust.","highlights":[{"start":22,"end":26}]}`
    expect excerpt_of("POST", "W2", "dust")
      == "\{\"fragments\":[{whole}],\"warnings\":[{first_warning}]}"
  })
}
