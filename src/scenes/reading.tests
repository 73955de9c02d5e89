// Reading a task with `read_task`.
import server/scenarios
import ../main { with_server }
import ./client {
  before_and_after_restart, call, in_task, outcome, passage_ids, place, publish, read_args,
  read_result, read_task, set_aircraft, unmodified,
}
import ./libraries { strut_passages, with_brake_task, with_strut_task }

with scenarios

// ## From the top

test "a task is read in order, with just what applies, before and after a restart" {
  with_brake_task(() => {
    before_and_after_restart(() => {
      expect read_task("POST", "32-41-01") == [
        `{"id":1,"passage":{"id":"T2","kind":"title","text":"Carbon brake installation","highlights":[]}}`,
        `{"id":1,"passage":{"id":"W1","kind":"warning","text":"Do not work on the brake under pressure.","highlights":[]}}`,
        `{"id":1,"passage":{"id":"S1","kind":"step","text":"Fit the brake on the axle.","highlights":[]}}`,
        `{"id":1,"passage":{"id":"W2","kind":"warning","text":"Do not breathe carbon dust.","highlights":[]}}`,
        `{"id":1,"passage":{"id":"S3","kind":"step","text":"Torque the bolt to 55 Nm.","highlights":[]}}`,
        `{"id":1,"passage":{"id":"W3","kind":"warning","text":"Keep clear of the wheel.","highlights":[]}}`,
        `{"id":1,"result":{"revision":1,"total":6}}`,
      ]

      lines = read_task("PRE", "32-41-01", `,"revision":1`)
      expect passage_ids(lines) == ["T1", "W1", "S1", "S2", "W3"]
      expect lines[5..] == [read_result(1, 5)]
    })
  })
}

test "a query highlights the passages that match all of it, and leaves none out" {
  with_brake_task(() => {
    var expected = read_task("POST", "32-41-01")
    expect read_task("POST", "32-41-01", `,"query":{"words":"propeller"}`) == expected

    expected[2] = expected[2].replace("[]", `[{"start":8,"end":13},{"start":21,"end":25}]`)
    expect read_task("POST", "32-41-01", `,"query":{"words":"brake axle"}`) == expected
  })
}

test "a refused read sends no passage, and gives the first reason that holds" {
  with_brake_task(() => {
    other_manual = read_args("PRE", "32-41", `,"revision":2`).replace("AMM", "IPC")
    for (args, refusal) in [
      (other_manual.replace("PRE", "NONE").replace("32-41", "32 41"), "bad_request"),
      (read_args("NONE", "32-41-01", `,"query":{}`), "bad_request"),
      (read_args("PRE", "32-41-01", `,"context":0`), "bad_request"),
      (`{"aircraft":"PRE","task":"32-41-01"}`, "bad_request"),
      (other_manual.replace("PRE", "NONE"), "unknown_aircraft"),
      (other_manual, "unknown_manual"),
      (read_args("PRE", "32-41", `,"revision":2`), "superseded"),
      (read_args("PRE", "32-41"), "unknown_task"),
      (read_args("PRE", "32-410"), "not_applicable"),
    ] {
      lines = call("mechanic", "read_task", args)
      expect lines.size == 1 and outcome(lines) == refusal
    }
  })
}

test "a read with no revision gets the current one, and one that has been replaced is refused" {
  with_brake_task(() => {
    publish(2, [in_task("32-41-01", "", "S1", "Fit the brake on the axle.")])
    expect outcome(read_task("PRE", "32-41-01", `,"revision":1`)) == "superseded"
    lines = read_task("PRE", "32-41-01")
    expect passage_ids(lines) == ["S1"] and lines[1..] == [read_result(2, 1)]
  })
}

// ## Picking a task up

// Returns the ids that are sent from this passage of revision 1, and checks their total.
fn picked_up(aircraft: Str, task: Str, id: Str) -> Text {
  lines = read_task(aircraft, task, place(id))
  ids = passage_ids(lines)
  expect lines[ids.size..] == [read_result(1, ids.size)]
  ids.join(" ")
}

test "a task is picked up at the passage that's named, before and after a restart" {
  with_strut_task(() => {
    before_and_after_restart(() => {
      expect read_task("POST", "12-10-01", place("S2")) == [
        `{"id":1,"passage":{"id":"S2","kind":"step","text":"Remove the valve cap.","highlights":[]}}`,
        `{"id":1,"passage":{"id":"S4","kind":"step","text":"Connect the long hose.","highlights":[]}}`,
        `{"id":1,"passage":{"id":"W1","kind":"warning","text":"Use only dry nitrogen.","highlights":[]}}`,
        `{"id":1,"passage":{"id":"S5","kind":"step","text":"Open the valve.","highlights":[]}}`,
        `{"id":1,"result":{"revision":1,"total":4}}`,
      ]
      expect picked_up("PRE", "12-10-01", "S2") == "S2 S3 W1 S5"
    })
  })
}

test "a task can be picked up at its first passage or its last" {
  with_strut_task(() => {
    whole = read_task("POST", "12-10-01", `,"revision":1`)
    expect picked_up("POST", "12-10-01", "T1") == "T1 S1 S2 S4 W1 S5"
    expect read_task("POST", "12-10-01", place("T1")) == whole
    expect read_task("POST", "12-10-01", `,"from":null`) == whole
    expect picked_up("POST", "12-10-02", "C2") == "C2"
  })
}

test "a query highlights a task that's picked up" {
  with_strut_task(() => {
    var expected = read_task("POST", "12-10-01", place("S2"))
    expected[0] = expected[0].replace("[]", `[{"start":11,"end":16}]`)
    expected[3] = expected[3].replace("[]", `[{"start":9,"end":14}]`)
    expect read_task("POST", "12-10-01", place("S2") + `,"query":{"words":"valve"}`) == expected
  })
}

test "the earlier warnings that apply come first, whenever a step is still to come" {
  with_brake_task(() => {
    expect picked_up("POST", "32-41-01", "S3") == "W1 W2 S3 W3"
    expect picked_up("PRE", "32-41-01", "S2") == "W1 S2 W3"
    expect picked_up("POST", "32-41-01", "W2") == "W1 W2 S3 W3"
    expect picked_up("POST", "32-41-01", "W1") == "W1 S1 W2 S3 W3"
    expect picked_up("POST", "32-41-01", "W3") == "W3"

    lines = read_task("POST", "32-41-01", place("S3") + `,"query":{"words":"dust"}`)
    expect lines[1]
      == `{"id":1,"passage":{"id":"W2","kind":"warning","text":"Do not breathe carbon dust.","highlights":[{"start":22,"end":26}]}}`
  })
}

test "a title that's loaded after the place is sent like any later passage" {
  with_server(() => {
    expect set_aircraft("PRE", unmodified) == "ok"
    publish(1, strut_passages()[1..] + strut_passages()[..1])
    expect picked_up("PRE", "12-10-01", "S5") == "W1 S5 T1"
    expect picked_up("PRE", "12-10-01", "T1") == "T1"
  })
}

test "a place that can't be found is refused for the first reason that holds, with no passage" {
  with_strut_task(() => {
    for (args, refusal) in [
      (read_args("POST", "12-10-01", `,"from":"S2"`), "bad_request"),
      (read_args("NONE", "12-10-01", `,"from":"S2"`), "bad_request"),
      (read_args("POST", "12-10-01", place("s2")), "bad_request"),
      (read_args("POST", "12-10-01", place("")), "bad_request"),
      (read_args("NONE", "12-10", place("S9", 2)), "unknown_aircraft"),
      (read_args("POST", "12-10", place("S9", 2)).replace("AMM", "IPC"), "unknown_manual"),
      (read_args("POST", "12-10", place("S9", 2)), "superseded"),
      (read_args("POST", "12-10", place("S2")), "unknown_task"),
      (read_args("POST", "12-10-01", place("C1")), "unknown_passage"),
      (read_args("POST", "12-10-01", place("X")), "unknown_passage"),
      (read_args("POST", "12-10-01", place("S9")), "unknown_passage"),
      (read_args("POST", "12-10-02", place("S3")), "unknown_passage"),
      (read_args("POST", "12-10-01", place("S3")), "not_applicable"),
    ] {
      lines = call("mechanic", "read_task", args)
      expect lines.size == 1 and outcome(lines) == refusal
    }
  })
}

test "a task of which nothing applies is refused for that, even if it lacks the place" {
  with_brake_task(() => {
    lines = read_task("PRE", "32-410", place("S9"))
    expect lines.size == 1 and outcome(lines) == "not_applicable"
  })
}

test "a place in a revision that has been replaced is refused, even if the new one has its id" {
  with_strut_task(() => {
    earlier = read_task("POST", "12-10-01", place("S2"))
    publish(2, strut_passages())
    for id in ["S2", "S9"] {
      lines = read_task("POST", "12-10-01", place(id))
      expect lines.size == 1 and outcome(lines) == "superseded"
    }

    expect read_task("POST", "12-10-01", place("S2", 2)) == earlier[..4] + [read_result(2, 4)]
  })
}
