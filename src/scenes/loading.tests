// An editor's draft: what a load is refused for, and which calls drop the draft.
import server/scenarios { set_disk_fault }
import ../main { with_server }
import ./client {
  begin, call, cancel_call, for_all, heading, in_task, index, index_call, listed_revisions, load,
  load_args, outcome, passage, passage_ids, prepare, prepare_in_loads, publish, read_task,
  replies_to, request, result_of, search_args, send, set_aircraft, sign_in, unmodified, words_query,
}
import ./libraries { long, with_revision_pending }

with scenarios

// ## Refused loads

test "a load that's refused for any reason drops the draft" {
  with_server(() => {
    expect begin("editor", heading(1, 2)) == "ok"
    expect load("editor", [passage("A", "brake")]) == "ok"
    for_no_aircraft = passage("B", "brake", "")
    misspelled = passage("B", "brake", `{"first_serial":1,"instaled":["SB-1"]}`)
    too_many = passage("B", "brake") + "," + passage("C", "brake")
    wrong = each(for_no_aircraft, misspelled, too_many, passage("A", "brake"), "7")
    expect load("editor", [wrong]) == "bad_request"
    expect load("editor", [passage("B", "brake")]) == "no_draft"
    expect index("editor") == "no_draft"
    expect listed_revisions() == []
  })
}

test "a load is refused if a kind has no task or is unknown, or a title or warning is too long" {
  with_server(() => {
    title = in_task("32-41-01", "title", "T", "é".repeat(100))
    warning = in_task("32-41-01", "warning", "W", "é".repeat(2000))
    step = in_task("32-41-01", "step", "S", "x".repeat(60_000))
    for wrong in [
      warning.replace(`"task":"32-41-01",`, ""),
      step.replace(`"task":"32-41-01",`, ""),
      in_task("32-41-01", "note", "N", "Brakes wear."),
      in_task("32-41-a", "", "S", "Fit the brake."),
      in_task("32-41-01", "title", "T", "é".repeat(100) + "."),
      in_task("32-41-01", "warning", "W", "é".repeat(2000) + "."),
    ] {
      expect begin("editor", heading(1, 3)) == "ok"
      expect load("editor", [passage("X", "Brake wear limits."), wrong]) == "bad_request"
      expect load("editor", [title, warning, step]) == "no_draft"
    }

    publish(1, [title, warning, step])
  })
}

test "after 250 warnings of one task, only another task can have more" {
  with_server(() => {
    warnings = List.filled_by(251, i => in_task("32-41-01", "warning", "W{i}", "Keep clear."))
    for (task, ending) in [("32-41-01", "bad_request"), ("32-41-02", "ok")] {
      expect begin("editor", heading(1, 251)) == "ok"
      expect load("editor", warnings[..250]) == "ok"
      expect load("editor", [warnings[250].replace("32-41-01", task)]) == ending
    }
  })
}

test "a group can't have one spelling installed and another not installed" {
  with_server(() => {
    expect begin("editor", heading(1, 1)) == "ok"
    group = `{"first_serial":1,"installed":["SB32-1"],"not_installed":["SB-32-1"]}`
    expect load("editor", [passage("A", "Torque the bolt.", group)]) == "bad_request"
  })
}

test "a refused warning drops the draft, so the step behind it can't get ahead of it" {
  with_server(() => {
    expect set_aircraft("A", unmodified) == "ok"
    publish(1, [passage("X", "Valve limits.")])
    warning = in_task("T", "warning", "W", "Release the pressure.")
    step = in_task("T", "step", "S", "Open the valve.")

    expect begin("editor", heading(2, 2)) == "ok"
    loads = [in_task("T", "warning", "W", "x".repeat(4001)), step].map(
      it => request(1, "load", load_args([it]))
    )
    expect send("editor", loads.join("")).map(line => outcome([line]))
      == ["bad_request", "no_draft"]
    expect load("editor", [warning]) == "no_draft"
    expect index("editor") == "no_draft"
    expect listed_revisions() == [1]

    prepare_in_loads("editor", 2, [[warning], [step]])
    expect index("editor") == "ok"
    expect passage_ids(read_task("A", "T")) == ["W", "S"]
  })
}

test "a load with wrong arguments drops its own connection's draft, but an early index doesn't" {
  with_server(() => {
    first = in_task("T", "", "S1", "Open the valve.")
    second = in_task("T", "", "S2", "Close the valve.")
    sign_in("other editor")
    for connection in ["editor", "other editor"] {
      expect begin(connection, heading(1, 2)) == "ok"
      expect load(connection, [first]) == "ok"
    }

    expect index("editor") == "incomplete"
    expect call("editor", "load", load_args([second])) == [`{"id":1,"result":{"loaded":2}}`]

    expect begin("editor", heading(1, 2)) == "ok"
    expect load("editor", [first]) == "ok"
    expect load("editor", [second.replace(`"task"`, `"knd":"warning","task"`)]) == "bad_request"
    expect load("editor", [second]) == "no_draft"

    expect load("other editor", [second]) == "ok"
    expect index("other editor") == "ok"
  })
}

test "a load with several faults is told of its count, then of a passage, and then of its warnings" {
  with_server(() => {
    warnings = List.filled_by(251, i => in_task("T", "warning", "W{i + 1}", "Keep clear."))
    for (passage_count, applies_to, message) in [
      (251, "", "the revision was begun with 251 passages"),
      (252, "", "X: it applies to no aircraft"),
      (252, for_all, "W251: a task can't have over 250 warnings"),
    ] {
      expect begin("editor", heading(1, passage_count)) == "ok"
      expect call("editor", "load", load_args(warnings + [passage("X", "brake", applies_to)]))
        == ["\{\"id\":1,\"error\":\{\"code\":\"bad_request\",\"message\":\"{message}\"}}"]
    }
  })
}

// ## Other calls

test "a refused begin drops the earlier draft, so the loads that follow can't end up in it" {
  with_server(() => {
    publish(1, [passage("A", "brake")])
    expect begin("editor", heading(2, 1)) == "ok"
    (args, refusal) = each(
      (heading(1, 1), "not_newer"),
      (heading(2, 1, manual: "ipc"), "bad_request"),
      (heading(2, 250_001), "bad_request"),
      ("[]", "bad_request"),
    )
    expect begin("editor", args) == refusal
    expect load("editor", [passage("B", "seal")]) == "no_draft"
    expect index("editor") == "no_draft"
    expect listed_revisions() == [1]
  })
}

test "a revision with a passage missing can't be indexed" {
  with_server(() => {
    expect index("editor") == "no_draft"
    expect load("editor", [passage("A", "brake")]) == "no_draft"
    expect begin("editor", heading(1, 2)) == "ok"
    expect load("editor", [passage("A", "brake")]) == "ok"
    expect index("editor") == "incomplete"
    expect listed_revisions() == []

    expect load("editor", [passage("B", "brake")]) == "ok"
    expect index("editor") == "ok"
  })
}

test "index uses its draft up, whether it succeeds or is refused" {
  with_server(() => {
    prepare("editor", 1, [passage("A", "brake")])
    ending = each("ok", "bad_request", "unavailable")
    if ending == "unavailable" { set_disk_fault(:full) }
    args = if ending == "bad_request" { `{"force":true}` } else { "\{}" }
    expect outcome(call("editor", "index", args)) == ending
    expect index("editor") == "no_draft"
  })
}

test "canceled indexing uses its draft up" {
  with_revision_pending(long, () => {
    expect outcome(replies_to(1, send("editor", index_call + cancel_call))) == "canceled"
    expect outcome(send("editor", index_call)) == "no_draft"
    expect load("editor", []) == "no_draft"
    expect listed_revisions() == [2]
  })
}

test "the refusal of any other call leaves the draft" {
  with_server(() => {
    expect begin("editor", heading(1, 2)) == "ok"
    expect load("editor", [passage("S1", "brake")]) == "ok"
    expect outcome(call("editor", "search", search_args("NONE", words_query("brake"))))
      == "unknown_aircraft"
    expect set_aircraft("a", unmodified) == "bad_request"
    expect outcome(call("editor", "fly", "\{}")) == "bad_request"

    expect result_of(call("editor", "load", load_args([]))) == `{"loaded":1}`
    expect result_of(call("editor", "load", load_args([passage("S2", "brake")]))) == `{"loaded":2}`
    expect index("editor") == "ok"
    expect listed_revisions() == [1]
  })
}
