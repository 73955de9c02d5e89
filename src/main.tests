// These tests run the real main on a simulated network, disk and clock.
import sim
import tasks
import server/scenarios {
  checkpoint, count_writes_containing, power_loss, send_sigterm, set_disk_fault, start, wait,
  write_bytes,
}
import ./passages { Effectivity, Passage }
import ./samples
import ./scenes/client {
  aircraft_record, begin, call, cancel_call, excerpt, excerpt_args, get_aircraft, heading, hit_ids,
  in_task, in_time, index, index_call, lines_in, listed_revisions, load, lose_power_and_restart,
  modified, outcome, passage, passage_ids, place, prepare, publish, read_args, read_result,
  read_task, reconnect_editor, replies_to, request, search, search_args, send, set_aircraft,
  sign_in, stall, token, too_late, total_of, unmodified, words_query,
}
import ./scenes/libraries {
  long, numbered, numbered_ids, numbered_task, search_for_brakes, short, strut_passages,
  with_brake_manual, with_revision_pending,
}

with scenarios

const settings: [Str] = ["--listen", "127.0.0.1:8090", "EDITOR_TOKENS=eve:{token}"]

// Starts the server, with an editor signed in on the connection "editor".
pub fn with_server(scenario: fn()) {
  scenarios.run(main, settings: settings, () => {
    sign_in("editor")
    scenario()
  })
}

// ## Data from an earlier release

// Saves a group that has one spelling installed and another not installed. An earlier release could
// do that, though `load` now refuses it.
fn save_both_spellings() {
  both = Effectivity { first_serial: 1, installed: ["SB32-1"], not_installed: ["SB-32-1"] }
  revision = samples.revision_of([
    Passage { id: "BOTH", text: "bolt", applies_to: [both] },
    Passage { id: "LATE", text: "bolt", applies_to: [both, Effectivity { first_serial: 8 }] },
    samples.for_all("ALL", "bolt"),
  ])

  with saved_state.Store = database.open_in("data", state.options) {
    with Restored = restored.Indexes {} { state.publish(revision) }
  }
}

fn main_after_saving_both_spellings() -> u8 {
  save_both_spellings() catch e { panic("couldn't save the earlier data: {e}") }
  main()
}

test "such a group that was saved earlier includes no aircraft, and its manual is still searched" {
  scenarios.run(main_after_saving_both_spellings, settings: settings, () => {
    sign_in("editor")
    spellings: List<List<Str>> = [[], ["SB32-1"], ["SB-32-1"], ["SB32-1", "SB-32-1"]]
    for modifications in spellings {
      expect set_aircraft("C-FAAA", aircraft_record(modifications)) == "ok"
      expect search("C-FAAA", `{"words":"bolt"}`) == "ALL"
      expect set_aircraft("C-FAAA", aircraft_record(modifications, serial: 8)) == "ok"
      expect search("C-FAAA", `{"words":"bolt"}`) == "LATE ALL"
    }
  })
}

// ## Null

test "a field that may be left out may be null" {
  with_server(() => {
    expect set_aircraft("A", unmodified) == "ok"
    count = each(1, 25)
    group = `{"first_serial":1,"installed":null,"not_installed":null}`
    prepare("editor", 1, List.filled_by(count, i => passage("S{i}", "Torque the bolt.", group)))
    expect outcome(call("editor", "index", "null")) == "ok"

    query = `{"words":"bolt","phrases":null,"near":null,"parts":null}`
    lines = call("mechanic", "search", "\{\"aircraft\":\"A\",\"query\":{query},\"limit\":null}")
    expect hit_ids(lines) == List.filled_by(min(count, 20), i => "S{i}")
    expect total_of(lines) == count
    expect search("A", `{"words":null,"phrases":["the bolt"]}`).starts_with("S0")
  })
}

test "a required field or an unknown one can't be null" {
  with_server(() => {
    expect set_aircraft("A", unmodified) == "ok"
    publish(1, [passage("S", "Torque the bolt.")])
    for args in [
      `{"aircraft":"A","query":{"words":null}}`,
      `{"aircraft":null,"query":{"words":"bolt"}}`,
      `{"aircraft":"A","query":{"words":"bolt"},"limt":null}`,
      `{"aircraft":"A","query":{"words":"bolt","phrases":[null]}}`,
    ] {
      expect outcome(call("mechanic", "search", args)) == "bad_request"
    }

    expect set_aircraft("A", `{"model":"DHC8","serial":7,"modifications":null}`) == "bad_request"
    for group in [`{"first_serial":null}`, `{"first_serial":1,"instaled":null}`] {
      expect begin("editor", heading(2, 1)) == "ok"
      expect load("editor", [passage("S", "Torque the bolt.", group)]) == "bad_request"
    }
  })
}

// ## Calls at the same time

test "a client may send more calls than can be open, and each gets its own replies" {
  with_brake_manual(() => {
    lines = send("mechanic", List.filled_by(20, id => search_for_brakes(id)).join(""))
    for id in 0..20 {
      expect hit_ids(replies_to(id, lines)) == ["WEAR", "AFTER"]
      expect outcome(replies_to(id, lines)) == "ok"
    }
  })
}

test "searches see the old revision until the new one is on disk, even on the editor's connection" {
  with_revision_pending(long, () => {
    set_disk_fault(:slow(5s))
    expect index("editor") == "silence"
    for connection in ["mechanic", "editor"] {
      lines = send(connection, search_for_brakes(2))
      expect hit_ids(lines) == numbered_ids(2, 6) and outcome(lines) == "ok"
    }

    old_hit = excerpt_args("C-FAAA", "R2-5", words_query("brake"), context: 0, revision: 2)
    expect outcome(excerpt(old_hit)) == "ok"

    expect send("editor", "") == ["\{\"id\":1,\"result\":{heading(3, 7)}}"]
    expect hit_ids(send("mechanic", search_for_brakes(2))) == numbered_ids(3, 7)
  })
}

test "searches that race with two editors each see one whole revision" {
  with_revision_pending(short, () => {
    sign_in("other editor")
    prepare("other editor", 4, numbered(4, 1, short))
    (_, newest, results) = simulate(
      only: [],
      () => tasks.all(
        () => call("editor", "index", "\{}"),
        () => call("other editor", "index", "\{}"),
        () => tasks.map_index(3, i => hit_ids(send("mechanic-{i}", search_for_brakes(1)))),
      ),
    )

    for ids in results {
      expect [numbered_ids(2, 6), numbered_ids(3, 7), numbered_ids(4, 1)].has(ids)
    }

    expect outcome(newest) == "ok" and listed_revisions() == [4]
  })
}

test "a slow reader holds nobody up, and its stream stays on the revision that it began with" {
  with_server(() => {
    expect set_aircraft("C-FAAA", modified) == "ok"
    ids: List<Text> = List.filled_by(3000, i => "{i}".pad_start(64, '0'))
    publish(1, ids.map(id => passage(id, "brake")))
    reader = stall(search_for_brakes(1))

    publish(2, [passage("NEW", "brake")])
    expect search("C-FAAA", `{"words":"brake"}`) == "NEW"
    expect lines_in(reader.received).size < 100
    lines = reader.resume()
    expect hit_ids(lines) == ids
    expect lines.last()?.contains(heading(1, 3000)) == true
  })
}

test "whatever fails, a manual is wholly its old revision or its new one, and a confirmed one stays" {
  with_revision_pending(long, () => {
    lines = simulate(() => call("editor", "index", "\{}"))

    ids = hit_ids(send("mechanic", search_for_brakes(1)))
    match outcome(replies_to(1, lines)) {
      "ok" => expect ids == numbered_ids(3, 7)
      "unavailable" => expect ids == numbered_ids(2, 6)
      else => expect ids == numbered_ids(2, 6) or ids == numbered_ids(3, 7)
    }
  })
}

test "whatever fails, an aircraft has its old record or its new one, and a confirmed one stays" {
  with_server(() => {
    expect set_aircraft("C-FAAA", unmodified) == "ok"
    change = "\{\"name\":\"C-FAAA\",\"aircraft\":{modified}}"
    lines = simulate(() => call("editor", "set_aircraft", change))

    power_loss()
    start([])
    record = get_aircraft("C-FAAA")
    is_old = record == ["\{\"id\":1,\"result\":{unmodified}}"]
    is_new = record == ["\{\"id\":1,\"result\":{modified}}"]
    match outcome(replies_to(1, lines)) {
      "ok" => expect is_new
      "unavailable" => expect is_old
      else => expect is_old or is_new
    }
  })
}

test "a slow reader of a task keeps its revision and its record, and can cancel" {
  with_server(() => {
    expect set_aircraft("PRE", unmodified) == "ok"
    publish(1, numbered_task(1, 240, 4000))
    reader = stall(request(1, "read_task", read_args("PRE", "32-41-01")))

    publish(2, numbered_task(2, 1, short))
    expect set_aircraft("PRE", aircraft_record(["SB-32-1"])) == "ok"
    expect outcome(read_task("PRE", "32-41-01")) == "not_applicable"

    cancels = each(false, true)
    lines = reader.resume(if cancels { cancel_call } else { "" })
    ids = passage_ids(lines)
    expect ids == numbered_ids(1, ids.size)
    if cancels {
      expect 0 < ids.size < 240 and lines.size == ids.size + 2
      expect lines[ids.size] == in_time and outcome(lines) == "canceled"
    } else {
      expect lines[240..] == [read_result(1, 240)]
    }
  })
}

test "large excerpts that were asked for together don't all go ahead of a later search" {
  with_server(() => {
    expect set_aircraft("C-FAAA", modified) == "ok"
    warnings = List.filled_by(50, i => in_task("T", "warning", "W{i}", "x".repeat(4000)))
    publish(1, warnings + [in_task("T", "step", "S", "brake")])
    args = excerpt_args("C-FAAA", "S", words_query("brake"))
    reader = stall(List.filled_by(7, i => request(i + 1, "excerpt", args)).join(""))

    lines = reader.resume(search_for_brakes(0))
    for id in 0..8 { expect outcome(replies_to(id, lines)) == "ok" }
    expect hit_ids(lines[..5]) == ["S"]
  })
}

test "a client that reads nothing for a minute is disconnected, and gets no result" {
  with_server(() => {
    expect set_aircraft("PRE", unmodified) == "ok"
    publish(1, numbered_task(1, 240, 4000))
    pause = each(55s, 70s)
    _ = stall(request(1, "read_task", read_args("PRE", "32-41-01")), pause)

    reply = write_bytes("slow", "", 10s)
    expect reply.is_closed() == (pause > 1m)
    expect reply.bytes().utf8_lossy().contains(read_result(1, 240)) == (pause < 1m)
  })
}

test "reads that race with indexing and a modification each get one whole task, or none of it" {
  with_server(() => {
    expect set_aircraft("PRE", unmodified) == "ok"
    publish(2, numbered_task(2, 3, short))
    sign_in("other editor")
    prepare("other editor", 3, numbered_task(3, 4, short))
    (_, _, results) = simulate(
      only: [],
      () => tasks.all(
        () => call("other editor", "index", "\{}"),
        () => set_aircraft("PRE", aircraft_record(["SB-32-1"])),
        () => tasks.map_index(
          3,
          i => call("mechanic-{i}", "read_task", read_args("PRE", "32-41-01")),
        ),
      ),
    )

    for lines in results {
      ids = passage_ids(lines)
      match ids.size {
        0 => expect outcome(lines) == "not_applicable"
        3 => expect ids == numbered_ids(2, 3) and lines[3..] == [read_result(2, 3)]
        else => expect ids == numbered_ids(3, 4) and lines[4..] == [read_result(3, 4)]
      }
    }
  })
}

test "readers who pick a task up while it's revised each get the rest of their revision, or none" {
  with_server(() => {
    expect set_aircraft("PRE", unmodified) == "ok"
    publish(1, strut_passages())
    prepare("editor", 2, strut_passages().reversed())
    args = read_args("PRE", "12-10-01", place("S2"))
    (_, results) = simulate(
      only: [],
      () => tasks.all(
        () => call("editor", "index", "\{}"),
        () => tasks.map_index(3, i => call("mechanic-{i}", "read_task", args)),
      ),
    )

    for lines in results {
      if lines.size == 1 {
        expect outcome(lines) == "superseded"
      } else {
        expect passage_ids(lines) == ["S2", "S3", "W1", "S5"] and lines[4..] == [read_result(1, 4)]
      }
    }
  })
}

// ## Canceling

test "canceled indexing leaves the old revision whole, and can be done again" {
  with_revision_pending(long, () => {
    lines = send("editor", index_call + cancel_call)
    expect replies_to(2, lines) == [in_time] and outcome(replies_to(1, lines)) == "canceled"
    expect hit_ids(send("mechanic", search_for_brakes(1))) == numbered_ids(2, 6)

    lose_power_and_restart()
    expect hit_ids(send("mechanic", search_for_brakes(1))) == numbered_ids(2, 6)

    reconnect_editor()
    publish(3, numbered(3, 1, long))
  })
}

// Leaves this many calls open on the editor's connection, each waiting for a slow disk.
fn open_slow_calls(count: Size) {
  set_disk_fault(:slow(5s))
  for i in 0..count {
    expect begin("editor", heading(1, 0, model: "OTHER-{i}")) == "ok"
    expect write_bytes("editor", request(10 + i, "index", "\{}"), 10ms).bytes().is_empty()
  }
}

test "a cancel that's straight behind `index` is in time, with up to eight calls open" {
  other_calls = each(0..8)
  passage_count = each(0, 1, 7)
  with_revision_pending(short, () => {
    open_slow_calls(other_calls)
    prepare("editor", 3, numbered(3, passage_count, short))
    lines = send("editor", index_call + cancel_call)
    expect replies_to(2, lines) == [in_time] and outcome(replies_to(1, lines)) == "canceled"

    wait(5m)
    expect hit_ids(send("mechanic", search_for_brakes(1))) == numbered_ids(2, 6)
  })
}

test "it's too late to cancel a revision that's being saved" {
  with_revision_pending(long, () => {
    set_disk_fault(:slow(5s))
    expect outcome(send("editor", index_call)) == "silence"
    expect send("editor", cancel_call) == [too_late]
    expect outcome(send("editor", "")) == "ok"
    expect listed_revisions() == [3]
  })
}

test "however a cancel races with indexing, both replies tell the truth" {
  with_revision_pending(short, () => {
    lines = simulate(only: [], () => {
      first = write_bytes("editor", index_call, Duration.from_ms(Sim.below(4))).bytes()
      lines_in(first) + send("editor", cancel_call) + send("editor", "")
    })

    ids = hit_ids(send("mechanic", search_for_brakes(1)))
    if replies_to(2, lines) == [in_time] {
      expect outcome(replies_to(1, lines)) == "canceled" and ids == numbered_ids(2, 6)
      expect lines.find(in_time) == lines.size - 2  // No notice follows the cancel.
    } else {
      expect replies_to(2, lines) == [too_late]
      expect outcome(replies_to(1, lines)) == "ok" and ids == numbered_ids(3, 7)
    }
  })
}

test "a canceled search sends no more hits, and a client can only cancel its own calls" {
  with_server(() => {
    expect set_aircraft("C-FAAA", modified) == "ok"
    publish(1, List.filled_by(3000, i => passage("{i}".pad_start(64, '0'), "brake")))
    reader = stall(search_for_brakes(1))
    expect send("mechanic", cancel_call) == [too_late]

    lines = reader.resume(cancel_call)
    expect 0 < hit_ids(lines).size < 3000
    expect lines[lines.size - 2] == in_time and outcome(lines) == "canceled"
  })
}

test "a cancel ends only its own call, and that call's id can be used again" {
  with_server(() => {
    expect set_aircraft("C-FAAA", modified) == "ok"

    // These are more hits than get through before the cancel is read.
    ids: List<Text> = List.filled_by(7000, i => "{i}".pad_start(64, '0'))
    publish(1, ids.map(id => passage(id, "brake")))
    reader = stall(search_for_brakes(1) + search_for_brakes(3))

    lines = reader.resume(cancel_call)
    from_cancel = lines[(lines.find(in_time) else panic("the cancel was too late"))..]
    expect replies_to(1, from_cancel).map(line => outcome([line])) == ["canceled"]
    expect hit_ids(replies_to(3, lines)) == ids and outcome(replies_to(3, from_cancel)) == "ok"

    expect send("slow", cancel_call) == [too_late]
    expect outcome(call("slow", "search", search_args("C-FAAA", `{"words":"seal"}`))) == "ok"
  })
}

// ## Connections

test "a connection is closed after ten minutes of silence" {
  with_server(() => {
    wait(9m)
    expect not write_bytes("editor", "", 1s).is_closed()
    wait(1m)
    expect write_bytes("editor", "", 1s).is_closed()
  })
}

test "using the id of an open call closes the connection" {
  with_revision_pending(long, () => {
    reply = write_bytes("editor", request(1, "index", "\{}") + search_for_brakes(1), 10s)
    expect reply.bytes().utf8_lossy().contains(`{"id":null,"error":{"code":"bad_request"`)
    expect reply.is_closed()
  })
}

test "only an editor may send a long line" {
  with_server(() => {
    padded = `{"model":"DHC8"}`.pad_end(70_000)
    expect outcome(call("editor", "list_manuals", padded)) == "ok"
    expect call("mechanic", "list_manuals", padded)
      == [`{"id":null,"error":{"code":"bad_request","message":"the line is too long"}}`]
  })
}

test "a shutdown waits for a revision that's being saved" {
  with_revision_pending(long, () => {
    set_disk_fault(:slow(1s))
    expect index("editor") == "silence"
    send_sigterm()
    expect send("editor", "") == [
      "\{\"id\":1,\"result\":{heading(3, 7)}}",
      `{"id":null,"error":{"code":"unavailable","message":"the server is shutting down"}}`,
    ]
  })
}

test "only an editor can change the library, and anyone else who tries is disconnected" {
  with_server(() => {
    change = request(2, "set_aircraft", "\{\"name\":\"C-FAAA\",\"aircraft\":{modified}}")
    first =
      each(change, request(1, "begin", heading(1, 0)), request(1, "sign_in", `{"token":"a guess"}`))
    reply = write_bytes("stranger", first + change, 1s)
    expect lines_in(reply.bytes()).map(line => outcome([line])) == ["forbidden"]
    expect reply.is_closed()
    expect outcome(get_aircraft("C-FAAA")) == "unknown_aircraft"
  })
}

test "a token is never repeated in a reply, the log or the saved data" {
  with_server(() => {
    since = checkpoint()
    sign_in("other editor")
    expect set_aircraft("C-FAAA", modified) == "ok"
    for (args, refusal) in [
      (`"TOKEN"`, "bad_request"),
      (`{"token":["TOKEN"]}`, "bad_request"),
      (`{"token":"TOKEN-mistyped"}`, "forbidden"),
    ] {
      lines = call("stranger", "sign_in", args.replace("TOKEN", token))
      expect outcome(lines) == refusal and not lines[0].contains(token)
    }

    expect since.places_reached(token) == [] and count_writes_containing(token) == 0
    expect count_writes_containing("SB-1") > 0
  })
}

test "an unknown call is refused, and a line that isn't a call closes the connection" {
  with_server(() => {
    expect outcome(call("mechanic", "fly", "\{}")) == "bad_request"

    reply = write_bytes("mechanic", "hello\n" + request(2, "get_aircraft", `{"name":"A"}`), 1s)
    expect lines_in(reply.bytes()).size == 1
    expect reply.bytes().starts_with(`{"id":null,"error":{"code":"bad_request"`)
    expect reply.is_closed()
  })
}

test "a shutdown doesn't wait for an idle client" {
  with_server(() => {
    expect set_aircraft("C-FAAA", modified) == "ok"
    since = checkpoint()
    send_sigterm()
    expect since.exit_codes() == [0]
    expect checkpoint().at - since.at < 1000
  })
}
