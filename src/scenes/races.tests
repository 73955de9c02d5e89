// Calls that run at the same time as each other, or as a fault.
import tasks
import server/scenarios { power_loss, set_disk_fault, start }
import ../main { with_server }
import ./client {
  aircraft_record, call, excerpt, excerpt_args, get_aircraft, heading, hit_ids, index,
  listed_revisions, modified, outcome, passage_ids, place, prepare, publish, read_args, read_result,
  replies_to, send, set_aircraft, sign_in, unmodified, words_query,
}
import ./libraries {
  long, numbered, numbered_ids, numbered_task, search_for_brakes, short, strut_passages,
  with_brake_manual, with_revision_pending,
}

with scenarios

test "a client may send more calls than can be open, and each gets its own replies" {
  with_brake_manual(() => {
    lines = send("mechanic", List.filled_by(20, id => search_for_brakes(id)).join(""))
    for id in 0..20 {
      expect hit_ids(replies_to(id, lines)) == ["WEAR", "AFTER"]
      expect outcome(replies_to(id, lines)) == "ok"
    }
  })
}

test "searches see the old revision until the new one is on disk, even on the editor's connection" {
  with_revision_pending(long, () => {
    set_disk_fault(:slow(5s))
    expect index("editor") == "silence"
    for connection in ["mechanic", "editor"] {
      lines = send(connection, search_for_brakes(2))
      expect hit_ids(lines) == numbered_ids(2, 6) and outcome(lines) == "ok"
    }

    old_hit = excerpt_args("C-FAAA", "R2-5", words_query("brake"), context: 0, revision: 2)
    expect outcome(excerpt(old_hit)) == "ok"

    expect send("editor", "") == ["\{\"id\":1,\"result\":{heading(3, 7)}}"]
    expect hit_ids(send("mechanic", search_for_brakes(2))) == numbered_ids(3, 7)
  })
}

test "searches that race with two editors each see one whole revision" {
  with_revision_pending(short, () => {
    sign_in("other editor")
    prepare("other editor", 4, numbered(4, 1, short))
    (_, newest, results) = simulate(
      only: [],
      () => tasks.all(
        () => call("editor", "index", "\{}"),
        () => call("other editor", "index", "\{}"),
        () => tasks.map_index(3, i => hit_ids(send("mechanic-{i}", search_for_brakes(1)))),
      ),
    )

    for ids in results {
      expect [numbered_ids(2, 6), numbered_ids(3, 7), numbered_ids(4, 1)].has(ids)
    }

    expect outcome(newest) == "ok" and listed_revisions() == [4]
  })
}

test "reads that race with indexing and a modification each get one whole task, or none of it" {
  with_server(() => {
    expect set_aircraft("PRE", unmodified) == "ok"
    publish(2, numbered_task(2, 3, short))
    sign_in("other editor")
    prepare("other editor", 3, numbered_task(3, 4, short))
    (_, _, results) = simulate(
      only: [],
      () => tasks.all(
        () => call("other editor", "index", "\{}"),
        () => set_aircraft("PRE", aircraft_record(["SB-32-1"])),
        () => tasks.map_index(
          3,
          i => call("mechanic-{i}", "read_task", read_args("PRE", "32-41-01")),
        ),
      ),
    )

    for lines in results {
      ids = passage_ids(lines)
      match ids.size {
        0 => expect outcome(lines) == "not_applicable"
        3 => expect ids == numbered_ids(2, 3) and lines[3..] == [read_result(2, 3)]
        else => expect ids == numbered_ids(3, 4) and lines[4..] == [read_result(3, 4)]
      }
    }
  })
}

test "readers who pick a task up while it's revised each get the rest of their revision, or none" {
  with_server(() => {
    expect set_aircraft("PRE", unmodified) == "ok"
    publish(1, strut_passages())
    prepare("editor", 2, strut_passages().reversed())
    args = read_args("PRE", "12-10-01", place("S2"))
    (_, results) = simulate(
      only: [],
      () => tasks.all(
        () => call("editor", "index", "\{}"),
        () => tasks.map_index(3, i => call("mechanic-{i}", "read_task", args)),
      ),
    )

    for lines in results {
      if lines.size == 1 {
        expect outcome(lines) == "superseded"
      } else {
        expect passage_ids(lines) == ["S2", "S3", "W1", "S5"] and lines[4..] == [read_result(1, 4)]
      }
    }
  })
}

// ## Faults

test "whatever fails, a manual is wholly its old revision or its new one, and a confirmed one stays" {
  with_revision_pending(long, () => {
    lines = simulate(() => call("editor", "index", "\{}"))

    ids = hit_ids(send("mechanic", search_for_brakes(1)))
    match outcome(replies_to(1, lines)) {
      "ok" => expect ids == numbered_ids(3, 7)
      "unavailable" => expect ids == numbered_ids(2, 6)
      else => expect ids == numbered_ids(2, 6) or ids == numbered_ids(3, 7)
    }
  })
}

test "whatever fails, an aircraft has its old record or its new one, and a confirmed one stays" {
  with_server(() => {
    expect set_aircraft("C-FAAA", unmodified) == "ok"
    change = "\{\"name\":\"C-FAAA\",\"aircraft\":{modified}}"
    lines = simulate(() => call("editor", "set_aircraft", change))

    power_loss()
    start([])
    record = get_aircraft("C-FAAA")
    is_old = record == ["\{\"id\":1,\"result\":{unmodified}}"]
    is_new = record == ["\{\"id\":1,\"result\":{modified}}"]
    match outcome(replies_to(1, lines)) {
      "ok" => expect is_new
      "unavailable" => expect is_old
      else => expect is_old or is_new
    }
  })
}
