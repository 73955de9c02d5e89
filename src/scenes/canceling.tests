// Canceling an index or a search.
import sim
import server/scenarios { set_disk_fault, wait, write_bytes }
import ../main { with_server }
import ./client {
  begin, call, cancel_call, heading, hit_ids, in_time, index_call, lines_in, listed_revisions,
  lose_power_and_restart, modified, outcome, passage, prepare, publish, reconnect_editor,
  replies_to, request, search_args, send, set_aircraft, stall, too_late,
}
import ./libraries { long, numbered, numbered_ids, search_for_brakes, short, with_revision_pending }

with scenarios

test "canceled indexing leaves the old revision whole, and can be done again" {
  with_revision_pending(long, () => {
    lines = send("editor", index_call + cancel_call)
    expect replies_to(2, lines) == [in_time] and outcome(replies_to(1, lines)) == "canceled"
    expect hit_ids(send("mechanic", search_for_brakes(1))) == numbered_ids(2, 6)

    lose_power_and_restart()
    expect hit_ids(send("mechanic", search_for_brakes(1))) == numbered_ids(2, 6)

    reconnect_editor()
    publish(3, numbered(3, 1, long))
  })
}

// Leaves this many calls open on the editor's connection, each waiting for a slow disk.
fn open_slow_calls(count: Size) {
  set_disk_fault(:slow(5s))
  for i in 0..count {
    expect begin("editor", heading(1, 0, model: "OTHER-{i}")) == "ok"
    expect write_bytes("editor", request(10 + i, "index", "\{}"), 10ms).bytes().is_empty()
  }
}

test "a cancel that's straight behind `index` is in time, with up to eight calls open" {
  other_calls = each(0..8)
  passage_count = each(0, 1, 7)
  with_revision_pending(short, () => {
    open_slow_calls(other_calls)
    prepare("editor", 3, numbered(3, passage_count, short))
    lines = send("editor", index_call + cancel_call)
    expect replies_to(2, lines) == [in_time] and outcome(replies_to(1, lines)) == "canceled"

    wait(5m)
    expect hit_ids(send("mechanic", search_for_brakes(1))) == numbered_ids(2, 6)
  })
}

test "it's too late to cancel a revision that's being saved" {
  with_revision_pending(long, () => {
    set_disk_fault(:slow(5s))
    expect outcome(send("editor", index_call)) == "silence"
    expect send("editor", cancel_call) == [too_late]
    expect outcome(send("editor", "")) == "ok"
    expect listed_revisions() == [3]
  })
}

test "however a cancel races with indexing, both replies tell the truth" {
  with_revision_pending(short, () => {
    lines = simulate(only: [], () => {
      first = write_bytes("editor", index_call, Duration.from_ms(Sim.below(4))).bytes()
      lines_in(first) + send("editor", cancel_call) + send("editor", "")
    })

    ids = hit_ids(send("mechanic", search_for_brakes(1)))
    if replies_to(2, lines) == [in_time] {
      expect outcome(replies_to(1, lines)) == "canceled" and ids == numbered_ids(2, 6)
      expect lines.find(in_time) == lines.size - 2  // No notice follows the cancel.
    } else {
      expect replies_to(2, lines) == [too_late]
      expect outcome(replies_to(1, lines)) == "ok" and ids == numbered_ids(3, 7)
    }
  })
}

test "a canceled search sends no more hits, and a client can only cancel its own calls" {
  with_server(() => {
    expect set_aircraft("C-FAAA", modified) == "ok"
    publish(1, List.filled_by(3000, i => passage("{i}".pad_start(64, '0'), "brake")))
    reader = stall(search_for_brakes(1))
    expect send("mechanic", cancel_call) == [too_late]

    lines = reader.resume(cancel_call)
    expect 0 < hit_ids(lines).size < 3000
    expect lines[lines.size - 2] == in_time and outcome(lines) == "canceled"
  })
}

test "a cancel ends only its own call, and that call's id can be used again" {
  with_server(() => {
    expect set_aircraft("C-FAAA", modified) == "ok"

    // These are more hits than get through before the cancel is read.
    ids: List<Text> = List.filled_by(7000, i => "{i}".pad_start(64, '0'))
    publish(1, ids.map(id => passage(id, "brake")))
    reader = stall(search_for_brakes(1) + search_for_brakes(3))

    lines = reader.resume(cancel_call)
    from_cancel = lines[(lines.find(in_time) else panic("the cancel was too late"))..]
    expect replies_to(1, from_cancel).map(line => outcome([line])) == ["canceled"]
    expect hit_ids(replies_to(3, lines)) == ids and outcome(replies_to(3, from_cancel)) == "ok"

    expect send("slow", cancel_call) == [too_late]
    expect outcome(call("slow", "search", search_args("C-FAAA", `{"words":"seal"}`))) == "ok"
  })
}
