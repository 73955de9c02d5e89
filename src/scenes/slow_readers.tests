// Clients that stop reading while their replies are on the way.
import server/scenarios { write_bytes }
import ../main { with_server }
import ./client {
  aircraft_record, cancel_call, excerpt_args, heading, hit_ids, in_task, in_time, lines_in,
  modified, outcome, passage, passage_ids, publish, read_args, read_result, read_task, replies_to,
  request, search, set_aircraft, stall, unmodified, words_query,
}
import ./libraries { numbered_ids, numbered_task, search_for_brakes, short }

with scenarios

test "a slow reader holds nobody up, and its stream stays on the revision that it began with" {
  with_server(() => {
    expect set_aircraft("C-FAAA", modified) == "ok"
    ids: List<Text> = List.filled_by(3000, i => "{i}".pad_start(64, '0'))
    publish(1, ids.map(id => passage(id, "brake")))
    reader = stall(search_for_brakes(1))

    publish(2, [passage("NEW", "brake")])
    expect search("C-FAAA", `{"words":"brake"}`) == "NEW"
    expect lines_in(reader.received).size < 100
    lines = reader.resume()
    expect hit_ids(lines) == ids
    expect lines.last()?.contains(heading(1, 3000)) == true
  })
}

test "a slow reader of a task keeps its revision and its record, and can cancel" {
  with_server(() => {
    expect set_aircraft("PRE", unmodified) == "ok"
    publish(1, numbered_task(1, 240, 4000))
    reader = stall(request(1, "read_task", read_args("PRE", "32-41-01")))

    publish(2, numbered_task(2, 1, short))
    expect set_aircraft("PRE", aircraft_record(["SB-32-1"])) == "ok"
    expect outcome(read_task("PRE", "32-41-01")) == "not_applicable"

    cancels = each(false, true)
    lines = reader.resume(if cancels { cancel_call } else { "" })
    ids = passage_ids(lines)
    expect ids == numbered_ids(1, ids.size)
    if cancels {
      expect 0 < ids.size < 240 and lines.size == ids.size + 2
      expect lines[ids.size] == in_time and outcome(lines) == "canceled"
    } else {
      expect lines[240..] == [read_result(1, 240)]
    }
  })
}

test "large excerpts that were asked for together don't all go ahead of a later search" {
  with_server(() => {
    expect set_aircraft("C-FAAA", modified) == "ok"
    warnings = List.filled_by(50, i => in_task("T", "warning", "W{i}", "x".repeat(4000)))
    publish(1, warnings + [in_task("T", "step", "S", "brake")])
    args = excerpt_args("C-FAAA", "S", words_query("brake"))
    reader = stall(List.filled_by(7, i => request(i + 1, "excerpt", args)).join(""))

    lines = reader.resume(search_for_brakes(0))
    for id in 0..8 { expect outcome(replies_to(id, lines)) == "ok" }
    expect hit_ids(lines[..5]) == ["S"]
  })
}

test "a client that reads nothing for a minute is disconnected, and gets no result" {
  with_server(() => {
    expect set_aircraft("PRE", unmodified) == "ok"
    publish(1, numbered_task(1, 240, 4000))
    pause = each(55s, 70s)
    _ = stall(request(1, "read_task", read_args("PRE", "32-41-01")), pause)

    reply = write_bytes("slow", "", 10s)
    expect reply.is_closed() == (pause > 1m)
    expect reply.bytes().utf8_lossy().contains(read_result(1, 240)) == (pause < 1m)
  })
}
