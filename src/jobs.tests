// Calls that share one connection, whose client reads more slowly than they reply.
import json
import sim

// The size of each passage that a call sends.
table Length | bytes: Size {
  empty      | 0
  usual      | 300
  warning    | 4000
  page       | 20_000
  longest    | 60_000
}

type LongCalls = List<Length> where it.size <= 8

const short_id = 0

fn passage_reply(length: Length) -> Reply {
  :passage(TaskPassage { id: "S", kind: :step, text: "x".repeat(length.bytes), highlights: [] })
}

fn open_call(id: CallId) {
  args = ReadTask {
    aircraft: "A",
    manual: "AMM",
    task: "T",
    revision: none,
    from: none,
    query: none,
  }

  Calls.open(Job { id, work: :read_task(args) })
}

// Takes the output this many times, and returns the id of each reply.
fn read_slowly(times: Size) -> List<CallId> {
  var ids = List<CallId>()
  for _ in 0..times {
    _ = tasks.sleep(1s)
    output = Calls.take_output()
    lines = output.lines()

    // However many calls are open, little is held for a client who stalls.
    expect output.size - (lines.map(line => line.size + 1).max() else 0) <= 64 << 10
    for line in lines { ids.push(json.parse(line).at("id").int()) }
  }

  ids
}

// The long calls never end. Once they're under way, the short one sends `count` passages, and waits
// before each as if for a helper thread. Returns the ids in the `reads` that follow its start.
fn ids_read_beside(
  long_calls: LongCalls,
  length: Length,
  count: Size,
  reads: Size,
) -> List<CallId> {
  sim.set_max_delay(0ms)
  with Calls = calls.new() {
    tasks.cancel_when(
      () => {
        _ = read_slowly(2)
        _ = tasks.sleep(1ms)
        open_call(short_id)
        tasks.cancel_when(
          () => read_slowly(reads),
          () => {
            for _ in 0..count {
              _ = tasks.sleep(1ms)
              notify(short_id, passage_reply(length)) catch _ { return }
            }

            _ = tasks.sleep(forever)
          },
        )
      },
      () => {
        tasks.each_index(long_calls.size, at => {
          open_call(at + 1)
          loop {
            notify(at + 1, passage_reply(long_calls[at])) catch _ { return }
          }
        })

        _ = tasks.sleep(forever)
      },
    )
  }
}

test "a few small replies go out with the next output, whatever is beside them" (
  long_calls: LongCalls,
) {
  expect ids_read_beside(long_calls, :usual, count: 10, reads: 1).count(id => id == short_id) == 10
}

test "no reply of any size waits for more than one turn of each other call" (
  long_calls: LongCalls,
  length: Length,
) {
  ids = ids_read_beside(long_calls, length, count: 1, reads: long_calls.size + 2)
  for id in 0..=long_calls.size { expect ids.has(id) }
}
