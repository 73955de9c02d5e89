// Refuses a revision that doesn't fit, before the runtime has to stop the task that holds it.
import server/config
import ./refusal { Refusal }

// The server's measure leaves out a task's own memory, such as a draft's ids, the line that's being
// parsed and the segment that's being indexed.
const room_to_work = 32 << 20

pub fn check_room_to_grow() fails Refusal {
  if not config.has_memory_for_growth(room_to_work) {
    fail Refusal(:unavailable, "the server is short of memory")
  }
}
