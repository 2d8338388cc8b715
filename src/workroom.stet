// Has work wait for its share of the memory.
import error
import server/slots
import ./budget

// What has crossed the link is costly to send again, so it may wait long for its turn.
pub const max_wait = 15m

// A body may wait this long for room, and after a tenth of it, a silent sender has to give way.
pub const max_body_wait = 2m

// Runs `work` once there's room for about this many bytes, or fails with 503 after `patience`.
pub fn run<R>(bytes: Size, patience: Duration, work: fn() -> R fails error.Error) -> R {
  // No upload's name has a space, so this key is apart from theirs.
  slots.run_when_free_by_size("work room", bytes, budget.work_share(), patience, work)
    else fail error.unavailable("the server is busy", code: "busy")
}
