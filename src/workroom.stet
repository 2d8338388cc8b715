// Shares out the server's memory, since a server that runs short of it drops the requests that it's
// working on. That starts at about two thirds of the limit, and the cache of solvers needs some
// too.
import error
import runtime
import server/http
import server/slots

// What has crossed the link is costly to send again, so it may wait long for its turn.
pub const max_wait = 15m

// A body may wait this long for room, and after a tenth of it, a silent sender has to give way.
pub const max_body_wait = 2m

// The router allows for this much in every request, so a small body or download never waits.
pub const small_size = 64 << 10

// README.md asks for this much.
const least_memory = 2 << 30

fn memory_limit() -> Size { runtime.read(:memory_limit) else least_memory }

// Returns how much all large request bodies and responses may take together.
pub fn room_for_bodies() -> Size { memory_limit() / 8 }

// Bodies of lines are counted apart from those.
pub fn room_for_lines() -> Size { memory_limit() / 16 }

// Any request may hold a small body, and as much again. The rooms leave enough for a thousand.
pub fn taken_by_crowd() -> Size { max(http.long_running_count() - 1000, 0) * 2 * small_size }

// Runs `work` once there's room for about this many bytes, or fails with 503 after `patience`.
pub fn run<R>(bytes: Size, patience: Duration, work: fn() -> R fails error.Error) -> R {
  // No upload's name has a space, so this key is apart from theirs.
  slots.run_when_free_by_size("work room", bytes, memory_limit() / 4, patience, work)
    else fail error.unavailable("the server is busy", code: "busy")
}
