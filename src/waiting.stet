// The things that work may have to wait for. src/turns.stet puts them in order for a batch.
import error
import tasks
import server/http { Request }
import server/slots
import ./budget
import ./declaration { Name }

// What has crossed the link is costly to send again, so it may wait long to be worked on.
pub const max_wait = 15m

// A large body may wait this long for memory to arrive in. After a tenth of it, a silent sender has
// to give way.
pub const max_body_wait = 2m

// This leaves a download time to be made within the router's 30 seconds.
pub const max_download_wait = 20s

// Runs `work` once this name's earlier batches are done, or fails with 503 after `patience`.
pub fn with_turn<R>(name: Name, patience: Duration, work: fn() -> R fails error.Error) -> R {
  slots.run_when_free("upload {name}", () => 1, patience, work)
    else fail error.unavailable("the upload is busy", code: "busy")
}

// Runs `work` once the work's share has this many bytes free, or fails with 503 after `patience`.
pub fn with_memory<R>(bytes: Size, patience: Duration, work: fn() -> R fails error.Error) -> R {
  slots.run_when_free_by_size("memory", bytes, budget.work_share(), patience, work)
    else fail error.unavailable("the server is busy", code: "busy")
}

// Runs `work` once nothing else is changing the solvers' files.
pub fn with_solver_files(work: fn()) {
  _ = slots.run_when_free("solver files", () => 1, forever, work)
}

// Runs `work` once there's a core for it. A busy server sheds such work before it begins, but a
// batch's sender may not be there to send it again.
pub fn compute<R: Copy + Owned>(request: Request, work: pure fn() -> R fails error.Error) -> R {
  retry(() => some(request.compute(work)))
}

// Calls `attempt` each second until it returns a value. It may return none any number of times, but
// fail with 503 only for `max_wait`, since a disk that has failed gives 503 too, and mustn't hold
// up a shutdown for good.
pub fn retry<R: Owned>(attempt: fn() -> R? fails error.Error) -> R {
  var refusals_left = max_wait.seconds()
  loop {
    outcome = attempt() catch failure {
      if failure.status != 503 or refusals_left == 0 { fail failure }
      if tasks.sleep(1s) is not :woke { fail failure }
      refusals_left -= 1
      continue
    }

    if take outcome is some(value) { return value }
    _ = tasks.sleep(1s)
  }
}
