// For work whose sender can't be told to send it again.
import error
import tasks
import ./budget
import ./solver_files
import ./workroom

// Tries `work` again each second while the server is too busy for it. A try that doesn't return may
// still have saved something.
pub fn until_done<R: Copy + Owned>(work: concurrent fn() -> R fails error.Error) -> R {
  // A disk that has failed gives 503 too, and mustn't hold up a shutdown for good.
  var refusals_left = workroom.max_wait.seconds()
  loop {
    return tasks.isolated(work) catch ending {
      match ending {
        tasks.StopReport(stop) if stop.reason is :panic => fail error.new(500, "the work panicked")
        tasks.StopReport(stop) => if stop.reason is :memory { empty_cache() }
        error.Error(failure) if failure.cause is :no_memory => empty_cache()
        error.Error(failure) if failure.status == 503 and refusals_left > 0 => refusals_left -= 1
        error.Error(failure) => fail failure
      }

      _ = tasks.sleep(1s)
      continue
    }
  }
}

// Bodies that wait for this work may hold the memory that it lacks, so the cache has to give way.
fn empty_cache() {
  tasks.isolated(() => solver_files.free_up(budget.cache_share)) catch tasks.StopReport(_) {}
}
