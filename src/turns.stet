// What a batch waits for once its body has arrived, and for how long. A whole body's sender can be
// told to send it again, and a cut-off one's can't.
//
//   Waiting for                     A whole body            A cut-off body
//   1. its upload's turn            15 minutes, then 503    no limit
//   2. memory                       15 minutes, then 503    no limit
//   3. a core, at each `compute`    15 minutes, then 503    15 minutes, then as for any 503
//
//   If the work ends with           A whole body            A cut-off body
//   a stop, or a lack of memory     fails                   goes back to 2, with no limit
//   a 503, as from a failing disk   fails                   goes back to 2, for 15 minutes or more
//   any other failure               fails                   fails
import error
import tasks
import server/http { SignedIn }
import ./budget
import ./declaration { Name }
import ./solver_keeper
import ./state { database, Upload }
import ./waiting { max_wait, with_memory, with_turn }

pub fn run_whole<R>(name: Name, body_size: Size, work: fn() -> R fails error.Error) -> R {
  with_turn(name, max_wait, () => with_memory(bytes_needed(name, body_size), max_wait, work))
}

// Call this where it can't be canceled. `work` may be tried many times, but is saved just once.
pub fn run_cut_off(
  caller: SignedIn<Text>,
  name: Name,
  body_size: Size,
  work: concurrent fn() fails error.Error,
) {
  with_turn(name, forever, () => {
    before = until_done(() => settled_upload(caller, name))
    until_done(() => {
      // Only a removal doesn't take turns, so any other change means that an earlier try was saved.
      now = settled_upload(caller, name)
      if now is not none and now != before { return }

      // Each try gives its memory back, since the bodies behind it may hold what it lacked.
      with_memory(bytes_needed(name, body_size), forever, work)
    })
  })
}

fn bytes_needed(name: Name, body_size: Size) -> Size {
  budget.for_batch(database.state().uploads.get(name), body_size)
}

// A change may outlive the work that began it, so this reads in a change of its own, after those.
fn settled_upload(caller: SignedIn<Text>, name: Name) -> Upload? {
  database.change(caller, (state, _) => copy state.uploads.get(name))
}

fn until_done<R: Copy + Owned>(work: concurrent fn() -> R fails error.Error) -> R {
  waiting.retry(() => try_once(work))
}

// Returns none if `work` was stopped or lacked memory, though it may still have saved something.
fn try_once<R: Copy + Owned>(work: concurrent fn() -> R fails error.Error) -> R? {
  some(tasks.isolated(work)) catch ending {
    match ending {
      tasks.StopReport(stop) if stop.reason is :panic => fail error.new(500, "the work panicked")
      tasks.StopReport(stop) => if stop.reason is :memory { free_memory() }
      error.Error(failure) if failure.cause is :no_memory => free_memory()
      error.Error(failure) => fail failure
    }

    none
  }
}

// Bodies that wait for this work may hold the memory that it lacks, so the cache has to give way.
fn free_memory() {
  tasks.isolated(() => solver_keeper.empty_cache()) catch tasks.StopReport(_) {}
}
