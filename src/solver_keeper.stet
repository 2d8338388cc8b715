// Looks after each upload's solver between its batches. A solver is in one of three places:
//
// 1. The cache in memory, if its upload had a batch lately (src/solver_cache.stet).
// 2. A file, if it was evicted while its upload was unfinished (src/solver_files.stet).
// 3. Nowhere, as after a restart. It's then restored from the tables (src/restoring.stet), which
//    repeats all of its work.
import tasks
import uuid { Uuid }
import server/http { Request }
import server/store
import ./budget
import ./restoring
import ./solver { Solver }
import ./solver_cache { Solvers }
import ./solver_files
import ./state { database, State, Upload }
import ./step { Step }
import ./waiting { compute }

// Returns the solver that has just this upload's useful packets.
pub fn fetch(request: Request, saved: Frozen<State>, upload: Upload) -> Frozen<Solver> {
  Solvers.find(upload.id, upload.useful)
    else from_file(request, upload)
    else from_tables(request, saved, upload)
}

fn from_file(request: Request, upload: Upload) -> Frozen<Solver>? {
  if not needs_file(upload.id) { return none }
  contents = try solver_files.read(upload.id)
  compute(request, () => solver_files.decode(contents, upload))
}

fn from_tables(request: Request, saved: Frozen<State>, upload: Upload) -> Frozen<Solver> {
  stored = store.read_state(saved, state => restoring.stored_packets(state, upload))
  compute(request, () => {
    Frozen.of(restoring.restore(upload, stored) else panic("the rows hold the upload's progress"))
  })
}

// Keeps the step's solver for its upload's next batch. Call this only once the step is saved.
pub fn keep(step: Step) {
  upload = step.upload
  Solvers.keep(upload.id, step.solver, budget.for_solver(upload.file, upload.useful))
  write_evicted()
  if upload.status != step.old_upload.status { release(upload.id) }
}

// Drops an upload's file, if it has been removed or has its verdict.
pub fn release(id: Uuid) {
  waiting.with_solver_files(() => if not needs_file(id) { solver_files.remove(id) })
}

// Call this at the start, since the store may have been restored from a backup.
pub fn release_all() { solver_files.remove_all() }

pub fn empty_cache() { shrink_cache(budget.cache_share) }

// A crowd of open bodies takes memory that nothing else allows for, so it comes out of the cache.
pub fn give_way_to_crowds() {
  while tasks.sleep(1s) is :woke { shrink_cache(budget.crowd_excess()) }
}

// Leaves this much of the cache unused.
fn shrink_cache(bytes: Size) {
  Solvers.free_up(bytes)
  write_evicted()
}

// An evicted solver is still found in the cache until this has written it.
fn write_evicted() {
  if Solvers.next_leaving() is none { return }
  waiting.with_solver_files(() => {
    while Solvers.next_leaving() is some((id, solver)) {
      if needs_file(id) { solver_files.write(id, solver.value) }
      Solvers.has_left(id, solver.rank)
    }
  })
}

// Any other solver is quick to restore from the tables.
fn needs_file(id: Uuid) -> Bool {
  uploads = database.state().uploads.all_with_key(it => it.id, id).values()
  uploads.any(upload => upload.status is :receiving and upload.useful > 0)
}
