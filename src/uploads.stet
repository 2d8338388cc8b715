// How an upload is summed up, saved and removed.
part proofs/uploads

import json { Json }
import uuid { Uuid }
import ./declaration { Declaration }
import ./file_spec { File }
import ./progress
import ./solver { Solver, knows_solved_blocks, solves_what_is_determined }
import ./state { Contradiction, State, Upload, others_stay_valid }
import ./step { Step, are_true_of }

pub data Summary is Json {
  name: Text,
  file: Declaration,
  status: progress.Status,
  blocks: Size,
  solved_blocks: Size,
  packets_needed: Size,
  packets: Counts,
  damaged_lines: Size,
}

pub data Counts { useful: Size, redundant: Size, contradictory: Size, malformed: Size }

pub fn summary(name: Str, upload: Upload) -> Summary {
  // Only useful packets bring down the number that the base is asked for.
  claim result.packets_needed + upload.useful == upload.file.block_count()
  claim result.status == upload.status and result.damaged_lines == upload.damaged_lines

  Upload { file, status, useful, redundant, contradictory, malformed, .. } = upload
  Summary {
    name,
    file,
    status,
    blocks: file.block_count(),
    solved_blocks: upload.solved.sum(span => span.to - span.from),
    packets_needed: file.block_count() - useful,
    packets: Counts { useful, redundant, contradictory, malformed },
    damaged_lines: upload.damaged_lines,
  }
}

// This is where the claim on `save` starts from: with no rows, a new upload knows what a new solver
// does.
pub proof fn starts_with_nothing(state: State, id: Uuid, file: Declaration, solver: Solver) {
  require solver.has_layout_of(file), solver.rank == 0
  require state.has_no_rows_under(id)
  claim state.holds(Upload { id, file }, solver)

  solves_what_is_determined(solver)
}

pub fn save(edit state: State, name: Str, step: Step, now: Moment) {
  claim state.uploads.row(name) == step.upload
  claim if (old state).is_valid() { state.is_valid() }

  // No other file is changed or dropped.
  claim state.uploads.differs_only_at((old state).uploads, name)
  claim identical(state.outgoing, (old state).outgoing)

  // If the rows said what the solver knew before the batch, they now say what it knows after it.
  claim if (old state).holds(step.old_upload, step.old_solver) {
    state.holds(step.upload, step.solver.value)
  }

  claim every (number, packet) in step.contradictions {
    state.contradictions.row((step.upload.id, number))?.blocks == packet.blocks
  }

  if not is_start_of(state, name, step) { panic("a step starts from what's stored") }
  save_blocks(edit state, step)
  save_waiting(edit state, step)
  save_contradictions(edit state, step, now)
  state.uploads.put(name, step.upload)
  prove if (old state).holds(step.old_upload, step.old_solver) {
    state.holds(step.upload, step.solver.value)
  } by {
    saving_keeps_knowledge(old state, state, step)
  }

  prove if (old state).is_valid() { state.is_valid() } by {
    saving_keeps_valid(old state, state, name, step)
  }
}

// Returns whether the step was worked out from this name's upload, or starts a new one.
fn is_start_of(state: State, name: Str, step: Step) -> Bool {
  claim if result { starts_from(state, name, step) }

  was = step.old_upload
  stored = state.uploads.get(name)
    else return was == Upload { id: was.id, file: was.file } and state.is_unused(was.id)

  // The verdict was reached on the solver's blocks, but it's the stored ones that will be served.
  stored == was
    and (step.upload.status == was.status or has_solver_blocks(state, was, step.solver.value))
}

// Returns whether the blocks that the upload lists have the same bytes in the solver.
fn has_solver_blocks(state: State, upload: Upload, solver: Solver) -> Bool {
  claim if result { shares_blocks(state, upload, solver) }

  for span in upload.solved {
    for block in span.from..span.to {
      invariant every n in span.from..block {
        state.blocks.row((upload.id, n)) == solver.solved_block(n)
      }

      if state.blocks.get((upload.id, block)) != solver.solution(block) { return false }
    }
  }

  true
}

fn save_contradictions(edit state: State, step: Step, now: Moment) {
  claim every (number, packet) in step.contradictions {
    state.contradictions.row((step.upload.id, number))?.blocks == packet.blocks
  }

  for (number, packet) in step.contradictions {
    state.contradictions.insert((step.upload.id, number), Contradiction {
      received_at: now,
      blocks: packet.blocks,
    })
  }
}

fn save_blocks(edit state: State, step: Step) {
  claim has_new_blocks(old state, state, step)

  for done, block in step.newly_solved {
    invariant every n in step.newly_solved[..done] {
      (old state).blocks.row((step.upload.id, n)) is none
    }

    invariant every id: Uuid {
      every n: Int {
        state.blocks.row((id, n))
          == if id == step.upload.id and (any solved in step.newly_solved[..done] { solved == n }) {
            step.solver.solved_block(n)
          } else {
            (old state).blocks.row((id, n))
          }
      }
    }

    bytes = step.solver.solution(block) else panic("a newly solved block is solved")
    state.blocks.insert((step.upload.id, block), bytes)
  }
}

fn save_waiting(edit state: State, step: Step) {
  claim has_new_packets(old state, state, step)

  spec count = step.solver.block_count()
  id = step.upload.id
  if step.upload.status is not :receiving {
    _ = state.waiting.remove_range(:under(id))
    return
  }

  for done, (number, packet) in step.waiting {
    invariant every file: File {
      state.has_packets_of(step.upload, file)
        == ((old state).has_packets_of(step.upload, file)
          and are_true_of(step.waiting[..done], file, count))
    }

    state.waiting.insert((id, number), packet)
  }
}

// Leaves the name unused if its upload has another declaration than `next`.
pub fn make_way(edit state: State, name: Str, next: Upload) {
  claim if (old state).is_valid() { state.is_valid() }

  // No useful packet or verdict is dropped, and no other file is.
  claim if (old state).uploads.row(name) is some(earlier) and earlier.file != next.file {
    earlier.useful == 0
      and earlier.status is :receiving
      and state.uploads.row(name) is none
      and state.has_no_rows_under(earlier.id)
  } else {
    identical(state, old state)
  }

  claim state.uploads.differs_only_at((old state).uploads, name)
  claim identical(state.outgoing, (old state).outgoing)

  earlier = state.uploads.get(name) else return
  if earlier.file == next.file { return }
  if not earlier.is_replaceable() { panic("only an upload that got nowhere is replaced") }
  if not state.is_unused(next.id) { panic("a random id is new") }
  remove(edit state, name, earlier)
}

pub fn remove(edit state: State, name: Str, upload: Upload) {
  claim if (old state).is_valid() and (old state).uploads.row(name) == upload { state.is_valid() }

  // This upload is gone, and no other file is.
  claim state.uploads.row(name) is none and state.has_no_rows_under(upload.id)
  claim every other: Uuid {
    if other != upload.id { state.has_same_rows(old state, other) }
  }

  claim state.uploads.differs_only_at((old state).uploads, name)
  claim identical(state.outgoing, (old state).outgoing)

  _ = state.blocks.remove_range(:under(upload.id))
  _ = state.waiting.remove_range(:under(upload.id))
  _ = state.contradictions.remove_range(:under(upload.id))
  state.uploads.remove(name)
  prove if (old state).is_valid() and (old state).uploads.row(name) == upload {
    state.is_valid()
  } by {
    others_stay_valid(old state, state, upload.id)
  }
}
