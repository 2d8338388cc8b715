// How an upload is summed up, saved and removed.
import json { Json }
import uuid { Uuid }
import ./declaration { Declaration }
import ./packet { File }
import ./progress
import ./solver { Solver, knows_solved_blocks, solves_what_is_determined }
import ./state { Contradiction, State, Upload }
import ./step { Step, are_true_of }

pub data Summary is Json {
  name: Text,
  file: Declaration,
  status: progress.Status,
  blocks: Size,
  solved_blocks: Size,
  packets_needed: Size,
  packets: Counts,
}

pub data Counts { useful: Size, redundant: Size, contradictory: Size, malformed: Size }

pub fn summary(name: Str, upload: Upload) -> Summary {
  Upload { file, status, useful, redundant, contradictory, malformed, .. } = upload
  Summary {
    name,
    file,
    status,
    blocks: file.block_count(),
    solved_blocks: upload.solved.sum(span => span.to - span.from),
    packets_needed: file.block_count() - useful,
    packets: Counts { useful, redundant, contradictory, malformed },
  }
}

// This is where the claim on `save` starts from: with no rows, a new upload knows what a new solver
// does.
pub proof fn starts_with_nothing(state: State, id: Uuid, file: Declaration, solver: Solver) {
  require solver.has_layout_of(file), solver.rank == 0
  require every n: Int {
    state.blocks.row((id, n)) is none and state.waiting.row((id, n)) is none
  }

  claim state.holds(Upload { id, file }, solver)

  solves_what_is_determined(solver)
}

pub fn save(edit state: State, name: Str, step: Step, now: Moment) {
  claim state.uploads.row(name) == step.upload

  // If the rows said what the solver knew before the batch, they now say what it knows after it.
  claim if (old state).holds(step.old_upload, step.old_solver) {
    state.holds(step.upload, step.solver.value)
  }

  claim every (number, packet) in step.contradictions {
    state.contradictions.row((step.upload.id, number))?.blocks == packet.blocks
  }

  save_blocks(edit state, step)
  save_waiting(edit state, step)
  for done, (number, packet) in step.contradictions {
    invariant every (earlier, listed) in step.contradictions[..done] {
      state.contradictions.row((step.upload.id, earlier))?.blocks == listed.blocks
    }

    state.contradictions.insert((step.upload.id, number), Contradiction {
      received_at: now,
      blocks: packet.blocks,
    })
  }

  state.uploads.put(name, step.upload)
  proof knows_solved_blocks(step.solver.value)
  proof knows_solved_blocks(step.old_solver)
}

fn save_blocks(edit state: State, step: Step) {
  claim every id: Uuid {
    every block: Int {
      state.blocks.row((id, block))
        == if id == step.upload.id
            and step.upload.lists(block)
            and not step.old_upload.lists(block) {
              step.solver.solved_block(block)
            } else {
              (old state).blocks.row((id, block))
            }
    }
  }

  for done, block in step.newly_solved {
    invariant every id: Uuid {
      every n: Int {
        state.blocks.row((id, n))
          == if id == step.upload.id and (any solved in step.newly_solved[..done] { solved == n }) {
            step.solver.solved_block(n)
          } else {
            (old state).blocks.row((id, n))
          }
      }
    }

    bytes = step.solver.solution(block) else panic("a newly solved block is solved")
    state.blocks.insert((step.upload.id, block), bytes)
  }
}

fn save_waiting(edit state: State, step: Step) {
  spec count = step.solver.block_count()
  claim if step.upload.status is :receiving {
    every file: File {
      state.has_packets_of(step.upload, file)
        == ((old state).has_packets_of(step.upload, file)
          and are_true_of(step.waiting, file, count))
    }
  } else {
    every number: Int { state.waiting.row((step.upload.id, number)) is none }
  }

  claim every id: Uuid {
    every number: Int {
      identical(state.waiting.row((id, number)), (old state).waiting.row((id, number)))
        or (id == step.upload.id
          and if state.waiting.row((id, number)) is some(packet) {
            packet.has_shape(count, step.solver.block_size)
          })
    }
  }

  id = step.upload.id
  if step.upload.status is not :receiving {
    _ = state.waiting.remove_range(:under(id))
    return
  }

  for done, (number, packet) in step.waiting {
    invariant every file: File {
      state.has_packets_of(step.upload, file)
        == ((old state).has_packets_of(step.upload, file)
          and are_true_of(step.waiting[..done], file, count))
    }

    state.waiting.insert((id, number), packet)
  }
}

pub fn remove(edit state: State, name: Str, upload: Upload) {
  _ = state.blocks.remove_range(:under(upload.id))
  _ = state.waiting.remove_range(:under(upload.id))
  _ = state.contradictions.remove_range(:under(upload.id))
  state.uploads.remove(name)
}
