// What each part of `save` does to the tables, and why that adds up to its claims.
part of uploads

spec fn starts_from(state: State, name: Str, step: Step) -> Bool {
  was = step.old_upload
  if state.uploads.row(name) is some(stored) {
    identical(stored, was)
      and (step.upload.status == was.status or shares_blocks(state, was, step.solver.value))
  } else {
    was.solved.is_empty()
      and was.status is :receiving
      and state.has_no_rows_under(was.id)
      and every other: Text {
        state.uploads.row(other)?.id != was.id and state.outgoing.row(other)?.id != was.id
      }
  }
}

spec fn shares_blocks(state: State, upload: Upload, solver: Solver) -> Bool {
  every block: Int {
    if upload.lists(block) {
      state.blocks.row((upload.id, block)) == solver.solved_block(block)
    }
  }
}

spec fn has_new_blocks(before: State, after: State, step: Step) -> Bool {
  every id: Uuid {
    every block: Int {
      if id == step.upload.id and step.upload.lists(block) and not step.old_upload.lists(block) {
        before.blocks.row((id, block)) is none
          and after.blocks.row((id, block)) == step.solver.solved_block(block)
      } else {
        identical(after.blocks.row((id, block)), before.blocks.row((id, block)))
      }
    }
  }
}

spec fn has_new_packets(before: State, after: State, step: Step) -> Bool {
  count = step.solver.block_count()
  (every id: Uuid {
    every number: Int {
      was = before.waiting.row((id, number))
      now = after.waiting.row((id, number))
      if id != step.upload.id {
        identical(now, was)
      } else if step.upload.status is not :receiving {
        now is none
      } else {
        identical(now, was)
          or (was is none
            and step.waiting.size > 0
            and now is some(packet)
            and packet.has_shape(count, step.solver.block_size))
      }
    }
  })
    and if step.upload.status is :receiving {
      every file: File {
        after.has_packets_of(step.upload, file)
          == (before.has_packets_of(step.upload, file) and are_true_of(step.waiting, file, count))
      }
    }
}

proof fn saving_keeps_knowledge(before: State, after: State, step: Step) {
  require has_new_blocks(before, after, step), has_new_packets(before, after, step)
  require before.holds(step.old_upload, step.old_solver)
  claim after.holds(step.upload, step.solver.value)

  knows_solved_blocks(step.solver.value)
  knows_solved_blocks(step.old_solver)
}

proof fn saving_keeps_valid(before: State, after: State, name: Str, step: Step) {
  require before.is_valid(), starts_from(before, name, step)
  require has_new_blocks(before, after, step), has_new_packets(before, after, step)
  require after.uploads.differs_only_at(before.uploads, name),
    identical(after.uploads.row(name), some(step.upload))
  require identical(after.outgoing, before.outgoing)
  claim after.is_valid()

  step_is_borne_out(before, after, name, step)
  others_stay_valid(before, after, step.upload.id)
}

proof fn step_is_borne_out(before: State, after: State, name: Str, step: Step) {
  require starts_from(before, name, step),
    before.uploads.row(name) is none or before.bears_out(step.old_upload)
  require has_new_blocks(before, after, step), has_new_packets(before, after, step)
  claim after.bears_out(step.upload)

  upload = step.upload
  solver = step.solver.value
  knows_solved_blocks(solver)
  prove every block: Int {
    if after.blocks.row((upload.id, block)) is some(bytes) {
      upload.lists(block) and bytes.size == upload.file.block_size
    } else {
      not upload.lists(block)
    }
  }

  if step.old_upload.status is :receiving and upload.status is not :receiving {
    prove every file: File {
      if after.has_blocks_of(upload.id, file) { solver.has_blocks_of(file) }
    }
  }
}
