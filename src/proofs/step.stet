// Why a step can leave some useful packets out.
part of step

spec fn useful_are_true_of(
  packets: [Packet],
  outcomes: [Outcome],
  end: Int,
  file: File,
  block_count: Int,
) -> Bool {
  every at, packet in packets {
    if at < end and at < outcomes.size and outcomes[at] is :useful {
      packet.is_true_of(file, block_count)
    }
  }
}

// An accepted packet that names only solved blocks is true of any file that has those blocks.
proof fn follows_from_blocks(solver: Solver, packet: Packet) {
  require packet.has_shape(solver.block_count(), solver.block_size)
  require every block in packet.blocks { solver.is_solved(block) }
  require every file: File {
    if solver.allows(file) { packet.is_true_of(file, solver.block_count()) }
  }

  claim every file: File {
    if solver.has_blocks_of(file) { packet.is_true_of(file, solver.block_count()) }
  }

  knows_solved_blocks(solver)
  solves_what_is_determined(solver)
  prove every allowed: File {
    every file: File {
      if solver.allows(allowed) and solver.has_blocks_of(file) {
        packet.is_true_of(file, solver.block_count())
      }
    }
  } by {
    prove every at in 0..solver.block_size {
      file.mix(packet.blocks, at, solver.block_count())
        == allowed.mix(packet.blocks, at, solver.block_count())
    } by {
      mixes_alike(file, packet.blocks, allowed, packet.blocks, at, solver.block_count())
    }
  }
}

// Ruling files out changes no block that's solved.
proof fn keeps_solved_blocks(before: Solver, after: Solver) {
  require after.block_count() == before.block_count(), after.block_size == before.block_size
  require every file: File {
    if after.allows(file) { before.allows(file) }
  }

  claim every block: Int {
    if before.solved_block(block) is some(bytes) { after.solved_block(block) == bytes }
  }

  knows_solved_blocks(before)
  knows_solved_blocks(after)
}
