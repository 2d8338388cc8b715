// How an upload's solver is restored from the tables.
import bitset { BitSet }
import ./file_spec { File }
import ./solver { Solver, knows_solved_blocks, same_files_same_progress }
import ./state { State, StoredPacket, Upload, forms_agree, gives_one_block }

// Whether these packets are well formed, and allow just the files that the solver does.
pub spec fn stand_for(packets: [StoredPacket], solver: Solver) -> Bool {
  (every packet in packets { packet.has_shape(solver.block_count(), solver.block_size) })
    and every file: File {
      solver.allows(file) == are_true_of(packets, file, solver.block_count())
    }
}

spec fn are_true_of(packets: [StoredPacket], file: File, block_count: Size) -> Bool {
  every packet in packets { packet.is_true_of(file, block_count) }
}

// Returns packets that say all that's known of an upload. The solved blocks come first, since they
// make the rest cheaper to solve.
pub fn stored_packets(state: State, upload: Upload) -> List<StoredPacket> {
  claim every solver: Solver {
    if state.holds(upload, solver) { stand_for(result, solver) }
  }

  var packets = blocks_as_packets(state, upload)
  packets.append(waiting_packets(state, upload))
  packets
}

fn waiting_packets(state: State, upload: Upload) -> List<StoredPacket> {
  claim every packet in result {
    any number: Int {
      identical(state.waiting.row((upload.id, number)), some(packet))
    }
  }

  claim every file: File {
    state.has_packets_of(upload, file) == are_true_of(result, file, upload.file.block_count())
  }

  rows = state.waiting.all().under(upload.id).to_list()
  prove every (key, _) in rows { key.0 == upload.id }
  prove every (key, packet) in rows { identical(state.waiting.row(key), some(packet)) }
  prove every (key, packet) in rows {
    identical(state.waiting.row((upload.id, key.1)), some(packet))
  }

  prove every number: Int {
    if state.waiting.row((upload.id, number)) is not none {
      any (key, _) in rows { key == (upload.id, number) }
    }
  }

  spec all_rows = rows
  var packets = List<StoredPacket>()
  for done, (_, packet) in take rows {
    invariant packets.size == done, every i in 0..done { identical(packets[i], all_rows[i].1) }

    packets.push(packet)
  }

  packets
}

fn blocks_as_packets(state: State, upload: Upload) -> List<StoredPacket> {
  claim every solver: Solver {
    if state.holds(upload, solver) {
      (every packet in result { packet.has_shape(solver.block_count(), solver.block_size) })
        and every file: File {
          solver.has_blocks_of(file) == are_true_of(result, file, solver.block_count())
        }
    }
  }

  spec count = upload.file.block_count()
  var packets = List<StoredPacket>()
  for block in 0..upload.file.block_count() {
    invariant every solver: Solver {
      if state.holds(upload, solver) {
        every packet in packets { packet.has_shape(count, solver.block_size) }
      }
    }

    invariant every file: File {
      are_true_of(packets, file, count) == every n in 0..block {
        if state.blocks.row((upload.id, n)) is some(bytes) { file.has_block(n, bytes) }
      }
    }

    data = state.blocks.get((upload.id, block)) else continue
    packet = StoredPacket { blocks: BitSet.of([block]), data }
    proof gives_one_block(packet, block, count)
    packets.push(packet)
  }

  packets
}

// Returns none if the packets disagree, or don't hold all of the upload's progress.
pub fn restore(upload: Upload, stored: [StoredPacket]) -> Solver? {
  claim every lost: Solver {
    if upload.matches(lost) and stand_for(stored, lost) {
      result is some(solver) and upload.matches(solver) and stand_for(stored, solver)
    }
  }

  spec count = upload.file.block_count()
  var solver = Solver.new(upload.file.block_count(), upload.file.block_size)
  for done, packet in stored {
    invariant every file: File {
      solver.allows(file) == are_true_of(stored[..done], file, count)
    }

    listed = packet.packet()
    proof forms_agree(packet, listed, count)
    if solver.add(listed) is :contradictory | :malformed {
      prove every lost: Solver { not (upload.matches(lost) and stand_for(stored, lost)) } by {
        knows_solved_blocks(lost)
      }

      return none
    }
  }

  prove every lost: Solver {
    if upload.matches(lost) and stand_for(stored, lost) { upload.matches(solver) }
  } by {
    same_files_same_progress(lost, solver)
  }

  if solver.rank == upload.useful { solver } else { none }
}

// A restored solver is as good a start for the next `save` as the one that was lost.
pub proof fn stands_in_for_lost(
  state: State,
  upload: Upload,
  stored: [StoredPacket],
  lost: Solver,
  restored: Solver,
) {
  require state.holds(upload, lost), stand_for(stored, lost)
  require upload.matches(restored), stand_for(stored, restored)
  claim state.holds(upload, restored)

  same_files_same_progress(lost, restored)
}
