// How an upload is summed up and saved, and how its solver is restored from the tables.
import bitset { BitSet }
import json { Json }
import ./declaration { Declaration }
import ./progress
import ./solver { Solver }
import ./state { Contradiction, State, StoredPacket, Upload }
import ./step { Step }

pub data Summary is Json {
  name: Text,
  file: Declaration,
  status: progress.Status,
  blocks: Size,
  solved_blocks: Size,
  packets_needed: Size,
  packets: Counts,
}

pub data Counts { useful: Size, redundant: Size, contradictory: Size, malformed: Size }

pub fn summary(name: Str, upload: Upload) -> Summary {
  Upload { file, status, useful, redundant, contradictory, malformed, .. } = upload
  Summary {
    name,
    file,
    status,
    blocks: file.block_count(),
    solved_blocks: upload.solved.sum(span => span.to - span.from),
    packets_needed: file.block_count() - useful,
    packets: Counts { useful, redundant, contradictory, malformed },
  }
}

pub fn save(edit state: State, name: Str, step: Step, now: Moment) {
  id = step.upload.id
  for block in step.newly_solved {
    bytes = step.solver.solution(block) else panic("a newly solved block is solved")
    state.blocks.insert((id, block), bytes)
  }

  for (number, packet) in step.waiting { state.waiting.insert((id, number), packet) }
  if step.upload.status is not :receiving { _ = state.waiting.remove_range(:under(id)) }
  for (number, packet) in step.contradictions {
    state.contradictions.insert((id, number), Contradiction {
      received_at: now,
      blocks: packet.blocks,
    })
  }

  state.uploads.put(name, step.upload)
}

pub fn remove(edit state: State, name: Str, upload: Upload) {
  _ = state.blocks.remove_range(:under(upload.id))
  _ = state.waiting.remove_range(:under(upload.id))
  _ = state.contradictions.remove_range(:under(upload.id))
  state.uploads.remove(name)
}

// Returns packets that say all that's known of an upload. The solved blocks come first, since they
// make the rest cheaper to solve.
pub fn stored_packets(state: State, upload: Upload) -> List<StoredPacket> {
  var packets = List<StoredPacket>()
  for row in state.blocks.all().under(upload.id) {
    packets.push(StoredPacket { blocks: BitSet.of([row.key().1]), data: row.value() })
  }

  for row in state.waiting.all().under(upload.id) { packets.push(row.value()) }
  packets
}

pub fn restore(upload: Upload, stored: [StoredPacket]) -> Solver {
  var solver = Solver.new(upload.file.block_count(), upload.file.block_size)
  for packet in stored {
    if solver.add(packet.packet()) is :contradictory | :malformed { panic("stored packets agree") }
  }

  if solver.rank != upload.useful { panic("stored packets hold all of an upload's progress") }
  solver
}
