import uuid
import ./declaration { Declaration }
import ./packet { Packet }
import ./step { advance }
import ./uploads

const file = Declaration { length: 3, block_size: 1, sha256: "0".repeat(64) }

fn packet(blocks: [Int], byte: u8) -> Packet { Packet { blocks, data: [byte] } }

// Block 0 is solved, and packet 1 waits.
fn begin(edit state: State) -> Upload {
  packets = [packet([0], 1), packet([0, 1, 2], 7)]
  step = advance(Upload { id: uuid.v4([1; 16]), file }, Solver.new(3, 1), packets)
  uploads.save(edit state, "ice", step, Moment.epoch())
  step.upload
}

test "a restored solver goes on from its blocks and waiting packets" {
  var state = State {}
  upload = begin(edit state)
  var solver = restore(upload, stored_packets(state, upload)) else panic("it's restored")
  expect solver.add(packet([2], 4)) == :useful
  expect solver.contents() == [1, 2, 4]
}

test "no solver is restored from rows that are missing, or that disagree" {
  var state = State {}
  upload = begin(edit state)
  state.waiting.put((upload.id, 2), StoredPacket.of(packet([1, 2], 0)))
  expect restore(upload, stored_packets(state, upload)) is none
  _ = state.waiting.remove_range(:under(upload.id))
  expect restore(upload, stored_packets(state, upload)) is none
}
