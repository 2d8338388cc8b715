import uuid
import ./samples { byte_packet, three_bytes }
import ./step { advance }
import ./uploads

// Block 0 is solved, and packet 1 waits.
fn begin(edit state: State) -> Upload {
  packets = [byte_packet([0], 1), byte_packet([0, 1, 2], 7)]
  step = advance(Upload { id: uuid.v4([1; 16]), file: three_bytes }, Solver.new(3, 1), packets)
  uploads.save(edit state, "ice", step, Moment.epoch())
  step.upload
}

test "a restored solver goes on from its blocks and waiting packets" {
  var state = State {}
  upload = begin(edit state)
  var solver = restore(upload, stored_packets(state, upload)) else panic("it's restored")
  expect solver.add(byte_packet([2], 4)) == :useful
  expect solver.contents() == [1, 2, 4]
}

test "no solver is restored from rows that are missing, or that disagree" {
  var state = State {}
  upload = begin(edit state)
  state.waiting.put((upload.id, 2), StoredPacket.of(byte_packet([1, 2], 0)))
  expect restore(upload, stored_packets(state, upload)) is none
  _ = state.waiting.remove_range(:under(upload.id))
  expect restore(upload, stored_packets(state, upload)) is none
}
