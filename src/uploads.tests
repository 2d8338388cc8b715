import uuid
import ./packet { Packet }
import ./step { advance }

fn add(edit state: State, name: Str, id_byte: u8) -> Upload {
  file = Declaration { length: 3, block_size: 1, sha256: "0".repeat(64) }
  packets = [
    Packet { blocks: [0], data: [1] },
    Packet { blocks: [0], data: [2] },
    Packet { blocks: [1, 2], data: [3] },
  ]

  step = advance(Upload { id: uuid.v4([id_byte; 16]), file }, Solver.new(3, 1), packets)
  save(edit state, name, step, Moment.epoch())
  step.upload
}

test "a removal frees all of that upload's rows, and no others" {
  var state = State {}
  removed = add(edit state, "ice", 1)
  kept = add(edit state, "snow", 2)
  remove(edit state, "ice", removed)
  expect state.uploads.all().keys() == ["snow"]
  expect state.blocks.all().keys() == [(kept.id, 0)]
  expect state.waiting.all().keys() == [(kept.id, 1)]
  expect state.contradictions.all().keys() == [(kept.id, 0)]
}
