import uuid
import ./samples { byte_packet, three_bytes }
import ./step { advance }

fn add(edit state: State, name: Str, id_byte: u8) -> Upload {
  packets = [byte_packet([0], 1), byte_packet([0], 2), byte_packet([1, 2], 3)]
  step =
    advance(Upload { id: uuid.v4([id_byte; 16]), file: three_bytes }, Solver.new(3, 1), packets)
  save(edit state, name, step, Moment.epoch())
  step.upload
}

test "a removal frees all of that upload's rows, and no others" {
  var state = State {}
  removed = add(edit state, "ice", 1)
  kept = add(edit state, "snow", 2)
  remove(edit state, "ice", removed)
  expect state.uploads.all().keys() == ["snow"]
  expect state.blocks.all().keys() == [(kept.id, 0)]
  expect state.waiting.all().keys() == [(kept.id, 1)]
  expect state.contradictions.all().keys() == [(kept.id, 0)]
}

test "an upload that makes way leaves the tables as if its name had never been used" {
  var unused = State {}
  _ = add(edit unused, "snow", 2)
  var state = copy unused
  mistyped = Upload { id: uuid.v4([1; 16]), file: Declaration { ..three_bytes, block_size: 3 } }
  malformed = advance(mistyped, Solver.new(1, 3), [byte_packet([0], 1)], 5)
  save(edit state, "ice", malformed, Moment.epoch())
  make_way(edit state, "ice", malformed.upload)
  expect state.uploads.has("ice")
  make_way(edit state, "ice", Upload { id: uuid.v4([3; 16]), file: three_bytes })
  expect state.uploads.all().to_list() == unused.uploads.all().to_list()
  expect state.blocks.all().keys() == unused.blocks.all().keys()
  expect state.waiting.all().keys() == unused.waiting.all().keys()
  expect state.contradictions.all().keys() == unused.contradictions.all().keys()
}

// Each packet holds one block, and they're numbered from `first`.
fn step_with(upload: Upload, solver: Solver, first: Int, bytes: [u8]) -> Step {
  packets = List.filled_by(bytes.size, at => byte_packet([first + at], bytes[at]))
  advance(upload, solver, packets)
}

test "a step can't be saved over later progress, or start an upload under an id that's in use" {
  var state = State {}
  first = step_with(Upload { id: uuid.v4([1; 16]), file: three_bytes }, Solver.new(3, 1), 0, [])
  second = step_with(first.upload, first.solver.value, 0, [1])
  expect is_start_of(state, "ice", first)
  save(edit state, "ice", first, Moment.epoch())
  expect not is_start_of(state, "snow", first)
  expect is_start_of(state, "ice", second)
  save(edit state, "ice", second, Moment.epoch())
  expect not is_start_of(state, "ice", second)
}

test "a verdict can't be saved if it was reached on other bytes than the stored ones" {
  var state = State {}
  upload = Upload { id: uuid.v4([1; 16]), file: three_bytes }
  stored = step_with(upload, Solver.new(3, 1), 0, [1, 2])
  stale = step_with(upload, Solver.new(3, 1), 0, [1, 9])
  save(edit state, "ice", stored, Moment.epoch())
  expect is_start_of(state, "ice", step_with(stored.upload, stored.solver.value, 2, [3]))
  expect not is_start_of(state, "ice", step_with(stored.upload, stale.solver.value, 2, [3]))
}
