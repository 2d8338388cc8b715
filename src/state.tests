// Each test breaks a rule on purpose, so that it's noticed if the rule is weakened or removed.
import ./samples { three_bytes }

fn id_of(byte: u8) -> Uuid { uuid.v4([byte; 16]) }

fn upload(useful: Size, status: Status) -> Upload {
  Upload { id: id_of(1), file: three_bytes, useful, status }
}

fn is_allowed(before: State, after: State) -> Bool {
  var tx = saved_state.fake_tx("", Moment.epoch())
  saved_state.run_rules(before, after, edit tx)
  tx.broken_rule is none
}

fn may_become(was: Upload, now: Upload) -> Bool {
  var before = State {}
  before.uploads.put("ice", was)
  var after = copy before
  after.uploads.put("ice", now)
  is_allowed(before, after)
}

test "an upload keeps its declaration, progress and verdict" {
  begun = upload(1, :receiving)
  expect may_become(begun, upload(2, :receiving))
  expect not may_become(begun, upload(0, :receiving))
  expect not may_become(begun, Upload { ..begun, id: id_of(2) })
  expect not may_become(begun, Upload { ..begun, file: Declaration { ..three_bytes, length: 4 } })
  expect not may_become(upload(3, :wrong_checksum), upload(3, :complete))
}

test "only an upload with no useful packet and no verdict gives way, and only to a new one" {
  other = Upload { id: id_of(2), file: Declaration { ..three_bytes, length: 4 }, useful: 1 }
  expect may_become(upload(0, :receiving), other)
  expect not may_become(upload(1, :receiving), other)
  expect not may_become(upload(0, :receiving), Upload { ..other, id: id_of(1) })
  expect not may_become(upload(0, :receiving), Upload { ..other, file: three_bytes })
  empty = Upload { id: id_of(1), file: Declaration { ..three_bytes, length: 0 }, status: :complete }
  expect not may_become(empty, other)
}

test "an upload is judged just when it needs no more packets" {
  expect may_become(upload(1, :receiving), upload(3, :complete))
  expect not may_become(upload(1, :receiving), upload(2, :complete))
  expect not may_become(upload(1, :receiving), upload(3, :receiving))
}

test "a stored block never changes" {
  var before = State {}
  before.blocks.put((id_of(1), 0), [1])
  var after = copy before
  after.blocks.put((id_of(1), 1), [2])
  expect is_allowed(before, after)
  after.blocks.put((id_of(1), 0), [2])
  expect not is_allowed(before, after)
}
