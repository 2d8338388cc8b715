import uuid
import ./samples { byte_packet, three_bytes }

fn new_upload() -> Upload { Upload { id: uuid.v4([1; 16]), file: three_bytes } }

test "another upload's solver is noticed, even if it has as many packets" {
  mine = advance(new_upload(), Solver.new(3, 1), [byte_packet([0], 1)])
  other = advance(new_upload(), Solver.new(3, 1), [byte_packet([1], 1)])
  expect is_solver_of(mine.upload, mine.solver.value)
  expect not is_solver_of(mine.upload, other.solver.value)
  expect not is_solver_of(new_upload(), mine.solver.value)
  expect not is_solver_of(new_upload(), Solver.new(3, 2))
}

test "the list of contradictions stops at a thousand, even partway through a later batch" {
  upload = Upload { ..new_upload(), contradictory: 998 }
  step = advance(upload, Solver.new(3, 1), List.filled_by(4, at => byte_packet([0], u8(at))))
  expect step.upload.contradictory == 1001
  expect step.contradictions == [(998, byte_packet([0], 1)), (999, byte_packet([0], 2))]
}
