const mib = 1 << 20

fn body(number: Int) -> tasks.Notify { freed.derive(number) }

test "bodies that have sent little take little room" {
  var room = BodyRoom.new(16 * mib)
  for number in 0..64 { expect room.grow(body(number), 100_000) }
  expect room.used == 6_400_000
}

test "in a room that's half full, a body gets all that it could need, or nothing" {
  var room = BodyRoom.new(16 * mib)
  expect room.grow(body(1), 4 * mib) and room.grow(body(2), 4 * mib)
  expect room.grow(body(3), 1)
  expect not room.grow(body(1), 5 * mib) and not room.grow(body(4), 1)
  expect room.grow(body(3), 8 * mib)
  room.release(body(3))
  room.release(body(3))
  expect room.used == 8 * mib and room.grow(body(1), 5 * mib)
}
