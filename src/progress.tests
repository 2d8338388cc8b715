import ./packet { Packet }

const abc = Declaration {
  length: 3,
  block_size: 2,
  sha256: "ba7816bf8f01cfea414140de5dae2223b00361a396177a9cb410ff61f20015ad",
}

fn status_with(blocks: [Str]) -> Status {
  var solver = Solver.new(2, 2)
  for number, block in blocks {
    _ = solver.add(Packet { blocks: [number], data: block.bytes })
  }

  status_of(solver, abc)
}

expect status_with(["ab"]) == :receiving
expect status_with(["ab", "c\0"]) == :complete
expect status_with(["ab", "d\0"]) == :wrong_checksum

// The first three bytes have the right checksum, but the file that was sent is longer.
expect status_with(["ab", "cd"]) == :wrong_length

test "an empty file needs no packets, but still has a checksum" {
  sha256 = "e3b0c44298fc1c149afbf4c8996fb92427ae41e4649b934ca495991b7852b855"
  expect status_of(Solver.new(0, 2), Declaration { ..abc, length: 0, sha256 }) == :complete
  expect status_of(Solver.new(0, 2), Declaration { ..abc, length: 0 }) == :wrong_checksum
}

test "neighboring solved blocks make one span" {
  var solver = Solver.new(7, 1)
  expect solved_spans(solver) == []
  for block in [6, 0, 3, 2] { _ = solver.add(Packet { blocks: [block], data: [1] }) }
  _ = solver.add(Packet { blocks: [4, 5], data: [1] })
  expect solved_spans(solver).map(span => (span.from, span.to)) == [(0, 1), (2, 4), (6, 7)]
}
