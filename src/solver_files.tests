import ./declaration { Declaration }
import ./packet { Packet }

const file = Declaration { length: 6, block_size: 1, sha256: "0".repeat(64) }

type Choice = Int where 1 <= it < 64  // which blocks a packet names
type Sent = List<(Choice, u8)> where it.size <= 8

fn solve(sent: [(Choice, u8)]) -> (Solver, Upload, List<u8>) {
  var solver = Solver.new(6, 1), contents = List<u8>()
  for (choice, byte) in sent {
    blocks = [0, 1, 2, 3, 4, 5].filter(block => ((choice >> block) & 1) == 1)
    _ = solver.add(Packet { blocks, data: [byte] })
  }

  encode(solver, piece => contents.extend(piece))
  upload = Upload { id: uuid.v4([1; 16]), file, useful: solver.rank }
  (solver, upload, contents)
}

test "a solver comes back from its file with the same rows" (sent: Sent) {
  (solver, upload, contents) = solve(sent)
  restored = decode(contents, upload) else panic("it's restored")
  for block in 0..6 { expect restored.row(block) == solver.row(block) }
}

test "no solver comes from a file that's cut short, changed or out of date" {
  (_, upload, contents) = solve([(0b000111, 1), (0b011010, 2), (0b100000, 3)])
  expect decode(contents, Upload { ..upload, useful: 4 }) is none
  for at in 0..contents.size {
    var changed = copy contents
    changed[at] ^= 1
    expect decode(changed, upload) is none and decode(contents[..at], upload) is none
  }
}
