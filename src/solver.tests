import ./samples { byte_packet }

test "a solved block is substituted into the packets that were waiting for it" {
  var solver = Solver.new(3, 1)
  expect solver.add(byte_packet([1, 2], 2 ^ 4)) == :useful
  expect solver.add(byte_packet([0, 1], 1 ^ 2)) == :useful
  expect not solver.is_solved(0) and not solver.is_solved(1) and not solver.is_solved(2)
  expect solver.add(byte_packet([0], 1)) == :useful
  expect solver.solution(1) == [2] and solver.solution(2) == [4]
}

test "a block is solved although no packet holds it alone" {
  var solver = Solver.new(3, 1)
  expect solver.add(byte_packet([0, 1, 2], 1 ^ 2 ^ 4)) == :useful
  expect solver.add(byte_packet([0, 1], 1 ^ 2)) == :useful
  expect solver.solution(2) == [4] and not solver.is_solved(0)
  expect solver.add(byte_packet([2, 1], 2 ^ 4)) == :useful
  expect solver.solution(0) == [1] and solver.solution(1) == [2]
}

test "a mix of earlier packets is redundant if it agrees, and contradictory if not" {
  var solver = Solver.new(3, 1)
  _ = solver.add(byte_packet([0, 1], 3))
  _ = solver.add(byte_packet([1, 2], 6))
  expect solver.add(byte_packet([0, 2], 4)) == :contradictory
  expect solver.add(byte_packet([0, 2], 5)) == :redundant
  expect solver.rank == 2
}

test "a packet that doesn't fit the file is malformed" {
  var solver = Solver.new(3, 1)
  bad = each(
    byte_packet([], 0),
    byte_packet([3], 0),
    byte_packet([-1], 0),
    byte_packet([1, 0, 1], 0),
    Packet { blocks: [0], data: [] },
    Packet { blocks: [0], data: [0, 0] },
  )

  expect solver.add(bad) == :malformed and solver.rank == 0
}

// The model does no algebra. It lists every file of 5 blocks with 2 bits each, and strikes out
// those that a packet rules out. Its blocks are spread out, to cross the words of a bit set.
const model_blocks = [0, 1, 63, 64, 130]

type Choice = Int where 1 <= it < 32
type TwoBits = u8 where it < 4

fn model_block(file: Int, at: Int) -> u8 { u8((file >> (2 * at)) & 3) }

fn model_mix(file: Int, choice: Choice) -> u8 {
  var mixed: u8 = 0
  for at in 0..5 {
    if ((choice >> at) & 1) == 1 { mixed ^= model_block(file, at) }
  }

  mixed
}

test "the solver agrees with a list of all possible files" (packets: List<(Choice, TwoBits)>) {
  var solver = Solver.new(131, 1), possible = List.filled_by(1024, file => file), useful = 0
  for (choice, byte) in packets {
    var blocks = List<Int>()
    for at, block in model_blocks {
      if ((choice >> at) & 1) == 1 { blocks.push(block) }
    }

    outcome = solver.add(byte_packet(blocks, byte))
    left = possible.filter(file => model_mix(file, choice) == byte)
    if left.is_empty() {
      expect outcome == :contradictory
    } else if left.size == possible.size {
      expect outcome == :redundant
    } else {
      expect outcome == :useful
      useful += 1
      possible = left
    }

    expect solver.rank == useful
    for at, block in model_blocks {
      first = model_block(possible[0], at)
      if possible.all(file => model_block(file, at) == first) {
        expect solver.solution(block) == [first]
      } else {
        expect solver.solution(block) is none
      }
    }
  }
}
