// Makes the packets of an outgoing file. Each is drawn afresh, so any one is as good as any other,
// and a receiver that eliminates needs only a few more of them than the file has blocks.
import bitset { BitSet }
import random { Rng }
import ./file_spec { File }
import ./packet { Packet, is_ascending, xor_into }

// With this many blocks in a packet, the chance that 16,384 packets miss any of 16,384 blocks is
// under one in a million.
const draws = 24

// Returns the numbers of some blocks, in order. There's at least one.
pub fn choose_blocks(edit rng: Rng, block_count: Size) -> List<Int> {
  require block_count > 0
  claim result.size > 0
  claim every block in result { 0 <= block < block_count }
  claim is_ascending(result)

  var chosen = BitSet.new()
  while chosen.is_empty() {
    invariant every block: Int {
      if chosen.has(block) { 0 <= block < block_count }
    }

    // Packets that all had an even number of blocks could never be solved. A block that's drawn
    // twice drops out, so that a small file's packets don't all have every block.
    for _ in 0..draws + rng.below(2) {
      block = rng.below(block_count)
      if not chosen.add(block) { chosen.remove(block) }
    }
  }

  chosen.list().map(block => Int(block))
}

// Returns the packet that names these blocks. `blocks` has their bytes, in the same order.
pub fn mix(take numbers: List<Int>, blocks: [List<u8>], block_size: Size) -> Packet {
  proved require is_ascending(numbers), blocks.size == numbers.size
  claim result.blocks == old numbers and result.data.size == block_size
  claim every file: File {
    every count: Size {
      if (every i, n in old numbers { 0 <= n < count and file.has_block(n, blocks[i]) }) {
        result.is_true_of(file, count)
      }
    }
  }

  var data = List.filled(block_size, u8(0))
  for done, block in blocks {
    invariant every at in 0..block_size { data[at] == xor_of(blocks, at, done) }

    xor_into(edit data, block)
  }

  prove every file: File {
    every count: Size {
      if (every i, n in numbers { 0 <= n < count and file.has_block(n, blocks[i]) }) {
        every at in 0..block_size { data[at] == file.mix(numbers, at, count) }
      }
    }
  } by {
    prove every at in 0..block_size { data[at] == file.mix(numbers, at, count) } by {
      xor_is_mix(blocks, numbers, file, at, numbers.size, count)
    }
  }

  Packet { blocks: numbers, data }
}

// The exclusive-or of byte `at` of the first `count` blocks.
spec fn xor_of(blocks: [List<u8>], at: Int, count: Int) -> u8 {
  if count <= 0 or count > blocks.size { return 0 }
  xor_of(blocks, at, count - 1) ^ (blocks[count - 1].get(at) else 0)
}

proof fn xor_is_mix(
  blocks: [List<u8>],
  numbers: [Int],
  file: File,
  at: Int,
  count: Size,
  end: Size,
) {
  require is_ascending(numbers), count <= numbers.size == blocks.size
  require every i, n in numbers {
    n >= 0 and (n < end) == (i < count) and file.byte(n, at) == (blocks[i].get(at) else 0)
  }

  claim xor_of(blocks, at, count) == file.mix(numbers, at, end)

  if count > 0 and numbers[count - 1] == end - 1 {
    xor_is_mix(blocks, numbers, file, at, count - 1, end - 1)
  } else if end > 0 {
    xor_is_mix(blocks, numbers, file, at, count, end - 1)
  }
}
