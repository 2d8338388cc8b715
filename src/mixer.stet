// Makes the packets of an outgoing file. Each is drawn afresh, so any one is as good as any other,
// and a receiver that eliminates needs only a few more of them than the file has blocks.
import bitset { BitSet }
import random { Rng }
import ./packet { xor_into }

// With this many blocks in a packet, the chance that 16,384 packets miss any of 16,384 blocks is
// under one in a million.
const draws = 24

// Returns the numbers of some blocks, in order. There's at least one.
pub fn choose_blocks(edit rng: Rng, block_count: Size) -> List<Int> {
  require block_count > 0

  var chosen = BitSet.new()
  while chosen.is_empty() {
    // Packets that all had an even number of blocks could never be solved. A block that's drawn
    // twice drops out, so that a small file's packets don't all have every block.
    for _ in 0..draws + rng.below(2) {
      block = rng.below(block_count)
      if not chosen.add(block) { chosen.remove(block) }
    }
  }

  chosen.list().map(block => Int(block))
}

pub fn mix(blocks: [List<u8>], block_size: Size) -> List<u8> {
  var data = List.filled(block_size, u8(0))
  for block in blocks { xor_into(edit data, block) }
  data
}
