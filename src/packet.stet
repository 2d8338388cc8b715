// Packets, which are the same in both directions.
import bitset { BitSet }
import json { Json }
import ./declaration { Declaration }

pub const max_batch_packets = 4096

// `data` is the exclusive-or of the blocks with these numbers.
pub data Packet is Json { blocks: List<Int>, data: List<u8> }

pub type Packets = List<Packet> where it.size <= max_batch_packets, "has too many packets"

// Every batch carries the declaration, so it doesn't matter which of them arrives first.
pub data Batch is Json { file: Declaration, packets: Packets = [] }

// Returns whether this could be a packet of a file with such blocks.
pub fn Packet.is_well_formed(self, block_count: Size, block_size: Size) -> Bool {
  if @data.size != block_size or @blocks.is_empty() { return false }
  var seen = BitSet.new()
  for block in @blocks {
    if not (0 <= block < block_count) or seen.has(block) { return false }
    seen.add(block)
  }

  true
}

pub simd fn xor_into(edit target: [u8], other: [u8]) {
  require target.size == other.size

  for at in 0..target.size { target[at] ^= other[at] }
}
