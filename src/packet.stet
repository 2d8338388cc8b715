// Packets, which are the same in both directions.
import bitset { BitSet }
import json { Json }
import ./declaration { Declaration }
import ./file_spec { File }

pub const max_batch_packets = 4096
pub const max_batch_bytes = 8 << 20

// `data` is the exclusive-or of the blocks with these numbers.
pub data Packet is Json { blocks: List<Int>, data: List<u8> }

pub type Packets = List<Packet> where it.size <= max_batch_packets, "has too many packets"

// Every batch carries the declaration, so it doesn't matter which of them arrives first.
pub data Batch is Json { file: Declaration, packets: Packets = [] }

// A batch that has arrived, as JSON (src/json_batch.stet) or as lines (src/lines.stet).
pub trait Incoming {
  declaration(self) -> Declaration
  read_packets(self) -> List<Packet>

  // Returns none if the packet at this place is well formed. A field at fault comes first.
  why_malformed(self, at: Size) -> Text?

  // Returns none if it didn't come as lines.
  damaged_line_count(self) -> Size?
}

// What can't be read becomes a packet that names no block, which is malformed in any file.
pub const unreadable = Packet { blocks: [], data: [] }

// Returns none if this could be a packet of that file.
pub fn Packet.why_misfit(self, file: Declaration) -> Text? {
  match try @misfit(file.block_count(), file.block_size) {
    :wrong_size => "\"data\" has {@data.size.with_noun("byte", "bytes")}, not {file.block_size}"
    :no_block => "\"blocks\" is empty"
    :outside(block) => "\"blocks\" names block {block}, which is outside the file"
    :twice(block) => "\"blocks\" names block {block} twice"
  }
}

pub spec fn Packet.is_true_of(self, file: File, block_count: Int) -> Bool {
  every at in 0..@data.size { @data[at] == file.mix(@blocks, at, block_count) }
}

pub spec fn Packet.has_shape(self, block_count: Int, block_size: Int) -> Bool {
  @data.size == block_size
    and @blocks.size > 0
    and every i, block in @blocks { 0 <= block < block_count and not @blocks[..i].has(block) }
}

pub spec fn is_ascending(numbers: [Int]) -> Bool {
  every later in 0..numbers.size {
    every earlier in 0..later { numbers[earlier] < numbers[later] }
  }
}

// Returns whether this could be a packet of a file with such blocks.
pub fn Packet.is_well_formed(self, block_count: Size, block_size: Size) -> Bool {
  claim result == @has_shape(block_count, block_size)

  @misfit(block_count, block_size) is none
}

type Misfit = wrong_size | no_block | outside(Int) | twice(Int)

fn Packet.misfit(self, block_count: Size, block_size: Size) -> Misfit? {
  claim (result is none) == @has_shape(block_count, block_size)

  // The sender is never blamed for something that's right.
  claim if result is some(misfit) {
    match misfit {
      :wrong_size => @data.size != block_size
      :no_block => @blocks.is_empty()
      :outside(block) => @blocks.has(block) and not (0 <= block < block_count)
      :twice(block) => any at, later in @blocks { later == block and @blocks[..at].has(block) }
    }
  }

  if @data.size != block_size { return :wrong_size }
  if @blocks.is_empty() { return :no_block }
  var seen = BitSet.new()
  for done, block in @blocks {
    invariant every n: Int { seen.has(n) == @blocks[..done].has(n) }

    if not (0 <= block < block_count) { return :outside(block) }
    if seen.has(block) { return :twice(block) }
    seen.add(block)
  }

  none
}

pub fn Packet.block_set(self) -> BitSet {
  claim every n: Int { result.has(n) == @blocks.has(n) }

  var set = BitSet.new()
  for block in @blocks { set.add(block) }

  set
}

pub simd fn xor_into(edit target: [u8], other: [u8]) {
  require target.size == other.size
  claim every at in 0..target.size { target[at] == (old target)[at] ^ other[at] }

  for at in 0..target.size { target[at] ^= other[at] }
}
