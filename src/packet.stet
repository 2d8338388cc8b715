// Packets, which are the same in both directions.
import bitset { BitSet }
import json { Json }
import ./declaration { BlockSize, Declaration }

pub const max_batch_packets = 4096
pub const max_batch_bytes = 8 << 20

// `data` is the exclusive-or of the blocks with these numbers.
pub data Packet is Json { blocks: List<Int>, data: List<u8> }

pub type Packets = List<Packet> where it.size <= max_batch_packets, "has too many packets"

// Every batch carries the declaration, so it doesn't matter which of them arrives first.
pub data Batch is Json { file: Declaration, packets: Packets = [] }

// A batch that has arrived, as JSON or as lines.
pub trait Incoming {
  declaration(self) -> Declaration
  read_packets(self) -> List<Packet>

  // Returns none if the packet at this place is well formed. A field at fault comes first.
  why_malformed(self, at: Size) -> Text?

  // Returns none if it didn't come as lines.
  damaged_line_count(self) -> Size?
}

pub type RawPackets = List<json.RawJson> where it.size <= max_batch_packets, "has too many packets"

// A batch as it arrives. Its packets are read one by one, so that a damaged one spoils no other.
pub data RawBatch is Json { file: Declaration, packets: RawPackets = [] }

pub RawBatch is Incoming {
  fn declaration(self) -> Declaration { @file }

  fn damaged_line_count(self) -> Size? { none }

  fn read_packets(self) -> List<Packet> {
    @packets.map(raw => decode<Packet>(raw.text()) catch _ { unreadable })
  }

  fn why_malformed(self, at: Size) -> Text? {
    packet = decode<Packet>(@packets[at].text()) catch stop {
      is_about_field = stop.unknown or not stop.error.path.is_empty()
      subject = if is_about_field { "\"{stop.error.path}\"" } else { "the packet" }
      return "{subject} {stop.error.reason.unquoted()}"
    }

    packet.why_misfit(@file)
  }
}

data LooseBatch is Json { file: json.RawJson, packets: RawPackets, rest: json.Unknown }

// The router refuses a whole body for a repeated name or deep nesting, even inside one packet. This
// reads such a batch, and returns none if it isn't JSON or has a flaw outside its packets.
pub fn RawBatch.salvage(body: [u8]) -> RawBatch? {
  loose = decode<LooseBatch>(try body.utf8(), :lenient) catch _ { return none }
  if loose.rest != json.Unknown.empty() { return none }
  file = decode<Declaration>(loose.file.text()) catch _ { return none }
  RawBatch { file, packets: take loose.packets }
}

// What can't be read becomes a packet that names no block, which is malformed in any file.
pub const unreadable = Packet { blocks: [], data: [] }

// Returns none if this could be a packet of that file.
pub fn Packet.why_misfit(self, file: Declaration) -> Text? {
  match try @misfit(file.block_count(), file.block_size) {
    :wrong_size => "\"data\" has {@data.size.with_noun("byte", "bytes")}, not {file.block_size}"
    :no_block => "\"blocks\" is empty"
    :outside(block) => "\"blocks\" names block {block}, which is outside the file"
    :twice(block) => "\"blocks\" names block {block} twice"
  }
}

// By default, this reads by the same rules as the router.
fn decode<T: Json + Owned>(text: Str, mode: json.Mode = :known) -> T {
  json.decode_known<T>(text, mode, accepts_quoted_numbers: false, accepts_null_as_empty: false)
}

// Any file that a sender might have, for claims.
pub spec data File { blocks: List<List<u8>> }

pub spec fn File.byte(self, block: Int, at: Int) -> u8 {
  if 0 <= block < @blocks.size and 0 <= at < @blocks[block].size { @blocks[block][at] } else { 0 }
}

pub spec fn File.has_block(self, block: Int, bytes: [u8]) -> Bool {
  every at in 0..bytes.size { @byte(block, at) == bytes[at] }
}

// The bytes from `from` up to `to`, when the blocks are laid end to end.
pub spec fn File.bytes(self, block_size: BlockSize, from: Int, to: Int) -> [u8] {
  range_list(from, to).map(at => @byte(at / block_size, at % block_size))
}

// The exclusive-or of byte `at` of each named block that's below `end`.
pub spec fn File.mix(self, named: [Int], at: Int, end: Int) -> u8 {
  if end <= 0 { return 0 }
  @mix(named, at, end - 1) ^ if named.has(end - 1) { @byte(end - 1, at) } else { 0 }
}

// A mix depends only on which blocks are named, and on their bytes.
pub proof fn mixes_alike(a: File, a_named: [Int], b: File, b_named: [Int], at: Int, end: Int) {
  require every block in 0..end {
    a_named.has(block) == b_named.has(block)
      and if a_named.has(block) { a.byte(block, at) == b.byte(block, at) }
  }

  claim a.mix(a_named, at, end) == b.mix(b_named, at, end)

  if end > 0 { mixes_alike(a, a_named, b, b_named, at, end - 1) }
}

pub proof fn mix_of_one(file: File, named: [Int], block: Size, at: Int, end: Int) {
  require every n in 0..end { named.has(n) == (n == block) }
  claim file.mix(named, at, end) == if block < end { file.byte(block, at) } else { 0 }

  if end > 0 { mix_of_one(file, named, block, at, end - 1) }
}

pub spec fn Packet.is_true_of(self, file: File, block_count: Int) -> Bool {
  every at in 0..@data.size { @data[at] == file.mix(@blocks, at, block_count) }
}

pub spec fn Packet.has_shape(self, block_count: Int, block_size: Int) -> Bool {
  @data.size == block_size
    and @blocks.size > 0
    and every i, block in @blocks { 0 <= block < block_count and not @blocks[..i].has(block) }
}

pub spec fn is_ascending(numbers: [Int]) -> Bool {
  every later in 0..numbers.size {
    every earlier in 0..later { numbers[earlier] < numbers[later] }
  }
}

// Returns whether this could be a packet of a file with such blocks.
pub fn Packet.is_well_formed(self, block_count: Size, block_size: Size) -> Bool {
  claim result == @has_shape(block_count, block_size)

  @misfit(block_count, block_size) is none
}

type Misfit = wrong_size | no_block | outside(Int) | twice(Int)

fn Packet.misfit(self, block_count: Size, block_size: Size) -> Misfit? {
  claim (result is none) == @has_shape(block_count, block_size)

  // The sender is never blamed for something that's right.
  claim if result is some(misfit) {
    match misfit {
      :wrong_size => @data.size != block_size
      :no_block => @blocks.is_empty()
      :outside(block) => @blocks.has(block) and not (0 <= block < block_count)
      :twice(block) => any at, later in @blocks { later == block and @blocks[..at].has(block) }
    }
  }

  if @data.size != block_size { return :wrong_size }
  if @blocks.is_empty() { return :no_block }
  var seen = BitSet.new()
  for done, block in @blocks {
    invariant every n: Int { seen.has(n) == @blocks[..done].has(n) }

    if not (0 <= block < block_count) { return :outside(block) }
    if seen.has(block) { return :twice(block) }
    seen.add(block)
  }

  none
}

pub fn Packet.block_set(self) -> BitSet {
  claim every n: Int { result.has(n) == @blocks.has(n) }

  var set = BitSet.new()
  for block in @blocks { set.add(block) }

  set
}

pub simd fn xor_into(edit target: [u8], other: [u8]) {
  require target.size == other.size
  claim every at in 0..target.size { target[at] == (old target)[at] ^ other[at] }

  for at in 0..target.size { target[at] ^= other[at] }
}
