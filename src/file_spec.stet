// What claims mean by a file, and by the exclusive-or of its blocks. None of this runs.
import ./declaration { BlockSize }

// Any file that a sender might have.
pub spec data File { blocks: List<List<u8>> }

pub spec fn File.byte(self, block: Int, at: Int) -> u8 {
  if 0 <= block < @blocks.size and 0 <= at < @blocks[block].size { @blocks[block][at] } else { 0 }
}

pub spec fn File.has_block(self, block: Int, bytes: [u8]) -> Bool {
  every at in 0..bytes.size { @byte(block, at) == bytes[at] }
}

// The bytes from `from` up to `to`, when the blocks are laid end to end.
pub spec fn File.bytes(self, block_size: BlockSize, from: Int, to: Int) -> [u8] {
  range_list(from, to).map(at => @byte(at / block_size, at % block_size))
}

// The exclusive-or of byte `at` of each named block that's below `end`.
pub spec fn File.mix(self, named: [Int], at: Int, end: Int) -> u8 {
  if end <= 0 { return 0 }
  @mix(named, at, end - 1) ^ if named.has(end - 1) { @byte(end - 1, at) } else { 0 }
}

// A mix depends only on which blocks are named, and on their bytes.
pub proof fn mixes_alike(a: File, a_named: [Int], b: File, b_named: [Int], at: Int, end: Int) {
  require every block in 0..end {
    a_named.has(block) == b_named.has(block)
      and if a_named.has(block) { a.byte(block, at) == b.byte(block, at) }
  }

  claim a.mix(a_named, at, end) == b.mix(b_named, at, end)

  if end > 0 { mixes_alike(a, a_named, b, b_named, at, end - 1) }
}

pub proof fn mix_of_one(file: File, named: [Int], block: Size, at: Int, end: Int) {
  require every n in 0..end { named.has(n) == (n == block) }
  claim file.mix(named, at, end) == if block < end { file.byte(block, at) } else { 0 }

  if end > 0 { mix_of_one(file, named, block, at, end - 1) }
}
