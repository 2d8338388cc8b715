// What a sender says about a file, and the limits on that.
import json { Json }

pub const max_length = 64 << 20
pub const max_block_size = 64 << 10

// Solving takes time in proportion to a file's length times its number of blocks.
pub const max_blocks = 16_384

const name_characters =
  ascii_set_where(c => c is 'a'..='z' | 'A'..='Z' | '0'..='9' | '.' | '-' | '_')

const hex_digits = ascii_set("0123456789abcdef")

pub type Name = Text where 1 <= it.size <= 200 and it.bytes.all(c => name_characters.has(c))
pub type Length = Int where 0 <= it <= max_length
pub type BlockSize = Int where 1 <= it <= max_block_size

pub type Checksum = Text
  where it.size == 64 and it.bytes.all(c => hex_digits.has(c)), "must be 64 lower-case hex digits"

// The file is cut into blocks that are numbered from 0, and the last is padded with zeros.
pub data Declaration { length: Length, block_size: BlockSize, sha256: Checksum }
  where length <= block_size * max_blocks, "has too many blocks, so use a larger block_size"

pub Declaration is Json

// Returns none if that isn't an allowed declaration.
pub fn Declaration.of(length: Int, block_size: Int, sha256: Str) -> Declaration? {
  claim if result is some(file) {
    file.length == length and file.block_size == block_size and file.sha256 == sha256
  }

  allowed_length = try Length.of(length)
  allowed_size = try BlockSize.of(block_size)
  if allowed_length > allowed_size * max_blocks { return none }
  Declaration { length: allowed_length, block_size: allowed_size, sha256: try Checksum.of(sha256) }
}

pub fn Declaration.block_count(self) -> Size {
  // The blocks hold the whole file, and none of them is only padding.
  claim (result - 1) * @block_size < @length <= result * @block_size

  @length.ceil_div(@block_size)
}
