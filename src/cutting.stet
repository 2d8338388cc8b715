// Cuts an outgoing file into blocks, and declares it.
import codec
import sha256
import ./declaration { BlockSize, Declaration }
import ./file_spec { File }
import ./progress { is_verdict_on }

pub type CutFile { pub readonly file: Declaration, pub readonly blocks: List<List<u8>> }
  claim @blocks.size == @file.block_count()
  claim every block in @blocks { block.size == @file.block_size }
  // A receiver that rebuilds these blocks finds the file complete.
  claim every rebuilt: File {
    if has_all(rebuilt, @blocks) { is_verdict_on(:complete, rebuilt, @file) }
  }

pub spec fn has_all(file: File, blocks: [List<u8>]) -> Bool {
  every number, block in blocks { file.has_block(number, block) }
}

pub fn cut(bytes: [u8], block_size: BlockSize) -> CutFile {
  claim result.file.length == bytes.size and result.file.block_size == block_size
  claim every rebuilt: File {
    if has_all(rebuilt, result.blocks) { rebuilt.bytes(block_size, 0, bytes.size) == bytes }
  }

  file = Declaration { length: bytes.size, block_size, sha256: codec.hex(sha256.sha256(bytes)) }
  blocks = List.filled_by(
    file.block_count(),
    number => padded_block(bytes, number * block_size, block_size),
  )
  proof blocks_make_file(blocks, bytes, block_size)

  CutFile { file, blocks }
}

fn padded_block(bytes: [u8], start: Size, size: BlockSize) -> List<u8> {
  claim is_block_at(result, bytes, start, size)

  var block = copy bytes[start..].first_items(size)
  block.grow_to(size, 0)
  block
}

spec fn is_block_at(block: [u8], bytes: [u8], start: Int, size: Int) -> Bool {
  block.size == size and every at in 0..size { block[at] == (bytes.get(start + at) else 0) }
}

proof fn blocks_make_file(blocks: [List<u8>], bytes: [u8], size: BlockSize) {
  require every number, block in blocks { is_block_at(block, bytes, number * size, size) }
  claim every file: File {
    if has_all(file, blocks) {
      every at in 0..blocks.size * size {
        file.byte(at / size, at % size) == (bytes.get(at) else 0)
      }
    }
  }
}
