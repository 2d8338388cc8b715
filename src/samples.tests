// The files that the tests send, with their packets and lines.
import codec
import crc
import json
import sha256
import server/scenarios { Reply }
import ./declaration { Declaration }
import ./helpers { client }
import ./packet { Batch, Packet }

pub data Sample { bytes: List<u8>, block_size: Int }

// README.md's example. Its blocks are "au", "ro" and "ra".
pub const aurora = Sample { bytes: "aurora".bytes, block_size: 2 }

// These differ from `aurora` in their block size, their checksum and their length.
pub const aurora_in_threes = Sample { ..aurora, block_size: 3 }
pub const zenith = Sample { ..aurora, bytes: "zenith".bytes }
pub const empty_file = Sample { ..aurora, bytes: [] }

// Its blocks are "aur", "ora", " at", " 03" and "h", with two zeros.
pub const sighting = Sample { bytes: "aurora at 03h".bytes, block_size: 3 }

// Aurora's file line, and its packets [0, 1, 2], [1, 2] and [0, 1].
pub const line_f =
  "file 6 2 9b89025ce7a6d932b28f6e15132a70d402f723874a425e9b4c7cc3b179fa66ce 3e552a8e"

pub const line_a = "0,1,2 YXs= 422fa4b0"
pub const line_b = "1,2 AA4= d99268f0"
pub const line_c = "0,1 Exo= 6e3bd717"

// Its packets [0], [1] and [2].
pub const line_x = "0 YXU= 9c96583b"
pub const line_y = "1 cm8= 3aafa1ca"
pub const line_z = "2 cmE= 26aad4df"

// Another file with the same layout.
pub const other_file_line =
  "file 6 2 0d517047196cd116936085bd5289a98ac4db85f2c9f5ee66c919cb39f26bbe2c 3170a3b3"

// Returns the line that has this content, and is sound for this file.
pub fn Sample.sound_line(self, content: [u8]) -> List<u8> {
  covered = concat([if content.starts_with("file ") { "" } else { @declaration().sha256 }, content])
  concat([content, " ", codec.hex(crc.crc32(0, covered).be_bytes())])
}

pub fn Sample.declaration(self) -> Declaration {
  checksum = codec.hex(sha256.sha256(@bytes))
  Declaration { length: @bytes.size, block_size: @block_size, sha256: checksum }
}

pub fn Sample.packet(self, blocks: [Int]) -> Packet {
  var data = List.filled(@block_size, u8(0))
  for at, byte in @bytes {
    if blocks.has(at / @block_size) { data[at % @block_size] ^= byte }
  }

  Packet { blocks, data }
}

// Returns the packet with one bit of its last byte flipped.
pub fn Sample.damaged_packet(self, blocks: [Int]) -> Packet {
  var packet = @packet(blocks)
  packet.data[@block_size - 1] ^= 1
  packet
}

pub fn Sample.post(self, packets: [Packet], name: Str = "ice", key: Str = "") -> Reply {
  client(key).post("/uploads/{name}/packets", json.encode(Batch { file: @declaration(), packets }))
}

pub fn Sample.send(self, mixes: [List<Int>], name: Str = "ice", key: Str = "") -> Reply {
  @post(mixes.map(blocks => @packet(blocks)), name, key)
}
