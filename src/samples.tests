// The files that the tests send, with their packets and lines.
import codec
import crc
import json
import sha256
import server/scenarios { Reply }
import ./declaration { Declaration }
import ./helpers { client }
import ./packet { Batch, Packet }

pub data Sample { bytes: List<u8>, block_size: Int }

// README.md's example. Its blocks are "au", "ro" and "ra".
pub const aurora = Sample { bytes: "aurora".bytes, block_size: 2 }

// These differ from `aurora` in their block size, their checksum and their length.
pub const aurora_in_threes = Sample { ..aurora, block_size: 3 }
pub const zenith = Sample { ..aurora, bytes: "zenith".bytes }
pub const empty_file = Sample { ..aurora, bytes: [] }

// Its blocks are "aur", "ora", " at", " 03" and "h", with two zeros.
pub const sighting = Sample { bytes: "aurora at 03h".bytes, block_size: 3 }

// These mixes rebuild `sighting`. None has a single block, so substitution alone couldn't begin.
pub const tangle: List<List<Int>> = [[0, 1], [1, 2], [2, 3], [3, 4], [0, 2, 4]]

// Each of these bodies of lines rebuilds `aurora`. No packet of the second holds a block alone.
pub const aurora_body = aurora.body([[0], [1], [2]])
pub const mixed_aurora_body = aurora.body([[0, 1, 2], [1, 2], [0, 1]])

pub fn Sample.declaration(self) -> Declaration {
  checksum = codec.hex(sha256.sha256(@bytes))
  Declaration { length: @bytes.size, block_size: @block_size, sha256: checksum }
}

pub fn Sample.packet(self, blocks: [Int]) -> Packet {
  var data = List.filled(@block_size, u8(0))
  for at, byte in @bytes {
    if blocks.has(at / @block_size) { data[at % @block_size] ^= byte }
  }

  Packet { blocks, data }
}

// Returns the packet with one bit of its last byte flipped.
pub fn Sample.damaged_packet(self, blocks: [Int]) -> Packet {
  var packet = @packet(blocks)
  packet.data[@block_size - 1] ^= 1
  packet
}

// Returns the line that has this content, and is sound for this file.
pub fn Sample.sound_line(self, content: [u8]) -> List<u8> {
  covered = concat([if content.starts_with("file ") { "" } else { @declaration().sha256 }, content])
  concat([content, " ", codec.hex(crc.crc32(0, covered).be_bytes())])
}

pub fn Sample.file_line(self) -> Text {
  @sound_line("file {@bytes.size} {@block_size} {@declaration().sha256}").utf8_lossy()
}

pub fn Sample.line_of(self, packet: Packet) -> Text {
  numbers = packet.blocks.map(block => "{block}").join(",")
  @sound_line("{numbers} {codec.base64(packet.data)}").utf8_lossy()
}

// Returns the line of the packet that mixes these blocks.
pub fn Sample.line(self, blocks: [Int]) -> Text { @line_of(@packet(blocks)) }

// Returns the file line and then a line for each mix, all with their endings.
pub fn Sample.body(self, mixes: [List<Int>]) -> Text {
  "{@file_line()}\n" + mixes.map(blocks => "{@line(blocks)}\n").join("")
}

// Returns a body of lines as far as the middle of its last line's check.
pub fn cut_short(body: Str) -> Str { body[..body.size - 5] }

pub fn Sample.post(self, packets: [Packet], name: Str = "ice", key: Str = "") -> Reply {
  client(key).post("/uploads/{name}/packets", json.encode(Batch { file: @declaration(), packets }))
}

pub fn Sample.send(self, mixes: [List<Int>], name: Str = "ice", key: Str = "") -> Reply {
  @post(mixes.map(blocks => @packet(blocks)), name, key)
}

// For the tests that need no server: a file whose blocks are single bytes, and a packet of one.
pub const three_bytes = Declaration { length: 3, block_size: 1, sha256: "0".repeat(64) }

pub fn byte_packet(blocks: [Int], byte: u8) -> Packet { Packet { blocks, data: [byte] } }

test "the samples' lines are those that were worked out with other tools" {
  aurora_sum = "9b89025ce7a6d932b28f6e15132a70d402f723874a425e9b4c7cc3b179fa66ce"
  expect aurora_body.lines()
    == ["file 6 2 {aurora_sum} 3e552a8e", "0 YXU= 9c96583b", "1 cm8= 3aafa1ca", "2 cmE= 26aad4df"]
  expect mixed_aurora_body.lines()[1..]
    == ["0,1,2 YXs= 422fa4b0", "1,2 AA4= d99268f0", "0,1 Exo= 6e3bd717"]
  expect aurora_in_threes.body([[0], [1]]).lines()
    == ["file 6 3 {aurora_sum} 77bc8791", "0 YXVy c60a8e71", "1 b3Jh e2397b1a"]

  zenith_sum = "0d517047196cd116936085bd5289a98ac4db85f2c9f5ee66c919cb39f26bbe2c"
  expect zenith.body([[0], [1], [2]]).lines()
    == ["file 6 2 {zenith_sum} 3170a3b3", "0 emU= 9c69e6f8", "1 bmk= 8b271699", "2 dGg= b1b7b7d1"]
  expect empty_file.file_line()
    == "file 0 2 e3b0c44298fc1c149afbf4c8996fb92427ae41e4649b934ca495991b7852b855 84e18e7f"
}
