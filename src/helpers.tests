// A client for the tests that run the real server on a simulated network, disk and clock.
import codec
import crc
import json
import sha256
import server/scenarios {
  Reply, TestClient, as_user, close, power_loss, start, wait, write_bytes_until,
}
import ./declaration { Declaration }
import ./main
import ./packet { Batch, Packet }

const token = "a-token-for-the-tests"

pub fn with_server(scenario: fn()) {
  scenarios.run(main.main, settings: ["TOKENS=base:{token}"], scenario)
}

// It sends `key` as its idempotency key, unless that's empty.
pub fn client(key: Str = "") -> TestClient {
  as_user("base").with_header("authorization", "Bearer {token}").with_header("idempotency-key", key)
}

fn request_head(method: Str, path: Str, body_size: Size, more_headers: [u8] = "") -> List<u8> {
  lines = [
    "{method} {path} HTTP/1.1",
    "host: 127.0.0.1",
    "connection: close",
    "authorization: Bearer {token}",
    "content-type: {if path.ends_with("/lines") { "text/plain" } else { "application/json" }}",
    "content-length: {body_size}",
  ]
  concat([lines.join("\r\n"), "\r\n", more_headers, "\r\n"])
}

// Sends header lines that `client` can't, each with its line ending, and returns the status.
pub fn call_with_headers(method: Str, path: Str, headers: [u8], body: [u8]) -> Int {
  request = concat([request_head(method, path, body.size, headers), body])
  response = write_bytes_until("raw", request, 1m, _ => false).body
  close("raw")
  response.split(' ').get(1)?.to_int() else panic("a response has a status")
}

// Sends a request whose link goes silent both ways for `gap`, after `sent_first` bytes of its body.
// Returns the first line of the response, and its body.
pub fn call_with_gap(
  method: Str,
  path: Str,
  body: [u8],
  sent_first: Size,
  gap: Duration,
) -> (Text, Text) {
  first_part = concat([request_head(method, path, body.size), body[..sent_first]])
  early = write_bytes_until("link", first_part, 0s, _ => true)
  wait(gap)
  late = write_bytes_until("link", body[sent_first..], 1m, _ => false)
  response = early.body + late.body
  (response.cut('\r').0, response.cut_text("\r\n\r\n").1 else "")
}

// Sends the first part of a body on a connection that stays open.
pub fn begin_post(connection: Str, path: Str, body_size: Size, first_part: [u8]) {
  request = concat([request_head("POST", path, body_size), first_part])
  _ = write_bytes_until(connection, request, 0s, _ => true)
}

// Sends a body in one chunk, which `ending` follows, and returns the response.
pub fn post_chunked(path: Str, body: [u8], ending: Str = "0\r\n\r\n") -> Text {
  head = request_head("POST", path, 0).replace("content-length: 0", "transfer-encoding: chunked")
  request = concat([head, "{body.size.hex(1)}\r\n", body, "\r\n", ending])
  response = write_bytes_until("raw", request, 1m, _ => false).body
  close("raw")
  response
}

pub fn post_lines(name: Str, body: [u8], key: Str = "") -> Reply {
  plain = client(key).with_header("content-type", "text/plain")
  plain.call_with_bytes("POST", "/uploads/{name}/lines", body)
}

pub fn restart() {
  power_loss()
  start([])
}

pub data Sample { bytes: List<u8>, block_size: Int }

// Its blocks are "aur", "ora", " at", " 03" and "h", with two zeros.
pub const aurora = Sample { bytes: "aurora at 03h".bytes, block_size: 3 }

// README.md's example. Its blocks are "au", "ro" and "ra".
pub const sky = Sample { bytes: "aurora".bytes, block_size: 2 }

// Its file line, and its packets [0, 1, 2], [1, 2] and [0, 1].
pub const line_f =
  "file 6 2 9b89025ce7a6d932b28f6e15132a70d402f723874a425e9b4c7cc3b179fa66ce 3e552a8e"

pub const line_a = "0,1,2 YXs= 422fa4b0"
pub const line_b = "1,2 AA4= d99268f0"
pub const line_c = "0,1 Exo= 6e3bd717"

// Its packets [0], [1] and [2].
pub const line_x = "0 YXU= 9c96583b"
pub const line_y = "1 cm8= 3aafa1ca"
pub const line_z = "2 cmE= 26aad4df"

// Another file with the same layout.
pub const other_file_line =
  "file 6 2 0d517047196cd116936085bd5289a98ac4db85f2c9f5ee66c919cb39f26bbe2c 3170a3b3"

// Returns the line that has this content, and is sound for this file.
pub fn Sample.sound_line(self, content: [u8]) -> List<u8> {
  covered = concat([if content.starts_with("file ") { "" } else { @declaration().sha256 }, content])
  concat([content, " ", codec.hex(crc.crc32(0, covered).be_bytes())])
}

pub fn Sample.declaration(self) -> Declaration {
  checksum = codec.hex(sha256.sha256(@bytes))
  Declaration { length: @bytes.size, block_size: @block_size, sha256: checksum }
}

pub fn Sample.packet(self, blocks: [Int]) -> Packet {
  var data = List.filled(@block_size, u8(0))
  for at, byte in @bytes {
    if blocks.has(at / @block_size) { data[at % @block_size] ^= byte }
  }

  Packet { blocks, data }
}

// Returns the packet with one bit of its last byte flipped.
pub fn Sample.damaged_packet(self, blocks: [Int]) -> Packet {
  var packet = @packet(blocks)
  packet.data[@block_size - 1] ^= 1
  packet
}

pub fn Sample.post(self, packets: [Packet], name: Str = "ice", key: Str = "") -> Reply {
  client(key).post("/uploads/{name}/packets", json.encode(Batch { file: @declaration(), packets }))
}

pub fn Sample.send(self, mixes: [List<Int>], name: Str = "ice", key: Str = "") -> Reply {
  @post(mixes.map(blocks => @packet(blocks)), name, key)
}
