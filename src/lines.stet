// Packets as lines of text. Each line carries its own check, so damage costs just that line.
import codec
import crc
import ./declaration { Checksum, Declaration }
import ./packet { Batch, Incoming, Packet, max_batch_packets, unreadable }

const file_prefix = "file "

// The file line is repeated, so that a receiver is likely to get a sound one.
const packets_per_file_line = 20

// A packet's check also covers its file's checksum, so that another file's packets don't pass.
fn check_of(sha256: Str, content: [u8]) -> Text {
  Int(crc.crc32(crc.crc32(0, sha256), content)).hex(8)
}

fn write_file_line(file: Declaration) -> Text {
  content = "{file_prefix}{file.length} {file.block_size} {file.sha256}"
  "{content} {check_of("", content)}\n"
}

fn write_packet_line(packet: Packet, sha256: Checksum) -> Text {
  content = "{packet.blocks.map(block => "{block}").join(",")} {codec.base64(packet.data)}"
  "{content} {check_of(sha256, content)}\n"
}

pub fn write(batch: Batch) -> Text {
  file_line = write_file_line(batch.file)
  var text = copy file_line
  for at, packet in batch.packets {
    text.add(write_packet_line(packet, batch.file.sha256))
    if (at + 1) % packets_per_file_line == 0 { text.add(file_line) }
  }

  text
}

// `packet_lines` has the sound ones, in order. They aren't read until `read_packets`.
pub data LineBatch { file: Declaration, packet_lines: List<List<u8>>, damaged_lines: Size }

pub LineBatch is Incoming {
  fn declaration(self) -> Declaration { @file }

  fn damaged_line_count(self) -> Size? { @damaged_lines }

  fn read_packets(self) -> List<Packet> {
    @packet_lines.map(line => read_packet_line(line) catch _ { unreadable })
  }

  fn why_malformed(self, at: Size) -> Text? {
    packet = read_packet_line(@packet_lines[at]) catch flaw { return flaw.reason }
    packet.why_misfit(@file)
  }
}

pub type Refusal = bad_declaration | different_file | no_declaration | too_many_packets

// Returns the lines that aren't empty, without their endings.
pub fn split(body: [u8]) -> List<[u8]> {
  var lines = List<[u8]>(), rest = body
  while not rest.is_empty() {
    (before, after) = rest.cut('\n')
    line = if after is none { before } else { before.strip_suffix("\r") else before }
    if not line.is_empty() { lines.push(line) }
    rest = after else break
  }

  lines
}

// `stored` is the upload's declaration, if there is an upload. With `may_replace`, it only stands
// in for a file line.
pub fn read(lines: [[u8]], stored: Declaration?, may_replace: Bool = false) -> LineBatch {
  // The first reason that applies decides, and nothing else refuses a body.
  claim if any line in lines { is_sound_file_line(line) and read_file_line(line) is none } {
    fails Refusal.bad_declaration
  } else if first_declaration(lines, stored, may_replace) is some(file) {
    if any line in lines { is_sound_file_line(line) and read_file_line(line) != file } {
      fails Refusal.different_file
    } else if sound_packet_lines(lines, file).size > 4096 {
      fails Refusal.too_many_packets
    } else {
      succeeds
        and result.file == file
        and result.packet_lines == sound_packet_lines(lines, file)
        and result.damaged_lines == lines.count(line => is_damaged(line, file))
    }
  } else {
    fails Refusal.no_declaration
  }

  file_lines = lines.filter(line => is_sound_file_line(line))
  declared = file_lines.filter_map(line => read_file_line(line))
  if declared.size < file_lines.size { fail Refusal.bad_declaration }
  file = declared.first() else stored else fail Refusal.no_declaration
  if declared.any(other => other != file) { fail Refusal.different_file }
  if stored is some(earlier) and earlier != file and not may_replace { fail Refusal.different_file }

  packet_lines = lines.filter(line => is_sound_packet_line(line, file.sha256))
  if packet_lines.size > max_batch_packets { fail Refusal.too_many_packets }
  proof three_kinds(lines, file)
  LineBatch {
    file,
    packet_lines: packet_lines.map(line => copy line),
    damaged_lines: lines.size - file_lines.size - packet_lines.size,
  }
}

// Returns what the first sound file line declares.
pub fn declared_by(lines: [[u8]]) -> Declaration? {
  read_file_line(try lines.first_where(line => is_sound_file_line(line)))
}

spec fn first_declaration(lines: [[u8]], stored: Declaration?, may_replace: Bool) -> Declaration? {
  if stored is not none and not may_replace { return stored }
  file_line = lines.first_where(line => is_sound_file_line(line)) else return stored
  read_file_line(file_line)
}

spec fn sound_packet_lines(lines: [[u8]], file: Declaration) -> [[u8]] {
  lines.filter(line => is_sound_packet_line(line, file.sha256))
}

spec fn is_damaged(line: [u8], file: Declaration) -> Bool {
  not is_sound_file_line(line) and not is_sound_packet_line(line, file.sha256)
}

proof fn three_kinds(lines: [[u8]], file: Declaration) {
  claim lines.count(line => is_damaged(line, file))
    == lines.size
      - lines.count(line => is_sound_file_line(line))
      - sound_packet_lines(lines, file).size

  if lines.size > 0 { three_kinds(lines[..lines.size - 1], file) }
}

fn is_sound_file_line(line: [u8]) -> Bool { line.starts_with(file_prefix) and has_check(line, "") }

fn is_sound_packet_line(line: [u8], sha256: Str) -> Bool {
  not line.starts_with(file_prefix) and has_check(line, sha256)
}

fn has_check(line: [u8], sha256: Str) -> Bool {
  (content, last_field) = line.cut_last(' ')
  last_field is some(check) and check.size == 8 and check == check_of(sha256, content).bytes
}

// Returns no fields unless there are that many, since a line may have millions.
fn fields(line: [u8], count: Size) -> List<[u8]> {
  if line.split(' ').count() == count { line.split(' ').list() } else { [] }
}

fn read_file_line(line: [u8]) -> Declaration? {
  [_, length, block_size, sha256, _] = fields(line, 5) else return none
  Declaration.of(try length.parse_digits(10), try block_size.parse_digits(10), try sha256.utf8())
}

table Flaw | reason: Str {
  fields   | "the line must have three fields, with single spaces between"
  blocks   | `"blocks" must be decimal numbers with commas between`
  data     | `"data" must be in base64`
}

fn read_packet_line(line: [u8]) -> Packet {
  [numbers, base64, _] = fields(line, 3) else fail Flaw.fields
  blocks = numbers.split(',').map(number => number.parse_digits(10) else fail Flaw.blocks)
  data = codec.from_base64_exact(base64, codec.base64_standard) else fail Flaw.data
  Packet { blocks, data }
}

// Wherever a damaged line is put in a body that's accepted, it changes only their count.
pub proof fn damage_costs_no_other_line(
  clean: [[u8]],
  hurt: [[u8]],
  at: Size,
  stored: Declaration?,
  may_replace: Bool,
  batch: LineBatch,
) {
  require at <= clean.size, hurt.size == clean.size + 1
  require hurt == clean[..at] + [hurt[at]] + clean[at..]
  require accepted(clean, stored, may_replace) == batch, is_damaged(hurt[at], batch.file)
  claim accepted(hurt, stored, may_replace) is some(same)
    and same.file == batch.file
    and same.packet_lines == batch.packet_lines
    and same.damaged_lines == batch.damaged_lines + 1

  prove sound_packet_lines(hurt, batch.file) == sound_packet_lines(clean, batch.file)
}

fn accepted(lines: [[u8]], stored: Declaration?, may_replace: Bool) -> LineBatch? {
  read(lines, stored, may_replace) catch _ { none }
}
