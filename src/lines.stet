// Packets as lines of text. Each line carries its own check, so damage costs just that line.
import codec
import crc
import ./declaration { Checksum, Declaration }
import ./packet { Batch, Packet }

const file_prefix = "file "

// The file line is repeated, so that a receiver is likely to get a sound one.
const packets_per_file_line = 20

// A packet's check also covers its file's checksum, so that another file's packets don't pass.
fn check_of(sha256: Str, content: [u8]) -> Text {
  Int(crc.crc32(crc.crc32(0, sha256), content)).hex(8)
}

fn write_file_line(file: Declaration) -> Text {
  content = "{file_prefix}{file.length} {file.block_size} {file.sha256}"
  "{content} {check_of("", content)}\n"
}

fn write_packet_line(packet: Packet, sha256: Checksum) -> Text {
  content = "{packet.blocks.map(block => "{block}").join(",")} {codec.base64(packet.data)}"
  "{content} {check_of(sha256, content)}\n"
}

pub fn write(batch: Batch) -> Text {
  file_line = write_file_line(batch.file)
  var text = copy file_line
  for at, packet in batch.packets {
    text.add(write_packet_line(packet, batch.file.sha256))
    if (at + 1) % packets_per_file_line == 0 { text.add(file_line) }
  }

  text
}
