import json
import ./json_batch { JsonBatch }
import ./samples { aurora, mixed_aurora_body, zenith }

test "a batch is written as its file line, and then a line for each packet" {
  packets = [aurora.packet([0, 1, 2]), aurora.packet([1, 2]), aurora.packet([0, 1])]
  expect write(Batch { file: aurora.declaration(), packets }) == mixed_aurora_body
}

fn read_body(body: [u8], stored: Declaration? = none) -> LineBatch { read(split(body), stored) }

const aurora_file = aurora.declaration()

type Packets = List<(List<u16>, List<u8>)> where it.size <= 45

test "written lines are read back, with either ending" (drawn: Packets, is_dos: Bool) {
  packets = drawn.map(((more, data)) => Packet { blocks: [0] + more.map(n => Int(n)), data })
  text = write(Batch { file: aurora_file, packets })
  batch = read_body(if is_dos { text.replace("\n", "\r\n") } else { text })
  expect batch.file == aurora_file and batch.read_packets() == packets and batch.damaged_lines == 0
}

test "only LF or CR LF ends a line, and empty lines are skipped" {
  expect split("\n\r\na\r\n\nb\rc\nd\r\r\n \n\r").map(line => line.utf8_lossy())
    == ["a", "b\rc", "d\r", " ", "\r"]
  expect split("").is_empty()
}

test "a line with any one bit flipped, or any piece of a line, is damaged" {
  for line in [aurora.file_line(), aurora.line([0, 1, 2]), aurora.line([0])] {
    for at in 0..line.size {
      var hurt = [copy line.bytes[..at], copy line.bytes[at + 1..]].filter(it => it.size > 0)
      for bit in 0..8 {
        var flipped = copy line.bytes
        flipped[at] ^= u8(1 << bit)
        hurt.push(flipped)
      }

      expect read(hurt.map(it => it[..]), aurora_file)
        == LineBatch { file: aurora_file, packet_lines: [], damaged_lines: hurt.size }
    }
  }
}

test "a check is just eight lower-case digits at the end of its line" {
  sound = aurora.line([0])
  line = each("0 YXU= 9C96583B", "0 YXU= 09c96583b", "{sound} ", " {sound}", "0 YXU=\t9c96583b")
  expect read_body(line, aurora_file).damaged_lines == 1
}

type Place = Int where 0 <= it <= 4

test "whatever damaged lines hold, they change only their count" (noise: List<(Place, List<u8>)>) {
  lines = [aurora.line([0]), aurora.file_line(), aurora.line([1]), aurora.line([2])]
  sound = lines.map(line => copy line.bytes)
  var mixed = copy sound
  for (at, bytes) in noise { mixed.insert(at, concat([bytes.replace("\n", "\r"), "!"])) }
  expect read_body(mixed.join("\n"))
    == LineBatch { ..read_body(sound.join("\n")), damaged_lines: noise.size }
}

test "a sound file line has to be an allowed declaration" {
  sum = aurora_file.sha256
  for layout in [
    "-1 2", "+6 2", "6.0 2", "6 0", "6 65537", "16385 1", "67108865 65536", "6", " 6 2",
  ] {
    expect read_body(aurora.sound_line("file {layout} {sum}")) fails :bad_declaration
  }

  for rest in [
    "",
    "{"9".repeat(30)} 2 {sum}",
    "6 2 abc",
    "6 2 {sum.upper_ascii()}",
    "6 2 {sum} 1",
  ] {
    expect read_body(aurora.sound_line("file {rest}")) fails :bad_declaration
  }

  expect read_body(aurora.sound_line(concat(["file 6 2 ", [0xff]]))) fails :bad_declaration
  expect read_body(aurora.sound_line("file 67108864 4096 {sum}")).file.block_count() == 16_384
  expect read_body(aurora.sound_line("file 06 02 {sum}")).file == aurora_file
}

test "of the reasons to refuse a body, the first that applies decides" {
  crowd = "{aurora.line([0])}\n".repeat(4097)
  clash = "{aurora.file_line()}\n{zenith.file_line()}\n"
  expect read_body(concat([crowd, clash, aurora.sound_line("file 6")])) fails :bad_declaration
  expect read_body(crowd + clash) fails :different_file
  expect read_body(crowd + zenith.file_line(), aurora_file) fails :different_file
  expect read_body(crowd) fails :no_declaration
  expect read_body(crowd + aurora.file_line()) fails :too_many_packets
  expect read_body(crowd, aurora_file) fails :too_many_packets
  expect read_body(aurora.body([[0]]).repeat(4096)).packet_lines.size == 4096
}

test "a body that may replace the declaration is refused for its first flaw, as any body is" {
  crowd = "{zenith.line([0])}\n".repeat(4097)
  clash = "{zenith.file_line()}\n{aurora.file_line()}\n"
  bad = concat([crowd, clash, aurora.sound_line("file 6")])
  expect read(split(bad), aurora_file, may_replace: true) fails :bad_declaration
  expect read(split(crowd + clash), aurora_file, may_replace: true) fails :different_file
  expect read(
    split(crowd + zenith.file_line()),
    aurora_file,
    may_replace: true,
  ) fails :too_many_packets
  expect read(split(crowd), aurora_file, may_replace: true)
    == LineBatch { file: aurora_file, packet_lines: [], damaged_lines: 4097 }
}

test "a sound line that isn't a packet is malformed, and the reason names what's at fault" {
  cases = [
    ("the line", ["", "0", "0  YXU=", " 0 YXU=", "0 YXU= 1", "0, 1 YXU="]),
    (`"blocks"`, [" YXU=", "0, YXU=", "-0 YXU=", "+0 YXU=", "a YXU=", "3 YXU=", "0,0 YXU="]),
    (`"blocks"`, ["18446744073709551616 YXU="]),
    (`"data"`, ["0 ", "0 YXU", "0 YXV=", "0 Y-U=", "0 YX\rU=", "0 YXVy"]),
  ]
  for (subject, contents) in cases {
    for content in contents {
      batch = read_body(aurora.sound_line(content), aurora_file)
      expect batch.damaged_lines == 0 and not batch.read_packets()[0].is_well_formed(3, 2)
      expect batch.why_malformed(0)?.starts_with(subject) == true
    }
  }

  expect read_body(aurora.line([0]), aurora_file).why_malformed(0) is none
}

test "a line's data is read just as it is in JSON" {
  symbols = ["", "A", "U", "V", "+", "/", "-", "_", "=", "\r", "é"]
  for a in symbols {
    for b in symbols {
      for c in symbols {
        data = "Y{a}{b}{c}"
        packet = "\{\"blocks\":[0],\"data\":{json.quote(data)}}"
        in_json = JsonBatch { file: aurora_file, packets: [json.decode<json.RawJson>(packet)] }
        in_lines = read_body(aurora.sound_line("0 {data}"), aurora_file)
        expect in_lines.read_packets() == in_json.read_packets()
      }
    }
  }
}
