// Batches of lines, sent to the whole server. src/main.tests also mixes them with JSON at random.
import gzip
import random
import tasks
import server/scenarios
import ./helpers { client, post_lines, restart, send_lines, with_server }
import ./packet { Packet }
import ./samples { aurora, aurora_body, mixed_aurora_body, zenith }

with scenarios

test "lines rebuild a file, with either ending, wherever the file line is" {
  file_last = [
    aurora.line([0, 1, 2]),
    "",
    aurora.line([1, 2]),
    aurora.line([0, 1]),
    aurora.file_line(),
  ]
  body = each(mixed_aurora_body, file_last.join("\r\n"))
  with_server(() => {
    receipt = post_lines("sky.txt", body)
    expect receipt.json_at("outcomes") == `["useful","useful","useful"]`
    expect receipt.int_at("damaged_lines") == 0 and receipt.text_at("upload.status") == "complete"
    expect client().get("/uploads/sky.txt/content").body == "aurora"
  })
}

test "damaged lines are only counted, and their total outlasts a restart" {
  with_server(() => {
    changed = aurora.body([[0]]).replace("YXU=", "YHU=")
    body = concat([changed, [0xff, 0xfe, 0], "\n{aurora.line([1])}\n{aurora.line([2])}\n"])
    first = post_lines("hurt", body)
    expect first.json_at("outcomes") == `["useful","useful"]` and first.int_at("damaged_lines") == 2
    expect first.int_at("upload.packets_needed") == 1
    expect client().get("/uploads/hurt").json_at("readable") == `[{"from":2,"to":6}]`
    restart()
    second = send_lines("hurt", [aurora.line([0])])
    expect second.json_at("outcomes") == `["useful"]`
    expect second.int_at("damaged_lines") == 0 and second.int_at("upload.damaged_lines") == 2
    expect client().get("/uploads/hurt/content").body == "aurora"
    expect client().get("/uploads").int_at("uploads.0.damaged_lines") == 2
  })
}

test "a new upload needs a sound file line, and no other file's lines count in it" {
  hurt_file_line = aurora.file_line().replace("file 6", "file 7")
  with_server(() => {
    for refused in [
      send_lines("new", []),
      send_lines("new", [aurora.line([0])]),
      send_lines("new", [hurt_file_line, aurora.line([0])]),
    ] {
      expect refused.status() == 400 and refused.text_at("error") == "no_declaration"
      expect client().get("/uploads/new").status() == 404
    }

    declared = send_lines("new", [hurt_file_line, aurora.line([0]), aurora.file_line()])
    expect declared.json_at("outcomes") == `["useful"]` and declared.int_at("damaged_lines") == 1

    wrong = aurora.line_of(Packet { blocks: [0], data: "`u".bytes })
    outside = aurora.line_of(Packet { blocks: [3], data: "ro".bytes })
    mixed = send_lines("new", [zenith.line([0]), wrong, outside])
    expect mixed.json_at("outcomes") == `["contradictory","malformed"]`
    expect mixed.int_at("damaged_lines") == 1 and mixed.int_at("first_malformed.packet") == 1
    expect mixed.text_at("first_malformed.reason").contains("blocks")

    clash = send_lines("new", [aurora.line([1]), zenith.file_line()])
    expect clash.status() == 409 and clash.text_at("error") == "different_file"
    badly_declared = concat(["{aurora.line([1])}\nnoise\n", aurora.sound_line("file 6")])
    expect post_lines("new", badly_declared).status() == 400
    shown = client().get("/uploads/new")
    expect shown.int_at("packets_needed") == 2 and shown.int_at("damaged_lines") == 2
  })
}

test "only sound packet lines count toward a batch's 4,096" {
  with_server(() => {
    receipt = post_lines("many", aurora.body(List.filled(4096, [0])) + "noise\n".repeat(5000))
    expect receipt.int_at("upload.packets.useful") == 1
    expect receipt.int_at("upload.packets.redundant") == 4095
    expect receipt.int_at("damaged_lines") == 5000
    expect post_lines("more", aurora.body(List.filled(4097, [0]))).status() == 400
    expect client().get("/uploads/more").status() == 404
  })
}

test "a JSON batch's receipt has damaged lines only in its summary" {
  with_server(() => {
    _ = send_lines("ice", [aurora.file_line(), "noise"])
    receipt = aurora.send([[0]])
    expect receipt.int_at("upload.damaged_lines") == 1 and receipt.body.count("damaged_lines") == 1
  })
}

test "lines that are sent again under their key are judged afresh" {
  body = "{aurora.file_line()}\n{aurora.line([0])}"
  with_server(() => {
    expect post_lines("ice", body, key: "k").json_at("outcomes") == `["useful"]`
    expect post_lines("ice", body, key: "k").json_at("outcomes") == `["redundant"]`
    _ = client().delete("/uploads/ice")
    expect post_lines("ice", body, key: "k").json_at("outcomes") == `["useful"]`
  })
}

test "fetched lines rebuild their file, though 50 bits are flipped on the way" {
  set_time_limit(120s)
  var rng = random.new(8)
  survey = List.filled_by(1 << 20, _ => u8(rng.below(256)))
  with_server(() => {
    _ = client().call_with_bytes("PUT", "/outgoing/survey?block_size=1024", survey)
    fetched = client().get("/outgoing/survey/lines?count=1200").body
    expect fetched.count("\n") == 1261
    for at, line in fetched.lines() { expect line.starts_with("file ") == (at % 21 == 0) }

    var body = copy fetched.bytes
    for _ in 0..50 { body[rng.below(body.size)] ^= u8(1 << rng.below(8)) }
    receipt = post_lines("survey", body)
    expect receipt.text_at("upload.status") == "complete"
    expect receipt.int_at("upload.packets.contradictory") == 0
    expect receipt.int_at("upload.packets.malformed") == 0
    expect client().get("/uploads/survey/content").bytes() == survey
  })
}

test "lines and JSON that arrive together all count" {
  with_server(() => {
    _ = simulate(only: [], () => {
      tasks.all(
        () => tasks.map_index(2, i => send_lines("ice", [
          aurora.file_line(),
          "noise",
          aurora.line([i]),
        ])),
        () => aurora.send([[1], [2]]),
      )
    })

    shown = client().get("/uploads/ice")
    expect shown.text_at("status") == "complete" and shown.int_at("packets.redundant") == 1
    expect shown.int_at("damaged_lines") == 2
  })
}

test "lines with no file line don't bring back an upload whose removal they race" {
  with_server(() => {
    _ = send_lines("ice", [aurora.file_line(), aurora.line([0])])
    (removal, _) = simulate(
      only: [],
      () => tasks.all(
        () => client().delete("/uploads/ice"),
        () => send_lines("ice", [aurora.line([1])]),
      ),
    )
    expect removal.status() == 204 and client().get("/uploads/ice").status() == 404
  })
}

test "whatever fails, lines are saved with their count or not at all, and a receipt is true" {
  with_server(() => {
    receipt = simulate(() => send_lines("ice", [aurora.file_line(), aurora.line([0]), "noise"]))
    restart()
    shown = client().get("/uploads/ice")
    if receipt.end is :status(200) or shown.status() != 404 {
      expect shown.int_at("packets.useful") == 1
      expect shown.int_at("damaged_lines") == 1
    }
  })
}

test "gzipped lines are refused, and aren't counted as damage" {
  with_server(() => {
    _ = send_lines("zipped", [aurora.file_line()])
    body = gzip.compress(aurora_body)
    reply = client()
      .with_header("content-encoding", "gzip")
      .call_with_bytes("POST", "/uploads/zipped/lines", body)
    expect reply.status() == 415 and reply.text_at("error") == "bad_type"
    shown = client().get("/uploads/zipped")
    expect shown.int_at("packets_needed") == 3 and shown.int_at("damaged_lines") == 0
  })
}
