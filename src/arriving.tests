// Bodies of lines that are slow, or never end.
import json
import server/scenarios { close, send_sigterm, set_disk_fault, start, wait, write_bytes_until }
import ./helpers {
  begin_post, call_with_gap, client, expect_told_of_cut, post_chunked, post_lines, restart, view,
  with_server,
}
import ./packet { Batch }
import ./samples { aurora, aurora_body, cut_short, mixed_aurora_body, zenith }

with scenarios

// It has two sound packets, and then a piece of a line.
const first_part = cut_short(mixed_aurora_body)

fn begin_aurora(connection: Str, name: Str) {
  begin_post(connection, "/uploads/{name}/lines", mixed_aurora_body.size, first_part)
}

fn expect_two_packets(name: Str) {
  shown = client().get("/uploads/{name}")
  expect shown.int_at("packets.useful") == 2 and shown.int_at("damaged_lines") == 1
  expect shown.json_at("readable") == `[{"from":0,"to":2}]`
}

test "the lines that came before a connection closed are saved" {
  with_server(() => {
    begin_aurora("cut", "cut")
    close("cut")
    wait(1s)
    expect_two_packets("cut")
    restart()
    expect_two_packets("cut")
    expect aurora.send([[0, 1]], "cut").text_at("upload.status") == "complete"
  })
}

test "a body that's still open holds up no other batch of its upload" {
  with_server(() => {
    begin_aurora("quiet", "quiet")
    wait(1s)
    began = Clock.now()
    expect post_lines("quiet", aurora.body([[0]])).json_at("outcomes") == `["useful"]`
    expect Clock.now() - began < 1s
    close("quiet")
    wait(1s)
    shown = client().get("/uploads/quiet")
    expect shown.int_at("packets.useful") == 2 and shown.int_at("packets.redundant") == 1
    expect shown.int_at("damaged_lines") == 1 and shown.int_at("packets_needed") == 1
  })
}

test "wherever a body is cut off, it counts as that much would if it were whole" {
  set_time_limit(120s)
  (first, second) = (aurora.line([0, 1, 2]), aurora.line([1, 2]))
  body = "{first}\r\n{aurora.file_line()}\n\nnoise\n{first}\r\n{second}\n{zenith.file_line()}\n"
  with_server(() => {
    for size in 0..body.size {
      begin_post("link{size}", "/uploads/cut{size}/lines", body.size, body[..size])
      close("link{size}")
      _ = post_lines("whole{size}", body[..size])
      wait(1s)
      expect view("cut{size}") == view("whole{size}")
    }
  })
}

test "lines outlast a silence of up to 15 minutes, and those before a longer one are saved" {
  with_server(() => {
    (status, _) =
      call_with_gap("POST", "/uploads/ice/lines", mixed_aurora_body, first_part.size, 15m - 5s)
    expect status == "HTTP/1.1 200 OK" and client().get("/uploads/ice/content").body == "aurora"
    begin_aurora("lost", "lost")
    wait(15m + 5s)
    expect_two_packets("lost")
    expect write_bytes_until("lost", "", 1s, _ => false).body.starts_with("HTTP/1.1 408")
  })
}

test "a body may take hours to arrive" {
  with_server(() => {
    begin_post("link", "/uploads/ice/lines", mixed_aurora_body.size, "")
    for piece in mixed_aurora_body.bytes.chunks(10) {
      wait(14m)
      _ = write_bytes_until("link", piece, 0s, _ => true)
    }

    wait(1s)
    expect client().get("/uploads/ice/content").body == "aurora"
  })
}

test "lines whose sender has gone still wait for their turn" {
  (sent, sound_packets) = each((first_part, 2), (mixed_aurora_body[..], 3))
  with_server(() => {
    _ = aurora.send([], "ice")
    set_disk_fault(:slow(20s))
    for link in 0..6 {
      begin_post("link{link}", "/uploads/ice/lines", mixed_aurora_body.size, sent)
      close("link{link}")
    }

    wait(10m)
    set_disk_fault(:ok)
    shown = client().get("/uploads/ice")
    expect shown.int_at("packets.redundant") == 5 * sound_packets
  })
}

test "the lines that came before a shutdown are saved" {
  with_server(() => {
    begin_aurora("ice", "ice")
    wait(1s)
    send_sigterm()
    wait(1m)
    start([])
    expect_two_packets("ice")
  })
}

test "a body of lines in chunks counts as far as its framing holds" {
  with_server(() => {
    expect post_chunked("/uploads/ice/lines", mixed_aurora_body).contains(`"status":"complete"`)
    expect post_chunked("/uploads/cut/lines", first_part, "zz\r\n").starts_with("HTTP/1.1 408")
    expect_two_packets("cut")
  })
}

test "a body of over 8 MiB changes nothing, whether or not it states its size" {
  set_time_limit(120s)
  largest = mixed_aurora_body + "x".repeat((8 << 20) - mixed_aurora_body.size)
  with_server(() => {
    expect post_lines("ice", largest + "x").status() == 413
    expect post_chunked("/uploads/ice/lines", largest + "x").starts_with("HTTP/1.1 413")
    expect client().get("/uploads/ice").status() == 404
    expect post_lines("ice", largest).int_at("damaged_lines") == 1
  })
}

test "a cut-off body keeps 4,096 packets, but none of 4,097, and gets the same answer" {
  with_server(() => {
    for (name, count) in [("most", 4096), ("over", 4097)] {
      begin_post(name, "/uploads/{name}/lines", 100_000, aurora.body(List.filled(count, [0])))
      wait(15m)
      expect_told_of_cut(name, 5s)
    }

    shown = client().get("/uploads/most")
    expect shown.int_at("packets.useful") == 1 and shown.int_at("packets.redundant") == 4095
    expect client().get("/uploads/over").status() == 404
  })
}

test "a JSON batch that's cut off is lost whole" {
  with_server(() => {
    body = json.encode(Batch { file: aurora.declaration(), packets: [aurora.packet([0])] })
    begin_post("link", "/uploads/ice/packets", body.size + 1, body)
    close("link")
    wait(1m)
    expect client().get("/uploads/ice").status() == 404
  })
}

// The first eight take half of the room for lines, and the other eight are promised the rest.
fn fill_room() {
  for link in 0..16 {
    noise = "x".repeat(if link < 8 { (8 << 20) - 1000 } else { 100_000 })
    begin_post("link{link}", "/uploads/held{link}/lines", 8 << 20, mixed_aurora_body + noise)
    wait(100ms)
  }
}

const large_body = mixed_aurora_body + "x".repeat(1 << 20)

test "when memory is full, silent senders give way to a large body, and their lines are saved" {
  set_time_limit(120s)
  with_server(() => {
    fill_room()
    begin_aurora("small", "small")
    wait(5m)
    expect post_lines("held0", aurora.file_line()).int_at("upload.packets.useful") == 0
    expect post_lines("ice", large_body).text_at("upload.status") == "complete"
    wait(1m)
    for link in 0..16 {
      expect client().get("/uploads/held{link}/content").body == "aurora"
    }

    rest = mixed_aurora_body[first_part.size..]
    expect write_bytes_until("small", rest, 1m, _ => false).body.contains("complete")
  })
}

test "a body that gets no room is cut off after 2 minutes, and what was read of it is saved" {
  set_time_limit(120s)
  (body, status) = each((large_body, 200), ("x".repeat(1 << 20) + "\n{mixed_aurora_body}", 404))
  with_server(() => {
    fill_room()
    (reply, _) = tasks.all(
      () => client().with_timeout(5m).post("/uploads/ice/lines", body, :text),
      () => for _ in 0..25 {
        for link in 0..16 { _ = write_bytes_until("link{link}", "x", 0s, _ => true) }
        wait(5s)
      },
    )
    expect reply.status() == 408 and reply.text_at("error") == "cut_off"
    expect client().get("/uploads/ice/content").status() == status
    expect client().get("/uploads").int_at("uploads.size") == if status == 200 { 1 } else { 0 }
  })
}

test "a shutdown tells the sender of an open body that it was cut off" {
  with_server(() => {
    begin_post("link", "/uploads/term/lines", aurora_body.size, cut_short(aurora_body))
    wait(1s)
    _ = tasks.all(() => expect_told_of_cut("link", 2s), () => send_sigterm())
    start([])
    shown = client().get("/uploads/term")
    expect shown.int_at("packets.useful") == 2 and shown.int_at("damaged_lines") == 1
  })
}

// What follows `mixed_aurora_body` in an open body, before the shutdown and during it.
table Noise | size: Size {
  no_noise  | 0
  small     | 1000
  large     | 100_000
}

data Sender { noise: Noise, keeps_sending: Bool }
type Senders = List<Sender> where 1 <= it.size <= 3

// Returns what the sender has heard two seconds from now.
fn Sender.listen(self, connection: Str) -> Text {
  var heard = "", until = Clock.now() + 2s
  while heard.is_empty() and Clock.now() < until {
    more = if @keeps_sending { "x" } else { "" }
    heard = write_bytes_until(connection, more, 170ms, it => it.body.contains("cut_off")).body
  }

  heard
}

fn expect_told_at_shutdown(senders: [Sender]) {
  for at, sender in senders {
    begin_post(
      "open{at}",
      "/uploads/open{at}/lines",
      1 << 20,
      mixed_aurora_body + "x".repeat(sender.noise.size),
    )
  }

  wait(1s)
  (answers, _) = tasks.all(
    () => tasks.map_index(senders.size, at => senders[at].listen("open{at}")),
    () => send_sigterm(),
  )
  start([])
  for at, answer in answers {
    expect answer.starts_with("HTTP/1.1 408") and answer.contains("cut_off")
    expect client().get("/uploads/open{at}/content").body == "aurora"
  }
}

test "whatever open bodies are doing at a shutdown, they're saved and their senders are told" (
  senders: Senders,
) {
  set_time_limit(120s)
  with_server(() => expect_told_at_shutdown(senders))
}

test "a body that's waiting for room at a shutdown is saved, and its sender is told" {
  set_time_limit(120s)
  with_server(() => {
    fill_room()
    expect_told_at_shutdown([Sender { noise: :large, keeps_sending: false }])
  })
}

test "lines whose saving outlasts a shutdown's wait for answers still count" {
  with_server(() => {
    _ = aurora.send([], "ice")
    for link in 0..3 { begin_aurora("link{link}", "ice") }
    wait(1s)
    set_disk_fault(:slow(5s))
    send_sigterm()
    set_disk_fault(:ok)
    start([])
    expect client().get("/uploads/ice").int_at("damaged_lines") == 3
  })
}

test "cut-off lines count however long they wait for their turn" {
  with_server(() => {
    _ = aurora.send([], "ice")
    set_disk_fault(:slow(20s))
    for link in 0..60 { begin_aurora("link{link}", "ice") }
    for link in 0..60 { close("link{link}") }
    for _ in 0..6 { wait(10m) }
    set_disk_fault(:ok)
    expect client().get("/uploads/ice").int_at("damaged_lines") == 60
  })
}
