// The whole server against a model that does no algebra. It lists every file of 4 blocks with 2
// bits in each, and strikes out those that a packet rules out.
import json
import server/scenarios { Reply, kill, start }
import ./helpers { call_with_gap, client, post_lines, restart, with_server }
import ./packet { Batch, Packet }
import ./progress { Span, Status }
import ./samples { Sample }
import ./solver { Outcome }

with scenarios

// Each block's two bits are the low bits of its two bytes. The last byte is padding.
const declared = Sample { bytes: [1, 0, 0, 1, 1, 1, 1], block_size: 2 }

// This has the same layout, so the same packets fit it.
const mistaken = Sample { ..declared, bytes: [0, 0, 0, 1, 1, 1, 1] }

type Choice = Int where 0 <= it < 16  // which blocks a packet names
type Damage = intact | first_byte | second_byte

// The two uploads have the same declaration, so that a mix-up between them can go unrefused.
type Site = ice | snow
type Sent = List<(Choice, Damage)> where it.size <= 5

type Action =
  | send(Site, Sent)
  | send_intact(Site, Choice, Choice)
  | send_lines(Site, Sent, Sent)
  | send_mistaken(Site, Sent)
  | declare_by_line(Site, Bool)  // true for the mistaken declaration
  | remove(Site)
  | crash
  | power_cut

type Actions = List<Action> where it.size <= 10

data Model {
  file: Sample,  // what its declaration describes
  // Bit n of a file is its byte n.
  possible: List<Int> = List.filled_by(256, file => file),
  outcomes: List<Outcome> = [],
  contradictions: List<List<Int>> = [],
  damaged_lines: Int = 0,
}

fn byte_of(file: Int, at: Int) -> u8 { u8((file >> at) & 1) }

fn could_send(file: Int, packet: Packet) -> Bool {
  [0, 1].all(at => packet.blocks.count(n => byte_of(file, 2 * n + at) == 1) % 2 == packet.data[at])
}

fn Model.add(edit self, packet: Packet) -> Outcome {
  left = @possible.filter(file => could_send(file, packet))
  outcome: Outcome = if packet.blocks.is_empty() {
    :malformed
  } else if left.is_empty() {
    :contradictory
  } else if left.size == @possible.size {
    :redundant
  } else {
    :useful
  }

  if outcome is :useful { @possible = left }
  if outcome is :contradictory { @contradictions.push(packet.blocks) }
  @outcomes.push(outcome)
  outcome
}

fn Model.knows(self, at: Int) -> Bool {
  @possible.all(file => byte_of(file, at) == byte_of(@possible[0], at))
}

fn Model.bytes(self, from: Int, to: Int) -> List<u8> {
  List.filled_by(to - from, at => byte_of(@possible[0], from + at))
}

fn Model.status(self) -> Status {
  if @possible.size > 1 { return :receiving }
  if byte_of(@possible[0], 7) != 0 { return :wrong_length }
  if @bytes(0, 7) == @file.bytes { :complete } else { :wrong_checksum }
}

fn Model.readable(self) -> List<Span> {
  var spans = List<Span>()
  for at in 0..7 {
    if not @knows(at) { continue }
    from = if at > 0 and @knows(at - 1) {
      (spans.pop() else panic("a span is open")).from
    } else {
      at
    }

    spans.push(Span { from, to: at + 1 })
  }

  spans
}

fn make_packet(choice: Choice, damage: Damage) -> Packet {
  var packet = declared.packet([3, 0, 2, 1].filter(block => ((choice >> block) & 1) == 1))
  if damage is :first_byte { packet.data[0] ^= 1 }
  if damage is :second_byte { packet.data[1] ^= 1 }
  packet
}

fn make_packets(sent: [(Choice, Damage)]) -> List<Packet> {
  sent.map(((choice, damage)) => make_packet(choice, damage))
}

fn send(edit slot: Model?, site: Site, sent: [(Choice, Damage)], file: Sample = declared) {
  packets = make_packets(sent)
  expect_judged(edit slot, file, packets, file.post(packets, site.name))
}

// The `spoiled` packets come first, with wrong checks. Only a new upload is declared.
fn send_lines(edit slot: Model?, site: Site, sent: Sent, spoiled: Sent) {
  packets = make_packets(sent)
  file = slot?.file else declared
  var lines = make_packets(spoiled).map(packet => "1{file.line_of(packet)}")
  lines.append(packets.map(packet => file.line_of(packet)))
  if slot is none { lines.push(file.file_line()) }

  receipt = post_lines(site.name, lines.join("\n"))
  expect receipt.int_at("damaged_lines") == spoiled.size
  expect_judged(edit slot, file, packets, receipt, spoiled.size)
}

fn declare_by_line(edit slot: Model?, site: Site, file: Sample) {
  receipt = post_lines(site.name, "{file.file_line()}\nnoise")
  expect_judged(edit slot, file, [], receipt, 1)
}

fn expect_judged(
  edit slot: Model?,
  file: Sample,
  packets: [Packet],
  receipt: Reply,
  damaged_lines: Int = 0,
) {
  if slot is some(earlier) and earlier.file != file {
    // An upload gives way only if its packets have ruled out no file.
    if earlier.possible.size < 256 {
      expect receipt.status() == 409 and receipt.text_at("error") == "different_file"
      return
    }

    expect receipt.json_at("replaced") == json.encode(earlier.file.declaration())
    slot = none
  } else {
    expect not receipt.contains("replaced")
  }

  var model = slot.take() else Model { file }
  model.damaged_lines += damaged_lines
  expected = packets.map(packet => model.add(packet))
  expect receipt.json_at("outcomes") == json.encode(expected.map(it => it.name))
  if expected.find(:malformed) is some(first) {
    expect receipt.int_at("first_malformed.packet") == first
  } else {
    expect not receipt.contains("first_malformed")
  }

  slot = model
}

fn expect_same(model: Model, path: Str) {
  shown = client().get(path)
  expect shown.json_at("file") == json.encode(model.file.declaration())
  expect shown.text_at("status") == model.status().name
  expect shown.json_at("readable") == json.encode(model.readable())
  expect shown.int_at("solved_blocks") == [0, 2, 4, 6].count(at => model.knows(at))
  expect 1 << (2 * shown.int_at("packets_needed")) == model.possible.size
  expect shown.int_at("damaged_lines") == model.damaged_lines
  for outcome in Outcome.all {
    expect shown.int_at("packets.{outcome.name}") == model.outcomes.count(it => it == outcome)
  }

  for (from, to) in [(0, 1), (1, 3), (3, 4), (3, 7), (5, 6), (6, 7), (0, 7)] {
    reply = client().get("{path}/bytes?from={from}&to={to}")
    if model.readable().any(span => span.from <= from and to <= span.to) {
      expect reply.bytes() == model.bytes(from, to)
      expect reply.header("upload-status") == model.status().name
    } else {
      expect reply.text_at("error") == "not_readable"
    }
  }

  whole = client().get("{path}/content")
  if model.status() is :complete {
    expect whole.bytes() == model.file.bytes
  } else {
    expect whole.text_at("error") == "not_complete"
  }

  listed = client().get("{path}/contradictions")
  expect listed.int_at("contradictions.size") == model.contradictions.size
  for at, blocks in model.contradictions {
    expect listed.json_at("contradictions.{at}.blocks") == json.encode(blocks)
  }
}

fn play(actions: [Action]) {
  with_server(() => {
    var models = List<Model?>.filled(2, none)
    for action in actions {
      match action {
        :send(site, sent) => send(edit models[Int(site)], site, sent)
        :send_intact(site, a, b) => send(edit models[Int(site)], site, [(a, :intact), (b, :intact)])
        :send_lines(site, sent, spoiled) => send_lines(edit models[Int(site)], site, sent, spoiled)
        :send_mistaken(site, sent) => send(edit models[Int(site)], site, sent, mistaken)
        :declare_by_line(site, is_mistaken) => declare_by_line(
          edit models[Int(site)],
          site,
          if is_mistaken { mistaken } else { declared },
        )
        :remove(site) => {
          status = if models[Int(site)].take() is none { 404 } else { 204 }
          expect client().delete("/uploads/{site.name}").status() == status
        }
        :crash => {
          kill()
          start([])
        }
        :power_cut => restart()
      }

      for site in Site.all {
        path = "/uploads/{site.name}"
        if models[Int(site)] is some(model) {
          expect_same(model, path)
        } else {
          expect client().get(path).status() == 404
        }
      }
    }
  })
}

test "the server agrees with a list of all possible files" (actions: Actions) {
  set_time_limit(120s)
  play(actions)
}

test "each verdict agrees with a list of all possible files, with a restart after every packet" {
  set_time_limit(120s)
  damage = each(Damage.all)
  packets: List<(Choice, Damage)> = [
    (0b0111, :intact),
    (0b0110, :intact),
    (0b0001, :first_byte),
    (0b1000, damage),
    (0b0011, :intact),
    (0b0100, :intact),
  ]
  play(packets.flat_map(packet => [Action.send(:ice, [packet]), :power_cut]))
}

test "a request's body outlasts any silence of up to 15 minutes, wherever it falls" {
  (method, path, expected) =
    each(("POST", "/uploads/ice/packets", "200 OK"), ("PUT", "/outgoing/ice", "201 Created"))
  body = json.encode(Batch { file: declared.declaration(), packets: [declared.packet([0])] })
  sent_first = each(0, body.size / 2, body.size - 1)
  gap = each(30s, 5m, 15m - 5s)
  with_server(() => {
    expect call_with_gap(method, path, body, sent_first, gap).0 == "HTTP/1.1 {expected}"
    if method == "POST" {
      expect client().get("/uploads/ice/bytes?from=0&to=2").bytes() == declared.bytes[..2]
    }
  })
}

test "a large response outlasts a silence of up to 15 minutes" {
  with_server(() => {
    _ = client().call_with_bytes("PUT", "/outgoing/ice?block_size=65536", "aurora")
    (_, body) = call_with_gap("GET", "/outgoing/ice/packets?count=64", "", 0, 15m - 5s)
    expect json.decode<Batch>(body).packets.size == 64
  })
}

test "a sender that stays silent for over 15 minutes is cut off" {
  with_server(() => {
    _ = call_with_gap("PUT", "/outgoing/ice", "aurora", 3, 16m)
    expect client().get("/outgoing").int_at("outgoing.size") == 0
  })
}
