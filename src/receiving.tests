import random
import tasks
import server/scenarios { Reply, anonymous, kill, set_disk_fault, start, wait }
import ./helpers { call_with_gap, client, restart, with_server }
import ./packet { Batch }
import ./samples { Sample, aurora, sighting }

with scenarios

fn declare(length: Int, block_size: Int, sha256: Str = "0".repeat(64)) -> Reply {
  file = json.object().put("length", length).put("block_size", block_size).put("sha256", sha256)
  client().post("/uploads/ice/packets", json.object().object("file", file).finish())
}

test "a declaration outlasts a crash, and can be repeated but not changed once a packet is useful" {
  with_server(() => {
    expect declare(10, 4).status() == 200
    kill()
    start([])
    expect client().get("/uploads/ice").int_at("file.length") == 10
    expect sighting.send([[0]]).status() == 200
    kill()
    start([])
    expect declare(11, 4).text_at("error") == "different_file"
    expect sighting.send([]).status() == 200
  })
}

test "a declaration outside the limits is refused" {
  with_server(() => {
    expect declare(-1, 4).status() == 400
    expect declare(10, 0).status() == 400
    expect declare(10, 65_537).status() == 400
    expect declare(16_385, 1).status() == 400
    expect declare((64 << 20) + 1, 65_536).status() == 400
    expect declare(10, 4, "abc").status() == 400
    expect declare(64 << 20, 4096).status() == 200
  })
}

test "every route refuses a stranger" {
  with_server(() => {
    stranger = anonymous().with_header("authorization", "Bearer [REDACTED]")
    for path in ["", "/ice", "/ice/bytes?from=0&to=1", "/ice/content", "/ice/contradictions"] {
      expect stranger.get("/uploads{path}").status() == 401
    }

    for path in ["", "/ice/packets", "/ice/lines"] {
      expect stranger.get("/outgoing{path}").status() == 401
    }

    for path in ["/uploads/ice", "/outgoing/ice"] { expect stranger.delete(path).status() == 401 }
    expect stranger.put("/outgoing/ice", "\{}").status() == 401
    expect stranger.post("/uploads/ice/lines", "", :text).status() == 401
    expect anonymous().post("/uploads/ice/packets", "\{}").status() == 401
  })
}

// None of these has a single block, so substitution alone couldn't even begin.
const tangle: List<List<Int>> = [[0, 1], [1, 2], [2, 3], [3, 4], [0, 2, 4]]

test "a file is rebuilt by the packet that determines it, even across restarts" {
  restarts = each(false, true)
  with_server(() => {
    for at, blocks in tangle {
      reply = sighting.send([blocks])
      expect reply.int_at("upload.packets_needed") == 4 - at
      expect reply.int_at("upload.solved_blocks") == if at < 4 { 0 } else { 5 }
      expect reply.text_at("upload.status") == if at < 4 { "receiving" } else { "complete" }
      if restarts { restart() }
    }

    expect sighting.send([[1, 4]]).json_at("outcomes") == `["redundant"]`
  })
}

test "each packet of a batch has its own outcome, and only a useful one is progress" {
  with_server(() => {
    reply = sighting.post([
      sighting.packet([0, 1]),
      sighting.packet([5]),
      sighting.packet([1, 0]),
      sighting.damaged_packet([0, 1]),
      sighting.packet([1]),
    ])

    expect reply.json_at("outcomes")
      == `["useful","malformed","redundant","contradictory","useful"]`
    expect reply.json_at("upload.packets")
      == `{"useful":2,"redundant":1,"contradictory":1,"malformed":1}`
    expect reply.int_at("upload.packets_needed") == 3
  })
}

test "a damaged packet that nothing contradicts keeps the file from being complete" {
  (bad, status) = each((0, "wrong_checksum"), (4, "wrong_length"))
  with_server(() => {
    _ = sighting.post([sighting.damaged_packet([bad])])
    reply = sighting.send([[0], [1], [2], [3], [4]])
    expect reply.text_at("outcomes.{bad}") == "contradictory"
    expect reply.text_at("upload.status") == status
  })
}

test "batches that arrive together all count, and a packet that's in each counts once" {
  with_server(() => {
    replies =
      simulate(only: [], () => tasks.map_index(3, i => sighting.send([tangle[i], tangle[3]])))
    expect replies.count(reply => reply.text_at("outcomes.1") == "useful") == 1
    reply = sighting.send([tangle[4]])
    expect reply.text_at("upload.status") == "complete"
    expect reply.int_at("upload.packets.redundant") == 2
  })
}

test "of two contradictory packets that arrive together, one stands and the other is reported" {
  with_server(() => {
    _ = sighting.send([[1]])
    packets = [sighting.packet([0, 1]), sighting.damaged_packet([0, 1])]
    replies = simulate(only: [], () => tasks.map_index(2, i => sighting.post([packets[i]])))
    outcomes = replies.map(reply => reply.text_at("outcomes.0"))
    expect outcomes.sorted() == ["contradictory", "useful"]
    expect client().get("/uploads/ice/contradictions").int_at("contradictions.size") == 1
    expect client().get("/uploads/ice/bytes?from=0&to=3").body
      == if outcomes[0] == "useful" { "aur" } else { "aus" }
  })
}

fn send_last_two_batches() -> List<Reply> {
  [sighting.send(tangle[2..4]), sighting.send(tangle[4..])]
}

fn expect_kept(replies: [Reply]) {
  // A change that outlives its failed request may turn the next batch away, and it's sent again.
  var first = sighting.send(tangle[..2])
  if first.status() == 503 and replies[1].end is not :status(200) {
    expect first.text_at("error") == "busy"
    first = sighting.send(tangle[..2])
  }

  expect first.json_at("outcomes") == `["redundant","redundant"]`
  for at, mixes in [tangle[2..4], tangle[4..]] {
    again = sighting.send(mixes)
    if replies[at].end is :status(200) { expect not again.json_at("outcomes").contains("useful") }
  }

  restart()
  expect sighting.send([]).text_at("upload.status") == "complete"
  expect client().get("/uploads/ice/content").body == "aurora at 03h"
}

test "whatever fails, a packet that was answered for is kept" {
  with_server(() => {
    _ = sighting.send(tangle[..2])
    expect_kept(simulate(() => send_last_two_batches()))
  })
}

test "so it is when a batch's change outlives its request" {
  with_server(() => {
    _ = sighting.send(tangle[..2])
    expect_kept(
      simulate(
        replay: "task_panic(Disk.sync_yielding, 2), cancel(Disk.sync_yielding, 3)",
        () => send_last_two_batches(),
      )
    )
  })
}

test "a packet that couldn't be saved isn't remembered" {
  with_server(() => {
    _ = sighting.send([[0, 1]])
    set_disk_fault(:full)
    expect sighting.send([[1, 2]]).status() == 507
    set_disk_fault(:ok)
    wait(1m)
    expect sighting.send([[3, 4]]).json_at("outcomes") == `["useful"]`
    expect sighting.send([[1, 2]]).json_at("outcomes") == `["useful"]`
  })
}

test "a spoiled upload can be removed and sent again" {
  with_server(() => {
    _ = sighting.post([sighting.damaged_packet([0]), sighting.packet([0]), sighting.packet([1, 2])])
    expect client().delete("/uploads/ice").status() == 204
    expect client().delete("/uploads/ice").status() == 404
    _ = sighting.send(tangle[..2])
    expect sighting.send(tangle[2..]).text_at("upload.status") == "complete"
    expect client().get("/uploads/ice/contradictions").int_at("contradictions.size") == 0
  })
}

test "a batch that races a removal doesn't bring back the packets that were removed" {
  with_server(() => {
    _ = sighting.send([[0], [1, 2]])
    (removal, batch) = simulate(
      only: [],
      () => tasks.all(() => client().delete("/uploads/ice"), () => sighting.send([[3]])),
    )
    expect removal.status() == 204
    if batch.status() != 200 { expect batch.text_at("error") == "busy" }
    expect sighting.send([[0], [1, 2]]).json_at("outcomes") == `["useful","useful"]`
    expect sighting.send([[2], [3], [4]]).text_at("upload.status") == "complete"
    expect client().get("/uploads/ice/content").body == "aurora at 03h"
  })
}

test "a batch that repeats a removed upload's key is saved, as well as held in memory" {
  restarts = each(false, true)
  with_server(() => {
    _ = sighting.send([[0, 1]], key: "first")
    _ = client().delete("/uploads/ice")
    _ = sighting.send([])
    expect sighting.send([[0, 1]], key: "first").json_at("outcomes") == `["useful"]`
    _ = sighting.send([[2]])
    if restarts { restart() }
    expect sighting.send([[0, 1]]).json_at("outcomes") == `["redundant"]`
  })
}

// Returns whether the batch had to restore its upload's solver, which `apply` claims to do only
// when the cache has none.
fn repeats_earlier_work(send: fn() -> Reply) -> Bool {
  asked_before = Solvers.find.calls.size
  expect send().status() == 200
  answers = Solvers.find.calls[asked_before..]
  not answers.any(call => call.result is some(some(_)))
}

fn relay(count: Int) -> Reply {
  batch = client().get("/outgoing/survey/packets?count={count}").body
  client().post("/uploads/survey/packets", batch)
}

test "a batch repeats its upload's earlier work only after a restart" {
  var rng = random.new(7)
  survey = List.filled_by(2048, _ => u8(rng.below(256)))
  with_server(() => {
    _ = client().call_with_bytes("PUT", "/outgoing/survey?block_size=8", survey)
    _ = relay(20)
    for _ in 0..5 { expect not repeats_earlier_work(() => relay(20)) }
    for _ in 0..10 { expect not repeats_earlier_work(() => relay(10)) }
    restart()
    expect repeats_earlier_work(() => relay(10))
    expect not repeats_earlier_work(() => relay(10))
    expect client().get("/uploads/survey").text_at("status") == "receiving"
  })
}

test "nor does it after another upload's batch, or one that was no progress or was refused" {
  with_server(() => {
    _ = sighting.send([[0, 1]], key: "k")
    _ = aurora.send([[0, 1]], "sky.txt")
    expect not repeats_earlier_work(() => sighting.send([[0, 1]], key: "k"))
    expect not repeats_earlier_work(() => sighting.send([[9]]))
    expect aurora.send([[0]]).text_at("error") == "different_file"
    set_disk_fault(:full)
    expect sighting.send([[1, 2]]).status() == 507
    set_disk_fault(:ok)
    wait(1m)
    expect not repeats_earlier_work(() => sighting.send([[1, 2]]))
    expect not repeats_earlier_work(() => aurora.send([[1, 2]], "sky.txt"))
  })
}

fn post_json(packets: [Text], sample: Sample = sighting) -> Reply {
  file = json.encode(sample.declaration())
  client().post("/uploads/ice/packets", "\{\"file\":{file},\"packets\":[{packets.join(",")}]}")
}

test "a packet whose data was cut short doesn't take its batch with it" {
  with_server(() => {
    reply = post_json([`{"blocks":[0],"data":"YXVy"}`, `{"blocks":[1],"data":"b3J"}`])
    expect reply.status() == 200
    expect reply.json_at("outcomes") == `["useful","malformed"]`
    expect client().get("/uploads/ice/bytes?from=0&to=3").body == "aur"
  })
}

test "a packet that repeats a field doesn't take its batch with it" {
  with_server(() => {
    reply =
      post_json([`{"blocks":[0],"data":"YXVy"}`, `{"blocks":[1],"data":"b3Jh","data":"b3Jh"}`])
    expect reply.status() == 200
    expect reply.json_at("outcomes") == `["useful","malformed"]`
    expect client().get("/uploads/ice/bytes?from=0&to=3").body == "aur"
  })
}

test "a receipt says which packet is the first malformed one, and why" {
  (unreadable, outside) = (`{"blocks":[1],"data":"b3J"}`, `{"blocks":[3],"data":"cm8="}`)
  with_server(() => {
    mixed = post_json([`{"blocks":[0],"data":"YXU="}`, unreadable, outside], aurora)
    expect mixed.json_at("outcomes") == `["useful","malformed","malformed"]`
    expect mixed.int_at("first_malformed.packet") == 1
    expect mixed.text_at("first_malformed.reason").contains("data")

    alone = post_json([outside], aurora)
    expect alone.int_at("first_malformed.packet") == 0
    expect alone.text_at("first_malformed.reason").contains("blocks")

    sound = post_json([`{"blocks":[1],"data":"cm8="}`], aurora)
    expect sound.json_at("outcomes") == `["useful"]` and not sound.contains("first_malformed")
    expect not client().get("/uploads/ice").contains("first_malformed")
  })
}

test "a block's number may be written with a point" {
  with_server(() => {
    expect post_json([`{"blocks":[0.0],"data":"YXVy"}`]).json_at("outcomes") == `["useful"]`
  })
}

type Flaw =
  | data_cut(CutAt)
  | data_with_junk(Text)
  | data_is(Junk)
  | blocks_are(Junk)
  | block_is(Junk)
  | packet_is(Junk)
  | no_data
  | no_blocks
  | other_field
  | data_too_long
  | data_twice
  | blocks_twice
  | blocks_empty
  | block_past_end
  | block_twice
  | block_nested(Depth)

type CutAt = Int where 0 <= it < 4
type Depth = Int where 1 <= it <= 2000
type Place = Int where 0 <= it <= 5

// None of these is a packet, or any part of one.
table Junk | json: Str {
  null     | "null"
  bool     | "true"
  negative | "-1"
  fraction | "0.5"
  huge     | "18446744073709551616"
  infinite | "1e999"
  word     | `"0"`
  nested   | "[[0]]"
  object   | `{}`
  repeats  | `[{"a":1,"a":2}]`
  half     | `"\ud800"`
}

fn flawed_packet(flaw: Flaw) -> Text {
  match flaw {
    :data_cut(at) => packet_json("[0]", json.quote("YXVy"[..at]))
    :data_with_junk(text) => packet_json("[0]", json.quote("YXVy*{text}"))
    :data_is(junk) => packet_json("[0]", junk.json)
    :blocks_are(junk) => packet_json(junk.json, `"YXVy"`)
    :block_is(junk) => packet_json("[{junk.json}]", `"YXVy"`)
    :packet_is(junk) => junk.json
    :no_data => `{"blocks":[0]}`
    :no_blocks => `{"data":"YXVy"}`
    :other_field => `{"blocks":[0],"data":"YXVy","weights":[2]}`
    :data_too_long => packet_json("[0]", `"YXVybw=="`)
    :data_twice => `{"blocks":[0],"data":"YXVy","data":"YXVy"}`
    :blocks_twice => `{"blocks":[0],"blocks":[1],"data":"YXVy"}`
    :blocks_empty => packet_json("[]", `"YXVy"`)
    :block_past_end => packet_json("[0,5]", `"YXVy"`)
    :block_twice => packet_json("[0,1,0]", `"YXVy"`)
    :block_nested(depth) => packet_json("[{"[".repeat(depth)}0{"]".repeat(depth)}]", `"YXVy"`)
  }
}

fn fields_at_fault(flaw: Flaw) -> List<Text> {
  match flaw {
    :data_cut(_) | :data_with_junk(_) | :data_is(_) => ["data"]
    :no_data | :data_too_long | :data_twice => ["data"]
    :blocks_are(_) | :block_is(_) | :block_nested(_) | :blocks_twice => ["blocks"]
    :no_blocks | :blocks_empty | :block_past_end | :block_twice => ["blocks"]
    :other_field => ["weights"]
    :packet_is(:object) => ["blocks"]  // It's the first of the two that are missing.
    :packet_is(_) => []
  }
}

// Expects the receipt to point to this packet, and to name its bad field and no other.
fn expect_explained(receipt: Reply, at: Int, flaw: Flaw) {
  expect receipt.int_at("first_malformed.packet") == at
  reason = receipt.text_at("first_malformed.reason")
  expect 1 <= reason.char_count() <= 200
  fields: List<Text> = ["blocks", "data", "weights"]
  expect fields.filter(field => reason.contains(field)) == fields_at_fault(flaw)
}

fn packet_json(blocks: Str, data: Str) -> Text { "\{\"blocks\":{blocks},\"data\":{data}}" }

test "whatever is wrong with some packets, the others rebuild the file" (
  flaws: List<(Place, Flaw)>,
) {
  var packets = tangle.map(blocks => json.encode(sighting.packet(blocks)))
  var outcomes = tangle.map(_ => Outcome.useful.name)
  for (at, flaw) in flaws {
    packets.insert(at, flawed_packet(flaw))
    outcomes.insert(at, Outcome.malformed.name)
  }

  with_server(() => {
    reply = post_json(packets)
    expect reply.status() == 200
    expect reply.json_at("outcomes") == json.encode(outcomes)
    expect reply.int_at("upload.packets.malformed") == flaws.size
    expect client().get("/uploads/ice/content").bytes() == sighting.bytes
  })
}

test "whatever is wrong with some packets, the receipt explains the first" (
  flaws: List<(Place, Flaw)>,
) {
  var sent = List<Flaw?>.filled(5, none)
  for (at, flaw) in flaws { sent.insert(at, flaw) }
  good = json.encode(sighting.packet([0]))
  with_server(() => {
    receipt = post_json(sent.map(slot => slot.map(flaw => flawed_packet(flaw)) else good))
    for at, slot in sent {
      if slot is some(flaw) { return expect_explained(receipt, at, flaw) }
    }

    expect receipt.status() == 200 and not receipt.contains("first_malformed")
  })
}

test "each kind of flaw is explained" {
  var flaws: List<Flaw> = [:no_data, :no_blocks, :other_field, :data_too_long]
  flaws.extend([:blocks_empty, :block_past_end, :block_twice, :data_with_junk("")])
  flaws.extend([:data_twice, :blocks_twice, :block_nested(2000)])
  for at in 0..4 { flaws.push(:data_cut(at)) }
  for junk in Junk.all {
    flaws.extend([:data_is(junk), :blocks_are(junk), :block_is(junk), :packet_is(junk)])
  }

  with_server(() => {
    for flaw in flaws {
      expect_explained(post_json([flawed_packet(flaw), "null"]), 0, flaw)
    }
  })
}

test "a reason stays within 200 characters, however long the name of the field at fault" {
  name = "weights" + each("s", "é", "🛰", `\"`, `\u0001`).repeat(each(90, 200, 5000))
  with_server(() => {
    packet = "\{\"blocks\":[0],\"data\":\"YXVy\",\"{name}\":1}"
    expect_explained(post_json([packet]), 0, :other_field)
  })
}

test "a batch that isn't JSON, or has too many packets, is refused whole" {
  with_server(() => {
    good = json.encode(sighting.packet([0]))
    expect post_json([good, `{"blocks":[`]).status() == 400
    expect post_json(List.filled(4097, good)).status() == 400
    expect client().get("/uploads/ice").status() == 404
    expect post_json(List.filled(4096, good)).int_at("upload.packets.redundant") == 4095
  })
}

test "a flaw outside the packets is refused, and its field is named" {
  file = json.encode(sighting.declaration())
  (members, field) = each(
    (`"packets":[]`, "file"),
    (`"file":{"length":-1},"packets":[]`, "file.length"),
    ("\"file\":{file.replace("13", `"13"`)},\"packets\":[]", "file.length"),
    ("\"file\":{file},\"file\":{file},\"packets\":[]", "file"),
    ("\"file\":{file},\"packets\":null", "packets"),
    ("\"file\":{file},\"packets\":[],\"packets\":[]", "packets"),
    ("\"file\":{file},\"packets\":[],\"extra\":1", "extra"),
  )
  with_server(() => {
    reply = client().post("/uploads/ice/packets", "\{{members}}")
    expect reply.status() == 400 and reply.text_at("field") == field
    expect client().get("/uploads/ice").status() == 404
  })
}

test "a batch outlasts 70 seconds of silence on the link" {
  with_server(() => {
    body = json.encode(Batch { file: sighting.declaration(), packets: [sighting.packet([0])] })
    (status, _) = call_with_gap("POST", "/uploads/ice/packets", body, body.size - 1, 70s)
    expect status == "HTTP/1.1 200 OK"
    expect client().get("/uploads/ice/bytes?from=0&to=3").body == "aur"
  })
}
