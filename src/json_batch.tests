// JSON batches with flaws, in their packets or outside them.
import server/scenarios { Reply }
import ./helpers { client, with_server }
import ./samples { Sample, aurora, sighting, tangle }
import ./solver { Outcome }

with scenarios

fn post_json(packets: [Text], sample: Sample = sighting) -> Reply {
  file = json.encode(sample.declaration())
  client().post("/uploads/ice/packets", "\{\"file\":{file},\"packets\":[{packets.join(",")}]}")
}

test "a packet whose data was cut short doesn't take its batch with it" {
  with_server(() => {
    reply = post_json([`{"blocks":[0],"data":"YXVy"}`, `{"blocks":[1],"data":"b3J"}`])
    expect reply.status() == 200
    expect reply.json_at("outcomes") == `["useful","malformed"]`
    expect client().get("/uploads/ice/bytes?from=0&to=3").body == "aur"
  })
}

test "a packet that repeats a field doesn't take its batch with it" {
  with_server(() => {
    reply =
      post_json([`{"blocks":[0],"data":"YXVy"}`, `{"blocks":[1],"data":"b3Jh","data":"b3Jh"}`])
    expect reply.status() == 200
    expect reply.json_at("outcomes") == `["useful","malformed"]`
    expect client().get("/uploads/ice/bytes?from=0&to=3").body == "aur"
  })
}

test "a receipt says which packet is the first malformed one, and why" {
  (cut_data, outside) = (`{"blocks":[1],"data":"b3J"}`, `{"blocks":[3],"data":"cm8="}`)
  with_server(() => {
    mixed = post_json([`{"blocks":[0],"data":"YXU="}`, cut_data, outside], aurora)
    expect mixed.json_at("outcomes") == `["useful","malformed","malformed"]`
    expect mixed.int_at("first_malformed.packet") == 1
    expect mixed.text_at("first_malformed.reason").contains("data")

    alone = post_json([outside], aurora)
    expect alone.int_at("first_malformed.packet") == 0
    expect alone.text_at("first_malformed.reason").contains("blocks")

    sound = post_json([`{"blocks":[1],"data":"cm8="}`], aurora)
    expect sound.json_at("outcomes") == `["useful"]` and not sound.contains("first_malformed")
    expect not client().get("/uploads/ice").contains("first_malformed")
  })
}

test "a block's number may be written with a point" {
  with_server(() => {
    expect post_json([`{"blocks":[0.0],"data":"YXVy"}`]).json_at("outcomes") == `["useful"]`
  })
}

type Flaw =
  | data_cut(CutAt)
  | data_with_junk(Text)
  | data_is(Junk)
  | blocks_are(Junk)
  | block_is(Junk)
  | packet_is(Junk)
  | no_data
  | no_blocks
  | other_field
  | data_too_long
  | data_twice
  | blocks_twice
  | blocks_empty
  | block_past_end
  | block_twice
  | block_nested(Depth)

type CutAt = Int where 0 <= it < 4
type Depth = Int where 1 <= it <= 2000
type Place = Int where 0 <= it <= 5

// None of these is a packet, or any part of one.
table Junk | json: Str {
  null     | "null"
  bool     | "true"
  negative | "-1"
  fraction | "0.5"
  huge     | "18446744073709551616"
  infinite | "1e999"
  word     | `"0"`
  nested   | "[[0]]"
  object   | `{}`
  repeats  | `[{"a":1,"a":2}]`
  half     | `"\ud800"`
}

fn flawed_packet(flaw: Flaw) -> Text {
  match flaw {
    :data_cut(at) => packet_json("[0]", json.quote("YXVy"[..at]))
    :data_with_junk(text) => packet_json("[0]", json.quote("YXVy*{text}"))
    :data_is(junk) => packet_json("[0]", junk.json)
    :blocks_are(junk) => packet_json(junk.json, `"YXVy"`)
    :block_is(junk) => packet_json("[{junk.json}]", `"YXVy"`)
    :packet_is(junk) => junk.json
    :no_data => `{"blocks":[0]}`
    :no_blocks => `{"data":"YXVy"}`
    :other_field => `{"blocks":[0],"data":"YXVy","weights":[2]}`
    :data_too_long => packet_json("[0]", `"YXVybw=="`)
    :data_twice => `{"blocks":[0],"data":"YXVy","data":"YXVy"}`
    :blocks_twice => `{"blocks":[0],"blocks":[1],"data":"YXVy"}`
    :blocks_empty => packet_json("[]", `"YXVy"`)
    :block_past_end => packet_json("[0,5]", `"YXVy"`)
    :block_twice => packet_json("[0,1,0]", `"YXVy"`)
    :block_nested(depth) => packet_json("[{"[".repeat(depth)}0{"]".repeat(depth)}]", `"YXVy"`)
  }
}

fn fields_at_fault(flaw: Flaw) -> List<Text> {
  match flaw {
    :data_cut(_) | :data_with_junk(_) | :data_is(_) => ["data"]
    :no_data | :data_too_long | :data_twice => ["data"]
    :blocks_are(_) | :block_is(_) | :block_nested(_) | :blocks_twice => ["blocks"]
    :no_blocks | :blocks_empty | :block_past_end | :block_twice => ["blocks"]
    :other_field => ["weights"]
    :packet_is(:object) => ["blocks"]  // It's the first of the two that are missing.
    :packet_is(_) => []
  }
}

// Expects the receipt to point to this packet, and to name its bad field and no other.
fn expect_explained(receipt: Reply, at: Int, flaw: Flaw) {
  expect receipt.int_at("first_malformed.packet") == at
  reason = receipt.text_at("first_malformed.reason")
  expect 1 <= reason.char_count() <= 200
  fields: List<Text> = ["blocks", "data", "weights"]
  expect fields.filter(field => reason.contains(field)) == fields_at_fault(flaw)
}

fn packet_json(blocks: Str, data: Str) -> Text { "\{\"blocks\":{blocks},\"data\":{data}}" }

test "whatever is wrong with some packets, the others rebuild the file" (
  flaws: List<(Place, Flaw)>,
) {
  var packets = tangle.map(blocks => json.encode(sighting.packet(blocks)))
  var outcomes = tangle.map(_ => Outcome.useful.name)
  for (at, flaw) in flaws {
    packets.insert(at, flawed_packet(flaw))
    outcomes.insert(at, Outcome.malformed.name)
  }

  with_server(() => {
    reply = post_json(packets)
    expect reply.status() == 200
    expect reply.json_at("outcomes") == json.encode(outcomes)
    expect reply.int_at("upload.packets.malformed") == flaws.size
    expect client().get("/uploads/ice/content").bytes() == sighting.bytes
  })
}

test "whatever is wrong with some packets, the receipt explains the first" (
  flaws: List<(Place, Flaw)>,
) {
  var sent = List<Flaw?>.filled(5, none)
  for (at, flaw) in flaws { sent.insert(at, flaw) }
  good = json.encode(sighting.packet([0]))
  with_server(() => {
    receipt = post_json(sent.map(slot => slot.map(flaw => flawed_packet(flaw)) else good))
    for at, slot in sent {
      if slot is some(flaw) { return expect_explained(receipt, at, flaw) }
    }

    expect receipt.status() == 200 and not receipt.contains("first_malformed")
  })
}

test "a receipt explains each kind of flaw in a JSON packet" {
  var flaws: List<Flaw> = [:no_data, :no_blocks, :other_field, :data_too_long]
  flaws.extend([:blocks_empty, :block_past_end, :block_twice, :data_with_junk("")])
  flaws.extend([:data_twice, :blocks_twice, :block_nested(2000)])
  for at in 0..4 { flaws.push(:data_cut(at)) }
  for junk in Junk.all {
    flaws.extend([:data_is(junk), :blocks_are(junk), :block_is(junk), :packet_is(junk)])
  }

  with_server(() => {
    for flaw in flaws {
      expect_explained(post_json([flawed_packet(flaw), "null"]), 0, flaw)
    }
  })
}

test "a reason stays within 200 characters, however long the name of the field at fault" {
  name = "weights" + each("s", "é", "🛰", `\"`, `\u0001`).repeat(each(90, 200, 5000))
  with_server(() => {
    packet = "\{\"blocks\":[0],\"data\":\"YXVy\",\"{name}\":1}"
    expect_explained(post_json([packet]), 0, :other_field)
  })
}

test "a batch that isn't JSON, or has too many packets, is refused whole" {
  with_server(() => {
    good = json.encode(sighting.packet([0]))
    expect post_json([good, `{"blocks":[`]).status() == 400
    expect post_json(List.filled(4097, good)).status() == 400
    expect client().get("/uploads/ice").status() == 404
    expect post_json(List.filled(4096, good)).int_at("upload.packets.redundant") == 4095
  })
}

test "a flaw outside the packets is refused, and its field is named" {
  file = json.encode(sighting.declaration())
  (members, field) = each(
    (`"packets":[]`, "file"),
    (`"file":{"length":-1},"packets":[]`, "file.length"),
    ("\"file\":{file.replace("13", `"13"`)},\"packets\":[]", "file.length"),
    ("\"file\":{file},\"file\":{file},\"packets\":[]", "file"),
    ("\"file\":{file},\"packets\":null", "packets"),
    ("\"file\":{file},\"packets\":[],\"packets\":[]", "packets"),
    ("\"file\":{file},\"packets\":[],\"extra\":1", "extra"),
  )
  with_server(() => {
    reply = client().post("/uploads/ice/packets", "\{{members}}")
    expect reply.status() == 400 and reply.text_at("field") == field
    expect client().get("/uploads/ice").status() == 404
  })
}
