// Batches whose declaration isn't the one that their name has.
import json
import server/scenarios { Reply }
import ./helpers { Sample, client, restart, sky, with_server }

with scenarios

// These differ from `sky` in their block size, their checksum and their length.
const sky_in_threes = Sample { ..sky, block_size: 3 }
const zenith = Sample { ..sky, bytes: "zenith".bytes }
const nothing = Sample { ..sky, bytes: [] }

fn Sample.file_json(self) -> Text { json.encode(@declaration()) }

fn shown(name: Str) -> Reply { client().get("/uploads/{name}") }

test "a mistyped block size can be corrected, and only that batch's receipt says so" {
  packets = [sky_in_threes.packet([0]), sky_in_threes.packet([1])]
  with_server(() => {
    mistyped = sky.post(packets, "typo")
    expect mistyped.json_at("outcomes") == `["malformed","malformed"]`
    expect not mistyped.contains("replaced")

    corrected = sky_in_threes.post(packets, "typo")
    expect corrected.json_at("outcomes") == `["useful","useful"]`
    expect corrected.json_at("replaced") == sky.file_json()
    upload = shown("typo")
    expect upload.text_at("status") == "complete" and not upload.contains("replaced")
    expect upload.int_at("blocks") == 2 and upload.int_at("packets.malformed") == 0
    expect client().get("/uploads/typo/content").body == "aurora"

    restart()
    again = sky_in_threes.post(packets, "typo")
    expect again.json_at("outcomes") == `["redundant","redundant"]`
    expect not again.contains("replaced")
  })
}

test "a useful packet is never lost to another declaration, even if nothing is readable" {
  other = each(sky_in_threes, zenith, nothing)
  restarts = each(false, true)
  with_server(() => {
    _ = sky.send([[0, 1], [1, 2]])
    if restarts { restart() }
    before = shown("ice")
    expect before.json_at("readable") == "[]"
    refused = other.send([[0]])
    expect refused.status() == 409 and refused.text_at("error") == "different_file"
    expect shown("ice").body == before.body
    expect sky.send([[2]]).text_at("upload.status") == "complete"
  })
}

test "a JSON batch that's refused takes nothing over" {
  with_server(() => {
    _ = sky.send([[9]])
    before = shown("ice").body
    packets = List.filled(4097, json.encode(zenith.packet([0]))).join(",")
    for rest in ["\"packets\":[{packets}]", `"packets":[`, `"extra":1`] {
      body = "\{\"file\":{zenith.file_json()},{rest}}"
      expect client().post("/uploads/ice/packets", body).status() == 400
      expect shown("ice").body == before
    }
  })
}
