import server/scenarios { Reply }
import ./helpers { client, restart, with_server }
import ./samples { Sample, sighting }

with scenarios

fn get_range(from: Int, to: Int) -> Reply { client().get("/uploads/ice/bytes?from={from}&to={to}") }

test "just the solved ranges of an unfinished upload can be read" {
  with_server(() => {
    _ = sighting.send([[0, 1, 3], [0, 1], [0], [2, 4], [2, 3]])
    _ = sighting.send([[0, 1, 3], [0, 1], [0], [2, 4]], name: "other")
    expect client().get("/uploads/other").json_at("readable")
      == `[{"from":0,"to":6},{"from":9,"to":12}]`
    expect client().get("/uploads/other/bytes?from=1&to=5").body == "uror"
    expect client().get("/uploads/other/bytes?from=9&to=12").header("upload-status") == "receiving"
    expect client().get("/uploads/other/bytes?from=5&to=10").text_at("error") == "not_readable"
    expect client().get("/uploads/other/bytes?from=9&to=13").text_at("error") == "not_readable"
    expect client().get("/uploads/other/content").text_at("error") == "not_complete"

    restart()
    expect client().get("/uploads/ice").json_at("readable") == `[{"from":0,"to":13}]`
    expect client().get("/uploads/ice/content").body == "aurora at 03h"
  })
}

test "every range of a file has the right bytes, and no other range can be read" {
  with_server(() => {
    _ = sighting.send([[0], [1], [2], [3], [4]])
    for from in 0..13 {
      for to in from + 1..=13 {
        expect get_range(from, to).bytes() == sighting.bytes[from..to]
      }
    }

    for (from, to) in [(0, 14), (3, 3), (4, 3), (-1, 3)] {
      expect get_range(from, to).status() == 400
    }
  })
}

test "a file that doesn't match its declaration is only given out as a range, with a warning" {
  with_server(() => {
    _ = sighting.post([sighting.damaged_packet([0])])
    _ = sighting.send([[1], [2], [3], [4]])
    expect client().get("/uploads/ice/content").text_at("error") == "not_complete"
    expect get_range(0, 13).header("upload-status") == "wrong_checksum"
  })
}

test "an empty file is complete once it's declared" {
  with_server(() => {
    expect Sample { bytes: [], block_size: 8 }.send([]).text_at("upload.status") == "complete"
    reply = client().get("/uploads/ice/content")
    expect reply.status() == 200 and reply.body == ""
  })
}

test "uploads are listed by name, in pages" {
  with_server(() => {
    for name in ["b", "c", "a"] { _ = sighting.send([[0]], name) }
    first = client().get("/uploads?limit=2")
    expect first.int_at("uploads.size") == 2 and first.text_at("uploads.0.name") == "a"
    second = client().get("/uploads?cursor={first.text_at("next")}")
    expect second.text_at("uploads.0.name") == "c" and second.json_at("next") == "null"
    expect client().get("/uploads/d").status() == 404
  })
}

test "a contradiction stays on record, and changes no block" {
  with_server(() => {
    _ = sighting.send([[0, 1], [1, 2]])
    _ = sighting.send([[0]], name: "other")
    _ = sighting.post([sighting.damaged_packet([0, 2])])
    _ = sighting.send([[2], [3], [4]])
    _ = sighting.post([sighting.damaged_packet([4])])
    restart()
    listed = client().get("/uploads/ice/contradictions")
    expect listed.int_at("contradictions.size") == 2
    expect listed.json_at("contradictions.0.blocks") == "[0,2]"
    expect listed.json_at("contradictions.1.blocks") == "[4]"
    expect client().get("/uploads/other/contradictions").int_at("contradictions.size") == 0
    expect client().get("/uploads/ice/content").body == "aurora at 03h"
  })
}

test "every contradiction is counted, and the first thousand are listed" {
  with_server(() => {
    _ = sighting.send([[0]])
    reply = sighting.post(List.filled(1001, sighting.damaged_packet([0])))
    expect reply.int_at("upload.packets.contradictory") == 1001
    var cursor = ""
    for number in 1..=5 {
      page = client().get("/uploads/ice/contradictions?limit=200&cursor={cursor}")
      expect page.int_at("contradictions.size") == 200
      if number < 5 { cursor = page.text_at("next") } else { expect page.json_at("next") == "null" }
    }
  })
}
