// Requests that are sent again under an idempotency key, which only a removal heeds.
import server/scenarios { Reply }
import ./helpers { Sample, client, restart, sky, with_server }
import ./packet { Packet }

with scenarios

const whole_sky: List<List<Int>> = [[0, 1, 2], [1, 2], [0, 1]]

fn offer(file: Sample, key: Str) -> Reply {
  client(key).call_with_bytes("PUT", "/outgoing/plan?block_size=2", file.bytes)
}

test "a file that's sent again after its removal is stored again" {
  restarts = each(false, true)
  with_server(() => {
    _ = sky.send(whole_sky, "sky.txt", key: "k1")
    expect client().delete("/uploads/sky.txt").status() == 204
    if restarts { restart() }
    receipt = sky.send(whole_sky, "sky.txt", key: "k1")
    expect receipt.json_at("outcomes") == `["useful","useful","useful"]`
    expect receipt.text_at("upload.status") == "complete"
    expect client().get("/uploads/sky.txt/content").body == "aurora"
  })
}

test "a repeated batch is redundant in its own upload, and useful in another" {
  with_server(() => {
    expect sky.send([[0]], "twice", key: "k2").json_at("outcomes") == `["useful"]`
    expect sky.send([[0]], "twice", key: "k2").json_at("outcomes") == `["redundant"]`
    shown = client().get("/uploads/twice")
    expect shown.int_at("packets.useful") == 1 and shown.int_at("packets.redundant") == 1
    expect shown.int_at("packets_needed") == 2
    expect sky.send([[0]], "other", key: "k2").json_at("outcomes") == `["useful"]`
  })
}

test "a spoiled upload can be removed, and sent again under the same keys" {
  with_server(() => {
    _ = sky.post([Packet { blocks: [0], data: "`u".bytes }], "again", key: "r1")
    expect sky.send([[1], [2]], "again", key: "r2").text_at("upload.status") == "wrong_checksum"
    expect client().delete("/uploads/again").status() == 204
    corrected = sky.send([[0]], "again", key: "r1")
    expect corrected.status() == 200 and corrected.json_at("outcomes") == `["useful"]`
    expect sky.send([[1], [2]], "again", key: "r2").text_at("upload.status") == "complete"
    expect client().get("/uploads/again/content").body == "aurora"
  })
}

test "a file that's offered again after its withdrawal is on offer again" {
  with_server(() => {
    expect offer(sky, "p1").status() == 201
    expect client().delete("/outgoing/plan").status() == 204
    expect offer(sky, "p1").status() == 201
    fetched = client().get("/outgoing/plan/packets?count=1")
    expect fetched.status() == 200 and fetched.int_at("packets.size") == 1
    expect offer(sky, "p1").status() == 200
  })
}

test "a repeated removal gets its first answer, and removes nothing more" {
  with_server(() => {
    _ = sky.send(whole_sky, "sky.txt")
    expect client("d1").delete("/uploads/sky.txt").status() == 204
    _ = sky.send(whole_sky, "sky.txt")
    expect client("d1").delete("/uploads/sky.txt").status() == 204
    expect client().get("/uploads/sky.txt/content").body == "aurora"
  })
}
