import json
import tasks
import server/scenarios { Reply, kill, set_disk_fault, start, wait }
import ./helpers { client, post_lines, restart, with_server }
import ./samples { aurora, sighting, tangle }

with scenarios

fn declare(length: Int, block_size: Int, sha256: Str = "0".repeat(64)) -> Reply {
  file = json.object().put("length", length).put("block_size", block_size).put("sha256", sha256)
  client().post("/uploads/ice/packets", json.object().object("file", file).finish())
}

test "a declaration outlasts a crash, and can be repeated but not changed once a packet is useful" {
  with_server(() => {
    expect declare(10, 4).status() == 200
    kill()
    start([])
    expect client().get("/uploads/ice").int_at("file.length") == 10
    expect sighting.send([[0]]).status() == 200
    kill()
    start([])
    expect declare(11, 4).text_at("error") == "different_file"
    expect sighting.send([]).status() == 200
  })
}

test "a declaration outside the limits is refused" {
  with_server(() => {
    expect declare(-1, 4).status() == 400
    expect declare(10, 0).status() == 400
    expect declare(10, 65_537).status() == 400
    expect declare(16_385, 1).status() == 400
    expect declare((64 << 20) + 1, 65_536).status() == 400
    expect declare(10, 4, "abc").status() == 400
    expect declare(64 << 20, 4096).status() == 200
  })
}

test "a name has up to 200 letters, digits, dots, hyphens and underscores" {
  body = aurora.body([[0]])
  with_server(() => {
    for name in ["n".repeat(200), "A-z_0.9"] { expect post_lines(name, body).status() == 200 }
    for name in ["n".repeat(201), "a%20b", "a+b"] { expect post_lines(name, body).status() == 404 }
  })
}

test "a file is rebuilt by the packet that determines it, even across restarts" {
  restarts = each(false, true)
  with_server(() => {
    for at, blocks in tangle {
      reply = sighting.send([blocks])
      expect reply.int_at("upload.packets_needed") == 4 - at
      expect reply.int_at("upload.solved_blocks") == if at < 4 { 0 } else { 5 }
      expect reply.text_at("upload.status") == if at < 4 { "receiving" } else { "complete" }
      if restarts { restart() }
    }

    expect sighting.send([[1, 4]]).json_at("outcomes") == `["redundant"]`
  })
}

test "each packet of a batch has its own outcome, and only a useful one is progress" {
  with_server(() => {
    reply = sighting.post([
      sighting.packet([0, 1]),
      sighting.packet([5]),
      sighting.packet([1, 0]),
      sighting.damaged_packet([0, 1]),
      sighting.packet([1]),
    ])

    expect reply.json_at("outcomes")
      == `["useful","malformed","redundant","contradictory","useful"]`
    expect reply.json_at("upload.packets")
      == `{"useful":2,"redundant":1,"contradictory":1,"malformed":1}`
    expect reply.int_at("upload.packets_needed") == 3
  })
}

test "a damaged packet that nothing contradicts keeps the file from being complete" {
  (bad, status) = each((0, "wrong_checksum"), (4, "wrong_length"))
  with_server(() => {
    _ = sighting.post([sighting.damaged_packet([bad])])
    reply = sighting.send([[0], [1], [2], [3], [4]])
    expect reply.text_at("outcomes.{bad}") == "contradictory"
    expect reply.text_at("upload.status") == status
  })
}

test "batches that arrive together all count, and a packet that's in each counts once" {
  with_server(() => {
    replies =
      simulate(only: [], () => tasks.map_index(3, i => sighting.send([tangle[i], tangle[3]])))
    expect replies.count(reply => reply.text_at("outcomes.1") == "useful") == 1
    reply = sighting.send([tangle[4]])
    expect reply.text_at("upload.status") == "complete"
    expect reply.int_at("upload.packets.redundant") == 2
  })
}

test "of two contradictory packets that arrive together, one stands and the other is reported" {
  with_server(() => {
    _ = sighting.send([[1]])
    packets = [sighting.packet([0, 1]), sighting.damaged_packet([0, 1])]
    replies = simulate(only: [], () => tasks.map_index(2, i => sighting.post([packets[i]])))
    outcomes = replies.map(reply => reply.text_at("outcomes.0"))
    expect outcomes.sorted() == ["contradictory", "useful"]
    expect client().get("/uploads/ice/contradictions").int_at("contradictions.size") == 1
    expect client().get("/uploads/ice/bytes?from=0&to=3").body
      == if outcomes[0] == "useful" { "aur" } else { "aus" }
  })
}

fn send_last_two_batches() -> List<Reply> {
  [sighting.send(tangle[2..4]), sighting.send(tangle[4..])]
}

fn expect_kept(replies: [Reply]) {
  // A change that outlives its failed request may turn the next batch away, and it's sent again.
  var first = sighting.send(tangle[..2])
  if first.status() == 503 and replies[1].end is not :status(200) {
    expect first.text_at("error") == "busy"
    first = sighting.send(tangle[..2])
  }

  expect first.json_at("outcomes") == `["redundant","redundant"]`
  for at, mixes in [tangle[2..4], tangle[4..]] {
    again = sighting.send(mixes)
    if replies[at].end is :status(200) { expect not again.json_at("outcomes").contains("useful") }
  }

  restart()
  expect sighting.send([]).text_at("upload.status") == "complete"
  expect client().get("/uploads/ice/content").body == "aurora at 03h"
}

test "whatever fails, a packet that was answered for is kept" {
  with_server(() => {
    _ = sighting.send(tangle[..2])
    expect_kept(simulate(() => send_last_two_batches()))
  })
}

test "a packet that was answered for is kept when a batch's change outlives its request" {
  with_server(() => {
    _ = sighting.send(tangle[..2])
    expect_kept(
      simulate(
        replay: "task_panic(Disk.sync_yielding, 2), cancel(Disk.sync_yielding, 3)",
        () => send_last_two_batches(),
      )
    )
  })
}

test "a packet that couldn't be saved isn't remembered" {
  with_server(() => {
    _ = sighting.send([[0, 1]])
    set_disk_fault(:full)
    expect sighting.send([[1, 2]]).status() == 507
    set_disk_fault(:ok)
    wait(1m)
    expect sighting.send([[3, 4]]).json_at("outcomes") == `["useful"]`
    expect sighting.send([[1, 2]]).json_at("outcomes") == `["useful"]`
  })
}

test "a spoiled upload can be removed and sent again" {
  with_server(() => {
    _ = sighting.post([sighting.damaged_packet([0]), sighting.packet([0]), sighting.packet([1, 2])])
    expect client().delete("/uploads/ice").status() == 204
    expect client().delete("/uploads/ice").status() == 404
    _ = sighting.send(tangle[..2])
    expect sighting.send(tangle[2..]).text_at("upload.status") == "complete"
    expect client().get("/uploads/ice/contradictions").int_at("contradictions.size") == 0
  })
}

test "a batch that races a removal doesn't bring back the packets that were removed" {
  with_server(() => {
    _ = sighting.send([[0], [1, 2]])
    (removal, batch) = simulate(
      only: [],
      () => tasks.all(() => client().delete("/uploads/ice"), () => sighting.send([[3]])),
    )
    expect removal.status() == 204
    if batch.status() != 200 { expect batch.text_at("error") == "busy" }
    expect sighting.send([[0], [1, 2]]).json_at("outcomes") == `["useful","useful"]`
    expect sighting.send([[2], [3], [4]]).text_at("upload.status") == "complete"
    expect client().get("/uploads/ice/content").body == "aurora at 03h"
  })
}

test "a batch that repeats a removed upload's key is saved, as well as held in memory" {
  restarts = each(false, true)
  with_server(() => {
    _ = sighting.send([[0, 1]], key: "first")
    _ = client().delete("/uploads/ice")
    _ = sighting.send([])
    expect sighting.send([[0, 1]], key: "first").json_at("outcomes") == `["useful"]`
    _ = sighting.send([[2]])
    if restarts { restart() }
    expect sighting.send([[0, 1]]).json_at("outcomes") == `["redundant"]`
  })
}
