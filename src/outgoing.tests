import gzip
import tasks
import server/scenarios { Reply }
import ./helpers { client, restart, with_server }
import ./samples { Sample, aurora, empty_file, sighting }

with scenarios

fn put(bytes: [u8], query: Str = "?block_size=3") -> Reply {
  client().call_with_bytes("PUT", "/outgoing/plan{query}", bytes)
}

fn get_batch(count: Int) -> Batch {
  json.decode<Batch>(client().get("/outgoing/plan/packets?count={count}").body)
}

test "each packet mixes just the blocks that it names" {
  with_server(() => {
    expect put(sighting.bytes).status() == 201
    restart()
    batch = get_batch(50)
    expect batch.file == sighting.declaration() and batch.packets.size == 50
    for packet in batch.packets {
      expect packet.is_well_formed(5, 3) and packet == sighting.packet(packet.blocks)
    }

    expect get_batch(50) != batch
  })
}

test "an outgoing file's batches can be uploaded as they are" {
  text = each("", "a", "abc", "a longer file, whose last block is short")
  with_server(() => {
    _ = put(text)
    batch = client().get("/outgoing/plan/packets").body
    expect client().post("/uploads/copy/packets", batch).text_at("upload.status") == "complete"
    expect client().get("/uploads/copy/content").body == text
  })
}

test "an outgoing file is replaced only by removing it first" {
  with_server(() => {
    expect put("one").status() == 201
    expect put("one").status() == 200
    expect put("two").text_at("error") == "different_file"
    expect client().delete("/outgoing/plan").status() == 204
    expect client().get("/outgoing/plan/packets").status() == 404
    expect put("two").status() == 201
    expect get_batch(1).packets[0].data == "two".bytes
    listed = client().get("/outgoing")
    expect listed.int_at("outgoing.size") == 1 and listed.text_at("outgoing.0.name") == "plan"
  })
}

test "an outgoing file isn't replaced by the same bytes in other blocks" {
  with_server(() => {
    expect put(aurora.bytes, "?block_size=2").status() == 201
    recut = put(aurora.bytes, "?block_size=3")
    expect recut.status() == 409 and recut.text_at("error") == "different_file"
    expect client().get("/outgoing/plan/lines?count=1").body.starts_with(aurora.body([]))
  })
}

test "outgoing files are listed by name, in pages of 1 to 200" {
  with_server(() => {
    for name in ["b", "c", "a"] {
      _ = client().call_with_bytes("PUT", "/outgoing/{name}?block_size=2", aurora.bytes)
    }

    first = client().get("/outgoing?limit=2")
    expect first.int_at("outgoing.size") == 2
    expect first.text_at("outgoing.0.name") == "a" and first.text_at("outgoing.1.name") == "b"
    second = client().get("/outgoing?limit=2&cursor={first.text_at("next")}")
    expect second.int_at("outgoing.size") == 1 and second.text_at("outgoing.0.name") == "c"
    expect second.json_at("next") == "null"
    for (limit, status) in [(200, 200), (0, 400), (201, 400)] {
      expect client().get("/outgoing?limit={limit}").status() == status
    }
  })
}

test "whatever fails, a file is either on offer whole, or not at all" {
  with_server(() => {
    reply = simulate(() => put(sighting.bytes))
    restart()
    if reply.end is :status(201) { expect put(sighting.bytes).status() == 200 }
    if client().get("/outgoing").int_at("outgoing.size") == 0 {
      expect put(sighting.bytes).status() == 201
    }

    expect get_batch(20).packets.all(packet => packet == sighting.packet(packet.blocks))
  })
}

test "of two files that are offered together under one name, only one is sent" {
  with_server(() => {
    files = [sighting, Sample { bytes: "no aurora".bytes, block_size: 3 }]
    statuses = simulate(only: [], () => tasks.map_index(2, i => put(files[i].bytes).status()))
    expect statuses.sorted() == [201, 409]
    offered = files[if statuses[0] == 201 { 0 } else { 1 }]
    batch = get_batch(20)
    expect batch.file == offered.declaration()
    expect batch.packets.all(packet => packet == offered.packet(packet.blocks))
  })
}

test "a file with too many blocks is refused, and so is a count outside the limits" {
  with_server(() => {
    expect put(List.filled(16_385, u8(1)), "?block_size=1").text_at("error") == "too_many_blocks"
    expect put("one", "").int_at("file.block_size") == 4096
    expect client().get("/outgoing/plan/packets?count=0").status() == 400
    expect client().get("/outgoing/plan/packets?count=4097").status() == 400
  })
}

test "fetched lines begin with the file line, which comes again after every 20th packet" {
  (query, line_count) = each(("?count=19", 20), ("?count=20", 22), ("?count=41", 44), ("", 68))
  with_server(() => {
    _ = put("aurora", "?block_size=2")
    reply = client().get("/outgoing/plan/lines{query}")
    expect reply.header("content-type").starts_with("text/plain")
    expect reply.body.count("\n") == line_count and reply.body.ends_with("\n")
    for at, line in reply.body.lines() { expect (line == aurora.file_line()) == (at % 21 == 0) }
  })
}

test "an empty file's lines are just its file line" {
  with_server(() => {
    _ = put("", "?block_size=2")
    expect client().get("/outgoing/plan/lines").body == empty_file.body([])
  })
}

test "a request for outgoing lines is refused just as one for packets is" {
  with_server(() => {
    _ = put("aurora")
    for (name, count, status) in [("plan", 0, 400), ("plan", 4097, 400), ("other", 1, 404)] {
      reply = client().get("/outgoing/{name}/lines?count={count}")
      expect reply.status() == status
      expect reply.body == client().get("/outgoing/{name}/packets?count={count}").body
    }
  })
}

fn put_with(header: Str, value: Str, bytes: [u8]) -> Reply {
  client().with_header(header, value).call_with_bytes("PUT", "/outgoing/plan", bytes)
}

test "an offer that's resumed or gzipped is refused, and changes nothing" {
  with_server(() => {
    resumed = put_with("content-range", "bytes 3-5/6", "ora")
    expect resumed.status() == 400 and resumed.text_at("message").contains("whole file")
    expect put_with("content-range", "bytes 0-5/6", "aurora").status() == 400
    zipped = put_with("content-encoding", "gzip", gzip.compress("aurora"))
    expect zipped.status() == 415 and zipped.text_at("error") == "bad_type"
    expect client().get("/outgoing").int_at("outgoing.size") == 0
    plain = put_with("content-encoding", "identity", "aurora")
    expect plain.status() == 201 and plain.int_at("file.length") == 6
  })
}
