// Requests that are sent again under an idempotency key, which only a removal heeds.
import json
import tasks
import server/scenarios { Reply }
import ./helpers { call_with_headers, client, restart, with_server }
import ./packet { Batch, Packet }
import ./samples { Sample, aurora }

with scenarios

const whole_aurora: List<List<Int>> = [[0, 1, 2], [1, 2], [0, 1]]

fn offer(file: Sample, key: Str) -> Reply {
  client(key).call_with_bytes("PUT", "/outgoing/plan?block_size=2", file.bytes)
}

test "a file that's sent again after its removal is stored again" {
  restarts = each(false, true)
  with_server(() => {
    _ = aurora.send(whole_aurora, "sky.txt", key: "k1")
    expect client().delete("/uploads/sky.txt").status() == 204
    if restarts { restart() }
    receipt = aurora.send(whole_aurora, "sky.txt", key: "k1")
    expect receipt.json_at("outcomes") == `["useful","useful","useful"]`
    expect receipt.text_at("upload.status") == "complete"
    expect client().get("/uploads/sky.txt/content").body == "aurora"
  })
}

test "a repeated batch is redundant in its own upload, and useful in another" {
  with_server(() => {
    expect aurora.send([[0]], "twice", key: "k2").json_at("outcomes") == `["useful"]`
    expect aurora.send([[0]], "twice", key: "k2").json_at("outcomes") == `["redundant"]`
    shown = client().get("/uploads/twice")
    expect shown.int_at("packets.useful") == 1 and shown.int_at("packets.redundant") == 1
    expect shown.int_at("packets_needed") == 2
    expect aurora.send([[0]], "other", key: "k2").json_at("outcomes") == `["useful"]`
  })
}

test "a spoiled upload can be removed, and sent again under the same keys" {
  with_server(() => {
    _ = aurora.post([Packet { blocks: [0], data: "`u".bytes }], "again", key: "r1")
    expect aurora.send([[1], [2]], "again", key: "r2").text_at("upload.status") == "wrong_checksum"
    expect client().delete("/uploads/again").status() == 204
    corrected = aurora.send([[0]], "again", key: "r1")
    expect corrected.status() == 200 and corrected.json_at("outcomes") == `["useful"]`
    expect aurora.send([[1], [2]], "again", key: "r2").text_at("upload.status") == "complete"
    expect client().get("/uploads/again/content").body == "aurora"
  })
}

test "a file that's offered again after its withdrawal is on offer again" {
  with_server(() => {
    expect offer(aurora, "p1").status() == 201
    expect client().delete("/outgoing/plan").status() == 204
    expect offer(aurora, "p1").status() == 201
    fetched = client().get("/outgoing/plan/packets?count=1")
    expect fetched.status() == 200 and fetched.int_at("packets.size") == 1
    expect offer(aurora, "p1").status() == 200
  })
}

test "a repeated removal gets its first answer, and removes nothing more" {
  with_server(() => {
    _ = aurora.send(whole_aurora, "sky.txt")
    expect client("d1").delete("/uploads/sky.txt").status() == 204
    _ = aurora.send(whole_aurora, "sky.txt")
    expect client("d1").delete("/uploads/sky.txt").status() == 204
    expect client().get("/uploads/sky.txt/content").body == "aurora"
  })
}

// There are so few requests that most runs repeat one, or reuse its key for another.
type Key = no_key | one | two
type Half = front | back
type Place = uploads | outgoing
type Action = send(Half, Key) | offer(Half, Key) | remove(Place, Key) | power_cut
type Actions = List<Action> where it.size <= 16

// The upload has these batches of single blocks, and either half may be offered as a file.
fn Half.blocks(self) -> List<Int> {
  if self is :front { [0, 1] } else { [1, 2] }
}

fn Half.file(self) -> Sample { Sample { bytes: @name.bytes, block_size: 2 } }

fn Key.header(self) -> Str {
  if self is :no_key { "" } else { @name }
}

// Only `remove` reads or writes `removals`.
data Model {
  received: List<Int> = [],  // each packet's block, since the upload was last removed
  offered: Half? = none,
  removals: Map<Key, Place> = Map(),
}

fn Model.send(edit self, half: Half, key: Key) {
  outcomes = half.blocks().map(block => if @received.has(block) { "redundant" } else { "useful" })
  @received.append(half.blocks())
  receipt = aurora.send(half.blocks().map(block => [block]), "plan", key.header())
  expect receipt.status() == 200 and receipt.json_at("outcomes") == json.encode(outcomes)
  expect receipt.json_at("upload") == client().get("/uploads").json_at("uploads.0")
}

fn Model.offer(edit self, half: Half, key: Key) {
  status = if @offered is none { 201 } else if @offered == half { 200 } else { 409 }
  if status == 201 { @offered = half }
  expect offer(half.file(), key.header()).status() == status
}

// Returns the status.
fn Model.remove(edit self, place: Place, key: Key) -> Int {
  if @removals.get(key) is some(first) {
    return if first == place { 204 } else { 409 }
  }

  match place {
    :uploads => if replace(edit @received, []).is_empty() { return 404 }
    :outgoing => if @offered.take() is none { return 404 }
  }

  if key is not :no_key { @removals[key] = place }
  204
}

fn Model.expect_stored(self) {
  shown = client().get("/uploads/plan")
  useful = Set.of(@received).size
  if @received.is_empty() {
    expect shown.status() == 404
  } else {
    expect shown.int_at("packets.useful") == useful and shown.int_at("packets_needed") == 3 - useful
    expect shown.int_at("packets.redundant") == @received.size - useful
    expect (client().get("/uploads/plan/content").body == "aurora") == (useful == 3)
  }

  fetched = client().get("/outgoing/plan/packets?count=1")
  if @offered is some(half) {
    packet = json.decode<Batch>(fetched.body).packets[0]
    expect packet == half.file().packet(packet.blocks)
  } else {
    expect fetched.status() == 404
  }
}

test "whatever was sent or removed before, and under any keys, each answer is what's stored" (
  actions: Actions,
) {
  set_time_limit(120s)
  with_server(() => {
    var model = Model {}
    for action in actions {
      match action {
        :send(half, key) => model.send(half, key)
        :offer(half, key) => model.offer(half, key)
        :remove(place, key) => {
          status = model.remove(place, key)
          expect client(key.header()).delete("/{place.name}/plan").status() == status
        }
        :power_cut => restart()
      }

      model.expect_stored()
    }
  })
}

test "of repeats that arrive together, just one is progress, and each is counted" {
  with_server(() => {
    (receipts, offers) = simulate(only: [], () => {
      tasks.all(
        () => tasks.map_index(3, _ => aurora.send([[0]], key: "k").text_at("outcomes.0")),
        () => tasks.map_index(3, _ => offer(aurora, "k").status()),
      )
    })

    expect receipts.sorted() == ["redundant", "redundant", "useful"]
    expect offers.sorted() == [200, 200, 201]
    expect client().get("/uploads/ice").int_at("packets.redundant") == 2
  })
}

test "whatever fails, a repeat that's answered with success is stored" {
  with_server(() => {
    _ = aurora.send(whole_aurora, key: "k")
    _ = offer(aurora, "p")
    for path in ["/uploads/ice", "/outgoing/plan"] { expect client().delete(path).status() == 204 }
    (receipt, offers) = simulate(() => {
      tasks.all(
        () => aurora.send(whole_aurora, key: "k"),
        () => tasks.map_index(2, _ => offer(aurora, "p")),
      )
    })

    restart()
    if receipt.end is :status(200) { expect client().get("/uploads/ice/content").body == "aurora" }
    if offers.any(reply => reply.end is :status(200 | 201)) {
      expect client().get("/outgoing/plan/packets").status() == 200
    }
  })
}

test "an idempotency key that's empty, doubled or not text makes no difference" {
  headers = each(
    concat(["idempotency-key:\r\n"]),
    concat(["idempotency-key: a\r\nidempotency-key: b\r\n"]),
    concat(["idempotency-key: ", [0xff], "\r\n"]),
  )
  with_server(() => {
    batch = json.encode(Batch { file: aurora.declaration() })
    expect call_with_headers("POST", "/uploads/ice/packets", headers, batch) == 200
    expect call_with_headers("PUT", "/outgoing/plan", headers, "aurora") == 201
  })
}
