// The routes for files that go to the base.
import error
import json { Json }
import random { Rng }
import uuid { Uuid }
import server/http { Request, Response, SignedIn }
import server/saved_state
import server/verbs { Verbs }
import ./budget
import ./cutting { CutFile, has_all }
import ./declaration { BlockSize, Declaration, Name, max_blocks, max_length }
import ./file_spec { File }
import ./headers
import ./lines
import ./mixer
import ./packet { Batch, Packet, max_batch_packets }
import ./paging { Paging }
import ./state { database, Outgoing, State, others_stay_valid }
import ./waiting

// With this much in its packets, a batch is still small enough to be uploaded as it is.
const max_batch_data = 4 << 20

const publish_options = http.Options {
  max_body: max_length,
  memory: budget.max_request_bytes,
  cpu: 10s,
  time_limit: 30m,
}

pub fn add_routes(edit router: http.Router<Text>) {
  router.read("GET /outgoing", list)
  router.read("GET /outgoing/:name/packets", fetch)
  router.read("GET /outgoing/:name/lines", fetch_lines)
  router.with(http.Options { cpu: 10s }, group => group.write("DELETE /outgoing/:name", remove))
  router.with(publish_options, group => group.write("PUT /outgoing/:name", publish))
}

data Offer is Json { name: Text, file: Declaration, blocks: Size }

fn offer(name: Str, file: Declaration) -> Offer { Offer { name, file, blocks: file.block_count() } }

// The default suits a file of any allowed length.
data Layout is http.Query { block_size: BlockSize = 4096 }

// A file is never replaced, since the base may hold some of its packets already.
fn publish(
  caller: SignedIn<Text>,
  request: Request,
  name: Name,
  layout: Layout,
  body: http.Body,
) -> Response {
  headers.refuse_encoded(request)
  headers.refuse_partial(request)
  block_size = layout.block_size
  if body.bytes.size > block_size * max_blocks {
    fail error.bad_request("use a larger block_size", code: "too_many_blocks")
  }

  waiting.with_memory(
    budget.for_offer(body.bytes.size),
    waiting.max_wait,
    () => cut_and_save(caller, request, name, body.bytes, block_size),
  )
}

fn cut_and_save(
  caller: SignedIn<Text>,
  request: Request,
  name: Name,
  bytes: [u8],
  block_size: BlockSize,
) -> Response {
  // Nothing is answered for until it's saved.
  claim if succeeds { saved_state.Database.change returned _ }
  claim if succeeds { put_on_offer(name: name) returned _ }

  cut = request.compute(() => Frozen.of(cutting.cut(bytes, block_size)))

  // Unlike `write`, this ignores an idempotency key, whose first answer may no longer be true.
  is_new = database.change(caller, (state, tx) => put_on_offer(edit state, name, cut.value, tx.now))
  http.json_of(if is_new { 201 } else { 200 }, offer(name, cut.file))
}

// Returns false if the file was on offer already.
fn put_on_offer(edit state: State, name: Str, cut: CutFile, now: Moment) -> Bool {
  claim if succeeds { state.outgoing.row(name)?.file == cut.file }
  claim if succeeds { result == ((old state).outgoing.row(name) is none) }

  if state.outgoing.get(name) is some(earlier) {
    if earlier.file == cut.file { return false }
    fail error.conflict("that name has another file", code: "different_file")
  }

  save(edit state, name, uuid.v7(now, Random.bytes(16)), cut)
  true
}

fn save(edit state: State, name: Str, id: Uuid, cut: CutFile) {
  claim if (old state).is_valid() { state.is_valid() }
  claim state.outgoing.row(name) == Outgoing { id, file: cut.file }
  claim every number, block in cut.blocks { state.blocks.row((id, number)) == block }
  claim every other: Uuid {
    if other != id { state.has_same_rows(old state, other) }
  }

  if not state.is_unused(id) { panic("a random id is new") }
  for number, block in cut.blocks {
    invariant every n in 0..number { state.blocks.row((id, n)) == cut.blocks[n] }
    invariant every other: Uuid {
      if other != id { state.has_same_rows(old state, other) }
    }

    state.blocks.insert((id, number), block)
  }

  state.outgoing.insert(name, Outgoing { id, file: cut.file })
  prove every stored: File {
    if state.has_blocks_of(id, stored) { has_all(stored, cut.blocks) }
  }

  prove if (old state).is_valid() { state.is_valid() } by {
    others_stay_valid(old state, state, id)
  }
}

data Offers { outgoing: List<Offer>, next: Text? }
Offers is Json { writes_null = true }

fn list(_: SignedIn<Text>, request: Request, paging: Paging) -> Offers {
  database.read(request, state => {
    page = state.outgoing.all()
      .page(paging.cursor, paging.limit, (name, row) => some(offer(name, row.file)))
    Offers { outgoing: page.items, next: page.next }
  })
}

type PacketCount = Int where 1 <= it <= max_batch_packets
data Wanted is http.Query { count: PacketCount = 64 }

// The base says only how many packets it wants, and each request gets new ones.
fn fetch(_: SignedIn<Text>, request: Request, name: Name, wanted: Wanted) -> Batch {
  seed = Random.below(1 << 62)
  database.read(request, state => {
    outgoing = error.found(state.outgoing.get(name))
    count = min(wanted.count, max_batch_data / outgoing.file.block_size)
    Batch { file: outgoing.file, packets: draw_packets(state, outgoing, count, seed) }
  })
}

fn fetch_lines(caller: SignedIn<Text>, request: Request, name: Name, wanted: Wanted) -> Response {
  batch = fetch(caller, request, name, wanted)
  http.text(200, request.compute(() => lines.write(batch)))
}

fn draw_packets(state: State, outgoing: Outgoing, count: Size, seed: Int) -> List<Packet> {
  claim result.size == if outgoing.file.length == 0 { 0 } else { count }
  claim every packet in result { is_packet_of(packet, state, outgoing) }

  if outgoing.file.length == 0 { return [] }
  var rng = random.new(seed), packets = List<Packet>()
  for _ in 0..count { packets.push(draw_packet(state, outgoing, edit rng)) }
  packets
}

// Whether a packet is well formed, and is the exclusive-or of just the stored blocks that it names.
spec fn is_packet_of(packet: Packet, state: State, outgoing: Outgoing) -> Bool {
  count = outgoing.file.block_count()
  packet.has_shape(count, outgoing.file.block_size) and every file: File {
    if state.has_blocks_of(outgoing.id, file) { packet.is_true_of(file, count) }
  }
}

fn draw_packet(state: State, outgoing: Outgoing, edit rng: Rng) -> Packet {
  claim is_packet_of(result, state, outgoing)

  Outgoing { id, file } = outgoing
  numbers = mixer.choose_blocks(edit rng, file.block_count())
  blocks = numbers.map(number => state.blocks.get((id, number)) else panic("every block is stored"))
  prove every i, number in numbers { state.blocks.row((id, number)) == some(blocks[i]) }

  mixer.mix(numbers, blocks, file.block_size)
}

fn remove(caller: SignedIn<Text>, request: Request, name: Name) -> Response {
  database.write(request, caller, (state, _) => {
    withdraw(edit state, name, error.found(state.outgoing.get(name)))
    http.empty(204)
  })
}

fn withdraw(edit state: State, name: Str, outgoing: Outgoing) {
  proved require state.outgoing.row(name) == outgoing
  claim if (old state).is_valid() { state.is_valid() }
  claim every id: Uuid {
    if id != outgoing.id { state.has_same_rows(old state, id) }
  }

  // This file is gone, and no other is.
  claim state.outgoing.row(name) is none
  claim every n: Int { state.blocks.row((outgoing.id, n)) is none }
  claim state.outgoing.differs_only_at((old state).outgoing, name)
  claim identical(state.uploads, (old state).uploads)

  _ = state.blocks.remove_range(:under(outgoing.id))
  state.outgoing.remove(name)
  prove if (old state).is_valid() { state.is_valid() } by {
    others_stay_valid(old state, state, outgoing.id)
  }
}
