// Reads a body as it arrives, so that what came before a break in the link isn't lost.
import error
import runtime
import tasks
import server/http
import ./body_room { Room }
import ./budget { small_size }
import ./removals { Watch }
import ./waiting { max_body_wait }

// A connection can survive a fade of the link, and TCP itself gives up after about this long.
pub const max_silence = 15m

// Once a shutdown has begun, a body has this long to end, so that what's on its way is still read.
const last_call = 500ms

// The system counts a connection's silence in steps of up to this, so it may overstate it.
const system_tick = 10ms

// Each body that's waiting for room wakes this once a second.
const room_wanted = tasks.Notify.new()

unique type Share { id: tasks.Notify } cleanup Room.release(id)

// A server that's short of memory stops the requests that hold the most, and their lines would be
// lost. Frozen pieces don't count as the request's.
pub type Body { pieces: List<Frozen<List<u8>>> = [], rest: List<u8> = [], frozen_size: Size = 0 }

pub fn Body.size(self) -> Size { @frozen_size + @rest.size }

pub fn Body.bytes(self) -> List<u8> {
  var bytes = List<u8>()
  bytes.reserve(@size())
  for piece in @pieces { bytes.extend(piece.value) }
  bytes.extend(@rest)
  bytes
}

fn Body.freeze_rest(edit self) {
  @frozen_size += @rest.size
  @pieces.push(Frozen.of(copy @rest))
  @rest.clear()
}

// A body that has stopped arriving. It keeps its room until this is dropped.
pub unique type Arrival {
  pub readonly is_whole: Bool,
  pub readonly watch: Watch,  // on the removals since its last byte
  pub readonly body: Body,
  share: Share,  // only here for its cleanup
}

// Reads until the body ends or is cut off. Fails if it's too large.
pub fn read(edit out: http.Stream) -> Arrival {
  share = Share { id: tasks.Notify.new() }
  var body = Body {}, watch = Watch.new()
  is_whole = tasks.cancel_when(
    () => read_all(edit out, share, edit body, edit watch),
    () => wait_for_shutdown(),
  )
  Arrival { is_whole, watch, body, share }
}

// Returns false if the body was cut off.
fn read_all(edit out: http.Stream, share: Share, edit body: Body, edit watch: Watch) -> Bool {
  loop {
    size_before = body.size()
    outcome = read_more(edit out, edit body)
    if body.size() > size_before { watch.restart(last_arrival()) }
    if body.rest.size > small_size { body.freeze_rest() }
    match outcome {
      :ok => if body.size() > small_size and not wait_for_room(share, body.size()) { return false }
      :ended => return true
      :lost if out.read_error_status() == 413 => fail error.new(413, "the body is too large")
      :lost => return false
    }
  }
}

// Bytes may wait in the system long before they're read, as when their body is waiting for room.
fn last_arrival() -> MonotonicTime {
  silence = Duration.from_ms(runtime.read(:since_received_ms) else 0)
  Clock.monotonic() - max(silence - system_tick, 0s)
}

// The router would let a read go on until it's too late to answer.
fn wait_for_shutdown() {
  _ = Signal.wait_for_term()
  while not http.is_draining() and tasks.sleep(100ms) is :woke {}
  _ = tasks.sleep(last_call)
}

// `next_chunk` would drop the bytes that came together with a fault.
fn read_more(edit out: http.Stream, edit body: Body) -> http.ReadResult {
  if body.size() <= small_size { return out.read(edit body.rest, max_silence) }

  // A sender who holds room gives way to those who want it, after the silence that the router
  // allows.
  tasks.cancel_when(
    () => out.read(edit body.rest, max_silence),
    () => {
      if tasks.sleep(max_body_wait / 10) is :woke { _ = room_wanted.wait() }
    },
  )
}

fn wait_for_room(share: Share, size: Size) -> Bool {
  for _ in 0..max_body_wait.seconds() {
    if body_room.freed.wait_until(1s, () => Room.grow(share.id, size)) { return true }
    if tasks.is_canceled() { break }
    room_wanted.wake_all()
  }

  false
}
