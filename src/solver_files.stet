// Puts the solvers that leave the cache in files, since restoring one from its upload's packets
// repeats all of its work. The files are only a cache too, so no batch fails for lack of one.
import bytes
import cores
import crc
import cursor
import io
import settings
import tasks
import uuid { Uuid }
import ./budget
import ./restoring
import ./solver { Equation, Solver }
import ./solver_cache { Solvers }
import ./state { database, StoredPacket, Upload }
import ./waiting

fn folder() -> Path {
  data = settings.path("DATA") else "data"
  "{data}/solvers"
}

fn path_of(id: Uuid) -> Path { "{folder()}/{id}" }

// Call this at the start, since the store may have been restored from a backup.
pub fn clear() { io.remove_tree(folder(), durable: false) }

// A solver is still found in the cache until this has written it.
pub fn write_leaving() {
  if Solvers.next_leaving() is none { return }
  waiting.with_solver_files(() => {
    while Solvers.next_leaving() is some((id, solver)) {
      if is_needed(id) { on_disk(() => write(id, solver.value)) }
      Solvers.has_left(id, solver.rank)
    }
  })
}

pub fn free_up(size: Size) {
  Solvers.free_up(size)
  write_leaving()
}

// A crowd of open bodies takes memory that nothing else allows for, so it comes out of the cache.
pub fn give_way_to_crowds() {
  while tasks.sleep(1s) is :woke { free_up(budget.crowd_excess()) }
}

// Call this once an upload has been removed, or has its verdict.
pub fn discard(id: Uuid) {
  waiting.with_solver_files(() => {
    if not is_needed(id) { on_disk(() => io.remove(path_of(id), durable: false)) }
  })
}

// Any other solver is quick to restore from the store.
fn is_needed(id: Uuid) -> Bool {
  uploads = database.state().uploads.all_with_key(it => it.id, id).values()
  uploads.any(upload => upload.status is :receiving and upload.useful > 0)
}

fn on_disk(work: concurrent fn() fails io.Error | settings.Invalid) {
  cores.without_blocking(work) catch failure {
    Log.line("a solver's file wasn't changed: {failure}")
  }
}

fn write(id: Uuid, solver: Solver) {
  io.make_folders(folder(), durable: false)
  io.save_with(path_of(id), durable: false, add => encode(solver, add))
}

// A file has each row with its size before it, and then a CRC. The last row comes first, since a
// row is quickest to add while there are none before it.
fn encode<E>(solver: Solver, add: fn([u8]) fails E) fails E {
  var check = u32(0)
  for block in reverse 0..solver.block_count() {
    row = solver.row(block) else continue
    var piece = List<u8>()
    cursor.put_length_prefixed(edit piece, bytes.encode(row))
    check = crc.crc32c(check, piece)
    add(piece)
  }

  add(check.be_bytes())
}

// Returns none if the upload has no file that can be read.
pub fn read(upload: Upload) -> List<u8>? {
  if not is_needed(upload.id) { return none }
  cores.without_blocking(() => io.read(path_of(upload.id))) catch _ { none }
}

// Returns none if the file is damaged, or the upload has gained packets since.
pub fn decode(contents: [u8], upload: Upload) -> Frozen<Solver>? {
  end = contents.size - 4
  if try contents.be32(end) != crc.crc32c(0, contents[..end]) { return none }
  var input = cursor.new(contents[..end]), packets = List<StoredPacket>()
  while not input.is_at_end() {
    encoded = input.length_prefixed() catch _ { return none }
    Equation { blocks, data } = try bytes.try_decode<Equation>(encoded)
    packets.push(StoredPacket { blocks, data })
  }

  Frozen.of(try restoring.restore(upload, packets))
}
