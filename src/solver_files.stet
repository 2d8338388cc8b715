// A solver's file. The files are only a cache, so no batch fails for lack of one.
import bytes
import cores
import crc
import cursor
import io
import settings
import uuid { Uuid }
import ./restoring
import ./solver { Equation, Solver }
import ./state { StoredPacket, Upload }

fn folder() -> Path {
  data = settings.path("DATA") else "data"
  "{data}/solvers"
}

fn path_of(id: Uuid) -> Path { "{folder()}/{id}" }

pub fn write(id: Uuid, solver: Solver) {
  on_disk(() => {
    io.make_folders(folder(), durable: false)
    io.save_with(path_of(id), durable: false, add => encode(solver, add))
  })
}

// Returns none if the upload has no file that can be read. Unlike a write, a read lets other tasks
// run by itself. Inside `cores.without_blocking`, one of a large file now and then never returned.
pub fn read(id: Uuid) -> List<u8>? {
  io.read(path_of(id)) catch _ { none }
}

pub fn remove(id: Uuid) { on_disk(() => io.remove(path_of(id), durable: false)) }

pub fn remove_all() { io.remove_tree(folder(), durable: false) }

fn on_disk(work: concurrent fn() fails io.Error | settings.Invalid) {
  cores.without_blocking(work) catch failure {
    Log.line("a solver's file wasn't changed: {failure}")
  }
}

// A file has each row with its size before it, and then a CRC. The last row comes first, since a
// row is quickest to add while there are none before it.
fn encode<E>(solver: Solver, add: fn([u8]) fails E) fails E {
  var check = u32(0)
  for block in reverse 0..solver.block_count() {
    row = solver.row(block) else continue
    var piece = List<u8>()
    cursor.put_length_prefixed(edit piece, bytes.encode(row))
    check = crc.crc32c(check, piece)
    add(piece)
  }

  add(check.be_bytes())
}

// Returns none if the file is damaged, or the upload has gained packets since.
pub fn decode(contents: [u8], upload: Upload) -> Frozen<Solver>? {
  end = contents.size - 4
  if try contents.be32(end) != crc.crc32c(0, contents[..end]) { return none }
  var input = cursor.new(contents[..end]), packets = List<StoredPacket>()
  while not input.is_at_end() {
    encoded = input.length_prefixed() catch _ { return none }
    Equation { blocks, data } = try bytes.try_decode<Equation>(encoded)
    packets.push(StoredPacket { blocks, data })
  }

  Frozen.of(try restoring.restore(upload, packets))
}
