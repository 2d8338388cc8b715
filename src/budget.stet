// How the server's memory is shared out, and how much each kind of work is expected to need.
//
//   Share          What it holds                                  Size     In 2 GB
//   work_share     batches, offers and downloads being worked on  1/4      512 MiB
//   cache_share    solvers between their batches                  fixed    512 MiB
//   body_share     large JSON batches, offers and responses       1/8      256 MiB
//   lines_share    large bodies of lines                          1/16     128 MiB
//   crowd_share    the small bodies of a thousand open requests   fixed    125 MiB
//                                                                        1,533 MiB
//
// The rest is for the tables and the program. A server starts to drop requests at about two thirds
// of its limit, which is less than that total. So this relies on the shares seldom being full at
// once, and on the cache giving way when they are. slow/storm.py fills them, and measures the peak.
import runtime
import server/http
import ./declaration { Declaration, max_blocks }
import ./packet { max_batch_packets }
import ./state { Upload }

// README.md asks for this much.
const least_memory = 2 << 30

fn memory_limit() -> Size { runtime.read(:memory_limit) else least_memory }

pub fn work_share() -> Size { memory_limit() / 4 }

pub const cache_share = 512 << 20

pub fn body_share() -> Size { memory_limit() / 8 }

pub fn lines_share() -> Size { memory_limit() / 16 }

// The router allows for this much in every request, so a small body or download never waits.
pub const small_size = 64 << 10

// Any request may hold a small body, and as much again.
const bytes_per_open_request = 2 * small_size
const crowd_share = 1000 * bytes_per_open_request

// Returns what the open requests may take beyond their share, which the cache has to give up.
pub fn crowd_excess() -> Size {
  max(http.long_running_count() * bytes_per_open_request - crowd_share, 0)
}

// This isn't a share. One batch or offer is stopped if it goes over this, whatever it expected.
pub const max_request_bytes = 1 << 30

// A solver takes this much for each block, even before it has a packet.
const bytes_per_solver_block = 64

// Estimates what this file's solver takes of the cache, once it has this many useful packets.
pub fn for_solver(file: Declaration, rank: Size) -> Size {
  bytes_per_solver_block * file.block_count() + rank * (file.block_size + file.block_count() / 8)
}

const shortest_packet = "0 AA== 00000000".size

// Estimates what a batch takes of the work's share, if its name has this upload. An earlier packet
// may be held four times over: in the solver, its copy, the new rows and the store's journal. A new
// one has to be parsed as well, and however few bytes it came in, it may take a bit for each block.
pub fn for_batch(stored: Upload?, body_size: Size) -> Size {
  // A batch that can take the name over may bring the largest file, as one for a new name may.
  upload = if stored?.is_replaceable() == true { none } else { stored }
  earlier =
    upload.map(it => for_solver(it.file, it.useful)) else (bytes_per_solver_block * max_blocks)
  blocks = upload.map(it => it.file.block_count()) else max_blocks
  new_packets = min(body_size / shortest_packet, max_batch_packets)
  4 * (earlier + new_packets * blocks / 8) + 8 * body_size
}

// An offer's bytes are copied into blocks, then into rows, and then into the store's journal and
// tables. The fifth copy is a margin, since offers make the server's peak when every share is full.
pub fn for_offer(length: Size) -> Size { 5 * length }

// A download counts in `body_share` only once it's made. Until then its bytes are in a list that
// grows, and are then copied out of the read.
pub fn for_download(size: Size) -> Size { 3 * size }
