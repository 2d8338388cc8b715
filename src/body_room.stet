// Shares out `budget.lines_share` among the bodies of lines, which the router doesn't count since
// they're read as they arrive. In this program, "room" always means a part of that share.
must only panic explicitly

import tasks
import ./packet { max_batch_bytes }

pub type BodySize = Int where 0 <= it <= max_batch_bytes

pub const freed = tasks.Notify.new()

pub type BodyRoom { limit: Size, used: Size = 0, held: Map<tasks.Notify, BodySize> = Map() }
  claim @used == @held.values().sum() and @used <= @limit
  claim 2 * max_batch_bytes <= @limit
  // Only a body that could still grow ever waits, and together those hold at most half.
  claim @held.values().sum(size => if size < max_batch_bytes { size } else { 0 }) <= @limit / 2

pub locked port Room = BodyRoom { grow, release }

pub fn BodyRoom.new(limit: Size) -> BodyRoom { BodyRoom { limit: max(limit, 2 * max_batch_bytes) } }

// Returns whether this body may now hold `size` bytes. While the room is at most half full, a body
// gets just what it has sent. After that it gets all that it could need, or nothing, so that a
// crowd of unfinished bodies can't fill the room and then wait for each other.
pub fn BodyRoom.grow(edit self, body: tasks.Notify, size: BodySize) -> Bool {
  claim if result { size <= (@held.get(body) else 0) }

  // A body only waits while some other has all that it could need.
  claim result or (any _, other in @held { other == max_batch_bytes })

  held = @held.get(body) else 0
  if size <= held { return true }
  others = @used - held
  granted = if others + size <= @limit / 2 { size } else { max_batch_bytes }
  if others + granted > @limit { return false }
  @held[body] = granted
  @used = others + granted
  true
}

pub fn BodyRoom.release(edit self, body: tasks.Notify) {
  @used -= @held.swap_remove(body) else return
  freed.wake_all()
}
