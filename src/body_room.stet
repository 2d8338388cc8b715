// Shares out memory among the bodies that are read as they arrive, which the router doesn't count.
must only panic explicitly

import tasks
import ./packet { max_batch_bytes }

pub type BodySize = Int where 0 <= it <= max_batch_bytes

pub const freed = tasks.Notify.new()

pub type BodyRoom { limit: Size, used: Size = 0, held: Map<tasks.Notify, BodySize> = Map() }

pub locked port Room = BodyRoom { grow, release }

pub fn BodyRoom.new(limit: Size) -> BodyRoom { BodyRoom { limit: max(limit, 2 * max_batch_bytes) } }

// Returns whether this body may now hold `size` bytes. While the room is at most half full, a body
// gets just what it has sent. After that it gets all that it could need, or nothing, so that a
// crowd of unfinished bodies can't fill the room and then wait for each other.
pub fn BodyRoom.grow(edit self, body: tasks.Notify, size: BodySize) -> Bool {
  held = @held.get(body) else 0
  if size <= held { return true }
  others = @used - held
  granted = if others + size <= @limit / 2 { size } else { max_batch_bytes }
  if others + granted > @limit { return false }
  @held[body] = granted
  @used = others + granted
  true
}

pub fn BodyRoom.release(edit self, body: tasks.Notify) {
  @used -= @held.swap_remove(body) else return
  freed.wake_all()
}
