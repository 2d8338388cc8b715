// Bodies that are cut off while the server is hindered. Their senders can't be told to send again.
import runtime
import tasks
import server/scenarios {
  DiskFault, close, send_sigterm, set_disk_fault, start, wait, write_bytes_until,
}
import ./helpers { begin_post, client, post_lines, with_server }
import ./samples { aurora, aurora_body, zenith }
import ./solver_cache

with scenarios

// It has two sound packets, and then a piece of a line.
const cut_body = aurora.body([[0], [1]]) + aurora.line([2])[..4]

fn begin_bodies(count: Int) {
  for link in 0..count {
    begin_post("link{link}", "/uploads/ice/lines", aurora_body.size, cut_body)
  }

  wait(1s)
}

fn cut_bodies(count: Int) {
  for link in 0..count { close("link{link}") }
}

// Expects just what a quiet server would show, so no body is lost or counted twice.
fn expect_counted(count: Int) {
  shown = client().get("/uploads/ice")
  expect shown.int_at("damaged_lines") == count
  expect shown.int_at("packets.useful") == 2 and shown.int_at("packets.redundant") == 2 * count - 2
}

table Spell | time: Duration {
  brief     | 3s
  long      | 20m
}

type Hindrance = short_of_memory(Spell) | slow_disk(Spell) | other_batches
type Hindrances = List<Hindrance> where 1 <= it.size <= 3
type Count = Int where 1 <= it <= 4

// `begun` is called once the hindrance is in the way.
fn Hindrance.endure(self, begun: fn()) {
  match self {
    :short_of_memory(spell) => {
      runtime.simulate_memory_shortage(true)
      begun()
      wait(spell.time)
      runtime.simulate_memory_shortage(false)
    }
    :slow_disk(spell) => {
      set_disk_fault(:slow(spell.time / 3), optional: true)
      begun()
      wait(spell.time)
      set_disk_fault(:ok)
    }
    :other_batches => _ = tasks.all(() => begun(), () => tasks.map_index(3, _ => aurora.send([])))
  }
}

test "whatever hinders the server, cut-off lines count as they would on a quiet one" (
  count: Count,
  hindrances: Hindrances,
) {
  set_time_limit(120s)
  with_server(() => {
    begin_bodies(count)
    for at, hindrance in hindrances {
      hindrance.endure(() => if at == 0 { cut_bodies(count) })
    }

    wait(30m)
    expect_counted(count)
  })
}

test "cut-off lines count just once, whichever step is held up or canceled" {
  with_server(() => {
    begin_bodies(2)
    simulate(only: [:slow, :cancel], () => {
      cut_bodies(2)
      wait(5s)
    })

    wait(5m)
    expect_counted(2)
  })
}

test "cut-off lines count if another file's upload is removed just as they're judged" {
  with_server(() => {
    _ = post_lines("ice", zenith.file_line())
    begin_bodies(1)
    is_taken_over = simulate(only: [], () => {
      _ = tasks.all(() => cut_bodies(1), () => client().delete("/uploads/ice"))
      wait(5s)
      solver_cache.Solvers.keep.calls.size == 2
    })

    // They were saved, and the removal took either them or the other upload.
    expect is_taken_over
    if client().get("/uploads/ice").status() == 200 { expect_counted(1) }
  })
}

test "a shutdown waits for cut-off lines while memory is short" {
  with_server(() => {
    begin_bodies(2)
    _ = tasks.all(() => Hindrance.short_of_memory(:brief).endure(() => {}), () => send_sigterm())
    start([])
    expect_counted(2)
  })
}

test "a disk that's full, or goes on failing, loses cut-off lines, and their sender is told" {
  (fault, time, status) = each((DiskFault.full, 1s, 507), (DiskFault.error, 20m, 500))
  with_server(() => {
    _ = aurora.send([])
    begin_bodies(1)
    wait(15m - 5s)
    set_disk_fault(fault)
    wait(5s + time, jumps: 2000)
    expect write_bytes_until("link0", "", 1s, _ => false).body.starts_with("HTTP/1.1 {status}")
  })
}

test "after a sync that fails, cut-off lines count once, whether or not it had saved them" {
  with_server(() => {
    _ = aurora.send([])
    begin_bodies(2)
    set_disk_fault(:error)
    cut_bodies(2)
    wait(10s)
    set_disk_fault(:ok)
    wait(1m)
    expect_counted(2)
  })
}
