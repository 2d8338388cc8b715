// Batches for an upload whose solver has had to make room for others.
import random
import runtime
import server/scenarios { read_file_bytes, remove_file, write_file }
import ./helpers { client, restart, with_server }
import ./samples { Sample, sighting }
import ./solver_cache

with scenarios

// The cache is limited both in how many solvers it has, and in their size.
table Crowd | count: Int | length: Int {
  many      | 1001       | 1
  large     | 520        | 16_384
}

fn Crowd.arrive(self) {
  file = Sample { bytes: List.filled(@length, u8(0)), block_size: 1 }
  for number in 0..@count { expect file.send([], "other{number}").status() == 200 }
}

// Returns how much work the server did for a batch of this many packets.
fn relay(count: Int) -> Int {
  batch = client().get("/outgoing/survey/packets?count={count}").body
  before = steps()
  expect client().post("/uploads/survey/packets", batch).status() == 200
  steps() - before
}

fn steps() -> Int {
  runtime.read(:test_steps) else panic("a test counts its steps")
}

test "whatever other uploads arrive, a batch doesn't repeat its own upload's work" {
  set_time_limit(480s)
  crowd = each(Crowd.all)
  var rng = random.new(7)
  survey = List.filled_by(512 * 64, _ => u8(rng.below(256)))
  with_server(() => {
    _ = client().call_with_bytes("PUT", "/outgoing/survey?block_size=64", survey)
    _ = relay(480)
    restart()
    repeated_work = relay(1)
    crowd.arrive()
    expect relay(1) < repeated_work / 4
    _ = relay(64)
    expect client().get("/uploads/survey/content").bytes() == survey
  })
}

// Leaves "ice" with two packets, and its solver in the file whose path this returns.
fn push_out() -> Text {
  _ = sighting.send([[0, 1], [1, 2]])
  id = solver_cache.Solvers.keep.calls[0].args.id
  Crowd.many.arrive()
  path = "data/solvers/{id}"
  expect read_file_bytes(path) is not none
  path
}

fn finish() {
  expect sighting.send([[2, 3], [3, 4], [0, 2, 4]]).text_at("upload.status") == "complete"
}

test "a solver's file goes with its upload's verdict or removal, and at a restart" {
  set_time_limit(120s)
  ending = each("verdict", "removal", "restart")
  with_server(() => {
    path = push_out()
    match ending {
      "verdict" => finish()
      "removal" => expect client().delete("/uploads/ice").status() == 204
      else => restart()
    }

    expect read_file_bytes(path) is none
  })
}

test "an upload can be finished though its solver's file is damaged or missing" {
  set_time_limit(120s)
  is_missing = each(false, true)
  with_server(() => {
    path = push_out()
    if is_missing { remove_file(path) } else { write_file(path, "noise") }
    finish()
  })
}
