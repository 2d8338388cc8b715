import random
import runtime
import server/scenarios { Reply, read_file_bytes, remove_file, set_disk_fault, wait, write_file }
import ./helpers { client, restart, with_server }
import ./samples { Sample, aurora, sighting }

with scenarios

fn survey_batch(count: Int) -> Text { client().get("/outgoing/survey/packets?count={count}").body }

fn post_to_survey(batch: Str) -> Reply {
  receipt = client().post("/uploads/survey/packets", batch)
  expect receipt.status() == 200
  receipt
}

// Uploads this many packets of the file that's on offer as "survey".
fn relay(count: Int) -> Reply { post_to_survey(survey_batch(count)) }

// Returns whether the batch had to restore its upload's solver, which `apply` claims to do only
// when the cache has none.
fn repeats_earlier_work(send: fn() -> Reply) -> Bool {
  asked_before = Solvers.find.calls.size
  expect send().status() == 200
  answers = Solvers.find.calls[asked_before..]
  not answers.any(call => call.result is some(some(_)))
}

test "a batch repeats its upload's earlier work only after a restart" {
  var rng = random.new(7)
  survey = List.filled_by(2048, _ => u8(rng.below(256)))
  with_server(() => {
    _ = client().call_with_bytes("PUT", "/outgoing/survey?block_size=8", survey)
    _ = relay(20)
    for _ in 0..5 { expect not repeats_earlier_work(() => relay(20)) }
    for _ in 0..10 { expect not repeats_earlier_work(() => relay(10)) }
    restart()
    expect repeats_earlier_work(() => relay(10))
    expect not repeats_earlier_work(() => relay(10))
    expect client().get("/uploads/survey").text_at("status") == "receiving"
  })
}

test "a batch repeats no work after another upload's, or one that was no progress or was refused" {
  with_server(() => {
    _ = sighting.send([[0, 1]], key: "k")
    _ = aurora.send([[0, 1]], "sky.txt")
    expect not repeats_earlier_work(() => sighting.send([[0, 1]], key: "k"))
    expect not repeats_earlier_work(() => sighting.send([[9]]))
    expect aurora.send([[0]]).text_at("error") == "different_file"
    set_disk_fault(:full)
    expect sighting.send([[1, 2]]).status() == 507
    set_disk_fault(:ok)
    wait(1m)
    expect not repeats_earlier_work(() => sighting.send([[1, 2]]))
    expect not repeats_earlier_work(() => aurora.send([[1, 2]], "sky.txt"))
  })
}

// The cache is limited both in how many solvers it has, and in their size.
table Crowd | count: Int | length: Int {
  many      | 1001       | 1
  large     | 520        | 16_384
}

fn Crowd.arrive(self) {
  file = Sample { bytes: List.filled(@length, u8(0)), block_size: 1 }
  for number in 0..@count { expect file.send([], "other{number}").status() == 200 }
}

// Returns how much work the server did for a batch of one packet.
fn work_for_one_packet() -> Int {
  batch = survey_batch(1)
  before = steps()
  _ = post_to_survey(batch)
  steps() - before
}

fn steps() -> Int {
  runtime.read(:test_steps) else panic("a test counts its steps")
}

test "whatever other uploads arrive, a batch doesn't repeat its own upload's work" {
  set_time_limit(480s)
  crowd = each(Crowd.all)
  var rng = random.new(7)
  survey = List.filled_by(512 * 64, _ => u8(rng.below(256)))
  with_server(() => {
    _ = client().call_with_bytes("PUT", "/outgoing/survey?block_size=64", survey)
    _ = relay(480)
    restart()
    repeated_work = work_for_one_packet()
    crowd.arrive()
    expect work_for_one_packet() < repeated_work / 4
    _ = relay(64)
    expect client().get("/uploads/survey/content").bytes() == survey
  })
}

// Leaves "ice" with two packets, and its solver in the file whose path this returns.
fn push_out() -> Text {
  _ = sighting.send([[0, 1], [1, 2]])
  id = Solvers.keep.calls[0].args.id
  Crowd.many.arrive()
  path = "data/solvers/{id}"
  expect read_file_bytes(path) is not none
  path
}

fn finish() {
  expect sighting.send([[2, 3], [3, 4], [0, 2, 4]]).text_at("upload.status") == "complete"
}

test "a solver's file goes with its upload's verdict or removal, and at a restart" {
  set_time_limit(120s)
  ending = each("verdict", "removal", "restart")
  with_server(() => {
    path = push_out()
    match ending {
      "verdict" => finish()
      "removal" => expect client().delete("/uploads/ice").status() == 204
      else => restart()
    }

    expect read_file_bytes(path) is none
  })
}

test "an upload can be finished though its solver's file is damaged or missing" {
  set_time_limit(120s)
  is_missing = each(false, true)
  with_server(() => {
    path = push_out()
    if is_missing { remove_file(path) } else { write_file(path, "noise") }
    finish()
  })
}
