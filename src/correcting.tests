// Batches whose declaration isn't the one that their name has.
import json
import tasks
import server/scenarios { Reply, close, set_disk_fault, wait }
import ./helpers { begin_post, client, post_lines, restart, send_lines, view, with_server }
import ./samples { Sample, aurora, aurora_in_threes, cut_short, empty_file, sighting, zenith }

with scenarios

fn is_different_file(reply: Reply) -> Bool {
  reply.status() == 409 and reply.text_at("error") == "different_file"
}

fn Sample.file_json(self) -> Text { json.encode(@declaration()) }

fn shown(name: Str) -> Reply { client().get("/uploads/{name}") }

test "a mistyped block size can be corrected, and only that batch's receipt says so" {
  packets = [aurora_in_threes.packet([0]), aurora_in_threes.packet([1])]
  with_server(() => {
    mistyped = aurora.post(packets, "typo")
    expect mistyped.json_at("outcomes") == `["malformed","malformed"]`
    expect not mistyped.contains("replaced")

    corrected = aurora_in_threes.post(packets, "typo")
    expect corrected.json_at("outcomes") == `["useful","useful"]`
    expect corrected.json_at("replaced") == aurora.file_json()
    upload = shown("typo")
    expect upload.text_at("status") == "complete" and not upload.contains("replaced")
    expect upload.int_at("blocks") == 2 and upload.int_at("packets.malformed") == 0
    expect client().get("/uploads/typo/content").body == "aurora"

    restart()
    again = aurora_in_threes.post(packets, "typo")
    expect again.json_at("outcomes") == `["redundant","redundant"]`
    expect not again.contains("replaced")
  })
}

test "a useful packet is never lost to another declaration, even if nothing is readable" {
  other = each(aurora_in_threes, zenith, empty_file)
  restarts = each(false, true)
  with_server(() => {
    _ = aurora.send([[0, 1], [1, 2]])
    if restarts { restart() }
    before = shown("ice")
    expect before.json_at("readable") == "[]"
    expect is_different_file(other.send([[0]]))
    expect is_different_file(send_lines("ice", [other.file_line()]))
    expect shown("ice").body == before.body
    expect aurora.send([[2]]).text_at("upload.status") == "complete"
  })
}

test "a JSON batch that's refused takes nothing over" {
  with_server(() => {
    _ = aurora.send([[9]])
    before = shown("ice").body
    packets = List.filled(4097, json.encode(zenith.packet([0]))).join(",")
    for rest in ["\"packets\":[{packets}]", `"packets":[`, `"extra":1`] {
      body = "\{\"file\":{zenith.file_json()},{rest}}"
      expect client().post("/uploads/ice/packets", body).status() == 400
      expect shown("ice").body == before
    }
  })
}

test "lines can correct a declaration, and the count of damaged ones starts again" {
  with_server(() => {
    expect send_lines("noisy", [aurora.file_line(), "noise"]).int_at("upload.damaged_lines") == 1
    corrected = send_lines("noisy", [
      aurora_in_threes.line([0]),
      aurora_in_threes.file_line(),
      aurora_in_threes.line([1]),
    ])
    expect corrected.json_at("outcomes") == `["useful","useful"]`
    expect corrected.json_at("replaced") == aurora.file_json()
    upload = shown("noisy")
    expect upload.text_at("status") == "complete" and upload.int_at("damaged_lines") == 0
  })
}

test "lines are checked against their own declaration, which stands once a range is readable" {
  with_server(() => {
    _ = send_lines("swap", [aurora.file_line()])
    swapped = send_lines("swap", [zenith.file_line(), zenith.line([0]), aurora.line([0])])
    expect swapped.json_at("outcomes") == `["useful"]` and swapped.int_at("damaged_lines") == 1
    expect client().get("/uploads/swap/bytes?from=0&to=2").body == "ze"
    before = shown("swap").body
    expect is_different_file(send_lines("swap", [aurora.file_line(), aurora.line([0])]))
    expect shown("swap").body == before
  })
}

test "lines that are refused, or have no file line, take nothing over" {
  with_server(() => {
    _ = send_lines("kept", [aurora.file_line()])
    before = shown("kept").body
    clash = [aurora_in_threes.file_line(), zenith.file_line(), aurora_in_threes.line([0])]
    expect is_different_file(send_lines("kept", clash))
    expect post_lines("kept", aurora_in_threes.body(List.filled(4097, [0]))).status() == 400
    expect shown("kept").body == before
    alone = send_lines("kept", [aurora_in_threes.line([0])])
    expect alone.json_at("outcomes") == `["malformed"]` and not alone.contains("replaced")
    expect shown("kept").json_at("file") == aurora.file_json()
  })
}

test "an empty file can take a name over, but its verdict keeps it from being replaced" {
  with_server(() => {
    expect send_lines("empty", [empty_file.file_line()]).text_at("upload.status") == "complete"
    expect is_different_file(send_lines("empty", [aurora.file_line(), aurora.line([0])]))
    expect is_different_file(aurora.send([[0]], "empty"))

    _ = send_lines("shrunk", [aurora.file_line()])
    expect send_lines("shrunk", [empty_file.file_line()]).json_at("replaced") == aurora.file_json()
    expect shown("shrunk").text_at("status") == "complete"
    content = client().get("/uploads/shrunk/content")
    expect content.status() == 200 and content.body == ""
  })
}

test "a body that's cut off takes a name over as a whole one would" {
  body = aurora_in_threes.body([[0], [1]])
  with_server(() => {
    _ = send_lines("cut", [aurora.file_line()])
    begin_post("link", "/uploads/cut/lines", body.size, cut_short(body))
    close("link")
    wait(1s)
    upload = shown("cut")
    expect upload.json_at("file") == aurora_in_threes.file_json()
    expect upload.int_at("packets.useful") == 1 and upload.int_at("damaged_lines") == 1
    expect upload.json_at("readable") == `[{"from":0,"to":3}]`
    restart()
    expect shown("cut").body == upload.body
    listed = client().get("/uploads")
    expect listed.int_at("uploads.size") == 1 and listed.text_at("uploads.0.name") == "cut"
  })
}

type Bytes = List<u8> where it.size <= 8
type BlockSize = Int where 1 <= it <= 4
type Block = Int where 0 <= it <= 4
type Mixes = List<(List<Block>, Bool)> where it.size <= 8  // with true for a damaged packet

test "a takeover leaves what the batch would under an unused name, and goes on alike" (
  bytes: Bytes,
  block_size: BlockSize,
  mixes: Mixes,
  restarts: Bool,
) {
  set_time_limit(120s)
  file = Sample { bytes, block_size }
  packets = mixes.map(((blocks, is_damaged)) => {
    if is_damaged { file.damaged_packet(blocks) } else { file.packet(blocks) }
  })

  with_server(() => {
    _ = sighting.send([[9]], "taken")
    _ = send_lines("taken", ["noise"])
    receipt = file.post(packets, "taken")
    expect receipt.json_at("replaced") == sighting.file_json()
    expect receipt.json_at("outcomes") == file.post(packets, "unused").json_at("outcomes")
    if restarts { restart() }
    expect shown("taken").status() == 200 and view("taken") == view("unused")

    for name in ["taken", "unused"] { _ = file.send([[0], [1], [2], [3]], name) }
    expect view("taken") == view("unused")
  })
}

test "whatever fails during a takeover, one upload or the other is left whole" {
  correction = [aurora_in_threes.file_line(), "noise", "noise", aurora_in_threes.line([0])]
  with_server(() => {
    _ = send_lines("ice", [aurora.file_line(), "noise", aurora_in_threes.line([0])])
    _ = send_lines("unused", correction)
    earlier = view("ice")
    receipt = simulate(() => send_lines("ice", correction))
    restart()
    expect shown("ice").status() == 200
    left = view("ice")
    expect left == view("unused") or (left == earlier and receipt.end is not :status(200))
    expect aurora_in_threes.send([[0], [1]]).text_at("upload.status") == "complete"
  })
}

test "a takeover that couldn't be saved leaves the earlier upload, which can go on" {
  with_server(() => {
    expect aurora.send([[9]]).status() == 200
    earlier = view("ice")
    set_disk_fault(:full)
    expect aurora_in_threes.send([[0]]).status() == 507
    set_disk_fault(:ok)
    wait(1m)
    expect view("ice") == earlier
    expect aurora.send([[0], [1], [2]]).text_at("upload.status") == "complete"
  })
}

test "of declarations that race with useful packets, the first stands and the rest are refused" {
  files = [aurora, aurora_in_threes, zenith]
  with_server(() => {
    _ = aurora.send([])
    replies = simulate(only: [], () => {
      tasks.map_index(3, i => {
        if i == 2 {
          send_lines("ice", [zenith.file_line(), zenith.line([0])])
        } else {
          files[i].send([[0, 1]])
        }
      })
    })

    expect replies.count(reply => is_different_file(reply)) == 2
    first = replies.find_where(reply => reply.status() == 200) else panic("one is accepted")
    expect replies[first].contains("replaced") == (first != 0)
    expect shown("ice").json_at("file") == files[first].file_json()
    expect shown("ice").int_at("packets.useful") == 1
  })
}

test "a takeover that races a removal is saved whole, or asked for again" {
  with_server(() => {
    _ = send_lines("ice", [aurora.file_line(), "noise"])
    (removal, batch) = simulate(
      only: [],
      () => tasks.all(() => client().delete("/uploads/ice"), () => zenith.send([[0]])),
    )
    expect removal.status() == 204
    if batch.status() != 200 { expect batch.text_at("error") == "busy" }

    // The new upload is left only if the removal was over before its batch began.
    is_left = batch.status() == 200 and not batch.contains("replaced")
    expect shown("ice").status() == if is_left { 200 } else { 404 }
    expect zenith.send([[0], [1], [2]]).int_at("upload.damaged_lines") == 0
    expect client().get("/uploads/ice/content").body == "zenith"
  })
}
