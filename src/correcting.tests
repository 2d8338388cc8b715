// Batches whose declaration isn't the one that their name has.
import json
import server/scenarios { Reply, close, wait }
import ./helpers {
  Sample, begin_post, client, line_f, line_x, other_file_line, post_lines, restart, sky,
  with_server,
}

with scenarios

// These differ from `sky` in their block size, their checksum and their length.
const sky_in_threes = Sample { ..sky, block_size: 3 }
const zenith = Sample { ..sky, bytes: "zenith".bytes }
const nothing = Sample { ..sky, bytes: [] }

const threes_file_line =
  "file 6 3 9b89025ce7a6d932b28f6e15132a70d402f723874a425e9b4c7cc3b179fa66ce 77bc8791"

const empty_file_line =
  "file 0 2 e3b0c44298fc1c149afbf4c8996fb92427ae41e4649b934ca495991b7852b855 84e18e7f"

// The two blocks of `sky_in_threes`, and the first of `zenith`.
const line_p = "0 YXVy c60a8e71"
const line_q = "1 b3Jh e2397b1a"
const zenith_line = "0 emU= 9c69e6f8"

fn send(name: Str, lines: [Str]) -> Reply {
  post_lines(name, lines.map(line => "{line}\n").join(""))
}

fn is_different_file(reply: Reply) -> Bool {
  reply.status() == 409 and reply.text_at("error") == "different_file"
}

fn Sample.file_json(self) -> Text { json.encode(@declaration()) }

fn shown(name: Str) -> Reply { client().get("/uploads/{name}") }

test "a mistyped block size can be corrected, and only that batch's receipt says so" {
  packets = [sky_in_threes.packet([0]), sky_in_threes.packet([1])]
  with_server(() => {
    mistyped = sky.post(packets, "typo")
    expect mistyped.json_at("outcomes") == `["malformed","malformed"]`
    expect not mistyped.contains("replaced")

    corrected = sky_in_threes.post(packets, "typo")
    expect corrected.json_at("outcomes") == `["useful","useful"]`
    expect corrected.json_at("replaced") == sky.file_json()
    upload = shown("typo")
    expect upload.text_at("status") == "complete" and not upload.contains("replaced")
    expect upload.int_at("blocks") == 2 and upload.int_at("packets.malformed") == 0
    expect client().get("/uploads/typo/content").body == "aurora"

    restart()
    again = sky_in_threes.post(packets, "typo")
    expect again.json_at("outcomes") == `["redundant","redundant"]`
    expect not again.contains("replaced")
  })
}

test "a useful packet is never lost to another declaration, even if nothing is readable" {
  (other, file_line) =
    each((sky_in_threes, threes_file_line), (zenith, other_file_line), (nothing, empty_file_line))
  restarts = each(false, true)
  with_server(() => {
    _ = sky.send([[0, 1], [1, 2]])
    if restarts { restart() }
    before = shown("ice")
    expect before.json_at("readable") == "[]"
    expect is_different_file(other.send([[0]]))
    expect is_different_file(send("ice", [file_line]))
    expect shown("ice").body == before.body
    expect sky.send([[2]]).text_at("upload.status") == "complete"
  })
}

test "a JSON batch that's refused takes nothing over" {
  with_server(() => {
    _ = sky.send([[9]])
    before = shown("ice").body
    packets = List.filled(4097, json.encode(zenith.packet([0]))).join(",")
    for rest in ["\"packets\":[{packets}]", `"packets":[`, `"extra":1`] {
      body = "\{\"file\":{zenith.file_json()},{rest}}"
      expect client().post("/uploads/ice/packets", body).status() == 400
      expect shown("ice").body == before
    }
  })
}

test "lines correct a declaration too, and the count of damaged ones starts again" {
  with_server(() => {
    expect send("noisy", [line_f, "noise"]).int_at("upload.damaged_lines") == 1
    corrected = send("noisy", [line_p, threes_file_line, line_q])
    expect corrected.json_at("outcomes") == `["useful","useful"]`
    expect corrected.json_at("replaced") == sky.file_json()
    upload = shown("noisy")
    expect upload.text_at("status") == "complete" and upload.int_at("damaged_lines") == 0
  })
}

test "lines are checked against their own declaration, which stands once a range is readable" {
  with_server(() => {
    _ = send("swap", [line_f])
    swapped = send("swap", [other_file_line, zenith_line, line_x])
    expect swapped.json_at("outcomes") == `["useful"]` and swapped.int_at("damaged_lines") == 1
    expect client().get("/uploads/swap/bytes?from=0&to=2").body == "ze"
    before = shown("swap").body
    expect is_different_file(send("swap", [line_f, line_x]))
    expect shown("swap").body == before
  })
}

test "lines that are refused, or have no file line, take nothing over" {
  with_server(() => {
    _ = send("kept", [line_f])
    before = shown("kept").body
    expect is_different_file(send("kept", [threes_file_line, other_file_line, line_p]))
    expect post_lines("kept", "{threes_file_line}\n" + "{line_p}\n".repeat(4097)).status() == 400
    expect shown("kept").body == before
    alone = send("kept", [line_p])
    expect alone.json_at("outcomes") == `["malformed"]` and not alone.contains("replaced")
    expect shown("kept").json_at("file") == sky.file_json()
  })
}

test "an empty file can take a name over, but its verdict keeps it from being replaced" {
  with_server(() => {
    expect send("empty", [empty_file_line]).text_at("upload.status") == "complete"
    expect is_different_file(send("empty", [line_f, line_x]))
    expect is_different_file(sky.send([[0]], "empty"))

    _ = send("shrunk", [line_f])
    expect send("shrunk", [empty_file_line]).json_at("replaced") == sky.file_json()
    expect shown("shrunk").text_at("status") == "complete"
    content = client().get("/uploads/shrunk/content")
    expect content.status() == 200 and content.body == ""
  })
}

test "a body that's cut off takes a name over as a whole one would" {
  body = "{threes_file_line}\n{line_p}\n{line_q}\n"
  with_server(() => {
    _ = send("cut", [line_f])
    begin_post("link", "/uploads/cut/lines", 115, body[..110])
    close("link")
    wait(1s)
    upload = shown("cut")
    expect upload.json_at("file") == sky_in_threes.file_json()
    expect upload.int_at("packets.useful") == 1 and upload.int_at("damaged_lines") == 1
    expect upload.json_at("readable") == `[{"from":0,"to":3}]`
    restart()
    expect shown("cut").body == upload.body
    listed = client().get("/uploads")
    expect listed.int_at("uploads.size") == 1 and listed.text_at("uploads.0.name") == "cut"
  })
}
