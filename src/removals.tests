// Bodies of lines that are still open when their upload is removed.
import server/scenarios { close, wait, write_bytes_until }
import ./helpers {
  begin_post, client, line_f, line_x, line_y, line_z, other_file_line, post_lines, with_server,
}

with scenarios

const aurora_body = "{line_f}\n{line_x}\n{line_y}\n{line_z}\n"
const zenith_start = "{other_file_line}\n0 emU= 9c69e6f8\n"
const zenith_body = "{zenith_start}1 bmk= 8b271699\n2 dGg= b1b7b7d1\n"

fn send_more(connection: Str, text: Str) { _ = write_bytes_until(connection, text, 0s, _ => true) }

fn remove(name: Str) -> Int { client().delete("/uploads/{name}").status() }

test "a stalled body doesn't bring a removed upload back" {
  with_server(() => {
    begin_post("stalled", "/uploads/daily/lines", 131, "{line_f}\n{line_x}\n")
    expect post_lines("daily", aurora_body).text_at("upload.status") == "complete"
    expect remove("daily") == 204
    close("stalled")
    wait(1s)
    expect client().get("/uploads/daily").status() == 404
    receipt = post_lines("daily", zenith_body)
    expect receipt.text_at("upload.status") == "complete" and not receipt.contains("replaced")
    expect client().get("/uploads/daily/content").body == "zenith"
  })
}

test "it still counts if it declares another file, or went on after the removal" {
  with_server(() => {
    for name in ["next", "again"] { _ = post_lines(name, aurora_body) }
    begin_post("next", "/uploads/next/lines", 131, zenith_start)
    begin_post("again", "/uploads/again/lines", 131, "{line_f}\n{line_x}\n")
    wait(1s)
    for name in ["next", "again"] { expect remove(name) == 204 }
    send_more("again", "{line_y}\n")
    for name in ["next", "again"] { close(name) }
    wait(1s)
    for (name, file_line, useful) in [("next", other_file_line, 1), ("again", line_f, 2)] {
      shown = client().get("/uploads/{name}")
      expect file_line.contains(shown.text_at("file.sha256"))
      expect shown.int_at("packets.useful") == useful
    }
  })
}
