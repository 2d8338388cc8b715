// Bodies of lines that are still open when their upload is removed.
import runtime
import tasks
import server/scenarios { DiskFault, close, set_disk_fault, wait, write_bytes_until }
import ./helpers { begin_post, client, expect_told_of_cut, post_lines, view, with_server }
import ./samples { aurora, aurora_body, aurora_in_threes, zenith }

with scenarios

// The stated size of each body that's left open, which is more than any test sends.
const body_size = 2000

fn begin_body(connection: Str, name: Str, first_part: Str) {
  begin_post(connection, "/uploads/{name}/lines", body_size, first_part)
}

fn send_more(connection: Str, text: Str) { _ = write_bytes_until(connection, text, 0s, _ => true) }

fn remove_upload(name: Str) -> Int { client().delete("/uploads/{name}").status() }

test "a stalled body doesn't bring a removed upload back" {
  with_server(() => {
    begin_body("stalled", "daily", aurora.body([[0]]))
    expect post_lines("daily", aurora_body).text_at("upload.status") == "complete"
    expect remove_upload("daily") == 204
    close("stalled")
    wait(1s)
    expect client().get("/uploads/daily").status() == 404
    receipt = post_lines("daily", zenith.body([[0], [1], [2]]))
    expect receipt.text_at("upload.status") == "complete" and not receipt.contains("replaced")
    expect client().get("/uploads/daily/content").body == "zenith"
  })
}

test "a stalled body counts after a removal if it declares another file, or went on afterward" {
  with_server(() => {
    for name in ["next", "again"] { _ = post_lines(name, aurora_body) }
    begin_body("next", "next", zenith.body([[0]]))
    begin_body("again", "again", aurora.body([[0]]))
    wait(1s)
    for name in ["next", "again"] { expect remove_upload(name) == 204 }
    send_more("again", "{aurora.line([1])}\n")
    for name in ["next", "again"] { close(name) }
    wait(1s)
    for (name, file, useful) in [("next", zenith, 1), ("again", aurora, 2)] {
      shown = client().get("/uploads/{name}")
      expect shown.text_at("file.sha256") == file.declaration().sha256
      expect shown.int_at("packets.useful") == useful
    }
  })
}

test "a stalled body counts after a removal if it declares the same bytes in other blocks" {
  with_server(() => {
    _ = post_lines("recut", aurora.body([[0]]))
    begin_body("link", "recut", aurora_in_threes.body([[0]]))
    wait(1s)
    expect remove_upload("recut") == 204
    close("link")
    wait(1s)
    shown = client().get("/uploads/recut")
    expect shown.int_at("file.block_size") == 3
    expect shown.int_at("packets.useful") == 1 and shown.int_at("damaged_lines") == 0
    expect shown.json_at("readable") == `[{"from":0,"to":3}]`
  })
}

test "a stalled body with no file line counts for nothing in an upload that follows a removal" {
  with_server(() => {
    _ = post_lines("bare", aurora.body([]))
    begin_body("link", "bare", "{aurora.line([0])}\n{aurora.line([1])[..5]}")
    wait(1s)
    expect remove_upload("bare") == 204
    _ = post_lines("bare", aurora.body([]))
    wait(15m)
    expect_told_of_cut("link", 5s)
    shown = client().get("/uploads/bare")
    expect shown.int_at("packets.useful") == 0 and shown.int_at("damaged_lines") == 0
  })
}

// The first two are the same file in other blocks.
table Sent | text: Text {
  aurora   | aurora.body([[0]])
  recut    | aurora_in_threes.body([])
  zenith   | zenith.body([[0]])
  nameless | "{aurora.line([1])}\nnoise\n"
}

type Link = one | two

type Action =
  | send(Link, Sent)  // It opens a body, or adds to the open one.
  | cut(Link)
  | finish(Link)
  | post(Sent)
  | remove
  | post_and_remove(Sent)
  | remove_elsewhere

type Actions = List<Action> where it.size <= 12

// `removed` has the declarations that were removed since its last byte.
data OpenBody { sent: List<Sent> = [], removed: List<Text> = [] }

fn OpenBody.text(self) -> Text { @sent.map(sent => sent.text).join("") }

fn OpenBody.counts(self) -> Bool {
  @removed.is_empty() or @sent.any(sent => {
    sent is not :nameless and @removed.all(file => not sent.text.starts_with(file))
  })
}

// Everything is done to both names, except that "twin" gets a body only if it counts, and whole.
data Model { open: Map<Link, OpenBody> = Map() }

fn Model.send(edit self, link: Link, sent: Sent) {
  if not @open.has(link) { begin_body(link.name, "ice", "") }
  send_more(link.name, sent.text)
  @open[link] = OpenBody { sent: (@open.get(link)?.sent else []) + [sent] }
}

fn Model.end(edit self, link: Link, is_cut: Bool) {
  body = @open.swap_remove(link) else return
  if not is_cut {
    send_more(link.name, "\n".repeat(body_size - body.text().size))
  }

  close(link.name)
  if not is_cut or body.counts() { _ = post_lines("twin", body.text()) }
}

fn post_to_both(sent: Sent) {
  for name in ["ice", "twin"] { _ = post_lines(name, sent.text) }
}

fn Model.remove_both(edit self) {
  shown = client().get("/uploads/twin")
  expect remove_upload("ice") == remove_upload("twin")
  if shown.status() == 404 { return }
  file = "file 6 {shown.int_at("file.block_size")} {shown.text_at("file.sha256")}"
  for _, edit body in @open { body.removed.push(file) }
}

// Begins with an open body, and ends by cutting off any that are left.
fn play(first: Sent, actions: [Action]) {
  with_server(() => {
    var model = Model {}
    for action in [Action.send(:one, first)] + actions + [Action.cut(:one), :cut(:two)] {
      match action {
        :send(link, sent) => model.send(link, sent)
        :cut(link) => model.end(link, is_cut: true)
        :finish(link) => model.end(link, is_cut: false)
        :post(sent) => post_to_both(sent)
        :remove => model.remove_both()
        :post_and_remove(sent) => {
          post_to_both(sent)
          model.remove_both()
        }
        :remove_elsewhere => {
          _ = post_lines("snow", aurora.file_line())
          expect remove_upload("snow") == 204
        }
      }

      wait(1s)
      expect view("ice") == view("twin")
    }
  })
}

test "a cut-off body counts as a whole one would, unless it would undo a later removal" (
  first: Sent,
  actions: Actions,
) {
  set_time_limit(120s)
  play(first, actions)
}

test "a cut-off body undoes neither of two removals, and otherwise counts, whatever has the name" {
  set_time_limit(120s)
  (earlier, later) = (each(Sent.aurora, :zenith), each(Sent.all))
  now = each(Sent.nameless, :aurora, :recut)
  play(each(Sent.all), [:post_and_remove(earlier), :post_and_remove(later), :post(now)])
}

test "an upload stays removed, however its removal and the cut fall together" {
  with_server(() => {
    _ = post_lines("ice", aurora.file_line())
    for link in Link.all { begin_body(link.name, "ice", aurora.body([[0]])) }

    wait(1s)
    simulate(only: [], () => {
      _ = tasks.all(() => for link in Link.all { close(link.name) }, () => remove_upload("ice"))
      wait(5s)
    })

    expect client().get("/uploads/ice").status() == 404
  })
}

test "a removal that failed, or only repeated its key, costs an open body nothing" {
  is_repeat = each(false, true)
  with_server(() => {
    _ = post_lines("ice", aurora.file_line())
    expect client("key").delete("/uploads/ice").status() == 204
    _ = post_lines("ice", aurora.file_line())
    begin_body("link", "ice", aurora.body([[0]]))
    wait(1s)
    if is_repeat {
      expect client("key").delete("/uploads/ice").status() == 204
    } else {
      set_disk_fault(:error)
      expect remove_upload("ice") >= 500
      set_disk_fault(:ok)
      wait(1m)
    }

    close("link")
    wait(1s)
    expect client().get("/uploads/ice").int_at("packets.useful") == 1
  })
}

test "a removal is remembered for an open body, even if the disk fails afterward" {
  fault = each(DiskFault.full, :error)
  with_server(() => {
    _ = post_lines("ice", aurora.file_line())
    begin_body("link", "ice", aurora.body([[0]]))
    wait(1s)
    expect remove_upload("ice") == 204
    set_disk_fault(fault)
    expect post_lines("snow", aurora.file_line()).status() >= 500
    set_disk_fault(:ok)
    wait(1m)
    expect post_lines("snow", aurora.file_line()).status() == 200
    close("link")
    wait(1s)
    expect client().get("/uploads/ice").status() == 404
  })
}

test "a body that has been judged no longer keeps removals from being forgotten" {
  with_server(() => {
    begin_body("link", "ice", aurora.file_line())
    wait(1s)
    _ = remove_upload("snow")
    close("link")
    wait(1s)
    _ = remove_upload("snow")
    expect Watches.oldest.calls.map(call => call.result is some(none)) == [false, true]
  })
}

test "a removal forgets just those that aren't needed, and no number is used twice" {
  var state = State {}
  for _ in 0..3 {
    record(edit state, "ice", aurora.declaration(), keep_from: 1)
  }

  record(edit state, "ice", aurora.declaration(), keep_from: 3)
  expect state.removals.all().keys() == [3, 4]
  record(edit state, "ice", aurora.declaration(), keep_from: 5)
  expect state.removals.all().keys() == [5]
}

test "an upload can be removed while memory is short" {
  with_server(() => {
    _ = post_lines("ice", aurora.file_line())
    runtime.simulate_memory_shortage(true)
    expect post_lines("snow", aurora.file_line()).status() == 507
    expect remove_upload("ice") == 204
  })
}
