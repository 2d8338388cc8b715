// A client for the tests that run the real server on a simulated network, disk and clock.
import server/scenarios {
  Reply, TestClient, as_user, close, power_loss, start, wait, write_bytes_until,
}
import ./main

const token = "a-token-for-the-tests"
pub const lab_token = "another-token-for-the-tests"

pub fn with_server(scenario: fn()) {
  scenarios.run(main.main, settings: ["TOKENS=base:{token},lab:{lab_token}"], scenario)
}

// It sends `key` as its idempotency key, unless that's empty.
pub fn client(key: Str = "") -> TestClient {
  as_user("base").with_header("authorization", "Bearer {token}").with_header("idempotency-key", key)
}

fn request_head(method: Str, path: Str, body_size: Size, more_headers: [u8] = "") -> List<u8> {
  lines = [
    "{method} {path} HTTP/1.1",
    "host: 127.0.0.1",
    "connection: close",
    "authorization: Bearer {token}",
    "content-type: {if path.ends_with("/lines") { "text/plain" } else { "application/json" }}",
    "content-length: {body_size}",
  ]
  concat([lines.join("\r\n"), "\r\n", more_headers, "\r\n"])
}

// Sends header lines that `client` can't, each with its line ending, and returns the status.
pub fn call_with_headers(method: Str, path: Str, headers: [u8], body: [u8]) -> Int {
  request = concat([request_head(method, path, body.size, headers), body])
  response = write_bytes_until("raw", request, 1m, _ => false).body
  close("raw")
  response.split(' ').get(1)?.to_int() else panic("a response has a status")
}

// Sends a request whose link goes silent both ways for `gap`, after `sent_first` bytes of its body.
// Returns the first line of the response, and its body.
pub fn call_with_gap(
  method: Str,
  path: Str,
  body: [u8],
  sent_first: Size,
  gap: Duration,
) -> (Text, Text) {
  first_part = concat([request_head(method, path, body.size), body[..sent_first]])
  early = write_bytes_until("link", first_part, 0s, _ => true)
  wait(gap)
  late = write_bytes_until("link", body[sent_first..], 1m, _ => false)
  response = early.body + late.body
  (response.cut('\r').0, response.cut_text("\r\n\r\n").1 else "")
}

// Sends the first part of a body on a connection that stays open.
pub fn begin_post(connection: Str, path: Str, body_size: Size, first_part: [u8]) {
  request = concat([request_head("POST", path, body_size), first_part])
  _ = write_bytes_until(connection, request, 0s, _ => true)
}

// Waits this long at most for the answer to a body that was begun on this connection.
pub fn expect_told_of_cut(connection: Str, time: Duration) {
  response = write_bytes_until(connection, "", time, it => it.body.contains("cut_off")).body
  expect response.starts_with("HTTP/1.1 408") and response.contains("cut_off")
}

// Sends a body in one chunk, which `ending` follows, and returns the response.
pub fn post_chunked(path: Str, body: [u8], ending: Str = "0\r\n\r\n") -> Text {
  head = request_head("POST", path, 0).replace("content-length: 0", "transfer-encoding: chunked")
  request = concat([head, "{body.size.hex(1)}\r\n", body, "\r\n", ending])
  response = write_bytes_until("raw", request, 1m, _ => false).body
  close("raw")
  response
}

pub fn post_lines(name: Str, body: [u8], key: Str = "") -> Reply {
  plain = client(key).with_header("content-type", "text/plain")
  plain.call_with_bytes("POST", "/uploads/{name}/lines", body)
}

// Sends each of these lines with an ending.
pub fn send_lines(name: Str, lines: [Str]) -> Reply {
  post_lines(name, lines.map(line => "{line}\n").join(""))
}

// Returns all that can be seen of an upload but its name, and when its contradictions came.
pub fn view(name: Str) -> List<Text> {
  shown = client().get("/uploads/{name}")
  var seen: List<Text> = [shown.body.replace("\"{name}\"", "")]
  if shown.status() == 404 { return seen }
  for path in ["content", "bytes?from=0&to=1"] {
    seen.push(client().get("/uploads/{name}/{path}").body)
  }

  listed = client().get("/uploads/{name}/contradictions")
  for at in 0..listed.int_at("contradictions.size") {
    seen.push(listed.json_at("contradictions.{at}.blocks"))
  }

  seen
}

pub fn restart() {
  power_loss()
  start([])
}
