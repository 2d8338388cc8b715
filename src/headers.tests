// Bodies that a sender has cut or encoded, and has said so in any way that HTTP allows.
import gzip
import json
import server/scenarios
import ./helpers { call_with_headers, client, with_server }
import ./samples { Sample, aurora }

with scenarios

// `as_is` is an empty item, which a header's list may have.
table Coding | word: Str {
  identity   | "identity"
  shouted    | "IDENTITY"
  as_is      | ""
  gzip       | "gzip"
  x_gzip     | "X-Gzip"
  alike      | "identity2"
  latin      | "identité"
}

type Codings = List<Coding> where it.size <= 3
type CodingLines = List<Codings> where it.size <= 2
type Place = Int where 0 <= it < 6
type Part = tail(Place) | tail_of_unknown(Place) | unsaid(Place) | not_text(Place)
type Parts = List<Part> where it.size <= 2

fn Coding.changes_bytes(self) -> Bool { self is not :identity | :shouted | :as_is }

fn Part.from(self) -> Place {
  match self {
    :tail(from) | :tail_of_unknown(from) | :unsaid(from) | :not_text(from) => from
  }
}

fn Part.header(self) -> List<u8> {
  match self {
    :tail(from) => concat(["content-range: bytes {from}-5/6\r\n"])
    :tail_of_unknown(from) => concat(["Content-Range: bytes {from}-5/*\r\n"])
    :unsaid(_) => concat(["content-range:\r\n"])
    :not_text(_) => concat(["content-range: ", [0xff], "\r\n"])
  }
}

// Returns the header lines and the body. Gzip stands in for every coding that changes the bytes.
fn encode(bytes: [u8], lines: [Codings]) -> (List<u8>, List<u8>) {
  var headers = List<u8>(), body = copy bytes
  for codings in lines {
    words = codings.map(coding => coding.word).join(" , ").bytes.replace("é", [0xe9])
    headers.append(concat(["Content-Encoding: ", words, "\r\n"]))
    for coding in codings {
      if coding.changes_bytes() { body = gzip.compress(body) }
    }
  }

  (headers, body)
}

fn is_encoded(lines: [Codings]) -> Bool {
  lines.any(codings => codings.any(coding => coding.changes_bytes()))
}

test "however it's sent, an offer is of the sender's whole file, or is refused" (
  lines: CodingLines,
  parts: Parts,
) {
  file = Sample { bytes: "aurora".bytes, block_size: 4096 }
  (encoding, body) = encode(file.bytes[(parts.first()?.from() else 0)..], lines)
  headers = parts.flat_map(part => part.header()) + encoding
  with_server(() => {
    status = call_with_headers("PUT", "/outgoing/plan", headers, body)
    listed = client().get("/outgoing")
    if status == 201 {
      expect listed.json_at("outgoing.0.file") == json.encode(file.declaration())
    } else {
      expect listed.int_at("outgoing.size") == 0
    }

    expect status == if is_encoded(lines) { 415 } else if parts.is_empty() { 201 } else { 400 }
  })
}

test "however they're encoded, sound lines count, or are refused and change nothing" (
  lines: CodingLines,
) {
  (headers, body) = encode(aurora.body([[0]]), lines)
  with_server(() => {
    _ = call_with_headers("POST", "/uploads/ice/lines", "", aurora.file_line())
    status = call_with_headers("POST", "/uploads/ice/lines", headers, body)
    shown = client().get("/uploads/ice")
    expect shown.int_at("damaged_lines") == 0
    expect (status, shown.int_at("packets.useful"))
      == if is_encoded(lines) { (415, 0) } else { (200, 1) }
  })
}
