// Packets as JSON. Unlike lines, they carry no check, and a body that isn't JSON is lost whole.
import json { Json }
import ./declaration { Declaration }
import ./packet { Incoming, Packet, max_batch_packets, unreadable }

pub type RawPackets = List<json.RawJson> where it.size <= max_batch_packets, "has too many packets"

// A batch as it arrives. Its packets are read one by one, so that a damaged one spoils no other.
pub data JsonBatch is Json { file: Declaration, packets: RawPackets = [] }

pub JsonBatch is Incoming {
  fn declaration(self) -> Declaration { @file }

  fn damaged_line_count(self) -> Size? { none }

  fn read_packets(self) -> List<Packet> {
    @packets.map(raw => decode<Packet>(raw.text()) catch _ { unreadable })
  }

  fn why_malformed(self, at: Size) -> Text? {
    packet = decode<Packet>(@packets[at].text()) catch stop {
      is_about_field = stop.unknown or not stop.error.path.is_empty()
      subject = if is_about_field { "\"{stop.error.path}\"" } else { "the packet" }
      return "{subject} {stop.error.reason.unquoted()}"
    }

    packet.why_misfit(@file)
  }
}

data LooseBatch is Json { file: json.RawJson, packets: RawPackets, rest: json.Unknown }

// The router refuses a whole body for a repeated name or deep nesting, even inside one packet. This
// reads such a batch, and returns none if it isn't JSON or has a flaw outside its packets.
pub fn JsonBatch.salvage(body: [u8]) -> JsonBatch? {
  loose = decode<LooseBatch>(try body.utf8(), :lenient) catch _ { return none }
  if loose.rest != json.Unknown.empty() { return none }
  file = decode<Declaration>(loose.file.text()) catch _ { return none }
  JsonBatch { file, packets: take loose.packets }
}

// By default, this reads by the same rules as the router.
fn decode<T: Json + Owned>(text: Str, mode: json.Mode = :known) -> T {
  json.decode_known<T>(text, mode, accepts_quoted_numbers: false, accepts_null_as_empty: false)
}
