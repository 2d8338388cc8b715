// Reads a body as it arrives, so that what came before a break in the link isn't lost.
import error
import server/http

// A connection can survive a fade of the link, and TCP itself gives up after about this long.
pub const max_silence = 15m

// `cut_off` says why the rest didn't come, and is none if the body is whole.
pub data Arrived { bytes: List<u8>, cut_off: error.Error? }

// Fails only if the body is too large.
pub fn read(edit out: http.Stream) -> Arrived {
  var bytes = List<u8>()
  loop {
    // `next_chunk` would drop the bytes that came together with a fault.
    match out.read(edit bytes, max_silence) {
      :ok => {}
      :ended => return Arrived { bytes, cut_off: none }
      :lost => break
    }
  }

  status = out.read_error_status()
  if status == 413 { fail error.new(413, "the body is too large") }
  Arrived { bytes, cut_off: error.new(status, "the body was cut off") }
}
