// The headers by which a sender says that a body isn't simply the bytes that it has.
import error
import server/http { Request }

// This reads the header as the router does for JSON, as a list that may be in capitals.
pub fn refuse_encoded(request: Request) {
  codings = request.header_bytes("content-encoding") else return
  for coding in codings.split(',') {
    if not coding.trim().is_empty() and not coding.trim().equals_no_case_ascii("identity") {
      fail error.new(415, "the body has to be sent with no content-encoding", code: "bad_type")
    }
  }
}

pub fn refuse_partial(request: Request) {
  // Reading the header fails if it's there twice.
  is_partial = (request.header_bytes("content-range") is not none) catch _ { true }
  if is_partial {
    fail error.bad_request("the whole file must be sent, with no content-range")
  }
}
