// The routes by which scientists follow uploads and read them.
part proofs/reading

import codec
import error
import format { Flat }
import json { Json }
import sha256
import server/http { Request, Response, SignedIn }
import server/verbs { Verbs }
import ./budget
import ./declaration { Length, Name, max_length }
import ./file_spec { File }
import ./paging { Paging }
import ./progress { Span, are_apart, is_declared, is_verdict_on, run_is_in_one_span }
import ./state { database, Contradiction, State, Upload }
import ./uploads { Summary }
import ./waiting

pub fn add_routes(edit router: http.Router<Text>) {
  router.read("GET /uploads", list)
  router.read("GET /uploads/:name", show)
  router.read("GET /uploads/:name/bytes", read_range)
  router.read("GET /uploads/:name/content", download)
  router.read("GET /uploads/:name/contradictions", list_contradictions)
}

data Uploads { uploads: List<Summary>, next: Text? }
Uploads is Json { writes_null = true }

fn list(_: SignedIn<Text>, request: Request, paging: Paging) -> Uploads {
  database.read(request, state => {
    page = state.uploads.all()
      .page(paging.cursor, paging.limit, (name, upload) => some(uploads.summary(name, upload)))
    Uploads { uploads: page.items, next: page.next }
  })
}

data Details is Json { summary: Flat<Summary>, readable: List<Span> }

fn show(_: SignedIn<Text>, request: Request, name: Name) -> Details {
  upload = error.found(database.read(request, state => state.uploads.get(name)))
  Details { summary: Flat(uploads.summary(name, upload)), readable: readable(upload) }
}

fn readable(upload: Upload) -> List<Span> {
  claim every at: Int {
    (any span in result { span.from <= at < span.to })
      == (0 <= at < upload.file.length and upload.lists(at / upload.file.block_size))
  }

  upload.solved.map(blocks => progress.bytes_in(blocks, upload.file))
}

data Contradictions { contradictions: List<Contradiction>, next: Text? }
Contradictions is Json { writes_null = true }

fn list_contradictions(
  _: SignedIn<Text>,
  request: Request,
  name: Name,
  paging: Paging,
) -> Contradictions {
  database.read(request, state => {
    upload = error.found(state.uploads.get(name))
    rows = state.contradictions.all().under(upload.id)
    page = rows.page(paging.cursor, paging.limit, (_, row) => some(copy row))
    Contradictions { contradictions: page.items, next: page.next }
  })
}

data Wanted is http.Query { from: Length, to: Length }

// No checksum vouches for these bytes until the upload is complete, so a header gives its status.
fn read_range(_: SignedIn<Text>, request: Request, name: Name, wanted: Wanted) -> Response {
  range = Span { from: wanted.from, to: wanted.to }
  make_download(name, max(range.to - range.from, 0), () => database.read(request, state => {
    upload = error.found(state.uploads.get(name))
    http.download(name, range_of(state, upload, range)).header("upload-status", upload.status.name)
  }))
}

// A large download first waits for memory to be made in.
fn make_download(
  name: Name,
  most_bytes: Size,
  respond: fn() -> Response fails error.Error,
) -> Response {
  size = min(most_bytes, database.state().uploads.get(name)?.file.length else 0)
  if size <= budget.small_size {
    respond()
  } else {
    waiting.with_memory(budget.for_download(size), waiting.max_download_wait, respond)
  }
}

fn range_of(state: State, upload: Upload, range: Span) -> List<u8> {
  // A range is refused just when it's empty, goes past the end, or has a block that isn't stored.
  claim if state.bears_out(upload) {
    succeeds
      == (range.from < range.to <= upload.file.length and every at in range.from..range.to {
        state.blocks.row((upload.id, at / upload.file.block_size)) is not none
      })
  }

  claim if succeeds { are_stored(result, state, upload, range) }

  if not (range.from < range.to <= upload.file.length) {
    fail error.bad_request("the range is empty, or goes past the end", code: "bad_range")
  }

  if not is_readable(upload, range) {
    fail error.conflict("some of the range isn't solved yet", code: "not_readable")
  }

  stored_bytes(state, upload, range)
}

fn is_readable(upload: Upload, range: Span) -> Bool {
  require range.from < range.to <= upload.file.length
  claim if are_apart(upload.solved, upload.file.block_count()) {
    result == every at in range.from..range.to { upload.lists(at / upload.file.block_size) }
  }

  prove if are_apart(upload.solved, upload.file.block_count())
      and (every at in range.from..range.to { upload.lists(at / upload.file.block_size) }) {
    any span in upload.solved {
      span.from * upload.file.block_size <= range.from
        and range.to <= span.to * upload.file.block_size
    }
  } by {
    range_is_in_one_span(upload, range)
  }

  readable(upload).any(span => span.covers(range))
}

fn download(_: SignedIn<Text>, request: Request, name: Name) -> Response {
  make_download(
    name,
    max_length,
    () => database.read(request, state => http.download(name, content(state, name))),
  )
}

fn content(state: State, name: Str) -> List<u8> {
  claim succeeds == (state.uploads.row(name)?.status == :complete)

  // Whatever is served as a whole file has the declared length and checksum.
  claim if succeeds and state.is_valid() and state.uploads.row(name) is some(upload) {
    result.size == upload.file.length
      and codec.hex_of(sha256.sha256_of(result)) == upload.file.sha256.bytes
  }

  upload = error.found(state.uploads.get(name))
  if upload.status is not :complete {
    fail error.conflict("the upload isn't complete", code: "not_complete")
  }

  bytes = stored_bytes(state, upload, Span { from: 0, to: upload.file.length })
  prove if state.is_valid() {
    bytes.size == upload.file.length and is_declared(bytes, upload.file)
  } by {
    whole_file_is_declared(state, upload, bytes)
  }

  bytes
}

// Whether these bytes are that range of every file that has the upload's stored blocks.
spec fn are_stored(bytes: [u8], state: State, upload: Upload, range: Span) -> Bool {
  every file: File {
    if state.has_blocks_of(upload.id, file) {
      bytes == file.bytes(upload.file.block_size, range.from, range.to)
    }
  }
}

fn stored_bytes(state: State, upload: Upload, range: Span) -> List<u8> {
  require range.from <= range.to
  claim are_stored(result, state, upload, range)

  size = upload.file.block_size
  var bytes = List<u8>()
  for number in range.from / size..range.to.ceil_div(size) {
    invariant every file: File {
      if state.has_blocks_of(upload.id, file) {
        bytes == file.bytes(size, range.from, min(max(number * size, range.from), range.to))
      }
    }

    block = state.blocks.get((upload.id, number)) else panic("a solved block is stored")
    start = number * size
    bytes.extend(block[max(range.from - start, 0)..min(range.to - start, size)])
  }

  bytes
}
