// The routes by which scientists follow uploads and read them.
import error
import format { Flat }
import json { Json }
import server/http { Request, Response, SignedIn }
import server/verbs { Verbs }
import ./declaration { Length, Name }
import ./paging { Paging }
import ./progress { Span }
import ./state { database, Contradiction, State, Upload }
import ./uploads { Summary }

pub fn add_routes(edit router: http.Router<Text>) {
  router.read("GET /uploads", list)
  router.read("GET /uploads/:name", show)
  router.read("GET /uploads/:name/bytes", read_range)
  router.read("GET /uploads/:name/content", download)
  router.read("GET /uploads/:name/contradictions", list_contradictions)
}

data Uploads { uploads: List<Summary>, next: Text? }
Uploads is Json { writes_null = true }

fn list(_: SignedIn<Text>, request: Request, paging: Paging) -> Uploads {
  database.read(request, state => {
    page = state.uploads.all()
      .page(paging.cursor, paging.limit, (name, upload) => some(uploads.summary(name, upload)))
    Uploads { uploads: page.items, next: page.next }
  })
}

data Details is Json { summary: Flat<Summary>, readable: List<Span> }

fn show(_: SignedIn<Text>, request: Request, name: Name) -> Details {
  upload = error.found(database.read(request, state => state.uploads.get(name)))
  Details { summary: Flat(uploads.summary(name, upload)), readable: readable(upload) }
}

fn readable(upload: Upload) -> List<Span> {
  upload.solved.map(blocks => progress.bytes_in(blocks, upload.file))
}

data Contradictions { contradictions: List<Contradiction>, next: Text? }
Contradictions is Json { writes_null = true }

fn list_contradictions(
  _: SignedIn<Text>,
  request: Request,
  name: Name,
  paging: Paging,
) -> Contradictions {
  database.read(request, state => {
    upload = error.found(state.uploads.get(name))
    rows = state.contradictions.all().under(upload.id)
    page = rows.page(paging.cursor, paging.limit, (_, row) => some(copy row))
    Contradictions { contradictions: page.items, next: page.next }
  })
}

data Wanted is http.Query { from: Length, to: Length }

// No checksum vouches for these bytes until the upload is complete, so a header gives its status.
fn read_range(_: SignedIn<Text>, request: Request, name: Name, wanted: Wanted) -> Response {
  range = Span { from: wanted.from, to: wanted.to }
  database.read(request, state => {
    upload = error.found(state.uploads.get(name))
    if not (range.from < range.to <= upload.file.length) {
      fail error.bad_request("the range is empty, or goes past the end", code: "bad_range")
    }

    if not readable(upload).any(span => span.covers(range)) {
      fail error.conflict("some of the range isn't solved yet", code: "not_readable")
    }

    http.download(name, stored_bytes(state, upload, range))
      .header("upload-status", upload.status.name)
  })
}

fn download(_: SignedIn<Text>, request: Request, name: Name) -> Response {
  database.read(request, state => {
    upload = error.found(state.uploads.get(name))
    if upload.status is not :complete {
      fail error.conflict("the upload isn't complete", code: "not_complete")
    }

    http.download(name, stored_bytes(state, upload, Span { from: 0, to: upload.file.length }))
  })
}

fn stored_bytes(state: State, upload: Upload, range: Span) -> List<u8> {
  size = upload.file.block_size
  var bytes = List<u8>()
  for number in range.from / size..range.to.ceil_div(size) {
    block = state.blocks.get((upload.id, number)) else panic("a solved block is stored")
    start = number * size
    bytes.extend(block[max(range.from - start, 0)..min(range.to - start, size)])
  }

  bytes
}
