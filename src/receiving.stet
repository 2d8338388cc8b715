// The route that takes batches from the base.
import error
import json { Json }
import server/http { Request, Response, SignedIn }
import server/verbs { Verbs }
import ./declaration { Declaration, Name }
import ./state { database, Upload }

pub fn add_routes(edit router: http.Router<Text>) {
  router.write("POST /uploads/:name/packets", receive)
}

// Every batch carries the declaration, so it doesn't matter which of them arrives first.
data Batch is Json { file: Declaration }

fn receive(caller: SignedIn<Text>, request: Request, name: Name, batch: Batch) -> Response {
  database.write(request, caller, (state, _) => {
    if state.uploads.get(name) is some(upload) and upload.file != batch.file {
      fail error.conflict("that name has another declaration", code: "different_file")
    }

    state.uploads.put(name, Upload { file: batch.file })
    http.json_of(200, batch)
  })
}
