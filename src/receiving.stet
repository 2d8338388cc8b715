// The routes that take batches.
import error
import tasks
import server/http { Request, SignedIn }
import server/verbs { Verbs }
import ./applying { Receipt, apply, apply_lines }
import ./arriving { Body }
import ./budget
import ./declaration { Declaration, Name }
import ./headers
import ./json_batch { JsonBatch }
import ./lines
import ./packet { max_batch_bytes }
import ./removals { Watch }
import ./state { database }
import ./turns
import ./waiting { compute }

// A batch that has crossed the link is costly to send again, so it's worked on even if its sender
// has gone, and may wait long for its turn.
const batch_options = http.Options {
  max_body: max_batch_bytes,
  memory: budget.max_request_bytes,
  cpu: 10s,
  time_limit: 1h,
  slow: :finish,
}

// A stream's time limit would also count the time that its body takes to arrive. Its CPU limit
// would count all of its work, which takes minutes for the hardest file, though in `compute` that
// holds up no other request.
const lines_options = http.Options {
  ..batch_options,
  stream_body: true,
  time_limit: forever,
  cpu: none,
}

pub fn add_routes(edit router: http.Router<Text>) {
  router.with(batch_options, group => group.write("POST /uploads/:name/packets", receive))
  router.any_cpu(unlimited => {
    unlimited.with(lines_options, group => {
      group.write_stream("POST /uploads/:name/lines", receive_lines)
    })
  })
}

// The batch isn't parsed until its turn, so one that's waiting holds no more than its body.
fn receive(
  caller: SignedIn<Text>,
  request: Request,
  name: Name,
  body: http.Body,
  unread: http.Later<JsonBatch>,
) -> Receipt {
  turns.run_whole(name, body.bytes.size, () => {
    batch = unread.read() catch refusal { JsonBatch.salvage(body.bytes) else fail refusal }
    apply(caller, request, name, database.state(), batch)
  })
}

// The body is read before its turn, so one that's slow to arrive holds up no other.
fn receive_lines(caller: SignedIn<Text>, edit out: http.Stream, request: Request, name: Name) {
  headers.refuse_encoded(request)
  receipt = arriving.with_body(edit out, (body, is_whole, watch) => {
    // A stream is canceled soon after its sender has gone.
    tasks.uncanceled(forever, () => {
      if is_whole {
        return turns.run_whole(
          name,
          body.size(),
          () => apply_lines(caller, request, name, database.state(), body),
        )
      }

      turns.run_cut_off(
        caller,
        name,
        body.size(),
        () => apply_cut_off(caller, request, name, body, watch),
      )
      fail error.new(408, "the body was cut off", code: "cut_off")
    })
  })

  out.send(http.json_of(200, receipt))
}

fn apply_cut_off(caller: SignedIn<Text>, request: Request, name: Name, body: Body, watch: Watch) {
  saved = database.state()
  removed = watch.removed(saved.value, name)
  if not removed.is_empty() and compute(request, () => could_bring_back(body, removed)) { return }

  // The rest might have had the file line, so its sender is told of the break, not of a refusal.
  _ = apply_lines(caller, request, name, saved, body) catch failure {
    if failure.status >= 500 { fail failure }
  }
}

// A body with no sound file line was meant for an upload that its name had at the time.
fn could_bring_back(body: Body, removed: [Declaration]) -> Bool {
  removed.has(lines.declared_by(lines.split(body.bytes())) else return true)
}
