// The routes that take batches. Each reads its body, waits as src/turns.stet says, and applies it.
import error
import tasks
import server/http { Request, SignedIn }
import server/verbs { Verbs }
import ./applying { Receipt, apply, apply_lines }
import ./arriving { Arrival }
import ./budget
import ./cut_off
import ./declaration { Name }
import ./headers
import ./json_batch { JsonBatch }
import ./packet { max_batch_bytes }
import ./state { database }
import ./turns

// A batch that has crossed the link is costly to send again, so it's worked on even if its sender
// has gone, and may wait long for its turn.
const batch_options = http.Options {
  max_body: max_batch_bytes,
  memory: budget.max_request_bytes,
  cpu: 10s,
  time_limit: 1h,
  slow: :finish,
}

// A stream's time limit would also count the time that its body takes to arrive. Its CPU limit
// would count all of its work, which takes minutes for the hardest file, though in `compute` that
// holds up no other request.
const lines_options = http.Options {
  ..batch_options,
  stream_body: true,
  time_limit: forever,
  cpu: none,
}

pub fn add_routes(edit router: http.Router<Text>) {
  router.with(batch_options, group => group.write("POST /uploads/:name/packets", receive))
  router.any_cpu(unlimited => {
    unlimited.with(lines_options, group => {
      group.write_stream("POST /uploads/:name/lines", receive_lines)
    })
  })
}

// The batch isn't parsed until its turn, so one that's waiting holds no more than its body.
fn receive(
  caller: SignedIn<Text>,
  request: Request,
  name: Name,
  body: http.Body,
  unread: http.Later<JsonBatch>,
) -> Receipt {
  turns.run_whole(name, body.bytes.size, () => {
    batch = unread.read() catch refusal { JsonBatch.salvage(body.bytes) else fail refusal }
    apply(caller, request, name, database.state(), batch)
  })
}

fn receive_lines(caller: SignedIn<Text>, edit out: http.Stream, request: Request, name: Name) {
  headers.refuse_encoded(request)

  // The body is read before its turn, so one that's slow to arrive holds up no other.
  arrival = arriving.read(edit out)

  // A stream is canceled soon after its sender has gone.
  receipt = tasks.uncanceled(forever, () => apply_arrival(caller, request, name, arrival))

  // The sender may be slow to read the receipt, so the body's room is given back first.
  _ = take arrival
  out.send(http.json_of(200, receipt))
}

fn apply_arrival(
  caller: SignedIn<Text>,
  request: Request,
  name: Name,
  arrival: Arrival,
) -> Receipt {
  if not arrival.is_whole {
    cut_off.save(caller, request, name, arrival)
    fail error.new(408, "the body was cut off", code: "cut_off")
  }

  body = arrival.body
  turns.run_whole(
    name,
    body.size(),
    () => apply_lines(caller, request, name, database.state(), body),
  )
}
