// Saves what arrived of a body of lines that was cut off.
import server/http { Request, SignedIn }
import ./applying { apply_lines }
import ./arriving { Arrival, Body }
import ./declaration { Declaration, Name }
import ./lines
import ./state { database }
import ./turns
import ./waiting { compute }

// Returns once the lines are saved, or have been found not to count.
pub fn save(caller: SignedIn<Text>, request: Request, name: Name, arrival: Arrival) {
  turns.run_cut_off(caller, name, arrival.body.size(), () => judge(caller, request, name, arrival))
}

fn judge(caller: SignedIn<Text>, request: Request, name: Name, arrival: Arrival) {
  body = arrival.body
  saved = database.state()
  removed = arrival.watch.removed(saved.value, name)
  if not removed.is_empty() and compute(request, () => could_bring_back(body, removed)) { return }

  // The rest might have had the file line, so its sender is told of the break, not of a refusal.
  _ = apply_lines(caller, request, name, saved, body) catch failure {
    if failure.status >= 500 { fail failure }
  }
}

// A body with no sound file line was meant for an upload that its name had at the time.
fn could_bring_back(body: Body, removed: [Declaration]) -> Bool {
  removed.has(lines.declared_by(lines.split(body.bytes())) else return true)
}
