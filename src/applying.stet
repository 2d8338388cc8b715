// Applies a batch to its upload, saves the result, and writes the receipt. It's called in the
// batch's turn (src/turns.stet).
import error
import json { Json }
import uuid
import server/http { Request, SignedIn }
import server/saved_state
import ./arriving { Body }
import ./declaration { Declaration, Name }
import ./lines { LineBatch }
import ./packet { Incoming }
import ./restoring
import ./solver { Outcome }
import ./solver_cache { Solvers }
import ./solver_keeper
import ./state { database, State, Upload }
import ./step { advance }
import ./uploads { Summary }
import ./waiting { compute }

pub data Receipt is Json {
  outcomes: List<Outcome>,
  upload: Summary,
  first_malformed: Malformed?,
  damaged_lines: Size?,    // in this body, if it came as lines
  replaced: Declaration?,  // the earlier one, if this batch took the name over
}

// `packet` is its place in the batch, from 0.
pub data Malformed is Json { packet: Size, reason: Text }

const max_reason_size = 200

pub fn apply(
  caller: SignedIn<Text>,
  request: Request,
  name: Name,
  saved: Frozen<State>,
  batch: any Incoming,
) -> Receipt {
  // Nothing is answered for, or put in the cache, until it's saved.
  claim if succeeds { saved_state.Database.change returned _ }
  claim before Solvers.keep(_, _, _) { last saved_state.Database.change returned _ }

  // The receipt tells of the step that was saved under this name.
  claim if succeeds {
    any uploads.save(_, saved_name, step, _) returned _ {
      saved_name == name
        and result.outcomes == step.outcomes
        and result.upload == uploads.summary(name, step.upload)
    }
  }

  claim if succeeds {
    result.first_malformed?.packet == result.outcomes.find(:malformed)
      and if result.first_malformed is some(malformed) { malformed.reason.size <= 200 }
  }

  // The receipt's count of damaged lines is the one that's added to the upload's.
  claim if succeeds {
    result.upload.damaged_lines
      == (if result.replaced is none { saved.uploads.row(name)?.damaged_lines else 0 } else { 0 })
        + (result.damaged_lines else 0)
  }

  // The receipt gives the earlier declaration just when the name now has another.
  claim if succeeds {
    earlier = saved.uploads.row(name)?.file
    result.replaced == if earlier == result.upload.file { none } else { earlier }
  }

  // No batch is answered for at the cost of a useful packet or a verdict.
  claim if succeeds and saved.uploads.row(name) is some(earlier) {
    earlier.file == result.upload.file or (earlier.useful == 0 and earlier.status is :receiving)
  }

  // A batch that takes a name over starts as it would under an unused one.
  claim if succeeds and (saved.uploads.row(name) is none or result.replaced is not none) {
    any uploads.save(_, _, step, _) returned _ {
      step.old_upload == Upload { id: step.upload.id, file: result.upload.file }
    }
  }

  // Earlier work is only repeated if the cache lacks it, and each batch leaves its own work there.
  claim before restoring.restore(restored, _) {
    last Solvers.find(restored.id, restored.useful) returned none
  }

  claim if succeeds {
    any uploads.save(_, _, step, _) returned _ {
      any Solvers.keep(id, kept, _) returned _ {
        id == step.upload.id and identical(kept, step.solver)
      }
    }
  }

  file = batch.declaration()
  damaged_lines = batch.damaged_line_count()
  before = saved.uploads.get(name)
  replaced = replaced_by(file, before)
  continued = if replaced is none { copy before } else { none }
  upload = continued else Upload { id: uuid.v7(Clock.now(), Random.bytes(16)), file }

  solver = solver_keeper.fetch(request, saved, upload)
  step = compute(
    request,
    () => advance(upload, solver.value, batch.read_packets(), damaged_lines else 0),
  )
  prove step.upload.damaged_lines == upload.damaged_lines + (damaged_lines else 0)
  first_malformed = explain_first_malformed(request, batch, step.outcomes)

  // Unlike `write`, this ignores an idempotency key, whose first answer may no longer be true.
  database.change(caller, (state, tx) => {
    // Batches take turns, but a removal doesn't, and an earlier change may outlive its request.
    if state.uploads.get(name) != before {
      fail error.unavailable("the upload changed meanwhile", code: "busy")
    }

    uploads.make_way(edit state, name, step.upload)
    uploads.save(edit state, name, step, tx.now)
  })

  solver_keeper.keep(step)
  Receipt {
    outcomes: step.outcomes,
    upload: uploads.summary(name, step.upload),
    first_malformed,
    damaged_lines,
    replaced,
  }
}

// Returns the declaration that a batch with this one takes the name from, if any.
fn replaced_by(file: Declaration, stored: Upload?) -> Declaration? {
  claim if stored is some(upload) and upload.file != file {
    if upload.status is :receiving and upload.useful == 0 {
      succeeds and result == upload.file
    } else {
      fails
    }
  } else {
    succeeds and result is none
  }

  earlier = try stored
  if earlier.file == file { return none }
  if not earlier.is_replaceable() { fail different_file() }
  earlier.file
}

fn explain_first_malformed(
  request: Request,
  batch: any Incoming,
  outcomes: [Outcome],
) -> Malformed? {
  at = try outcomes.find(:malformed)
  reason =
    compute(request, () => batch.why_malformed(at)) else panic("a malformed packet has a flaw")
  Malformed { packet: at, reason: reason.first_bytes(max_reason_size) }
}

// The lines are checked against the upload that they're applied to, even if it's being removed.
pub fn apply_lines(
  caller: SignedIn<Text>,
  request: Request,
  name: Name,
  saved: Frozen<State>,
  body: Body,
) -> Receipt {
  stored = saved.uploads.get(name)
  apply(caller, request, name, saved, compute(request, () => read_lines(body, stored)))
}

fn read_lines(body: Body, stored: Upload?) -> LineBatch {
  lines.read(
    lines.split(body.bytes()),
    stored?.file,
    may_replace: stored?.is_replaceable() == true,
  ) catch refusal {
    fail match refusal {
      :bad_declaration => error.bad_request("a sound file line isn't an allowed declaration")
      :different_file => different_file()
      :no_declaration =>
        error.bad_request("a new upload needs a sound file line", code: "no_declaration")
      :too_many_packets => error.bad_request("the batch has too many packets")
    }
  }
}

fn different_file() -> error.Error {
  error.conflict("that name has another declaration", code: "different_file")
}
