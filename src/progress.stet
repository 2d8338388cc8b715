// What a solver has achieved: which blocks can be read, and whether they make the declared file.
import codec
import json { Json }
import sha256
import ./declaration { Declaration }
import ./file_spec { File }
import ./solver { Solver, solves_what_is_determined }

pub type Status = receiving | complete | wrong_length | wrong_checksum

// The blocks or bytes from `from` up to, but not including, `to`.
pub data Span is Json { from: Size, to: Size }

pub fn status_of(solver: Solver, file: Declaration) -> Status {
  claim (result is :receiving)
    == any block in 0..solver.block_count() { not solver.determines(block) }
  claim if result is not :receiving {
    (result is :complete) == is_declared(solver.contents(), file)
  }

  claim if result is not :receiving and solver.has_layout_of(file) {
    every sent: File {
      if solver.allows(sent) { is_verdict_on(result, sent, file) }
    }
  }

  proof solves_what_is_determined(solver)
  if solver.rank < solver.block_count() { :receiving } else { judge(solver.contents(), file) }
}

// Whether this is the right verdict on a file that was sent with this declaration.
pub spec fn is_verdict_on(status: Status, sent: File, file: Declaration) -> Bool {
  padded = sent.bytes(file.block_size, 0, file.block_count() * file.block_size)
  status is not :receiving
    and (status is :complete) == is_declared(padded, file)
    and (status is :wrong_length) == any at in file.length..padded.size { padded[at] != 0 }
}

// Whether these blocks hold the declared number of bytes and then only zeros, and those bytes have
// the declared checksum.
pub spec fn is_declared(padded: [u8], file: Declaration) -> Bool {
  padded.size >= file.length
    and (every at in file.length..padded.size { padded[at] == 0 })
    and codec.hex_of(sha256.sha256_of(padded[..file.length])) == file.sha256.bytes
}

// `padded` is all of the blocks, in order.
fn judge(padded: [u8], file: Declaration) -> Status {
  claim result is not :receiving
  claim (result is :complete) == is_declared(padded, file)
  claim (result is :wrong_length)
    == (padded.size < file.length or any at in file.length..padded.size { padded[at] != 0 })

  if padded.size < file.length or padded[file.length..].any(byte => byte != 0) {
    return :wrong_length
  }

  is_same = codec.hex(sha256.sha256(padded[..file.length])) == file.sha256
  if is_same { :complete } else { :wrong_checksum }
}

// Whether these spans are in order, and inside 0..end. None is empty, and no two touch.
pub spec fn are_apart(spans: [Span], end: Int) -> Bool {
  (every span in spans { span.from < span.to <= end })
    and every at in 1..spans.size { spans[at - 1].to < spans[at].from }
}

// Returns the runs of solved blocks, in order.
pub fn solved_spans(solver: Solver) -> List<Span> {
  claim every block in 0..solver.block_count() {
    solver.determines(block) == any span in result { span.from <= block < span.to }
  }

  // Spans never touch, so a range that's all solved lies inside one of them.
  claim are_apart(result, solver.block_count())

  proof solves_what_is_determined(solver)
  var spans = List<Span>(), from = 0
  for block in 0..solver.block_count() {
    invariant 0 <= from <= block, every b in from..block { solver.is_solved(b) }
    invariant every span in spans { span.from < span.to < from }
    invariant every b in 0..from {
      solver.is_solved(b) == any span in spans { span.from <= b < span.to }
    }

    if not solver.is_solved(block) {
      if from < block { spans.push(Span { from, to: block }) }
      from = block + 1
    }
  }

  if from < solver.block_count() { spans.push(Span { from, to: solver.block_count() }) }
  spans
}

// Returns the bytes of the file that these blocks hold, which leaves out any padding.
pub fn bytes_in(blocks: Span, file: Declaration) -> Span {
  claim every at: Int {
    (result.from <= at < result.to)
      == (0 <= at < file.length and blocks.from <= at / file.block_size < blocks.to)
  }

  Span { from: blocks.from * file.block_size, to: min(blocks.to * file.block_size, file.length) }
}

pub fn Span.covers(self, other: Span) -> Bool { @from <= other.from and other.to <= @to }

// Spans that don't touch have a gap between them, so a run with no gap lies inside one span.
pub proof fn run_is_in_one_span(spans: [Span], end: Int, first: Int, last: Int) {
  require are_apart(spans, end), first <= last
  require every n in first..=last {
    any span in spans { span.from <= n < span.to }
  }

  claim any span in spans { span.from <= first and last < span.to }

  in_order(spans, end)
  if spans.find_where(span => span.from <= first < span.to) is some(at) and spans[at].to <= last {
    prove any span in spans { span.from <= spans[at].to < span.to }
  }
}

proof fn in_order(spans: [Span], end: Int) {
  require are_apart(spans, end)
  claim every later in 0..spans.size {
    every earlier in 0..later { spans[earlier].to < spans[later].from }
  }

  if spans.size > 1 { in_order(spans[..spans.size - 1], end) }
}
