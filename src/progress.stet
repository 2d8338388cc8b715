// What a solver has achieved: which blocks can be read, and whether they make the declared file.
import codec
import json { Json }
import sha256
import ./declaration { Declaration }
import ./solver { Solver }

pub type Status = receiving | complete | wrong_length | wrong_checksum

// The blocks or bytes from `from` up to, but not including, `to`.
pub data Span is Json { from: Size, to: Size }

pub fn status_of(solver: Solver, file: Declaration) -> Status {
  if solver.rank < solver.block_count() { :receiving } else { judge(solver.contents(), file) }
}

// `padded` is all of the blocks, in order.
fn judge(padded: [u8], file: Declaration) -> Status {
  if padded.size < file.length or padded[file.length..].any(byte => byte != 0) {
    return :wrong_length
  }

  is_same = codec.hex(sha256.sha256(padded[..file.length])) == file.sha256
  if is_same { :complete } else { :wrong_checksum }
}

// Returns the runs of solved blocks, in order.
pub fn solved_spans(solver: Solver) -> List<Span> {
  var spans = List<Span>(), from = 0
  for block in 0..solver.block_count() {
    if not solver.is_solved(block) {
      if from < block { spans.push(Span { from, to: block }) }
      from = block + 1
    }
  }

  if from < solver.block_count() { spans.push(Span { from, to: solver.block_count() }) }
  spans
}

// Returns the bytes of the file that these blocks hold, which leaves out any padding.
pub fn bytes_in(blocks: Span, file: Declaration) -> Span {
  Span { from: blocks.from * file.block_size, to: min(blocks.to * file.block_size, file.length) }
}

pub fn Span.covers(self, other: Span) -> Bool { @from <= other.from and other.to <= @to }
