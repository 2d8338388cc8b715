// What a batch does to an upload. It's worked out before the change that saves it, since other
// writers wait for a change.
part proofs/step

import ./file_spec { File, mixes_alike }
import ./packet { Packet }
import ./progress { is_verdict_on, solved_spans }
import ./solver { Outcome, Solver, knows_solved_blocks, solves_what_is_determined }
import ./state { StoredPacket, Upload, forms_agree }

// One bad packet can make every later one contradictory. They're all counted, but only the first
// are listed.
const max_listed_contradictions = 1000

// Only `advance` can make one, so the code that saves it can rely on these claims.
pub type Step {
  pub readonly old_upload: Upload,
  pub readonly old_solver: ProofOnly<Solver>,
  pub readonly upload: Upload,
  pub readonly solver: Frozen<Solver>,
  pub readonly outcomes: List<Outcome>,
  pub readonly newly_solved: List<Size>,
  pub readonly waiting: List<(Size, StoredPacket)>,
  pub readonly contradictions: List<(Size, Packet)>,
}
  claim @old_upload.matches(@old_solver) and @upload.matches(@solver.value)
  claim @upload.id == @old_upload.id and @upload.file == @old_upload.file
  // The verdict comes as soon as every block is determined, and is right. After that, it stands.
  claim (@upload.status is :receiving) == (@upload.useful < @upload.file.block_count())
  claim (@upload.status is :receiving)
    == any block in 0..@solver.block_count() { not @solver.determines(block) }
  claim if @old_upload.status is not :receiving {
    @upload.status == @old_upload.status
  } else if @upload.status is not :receiving {
    every file: File {
      if @solver.allows(file) { is_verdict_on(@upload.status, file, @upload.file) }
    }
  }
  // No block stops being solved, and only a useful packet solves one.
  claim @old_upload.useful <= @upload.useful
  claim every block: Int {
    if @old_upload.lists(block) { @upload.lists(block) }
  }
  claim every block: Size {
    @newly_solved.has(block) == (@upload.lists(block) and not @old_upload.lists(block))
  }
  claim if @upload.useful == @old_upload.useful { @newly_solved.is_empty() and @waiting.is_empty() }
  // A solved block keeps its bytes.
  claim every block: Int {
    if @old_solver.solved_block(block) is some(bytes) { @solver.solved_block(block) == bytes }
  }
  // The solved blocks and the waiting packets say all that the batch added, and no more.
  claim every (_, packet) in @waiting {
    packet.has_shape(@solver.block_count(), @solver.block_size)
  }
  claim every file: File {
    @solver.allows(file)
      == (@old_solver.allows(file)
        and @solver.has_blocks_of(file)
        and are_true_of(@waiting, file, @solver.block_count()))
  }

pub spec fn are_true_of(waiting: [(Size, StoredPacket)], file: File, block_count: Size) -> Bool {
  every (_, packet) in waiting { packet.is_true_of(file, block_count) }
}

pub fn advance(
  old_upload: Upload,
  before: Solver,
  packets: [Packet],
  damaged_lines: Size = 0,
) -> Step {
  // The solver may come from the cache, so this is tested on every call.
  require is_solver_of(old_upload, before)
  claim result.old_upload == old_upload and identical(result.old_solver, before)
  claim result.outcomes.size == packets.size
  claim every at in 0..packets.size { before.is_outcome_of(packets, result.outcomes, at) }
  claim every file: File {
    result.solver.allows(file) == before.allows_after(packets, result.outcomes, packets.size, file)
  }

  // Each packet adds to the count of its own outcome.
  claim result.upload.useful == old_upload.useful + result.outcomes.count(it => it is :useful)
  claim result.upload.redundant
    == old_upload.redundant + result.outcomes.count(it => it is :redundant)
  claim result.upload.contradictory
    == old_upload.contradictory + result.outcomes.count(it => it is :contradictory)
  claim result.upload.malformed
    == old_upload.malformed + result.outcomes.count(it => it is :malformed)

  // Damaged lines add to their own count, and no other claim here depends on them.
  claim result.upload.damaged_lines == old_upload.damaged_lines + damaged_lines

  claim are_listed(result.contradictions, packets, result.outcomes, old_upload.contradictory)

  // An honest sender's file is never ruled out, and none of its packets is called contradictory.
  claim every sent: File {
    if before.allows(sent)
        and (every packet in packets { packet.is_true_of(sent, before.block_count()) }) {
      result.solver.allows(sent)
        and every outcome in result.outcomes { outcome is not :contradictory }
    }
  }

  var solver = copy before
  outcomes = solver.add_all(packets)
  proof solves_what_is_determined(before)
  proof solves_what_is_determined(solver)
  proof knows_solved_blocks(solver)
  proof keeps_solved_blocks(before, solver)
  upload = Upload {
    ..old_upload,
    status: if old_upload.status is :receiving {
      progress.status_of(solver, old_upload.file)
    } else {
      old_upload.status
    },
    solved: solved_spans(solver),
    useful: solver.rank,
    redundant: old_upload.redundant + outcomes.count(it => it is :redundant),
    contradictory: old_upload.contradictory + outcomes.count(it => it is :contradictory),
    malformed: old_upload.malformed + outcomes.count(it => it is :malformed),
    damaged_lines: old_upload.damaged_lines + damaged_lines,
  }

  newly_solved = solved_since(before, solver)
  waiting = still_waiting(solver, packets, outcomes, old_upload.useful)
  contradictions = contradictions_to_list(packets, outcomes, old_upload.contradictory)
  Step {
    old_upload,
    old_solver: proof_only(before),
    upload,
    solver: Frozen.of(solver),
    outcomes,
    newly_solved,
    waiting,
    contradictions,
  }
}

fn is_solver_of(upload: Upload, solver: Solver) -> Bool {
  claim if result { upload.matches(solver) }

  solver.has_layout_of(upload.file)
    and solver.rank == upload.useful
    and solved_spans(solver) == upload.solved
    and (upload.status is :receiving or solver.rank == solver.block_count())
}

fn solved_since(before: Solver, solver: Solver) -> List<Size> {
  require before.block_count() == solver.block_count()
  claim every block: Size {
    result.has(block)
      == (block < solver.block_count()
        and solver.determines(block)
        and not before.determines(block))
  }

  proof solves_what_is_determined(before)
  proof solves_what_is_determined(solver)
  var blocks = List<Size>()
  for block in 0..solver.block_count() {
    if solver.is_solved(block) and not before.is_solved(block) { blocks.push(block) }
  }

  blocks
}

// Returns the useful packets that have to be stored. All useful ones are numbered, from `first`.
fn still_waiting(
  solver: Solver,
  packets: [Packet],
  outcomes: [Outcome],
  first: Size,
) -> List<(Size, StoredPacket)> {
  require outcomes.size == packets.size
  proved require every at, packet in packets {
    if outcomes[at] is :useful { packet.has_shape(solver.block_count(), solver.block_size) }
  }

  proved require every file: File {
    if solver.allows(file) {
      useful_are_true_of(packets, outcomes, packets.size, file, solver.block_count())
    }
  }

  claim result.size <= outcomes.count(it => it is :useful)
  claim every (_, packet) in result { packet.has_shape(solver.block_count(), solver.block_size) }
  claim every file: File {
    if solver.has_blocks_of(file) {
      are_true_of(result, file, solver.block_count())
        == useful_are_true_of(packets, outcomes, packets.size, file, solver.block_count())
    }
  }

  var waiting = List<(Size, StoredPacket)>(), number = first
  for at, packet in packets {
    invariant waiting.size <= outcomes[..at].count(it => it is :useful)

    // Given the solved blocks, the packets that are kept say as much as all the useful ones so far.
    invariant every file: File {
      if solver.has_blocks_of(file) {
        are_true_of(waiting, file, solver.block_count())
          == useful_are_true_of(packets, outcomes, at, file, solver.block_count())
      }
    }

    if outcomes[at] is not :useful { continue }

    // A packet whose blocks are all solved says no more than they do.
    if not packet.blocks.all(block => solver.is_solved(block)) {
      stored = StoredPacket.of(packet)
      proof forms_agree(stored, packet, solver.block_count())
      waiting.push((number, stored))
    } else {
      proof follows_from_blocks(solver, packet)
    }

    number += 1
  }

  waiting
}

// Whether these are the batch's contradictory packets, numbered from `first`, as far as number 999.
pub spec fn are_listed(
  listed: [(Size, Packet)],
  packets: [Packet],
  outcomes: [Outcome],
  first: Int,
) -> Bool {
  found = range_list(0, packets.size).filter(at => outcomes.get(at) is some(:contradictory))
  listed.size == min(found.size, max(1000 - first, 0)) and every i, (number, packet) in listed {
    number == first + i and packets.get(found[i]) == packet
  }
}

fn contradictions_to_list(
  packets: [Packet],
  outcomes: [Outcome],
  first: Size,
) -> List<(Size, Packet)> {
  require outcomes.size == packets.size
  claim are_listed(result, packets, outcomes, first)

  var listed = List<(Size, Packet)>()
  for at, packet in packets {
    number = first + listed.size
    if outcomes[at] is :contradictory and number < max_listed_contradictions {
      listed.push((number, packet))
    }
  }

  listed
}
