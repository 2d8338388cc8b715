// Solves for a file's blocks, one packet at a time.
//
// A packet is an equation in the blocks. Each useful one becomes the row of one of its blocks, and
// that block is then eliminated from all other rows. So rows only ever name blocks that have no
// row (reduced row echelon form), and the packets determine a block exactly when its row names no
// other. Substituting a solved block is the cheap case of the same step.
part proofs/solver

import bitset { BitSet }
import bytes as binary { Bytes }
import ./declaration { BlockSize, Declaration }
import ./file_spec { File }
import ./packet { Packet, xor_into }

pub type Outcome = useful | redundant | contradictory | malformed

// Says that the exclusive-or of `blocks` is `data`.
pub data Equation { blocks: BitSet, data: List<u8> }
pub Equation is Bytes

fn Equation.mix_in(edit self, other: Equation) {
  require @data.size == other.data.size
  claim @is_mix_of(old self, other)

  @blocks.toggle_all(other.blocks)
  xor_into(edit @data, other.data)
}

pub type Solver {
  pub readonly block_size: BlockSize,
  rows: List<Equation?>,  // by block
  // The number of rows. Every block is solved once each has a row.
  pub readonly rank: Size = 0,
}
  claim @rank == @rows.count(row => row is not none)
  claim is_reduced(@rows, @block_size)

// Each row names its own block, and otherwise only later blocks that have no row.
spec fn is_reduced(rows: [Equation?], block_size: Int) -> Bool {
  every block in 0..rows.size {
    if rows[block] is some(row) {
      row.data.size == block_size and row.blocks.has(block) and every other: Int {
        if row.blocks.has(other) and other != block {
          block < other < rows.size and rows[other] is none
        }
      }
    }
  }
}

// Whether the packets so far could have come from this file.
pub spec fn Solver.allows(self, file: File) -> Bool { are_true_of(@rows, file) }

// Whether all of those files have the same bytes in this block.
pub spec fn Solver.determines(self, block: Int) -> Bool {
  every a: File {
    every b: File {
      if @allows(a) and @allows(b) {
        every at in 0..@block_size { a.byte(block, at) == b.byte(block, at) }
      }
    }
  }
}

// Whether all of those files have just these bytes in this block.
pub spec fn Solver.gives(self, block: Int, bytes: [u8]) -> Bool {
  bytes.size == @block_size and every file: File {
    if @allows(file) {
      every at in 0..@block_size { file.byte(block, at) == bytes[at] }
    }
  }
}

// The bytes of a block, if the packets determine it.
pub spec fn Solver.solved_block(self, block: Int) -> [u8]? {
  if 0 <= block < @rows.size and @determines(block) and @rows[block] is some(row) {
    row.data
  } else {
    none
  }
}

// Whether each block that's solved is the file's.
pub spec fn Solver.has_blocks_of(self, file: File) -> Bool {
  every block in 0..@rows.size {
    if @solved_block(block) is some(bytes) { file.has_block(block, bytes) }
  }
}

pub proof fn knows_solved_blocks(solver: Solver) {
  claim any file: File { solver.allows(file) }
  claim every block in 0..solver.block_count() {
    if solver.solved_block(block) is some(bytes) {
      solver.gives(block, bytes)
    } else {
      not solver.determines(block)
    }
  }

  claim every file: File {
    if solver.allows(file) { solver.has_blocks_of(file) }
  }

  // Once every block is solved, the blocks say all that the packets did.
  claim every file: File {
    if solver.rank == solver.block_count() and solver.has_blocks_of(file) { solver.allows(file) }
  }

  has_example(solver.rows, solver.block_size, -1)
  solves_what_is_determined(solver)

  prove every file: File {
    if solver.rank == solver.block_count() and solver.has_blocks_of(file) { solver.allows(file) }
  } by {
    prove every block in 0..solver.rows.size {
      if solver.rows[block] is some(row) { row.is_true_of(file, solver.rows.size) }
    } by {
      if solver.rows[block] is some(row) {
        prove every at in 0..row.data.size {
          row.data[at] == mix(row.blocks, file, at, solver.rows.size)
        } by {
          mix_of_two(row.blocks, file, at, solver.rows.size, block, -1)
        }
      }
    }
  }
}

// A block is solved as soon as the packets determine it, and all are once the rank is full.
pub proof fn solves_what_is_determined(solver: Solver) {
  claim every block in 0..solver.block_count() {
    solver.is_solved(block) == solver.determines(block)
  }

  claim solver.rank <= solver.block_count()
  claim (solver.rank == solver.block_count())
    == every block in 0..solver.block_count() { solver.determines(block) }

  prove every block in 0..solver.block_count() {
    solver.is_solved(block) == solver.determines(block)
  } by {
    solved_means_determined(solver, block)
  }
}

// A solver's progress depends only on which files it allows, and not on the packets that led there.
pub proof fn same_files_same_progress(a: Solver, b: Solver) {
  require a.block_count() == b.block_count(), a.block_size == b.block_size
  require every file: File { a.allows(file) == b.allows(file) }
  claim a.rank == b.rank
  claim every block: Int { a.solved_block(block) == b.solved_block(block) }

  knows_solved_blocks(a)
  knows_solved_blocks(b)
  prove every block in 0..a.rows.size { (a.rows[block] is none) == (b.rows[block] is none) } by {
    stays_free(a, b, block)
    stays_free(b, a, block)
  }
}

pub fn Solver.new(block_count: Size, block_size: BlockSize) -> Solver {
  claim every file: File { result.allows(file) }
  claim result.block_count() == block_count and result.block_size == block_size and result.rank == 0

  Solver { block_size, rows: List.filled(block_count, none) }
}

pub fn Solver.block_count(self) -> Size { @rows.size }

pub fn Solver.has_layout_of(self, file: Declaration) -> Bool {
  @rows.size == file.block_count() and @block_size == file.block_size
}

pub fn Solver.is_solved(self, block: Size) -> Bool {
  @rows[block] is some(row) and row.blocks.first_from(block + 1) is none
}

pub fn Solver.solution(self, block: Size) -> [u8]? {
  require block < @rows.size
  claim if result is some(bytes) { @gives(block, bytes) } else { not @determines(block) }
  claim result == @solved_block(block)

  proof solved_means_determined(self, block)
  if @is_solved(block) and @rows[block] is some(row) { row.data } else { none }
}

// Together the rows say all that the solver knows, and another can take them in with no
// elimination.
pub fn Solver.row(self, block: Size) -> Equation? { @rows[block] }

// Returns all of the blocks, in order.
pub fn Solver.contents(self) -> List<u8> {
  require @rank == @rows.size
  claim result.size == @rows.size * @block_size
  claim every block in 0..@rows.size {
    @gives(block, result[block * @block_size..(block + 1) * @block_size])
  }

  claim every file: File {
    if @allows(file) {
      result == file.bytes(@block_size, 0, @rows.size * @block_size)
    }
  }

  var bytes = List<u8>()
  for block in 0..@rows.size {
    bytes.extend(@solution(block) else panic("every block is solved at full rank"))
  }

  bytes
}

pub fn Solver.add(edit self, packet: Packet) -> Outcome {
  claim (result is :malformed) == not packet.has_shape(@block_count(), @block_size)
  claim @block_count() == (old self).block_count() and @block_size == old @block_size

  // Only a useful packet changes anything, or counts as progress.
  claim if result is :useful { @rank == old @rank + 1 } else { identical(self, old self) }

  // An accepted packet rules out exactly the files that it can't have come from.
  claim if result is :useful | :redundant {
    every file: File {
      @allows(file) == ((old self).allows(file) and packet.is_true_of(file, @block_count()))
    }
  }

  // A useful packet does rule one out.
  claim if result is :useful {
    any file: File { (old self).allows(file) and not @allows(file) }
  }

  // A contradictory one would rule them all out.
  claim if result is :contradictory {
    every file: File {
      not (@allows(file) and packet.is_true_of(file, @block_count()))
    }
  }

  // Some file is always left, so no accepted packet contradicts the others.
  claim any file: File { @allows(file) }

  proof has_example(@rows, @block_size, -1)
  if not packet.is_well_formed(@rows.size, @block_size) { return :malformed }
  news = @reduce(packet)
  pivot = news.blocks.first_from(0) else {
    proof says_zero(news, @rows.size)
    return if news.data.all(byte => byte == 0) { :redundant } else { :contradictory }
  }

  proof rules_out_a_file(@rows, @block_size, news, pivot)
  eliminate(edit @rows, news, pivot)
  @rank += 1
  proof has_example(@rows, @block_size, -1)
  :useful
}

// Whether this is the right outcome for a packet, given the files that were still possible.
pub spec fn Solver.is_outcome_of(self, packets: [Packet], outcomes: [Outcome], at: Int) -> Bool {
  if not (0 <= at < packets.size and at < outcomes.size) { return false }
  count = @block_count()
  if not packets[at].has_shape(count, @block_size) { return outcomes[at] is :malformed }
  fits_one = any file: File {
    @allows_after(packets, outcomes, at, file) and packets[at].is_true_of(file, count)
  }

  fits_all = every file: File {
    if @allows_after(packets, outcomes, at, file) { packets[at].is_true_of(file, count) }
  }

  match outcomes[at] {
    :useful => fits_one and not fits_all
    :redundant => fits_one and fits_all
    :contradictory => not fits_one
    :malformed => false
  }
}

// Whether the file is still possible once the useful packets before `end` are taken.
pub spec fn Solver.allows_after(
  self,
  packets: [Packet],
  outcomes: [Outcome],
  end: Int,
  file: File,
) -> Bool {
  @allows(file) and every at, packet in packets {
    if at < end and at < outcomes.size and outcomes[at] is :useful {
      packet.is_true_of(file, @block_count())
    }
  }
}

// Adds the packets in order, and returns their outcomes.
pub fn Solver.add_all(edit self, packets: [Packet]) -> List<Outcome> {
  claim @block_count() == (old self).block_count() and @block_size == old @block_size
  claim result.size == packets.size
  claim every at in 0..packets.size { (old self).is_outcome_of(packets, result, at) }
  claim @rank == old @rank + result.count(outcome => outcome is :useful)
  claim if @rank == old @rank { identical(self, old self) }
  claim every file: File {
    @allows(file) == (old self).allows_after(packets, result, packets.size, file)
  }

  var outcomes = List<Outcome>()
  for done, packet in packets {
    invariant outcomes.size == done

    // Each packet is judged against the useful ones before it.
    invariant every file: File {
      @allows(file) == (old self).allows_after(packets, outcomes, done, file)
    }

    outcomes.push(@add(packet))

    prove (old self).is_outcome_of(packets, outcomes, done)
  }

  outcomes
}

// Makes `news` the row of `pivot`, which is its lowest block, and takes that out of the other rows.
fn eliminate(edit rows: [Equation?], take news: Equation, pivot: Size) {
  proved require is_reduced(rows, news.data.size), news.blocks.has(pivot)
  proved require every n: Int {
    if news.blocks.has(n) { pivot <= n < rows.size and rows[n] is none }
  }

  claim is_reduced(rows, (old news).data.size)
  claim rows.count(row => row is not none) == (old rows).count(row => row is not none) + 1
  claim every file: File {
    are_true_of(rows, file)
      == (are_true_of(old rows, file) and (old news).is_true_of(file, rows.size))
  }

  // A row's own block is its lowest, so no later row can name the pivot.
  for block in 0..pivot {
    invariant is_cleared(rows, old rows, news, pivot, block)
    invariant rows.count(row => row is not none) == (old rows).count(row => row is not none)

    if edit rows[block] is some(row) and row.blocks.has(pivot) { row.mix_in(news) }
  }

  proof clearing_keeps_truth(rows, old rows, news, pivot)
  rows[pivot] = news
}

// Returns what a packet says about the blocks that have no row.
fn Solver.reduce(self, packet: Packet) -> Equation {
  proved require packet.has_shape(@rows.size, @block_size)
  claim result.data.size == @block_size
  claim every n: Int {
    if result.blocks.has(n) { 0 <= n < @rows.size and @rows[n] is none }
  }

  claim every file: File {
    if @allows(file) {
      result.is_true_of(file, @rows.size) == packet.is_true_of(file, @rows.size)
    }
  }

  var rest = Equation { blocks: packet.block_set(), data: packet.data }
  proof same_equation(rest, packet, @rows.size)
  for done, block in packet.blocks {
    invariant every n in 0..@rows.size {
      if @rows[n] is not none {
        rest.blocks.has(n) == (packet.blocks.has(n) and not packet.blocks[..done].has(n))
      }
    }

    // Mixing in a row changes how the packet is put, but not what it says.
    invariant every file: File {
      if @allows(file) {
        rest.is_true_of(file, @rows.size) == packet.is_true_of(file, @rows.size)
      }
    }

    if @rows[block] is some(row) {
      spec before = rest
      rest.mix_in(row)
      proof mixing_keeps_truth(rest, before, row, @rows.size)
    }
  }

  rest
}
