// Solves for a file's blocks, one packet at a time.
//
// A packet is an equation in the blocks. Each useful one becomes the row of one of its blocks, and
// that block is then eliminated from all other rows. So rows only ever name blocks that have no
// row (reduced row echelon form), and the packets determine a block exactly when its row names no
// other. Substituting a solved block is the cheap case of the same step.
import bitset { BitSet }
import ./packet { Packet, xor_into }

pub type Outcome = useful | redundant | contradictory | malformed

// Says that the exclusive-or of `blocks` is `data`.
type Equation { blocks: BitSet, data: List<u8> }

fn Equation.mix_in(edit self, other: Equation) {
  @blocks.toggle_all(other.blocks)
  xor_into(edit @data, other.data)
}

pub type Solver {
  pub readonly block_size: Size,
  rows: List<Equation?>,  // by block
  // The number of rows. Every block is solved once each has a row.
  pub readonly rank: Size = 0,
}

pub fn Solver.new(block_count: Size, block_size: Size) -> Solver {
  Solver { block_size, rows: List.filled(block_count, none) }
}

pub fn Solver.block_count(self) -> Size { @rows.size }

// Estimates how much memory this takes.
pub fn Solver.rough_bytes(self) -> Size { 64 * @rows.size + @rank * (@block_size + @rows.size / 8) }

pub fn Solver.is_solved(self, block: Size) -> Bool {
  @rows[block] is some(row) and row.blocks.first_from(block + 1) is none
}

pub fn Solver.solution(self, block: Size) -> [u8]? {
  if @is_solved(block) and @rows[block] is some(row) { row.data } else { none }
}

// Returns all of the blocks, in order.
pub fn Solver.contents(self) -> List<u8> {
  require @rank == @rows.size

  var bytes = List<u8>()
  for block in 0..@rows.size {
    bytes.extend(@solution(block) else panic("every block is solved at full rank"))
  }

  bytes
}

pub fn Solver.add(edit self, packet: Packet) -> Outcome {
  if not packet.is_well_formed(@rows.size, @block_size) { return :malformed }
  news = @reduce(packet)
  pivot = news.blocks.first_from(0) else {
    return if news.data.all(byte => byte == 0) { :redundant } else { :contradictory }
  }

  // A row's own block is its lowest, so no later row can name the pivot.
  for block in 0..pivot {
    if edit @rows[block] is some(row) and row.blocks.has(pivot) { row.mix_in(news) }
  }

  @rows[pivot] = news
  @rank += 1
  :useful
}

// Returns what a packet says about the blocks that have no row.
fn Solver.reduce(self, packet: Packet) -> Equation {
  var rest = Equation { blocks: BitSet.new(), data: packet.data }
  for block in packet.blocks { rest.blocks.add(block) }
  for block in packet.blocks {
    if @rows[block] is some(row) { rest.mix_in(row) }
  }

  rest
}
