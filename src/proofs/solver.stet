// The algebra behind the solver's claims.
part of solver

// The exclusive-or of byte `at` of each block in the set that's below `end`.
spec fn mix(set: BitSet, file: File, at: Int, end: Int) -> u8 {
  if end <= 0 { return 0 }
  mix(set, file, at, end - 1) ^ if set.has(end - 1) { file.byte(end - 1, at) } else { 0 }
}

spec fn Equation.is_true_of(self, file: File, block_count: Int) -> Bool {
  every at in 0..@data.size { @data[at] == mix(@blocks, file, at, block_count) }
}

spec fn Equation.is_mix_of(self, a: Equation, b: Equation) -> Bool {
  @data.size == a.data.size == b.data.size
    and (every n: Int { @blocks.has(n) == (a.blocks.has(n) != b.blocks.has(n)) })
    and every at in 0..@data.size { @data[at] == a.data[at] ^ b.data[at] }
}

spec fn are_true_of(rows: [Equation?], file: File) -> Bool {
  every block in 0..rows.size {
    if rows[block] is some(row) { row.is_true_of(file, rows.size) }
  }
}

proof fn mix_is_linear(sum: BitSet, a: BitSet, b: BitSet, file: File, at: Int, end: Int) {
  require every n: Int { sum.has(n) == (a.has(n) != b.has(n)) }
  claim mix(sum, file, at, end) == mix(a, file, at, end) ^ mix(b, file, at, end)

  if end > 0 {
    mix_is_linear(sum, a, b, file, at, end - 1)
    byte = file.byte(end - 1, at)
    regroup(mix(a, file, at, end - 1), mix(b, file, at, end - 1), byte)
  }
}

proof fn regroup(a: u8, b: u8, c: u8) {
  claim (a ^ b) ^ c == (a ^ c) ^ b, (a ^ b) ^ c == a ^ (b ^ c), a ^ b == (a ^ c) ^ (b ^ c)
}

proof fn mixing_keeps_truth(sum: Equation, a: Equation, b: Equation, end: Int) {
  require sum.is_mix_of(a, b)
  claim every file: File {
    if b.is_true_of(file, end) { sum.is_true_of(file, end) == a.is_true_of(file, end) }
  } by {
    prove every at in 0..sum.data.size {
      (sum.data[at] == mix(sum.blocks, file, at, end))
        == (a.data[at] == mix(a.blocks, file, at, end))
    } by {
      mix_is_linear(sum.blocks, a.blocks, b.blocks, file, at, end)
    }
  }
}

// Whether `news` has been mixed into just those rows before `end` that named `pivot`.
spec fn is_cleared(
  rows: [Equation?],
  before: [Equation?],
  news: Equation,
  pivot: Int,
  end: Int,
) -> Bool {
  rows.size == before.size and every block in 0..rows.size {
    if block < end and before[block] is some(was) and was.blocks.has(pivot) {
      rows[block] is some(now) and now.is_mix_of(was, news)
    } else {
      identical(rows[block], before[block])
    }
  }
}

proof fn clearing_keeps_truth(rows: [Equation?], before: [Equation?], news: Equation, pivot: Int) {
  require is_cleared(rows, before, news, pivot, pivot)
  claim every file: File {
    if news.is_true_of(file, rows.size) { are_true_of(rows, file) == are_true_of(before, file) }
  } by {
    prove every block in 0..rows.size {
      if before[block] is some(was) and rows[block] is some(now) {
        now.is_true_of(file, rows.size) == was.is_true_of(file, rows.size)
      }
    } by {
      if block < pivot
          and before[block] is some(was)
          and rows[block] is some(now)
          and was.blocks.has(pivot) {
        mixing_keeps_truth(now, was, news, rows.size)
      }
    }
  }
}

proof fn same_mix(set: BitSet, named: [Int], file: File, at: Int, end: Size) {
  require every n: Int { set.has(n) == named.has(n) }
  claim mix(set, file, at, end) == file.mix(named, at, end)

  if end > 0 { same_mix(set, named, file, at, end - 1) }
}

proof fn same_equation(equation: Equation, packet: Packet, end: Size) {
  require equation.data == packet.data
  require every n: Int { equation.blocks.has(n) == packet.blocks.has(n) }
  claim every file: File {
    equation.is_true_of(file, end) == packet.is_true_of(file, end)
  } by {
    prove every at in 0..packet.data.size {
      mix(equation.blocks, file, at, end) == file.mix(packet.blocks, at, end)
    } by {
      same_mix(equation.blocks, packet.blocks, file, at, end)
    }
  }
}

// If the set's other blocks are zero there, only `a` and `b` count.
proof fn mix_of_two(set: BitSet, file: File, at: Int, end: Int, a: Int, b: Int) {
  require a != b
  require every n in 0..end {
    if set.has(n) and n != a and n != b { file.byte(n, at) == 0 }
  }

  claim mix(set, file, at, end) == share(set, file, at, end, a) ^ share(set, file, at, end, b)

  if end > 0 { mix_of_two(set, file, at, end - 1, a, b) }
}

spec fn share(set: BitSet, file: File, at: Int, end: Int, block: Int) -> u8 {
  if 0 <= block < end and set.has(block) { file.byte(block, at) } else { 0 }
}

// A file that the rows allow. The blocks that have no row are all zeros, except that block `free`
// has a 1 in each byte, and the rows then give the rest.
spec fn example(rows: [Equation?], block_size: Size, free: Int) -> File {
  File {
    blocks: range_list(0, rows.size).map(block => example_block(rows, block_size, free, block)),
  }
}

spec fn example_block(rows: [Equation?], block_size: Size, free: Int, block: Int) -> [u8] {
  range_list(0, block_size).map(at => example_byte(rows, free, block, at))
}

spec fn example_byte(rows: [Equation?], free: Int, block: Int, at: Int) -> u8 {
  if 0 <= block < rows.size and rows[block] is some(row) and 0 <= at < row.data.size {
    row.data[at] ^ if row.blocks.has(free) { 1 } else { 0 }
  } else if block == free {
    1
  } else {
    0
  }
}

proof fn has_example(rows: [Equation?], block_size: Size, free: Int) {
  require is_reduced(rows, block_size), free == -1 or (0 <= free < rows.size and rows[free] is none)
  claim are_true_of(rows, example(rows, block_size, free))
  claim every block in 0..rows.size {
    every at in 0..block_size {
      example(rows, block_size, free).byte(block, at) == example_byte(rows, free, block, at)
    }
  }

  file = example(rows, block_size, free)
  prove every block in 0..rows.size {
    every at in 0..block_size { file.byte(block, at) == example_byte(rows, free, block, at) }
  }

  prove every block in 0..rows.size {
    if rows[block] is some(row) { row.is_true_of(file, rows.size) }
  } by {
    if rows[block] is some(row) {
      prove every at in 0..block_size { row.data[at] == mix(row.blocks, file, at, rows.size) } by {
        mix_of_two(row.blocks, file, at, rows.size, block, free)
      }
    }
  }
}

// An equation in the blocks that have no row can't be true both with and without one of them set.
proof fn rules_out_a_file(rows: [Equation?], block_size: Size, news: Equation, pivot: Size) {
  require is_reduced(rows, block_size), news.data.size == block_size > 0, news.blocks.has(pivot)
  require every n: Int {
    if news.blocks.has(n) { 0 <= n < rows.size and rows[n] is none }
  }

  claim any file: File {
    are_true_of(rows, file) and not news.is_true_of(file, rows.size)
  }

  has_example(rows, block_size, -1)
  has_example(rows, block_size, pivot)
  mix_of_two(news.blocks, example(rows, block_size, -1), 0, rows.size, pivot, -1)
  mix_of_two(news.blocks, example(rows, block_size, pivot), 0, rows.size, pivot, -1)
}

// An equation with no blocks left says that its data is zero, whatever the file.
proof fn says_zero(equation: Equation, end: Int) {
  require every n: Int { not equation.blocks.has(n) }
  claim every file: File {
    equation.is_true_of(file, end) == every byte in equation.data { byte == 0 }
  } by {
    prove every at in 0..equation.data.size { mix(equation.blocks, file, at, end) == 0 } by {
      mix_of_two(equation.blocks, file, at, end, -1, -2)
    }
  }
}

// A row that names only its own block gives that block's bytes.
proof fn row_gives_block(row: Equation, block: Int, file: File, end: Int) {
  require 0 <= block < end,
    row.is_true_of(file, end),
    every n: Int { row.blocks.has(n) == (n == block) }
  claim every at in 0..row.data.size { file.byte(block, at) == row.data[at] }

  prove every at in 0..row.data.size { file.byte(block, at) == row.data[at] } by {
    mix_of_two(row.blocks, file, at, end, block, -1)
  }
}

// A block that is `free`, or whose row names `free`, differs between two files that are allowed.
proof fn is_open(rows: [Equation?], block_size: BlockSize, block: Size, free: Size) {
  require is_reduced(rows, block_size), block < rows.size, free < rows.size, rows[free] is none
  require block == free or (rows[block] is some(row) and row.blocks.has(free))
  claim any a: File {
    any b: File {
      are_true_of(rows, a) and are_true_of(rows, b) and a.byte(block, 0) != b.byte(block, 0)
    }
  }

  has_example(rows, block_size, -1)
  has_example(rows, block_size, free)
  prove example(rows, block_size, -1).byte(block, 0)
    != example(rows, block_size, free).byte(block, 0)
}

proof fn solved_means_determined(solver: Solver, block: Size) {
  require block < solver.rows.size
  claim solver.is_solved(block) == solver.determines(block)
  claim if solver.is_solved(block) and solver.rows[block] is some(row) {
    solver.gives(block, row.data)
  }

  if solver.rows[block] is some(row) {
    if row.blocks.first_from(block + 1) is some(free) {
      is_open(solver.rows, solver.block_size, block, free)
    } else {
      prove every file: File {
        if solver.allows(file) {
          every at in 0..row.data.size { file.byte(block, at) == row.data[at] }
        }
      } by {
        row_gives_block(row, block, file, solver.rows.size)
      }
    }
  } else {
    is_open(solver.rows, solver.block_size, block, block)
  }
}

// Two of the files that `a` allows differ in a block that has no row, and in no later one. A row
// for that block would rule one of them out.
proof fn stays_free(a: Solver, b: Solver, block: Size) {
  require block < a.rows.size == b.rows.size, a.block_size == b.block_size
  require every file: File {
    if a.allows(file) { b.allows(file) }
  }

  claim if a.rows[block] is none { b.rows[block] is none }

  if a.rows[block] is none and b.rows[block] is some(row) {
    has_example(a.rows, a.block_size, -1)
    has_example(a.rows, a.block_size, block)
    plain = example(a.rows, a.block_size, -1)
    marked = example(a.rows, a.block_size, block)
    prove b.allows(plain) and b.allows(marked)
    mixes_differ(row.blocks, plain, marked, 0, b.rows.size, block)
  }
}

proof fn mixes_differ(set: BitSet, a: File, b: File, at: Int, end: Int, block: Size) {
  require set.has(block)
  require every n in 0..end {
    if set.has(n) { (a.byte(n, at) != b.byte(n, at)) == (n == block) }
  }

  claim (mix(set, a, at, end) != mix(set, b, at, end)) == (block < end)

  if end > 0 {
    mixes_differ(set, a, b, at, end - 1, block)
    cancel(
      mix(set, a, at, end - 1),
      mix(set, b, at, end - 1),
      a.byte(end - 1, at),
      b.byte(end - 1, at),
    )
  }
}

proof fn cancel(a: u8, b: u8, x: u8, y: u8) {
  claim if a == b or x == y { ((a ^ x) == (b ^ y)) == (a == b and x == y) }
}
