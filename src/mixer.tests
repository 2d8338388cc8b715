import ./solver { Solver }

test "a few spare packets are enough, whatever the number of blocks" {
  count = each(1, 2, 3, 24, 25, 64, 300)
  var rng = random.new(count), spares = 0
  for _ in 0..10 {
    blocks = List.filled_by(count, _ => rng.bytes(2))
    var solver = Solver.new(count, 2)
    while solver.rank < count {
      chosen = choose_blocks(edit rng, count)
      outcome = solver.add(mix(chosen, chosen.map(at => blocks[at]), 2))
      expect outcome is :useful | :redundant
      if outcome is :redundant { spares += 1 }
      expect spares <= 40  // in all ten files
    }

    expect solver.contents() == blocks.flat_map(block => block)
  }
}
