test "a solver is found only if it has just the packets that were saved" {
  var cache = SolverCache.new()
  id = uuid.v4([1; 16])
  cache.keep(id, Frozen.of(Solver.new(2, 1)), 100)
  expect cache.find(id, 0) is not none
  expect cache.find(id, 1) is none
  expect cache.find(uuid.v4([2; 16]), 0) is none
}

test "a solver that's evicted is found until it has left" {
  var cache = SolverCache.new()
  (first, second) = (uuid.v4([1; 16]), uuid.v4([2; 16]))
  for id in [first, first, second] {
    expect cache.next_leaving() is none
    cache.keep(id, Frozen.of(Solver.new(2, 1)), cache_share)
  }

  expect cache.next_leaving()?.0 == first
  cache.has_left(first, 1)
  expect cache.find(first, 0) is not none
  cache.has_left(first, 0)
  expect cache.find(first, 0) is none and cache.next_leaving() is none
  expect cache.find(second, 0) is not none
}
