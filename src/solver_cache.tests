test "a solver is found only if it has just the packets that were saved" {
  var cache = SolverCache.new()
  id = uuid.v4([1; 16])
  cache.keep(id, Frozen.of(Solver.new(2, 1)), 100)
  expect cache.find(id, 0) is not none
  expect cache.find(id, 1) is none
  expect cache.find(uuid.v4([2; 16]), 0) is none
}
