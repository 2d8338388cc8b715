// Keeps the solvers of recent uploads in memory, since restoring one repeats all of its work.
must only panic explicitly

import lru { Lru }
import uuid { Uuid }
import ./budget { cache_share }
import ./solver { Solver }

const max_solvers = 1000

pub type SolverCache {
  solvers: Lru<Uuid, Frozen<Solver>> = Lru.new(max_entries: max_solvers, max_weight: cache_share),
  // Those that were evicted, until they're in files.
  leaving: Map<Uuid, Frozen<Solver>> = Map(),
}

pub locked port Solvers = SolverCache { find, keep, free_up, next_leaving, has_left }

pub fn SolverCache.new() -> SolverCache { SolverCache {} }

// An upload only ever gains packets, so a solver with as many as were saved has the same ones.
pub fn SolverCache.find(edit self, id: Uuid, useful_packets: Size) -> Frozen<Solver>? {
  claim if result is some(found) { found.rank == useful_packets }

  solver = @solvers.get(id) else try @leaving.get(id)
  if solver.rank == useful_packets { solver } else { none }
}

// Call this only once the solver's packets are saved.
pub fn SolverCache.keep(edit self, id: Uuid, take solver: Frozen<Solver>, bytes: Size) {
  @solvers.remove(id)
  _ = @leaving.swap_remove(id)
  if @solvers.size() >= max_solvers { _ = @evict_oldest() }
  @free_up(bytes)
  _ = @solvers.put(id, solver, weight: bytes)
}

// Leaves this much of the cache unused, or all of it.
pub fn SolverCache.free_up(edit self, bytes: Size) {
  while @solvers.free_weight < bytes and @evict_oldest() {}
}

// Returns false if there's none.
fn SolverCache.evict_oldest(edit self) -> Bool {
  (id, solver) = @solvers.pop_oldest() else return false
  @leaving[id] = solver
  true
}

pub fn SolverCache.next_leaving(self) -> (Uuid, Frozen<Solver>)? {
  for id, solver in @leaving { return (id, solver) }
  none
}

// The upload may have had a batch meanwhile, and then its later solver stays.
pub fn SolverCache.has_left(edit self, id: Uuid, rank: Size) {
  if @leaving.get(id)?.rank == rank { _ = @leaving.swap_remove(id) }
}
