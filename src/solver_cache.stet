// Keeps the solvers of recent uploads in memory, since restoring one repeats all of its work.
must only panic explicitly

import lru { Lru }
import uuid { Uuid }
import ./solver { Solver }

const max_solvers = 1000
const max_bytes = 512 << 20

pub type SolverCache {
  solvers: Lru<Uuid, Frozen<Solver>> = Lru.new(max_entries: max_solvers, max_weight: max_bytes),
}

pub locked port Solvers = SolverCache { find, keep }

pub fn SolverCache.new() -> SolverCache { SolverCache {} }

// An upload only ever gains packets, so a solver with as many as were saved has the same ones.
pub fn SolverCache.find(edit self, id: Uuid, useful_packets: Size) -> Frozen<Solver>? {
  claim if result is some(found) { found.rank == useful_packets }

  solver = try @solvers.get(id)
  if solver.rank == useful_packets { solver } else { none }
}

// Call this only once the solver's packets are saved.
pub fn SolverCache.keep(edit self, id: Uuid, take solver: Frozen<Solver>, bytes: Size) {
  _ = @solvers.put(id, solver, weight: bytes)
}
