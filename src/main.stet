// A service that rebuilds files from whichever packets survive a poor link. NOTES.md lists the
// rules that must always hold, and README.md says how each is checked.
import cores
import settings
import system
import server/auth
import server/config
import server/http
import server/saved_state
import server/saved_state_disk
import server/slots
import ./arriving { max_silence }
import ./body_room { BodyRoom, Room }
import ./budget
import ./declaration
import ./outgoing
import ./reading
import ./receiving
import ./removals { WatchList, Watches }
import ./solver_cache { SolverCache, Solvers }
import ./solver_keeper
import ./state { database }
import ./waiting

// One packet can solve every block, and they're all saved in one change.
const store_options = saved_state.Options { max_change_bytes: 2 * declaration.max_length }

fn add_routes(edit router: http.Router<Text>) {
  router.with(http.Options { read_timeout: max_silence, write_timeout: max_silence }, group => {
    receiving.add_routes(edit group)
    removals.add_routes(edit group)
    reading.add_routes(edit group)
    outgoing.add_routes(edit group)
  })

  router.background(() => solver_keeper.give_way_to_crowds())
  router.health("/healthz", () => true)
}

fn main() {
  system.private_file_modes()  // so that this machine's other users can't read what it saves
  host = settings.host("HOST") else "127.0.0.1"
  port = settings.port("PORT") else 8080
  tokens = config.tokens_from_env("TOKENS")
  http_config = http.Config {
    max_body: 65_536,
    max_body_memory: budget.body_share(),
    queue_timeout: waiting.max_body_wait,
  }

  // Check the settings first, since opening the data may upgrade it, and that can't be undone.
  http_config.validate(host)
  with Solvers = SolverCache.new(),
      Room = BodyRoom.new(budget.lines_share()),
      Watches = WatchList.new(),
      slots.Slots = slots.SlotTable.new(),
      saved_state.Store = saved_state_disk.open(database, store_options) {
    solver_keeper.release_all()
    cores.each(config.core_count(port), _ => {
      http.serve(
        host,
        port,
        http_config,
        request => auth.by_token(request.bearer(), tokens),
        http.coded_errors,
        add_routes,
        store: database.upkeep(),
      )
    })
  }
}
