// Removes uploads, and remembers each removal for as long as a body that arrived earlier may be
// judged.
import error
import tasks
import server/http { Request, Response, SignedIn }
import server/verbs { Verbs }
import ./declaration { Declaration, Name }
import ./solver_keeper
import ./state { database, Removal, State }
import ./uploads

pub fn add_routes(edit router: http.Router<Text>) {
  router.with(http.Options { cpu: 10s }, group => group.write("DELETE /uploads/:name", remove))
}

fn remove(caller: SignedIn<Text>, request: Request, name: Name) -> Response {
  keep_from = first_needed()
  id = database.state().uploads.get(name)?.id
  response = database.write(request, caller, (state, _) => {
    upload = error.found(state.uploads.get(name))
    record(edit state, name, upload.file, keep_from)
    uploads.remove(edit state, name, upload)
    http.empty(204)
  })

  if id is some(removed) { solver_keeper.release(removed) }
  response
}

// Each watch, with the latest removal's number when it began.
pub type WatchList { began: Map<tasks.Notify, Int> = Map() }

pub locked port Watches = WatchList { begin, end, oldest }

pub fn WatchList.new() -> WatchList { WatchList {} }

pub fn WatchList.begin(edit self, id: tasks.Notify, latest: Int) { @began[id] = latest }

pub fn WatchList.end(edit self, id: tasks.Notify) { _ = @began.swap_remove(id) }

pub fn WatchList.oldest(self) -> Int? { @began.values().min() }

// While this exists, the removals that are numbered after `since` aren't forgotten.
pub unique type Watch { id: tasks.Notify, since: Int } cleanup Watches.end(id)

pub fn Watch.new() -> Watch {
  watch = Watch { id: tasks.Notify.new(), since: latest(database.state().value) }
  Watches.begin(watch.id, watch.since)
  watch
}

// From now on, only the removals after this time matter.
pub fn Watch.restart(edit self, time: MonotonicTime) {
  for row in database.state().removals.all().after(@since) {
    if row.value().at > time { break }
    @since = row.key()
  }
}

// Returns the declarations of the uploads that have been removed from this name since.
pub fn Watch.removed(self, state: State, name: Str) -> List<Declaration> {
  later = state.removals.all().after(@since).values()
  later.filter(removal => removal.name == name).map(removal => removal.file)
}

fn latest(state: State) -> Int {
  state.removals.all().reversed().limit(1).keys().first() else 0
}

// Returns the number of the first removal that any watch may need.
fn first_needed() -> Int {
  // This is read first, since a watch may begin at any time.
  number = latest(database.state().value)
  min(number, Watches.oldest() else number) + 1
}

// Call this in the change that removes the upload. It forgets the removals before `keep_from`.
fn record(edit state: State, name: Str, file: Declaration, keep_from: Int) {
  state.removals.insert(latest(state) + 1, Removal { name, file, at: Clock.monotonic() })
  _ = state.removals.remove_range(:before(keep_from))
}
