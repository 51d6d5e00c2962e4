// Removes the rows that dropped releases leave, which frees their files. There can be too many for
// one change, so the change that drops a release only schedules this.
import tasks
import server/http
import server/jobs
import server/rules
import server/store
import ./sheets { TreeId }
import ./state { database, State }

// A step takes this many rows from each of three tables, so that other writers hardly wait.
const batch_size = 2_000

// Ten of the largest trees take longer than a client may wait.
const max_reply_delay = 20s

// When each sheet's next step is due, by realm and sheet.
pub type Sweeps = store.Table<(Text, Text), Moment, store.InMemory, SweepIndexes>

pub data SweepIndexes { due: store.Due }

pub SweepIndexes is store.Indexes<(Text, Text), Moment> {
  fn add_keys(edit self, _key: (Text, Text), due: Moment) { @due.add(due) }
}

// It's due at once, even if the clock is set back.
pub fn schedule(edit sweeps: Sweeps, realm: Str, dropped: TreeId) {
  sweeps.put((realm, dropped.base), Moment.epoch())
  sweeps.put((realm, dropped.patch), Moment.epoch())
}

// A route that may drop a release calls this before it replies, so that the quota is free by then.
pub fn finish(realm: Str) {
  // The route's own change is saved whatever happens here, and the job will do the rest.
  tasks.limit_waits(max_reply_delay, () => sweep_realm(realm)) catch _ {}
}

fn sweep_realm(realm: Str) {
  for key in database.state().sweeps.keys_in(:under(realm)) {
    while database.state().sweeps.has(key) {
      database.change(rules.no_caller(), (state, _) => step(edit state, key.0, key.1))
    }
  }
}

// Takes up what a request couldn't finish, as after a crash.
pub fn add_job(edit router: http.Router<Text>) {
  router.background(
    () => jobs.when_due(
      database,
      state => state.sweeps.times(it => it.due),
      (state, _, key) => step(edit state, key.0, key.1),
    )
  )
}

fn step(edit state: State, realm: Str, sheet: Str, limit: Int = batch_size) {
  if sheets.is_used(state, sheet) {
    free_patched_files(edit state, sheet)
    state.sweeps.remove((realm, sheet))
    return
  }

  _ = state.served.remove_range(:under(sheet), limit)
  _ = state.hidden.remove_range(:under(sheet), limit)
  _ = state.patched.remove_range(:under(sheet), limit)
  if sheets.is_blank(state, sheet) {
    state.sweeps.remove((realm, sheet))
  } else {
    // `jobs.when_due` saves a step only if it removes its row or gives it another time. This one is
    // still long past, so the next step is due at once.
    _ = state.sweeps.update((realm, sheet), due => { due += 1ms })
  }
}

// A base mustn't keep a file that all of its releases have patched over. Any one of their patches
// has all such paths.
fn free_patched_files(edit state: State, base: Str) {
  sharers = sheets.trees_in(state, base)
  oldest = sharers.last_where(id => id.base == base) else return
  for path in sheets.paths_in(state.patched, oldest.patch) {
    if not sheets.is_read(state, base, path) { state.served.remove((base, path)) }
  }
}
