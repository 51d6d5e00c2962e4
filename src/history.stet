// A realm's releases. Each is a stack as it was when it was made active, and never changes.
import error
import server/saved_state { Tx }
import server/store
import ./sheets { TreeId }
import ./state { State }
import ./sweep

const max_kept = 10

// A release from older data has no `files`, `made_at` or `made_by`.
pub data Release {
  version: Text,
  packs: List<Text>,  // from the bottom up
  base: Text,         // This and `patch` are the sheets that hold its tree.
  patch: Text,
  files: Int? = none,
  made_at: Moment? = none,
  made_by: Text? = none,  // the lead's name
  restored_from: Text? = none,
}

// What a new release gets from the change that makes it.
pub data Stamp { version: Text, made_at: Moment, made_by: Text }

pub fn new_stamp(edit tx: Tx) -> Stamp {
  lead = tx.members.get(tx.user_id) else panic("only a member is a lead")
  Stamp { version: tx.new_id(), made_at: tx.now, made_by: lead.name }
}

pub fn Release.tree_in(self, realm: Str) -> TreeId { TreeId { realm, base: @base, patch: @patch } }

pub fn Release.is_stored_in(self, sheet: Str) -> Bool { sheet == @base or sheet == @patch }

pub fn count_files(state: State, realm: Str, release: Release) -> Int {
  release.files else state.served.count_under((realm, sheets.inherited))
}

// The newest comes first, and is the active one.
pub data Realm { releases: List<Release> } where releases.size > 0

pub fn Realm.active(self) -> read Release { @releases[0] }

pub Realm is store.Row {
  version = 2
  fn upgrade(take old: RealmV1) -> Realm {
    sheet = sheets.inherited
    Realm {
      releases: [Release { version: old.version, packs: old.packs, base: sheet, patch: sheet }],
    }
  }
}

// A realm as it was saved before it had releases.
data RealmV1 { packs: List<Text>, version: Text }
pub RealmV1 is store.Row

// Fails with 404 if there's no such realm.
pub fn active(state: State, realm: Str) -> Release {
  error.found(state.realms.read(realm, row => copy row.active()))
}

// Fails with 404 if there's no such realm.
pub fn find(state: State, realm: Str, version: Str) -> Release? {
  error.found(state.realms.read(realm, row => {
    copy row.releases.first_where(release => release.version == version)
  }))
}

// Returns no releases if there's no such realm.
pub fn releases_of(state: State, realm: Str) -> List<Release> {
  state.realms.get(realm)?.releases else []
}

// Makes `release` the active one, and makes the realm if it's new.
pub fn add(edit state: State, realm: Str, release: Release) {
  releases = [release] + releases_of(state, realm)
  keep_just(edit state, realm, releases.first_items(max_kept))
}

pub fn withdraw(edit state: State, realm: Str, version: Str) {
  if find(state, realm, version) is none { fail error.not_found() }
  if active(state, realm).version == version {
    fail error.conflict("The active release can't be dropped.", code: "release_active")
  }

  others = releases_of(state, realm).filter(release => release.version != version)
  keep_just(edit state, realm, others)
}

pub fn delete_realm(edit state: State, realm: Str) { keep_just(edit state, realm, []) }

fn keep_just(edit state: State, realm: Str, releases: [Release]) {
  for earlier in releases_of(state, realm) {
    if not releases.has(earlier) { sweep.schedule(edit state.sweeps, earlier.tree_in(realm)) }
  }

  if releases.is_empty() {
    state.realms.remove(realm)
  } else {
    state.realms.put(realm, Realm { releases })
  }
}
