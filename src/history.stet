// A realm's releases. Each is a stack as it was when it was made active, and never changes.
import error
import server/store
import ./sheets { TreeId }
import ./state { State }
import ./sweep

pub data Release {
  version: Text,
  packs: List<Text>,  // from the bottom up
  base: Text,         // This and `patch` are the sheets that hold its tree.
  patch: Text,
  files: Int?,  // Older data has no count.
}

pub fn Release.tree_in(self, realm: Str) -> TreeId { TreeId { realm, base: @base, patch: @patch } }

pub fn Release.is_stored_in(self, sheet: Str) -> Bool { sheet == @base or sheet == @patch }

pub fn count_files(state: State, realm: Str, release: Release) -> Int {
  release.files else state.served.count_under((realm, sheets.inherited))
}

// The newest comes first, and is the active one.
pub data Realm { releases: List<Release> } where releases.size > 0

pub fn Realm.active(self) -> read Release { @releases[0] }

pub Realm is store.Row {
  version = 2
  fn upgrade(take old: RealmV1) -> Realm {
    Realm {
      releases: [
        Release {
          version: old.version,
          packs: old.packs,
          base: sheets.inherited,
          patch: sheets.inherited,
          files: none,
        },
      ],
    }
  }
}

// A realm as it was saved before it had releases.
data RealmV1 { packs: List<Text>, version: Text }
pub RealmV1 is store.Row

// Fails with 404 if there's no such realm.
pub fn active(state: State, realm: Str) -> Release {
  error.found(state.realms.read(realm, row => copy row.active()))
}

// Returns no releases if there's no such realm.
pub fn releases_of(state: State, realm: Str) -> List<Release> {
  state.realms.get(realm)?.releases else []
}

// Makes `release` the active one, and makes the realm if it's new.
pub fn add(edit state: State, realm: Str, release: Release) {
  keep_just(edit state, realm, [release])
}

pub fn delete_realm(edit state: State, realm: Str) { keep_just(edit state, realm, []) }

fn keep_just(edit state: State, realm: Str, releases: [Release]) {
  for earlier in releases_of(state, realm) {
    if not releases.has(earlier) { sweep.schedule(edit state.sweeps, earlier.tree_in(realm)) }
  }

  if releases.is_empty() {
    state.realms.remove(realm)
  } else {
    state.realms.put(realm, Realm { releases })
  }
}
