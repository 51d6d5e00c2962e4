// A realm's releases. Each is a stack as it was when it was made active, and never changes.
import error
import server/saved_state { Tx }
import server/store
import ./sheets { TreeId }
import ./state { State }
import ./sweep

const max_kept = 10

// Before there were releases, a realm saved just its version and its packs, and kept its rows under
// its own name. When such data is opened, that becomes the realm's one release, and the rows stay
// where they are. `Realm.upgrade` sees neither the realm's name nor its rows, so it leaves `tree`
// and `files` as none, and nobody had noted `made_at` or `made_by`. Any other release has all four,
// except that a restore takes `tree` and `files` from its source, even if they're none.
pub data Release {
  version: Text,
  packs: List<Text>,     // from the bottom up
  tree: TreeId? = none,  // Read this by `tree_in`.
  files: Int? = none,    // Read this by `count_files`.
  made_at: Moment? = none,
  made_by: Text? = none,        // the lead's name
  restored_from: Text? = none,  // the source's version, for a restore
}

// What a new release gets from the change that makes it.
pub data Stamp { version: Text, made_at: Moment, made_by: Text }

pub fn new_stamp(edit tx: Tx) -> Stamp {
  lead = tx.members.get(tx.user_id) else panic("only a member is a lead")
  Stamp { version: tx.new_id(), made_at: tx.now, made_by: lead.name }
}

// Where the release's rows are. It takes the realm just for a release from older data, whose sheet
// has the realm's name.
pub fn Release.tree_in(self, realm: Str) -> TreeId {
  @tree else TreeId { base: realm, patch: realm }
}

// A release from older data has no count, so this counts the rows of its sheet.
pub fn count_files(state: State, realm: Str, release: Release) -> Int {
  release.files else state.served.count_under(realm)
}

// The newest comes first, and is the active one.
pub data Realm { releases: List<Release> } where releases.size > 0

pub fn Realm.active(self) -> read Release { @releases[0] }

pub Realm is store.Row {
  version = 2
  fn upgrade(take old: RealmV1) -> Realm {
    Realm { releases: [Release { version: old.version, packs: old.packs }] }
  }
}

// A realm as it was saved before it had releases.
data RealmV1 { packs: List<Text>, version: Text }
pub RealmV1 is store.Row

pub data RealmIndexes { sheet: store.Index<Text> }

pub RealmIndexes is store.Indexes<Text, Realm> {
  fn add_keys(edit self, name: Text, realm: Realm) {
    claim every sheet: Text {
      @sheet.has(sheet)
        == ((old @sheet).has(sheet)
          or any release in realm.releases { release.tree_in(name).has(sheet) })
    }

    for release in realm.releases {
      @sheet.add(release.tree_in(name).base)
      @sheet.add(release.tree_in(name).patch)
    }
  }
}

// Fails with 404 if there's no such realm.
pub fn active(state: State, realm: Str) -> Release {
  claim succeeds == (state.realms.row(realm) is not none)
  claim if succeeds { state.realms.row(realm)?.active() == result }

  error.found(state.realms.read(realm, row => copy row.active()))
}

// Fails with 404 if there's no such realm.
pub fn find(state: State, realm: Str, version: Str) -> Release? {
  claim succeeds == (state.realms.row(realm) is not none)
  claim if succeeds {
    match result {
      some(found) => state.keeps(realm, found) and found.version == version
      none => every release: Release {
        not state.keeps(realm, release) or release.version != version
      }
    }
  }

  error.found(state.realms.read(realm, row => {
    copy row.releases.first_where(release => release.version == version)
  }))
}

// Returns no releases if there's no such realm.
pub fn releases_of(state: State, realm: Str) -> List<Release> {
  state.realms.get(realm)?.releases else []
}

pub fn trees_of(state: State, realm: Str) -> List<TreeId> {
  claim every release: Release {
    not state.keeps(realm, release) or result.has(release.tree_in(realm))
  }

  state.realms.read(realm, row => row.releases.map(release => release.tree_in(realm))) else []
}

// Only an eleventh release drops another, and that's the oldest.
pub spec fn is_added(before: State, after: State, realm: Str, release: Release) -> Bool {
  earlier = before.realms.row(realm)?.releases else []
  is_left_with(before, after, realm, [release] + earlier[..min(earlier.size, 9)])
}

// Makes `release` the active one, and makes the realm if it's new.
pub fn add(edit state: State, realm: Str, release: Release) {
  claim is_added(old state, state, realm, release)

  releases = [release] + releases_of(state, realm)
  keep_just(edit state, realm, releases.first_items(max_kept))
}

// Drops a release because a lead asks to, where `add` drops one because it's the oldest.
pub fn withdraw(edit state: State, realm: Str, version: Str) {
  claim state.realms.row(realm)?.active() == (old state).realms.row(realm)?.active()
  claim if succeeds {
    every release: Release {
      state.keeps(realm, release)
        == ((old state).keeps(realm, release) and release.version != version)
    }
  }

  if find(state, realm, version) is none { fail error.not_found() }
  if active(state, realm).version == version {
    fail error.conflict("The active release can't be dropped.", code: "release_active")
  }

  others = releases_of(state, realm).filter(release => release.version != version)
  keep_just(edit state, realm, others)
}

pub fn delete_realm(edit state: State, realm: Str) { keep_just(edit state, realm, []) }

// The realm has just `releases`, those that it has lost are to be swept, and nothing else differs.
spec fn is_left_with(before: State, after: State, realm: Str, releases: [Release]) -> Bool {
  (after.realms.row(realm)?.releases else []) == releases
    and after.realms.differs_only_at(before.realms, realm)
    and (every key: (Text, Text) {
      before.sweeps.row(key) is none or after.sweeps.row(key) is not none
    })
    and every lost: Release {
      if before.keeps(realm, lost) and not releases.has(lost) {
        after.sweeps.row((realm, lost.tree_in(realm).base)) is not none
          and after.sweeps.row((realm, lost.tree_in(realm).patch)) is not none
      }
    }
}

fn keep_just(edit state: State, realm: Str, releases: [Release]) {
  claim is_left_with(old state, state, realm, releases)

  for earlier in releases_of(state, realm) {
    if not releases.has(earlier) {
      sweep.schedule(edit state.sweeps, realm, earlier.tree_in(realm))
    }
  }

  if releases.is_empty() {
    state.realms.remove(realm)
  } else {
    state.realms.put(realm, Realm { releases })
  }
}
