// How a release's tree is stored. The rows that one activation writes are a *sheet*, which is named
// by its version. They're never edited, and sweep.stet removes them once no release reads them.
//
// Most activations change a few files of a large tree. Such a release shares an earlier one's sheet
// as its *base*, and its own sheet is a *patch*, with just the paths where it differs from that.
import server/store
import ./history { Release }
import ./paths
import ./state { State }
import ./tree { Files, Hidden, Served, Tree }

pub type Rows<V: Copy + Owned> = store.Table<(Text, Text), V>  // by sheet and path
pub type HiddenRows = store.Table<(Text, Text, Text), Hidden>  // by sheet, path and pack

// Where a tree is stored. If that's one whole sheet, it's both `base` and `patch`.
pub data TreeId { base: Text, patch: Text }

pub fn TreeId.has(self, sheet: Str) -> Bool { sheet == @base or sheet == @patch }

// The sheet that says what's served and hidden at `path`.
fn sheet_at(state: State, id: TreeId, path: Str) -> Str {
  if state.patched.has((id.patch, path)) { id.patch } else { id.base }
}

pub spec fn served_row(state: State, id: TreeId, path: Str) -> Served? {
  if state.patched.row((id.patch, path)) is none {
    state.served.row((id.base, path))
  } else {
    state.served.row((id.patch, path))
  }
}

pub spec fn hidden_row(state: State, id: TreeId, path: Str, pack: Str) -> Hidden? {
  if state.patched.row((id.patch, path)) is none {
    state.hidden.row((id.base, path, pack))
  } else {
    state.hidden.row((id.patch, path, pack))
  }
}

pub spec fn serves_just(state: State, id: TreeId, files: Files) -> Bool {
  every path: Text { served_row(state, id, path) == files.get(path) }
}

// The stored tree has the rows of `tree`, and no others.
pub spec fn holds_just(state: State, id: TreeId, tree: Tree) -> Bool {
  serves_just(state, id, tree.served) and every path: Text {
    every pack: Text {
      hidden_row(state, id, path, pack) == tree.hidden.get((path, pack))
    }
  }
}

pub spec fn has_same_rows(before: State, was: TreeId, after: State, now: TreeId) -> Bool {
  every path: Text {
    served_row(before, was, path) == served_row(after, now, path) and every pack: Text {
      hidden_row(before, was, path, pack) == hidden_row(after, now, path, pack)
    }
  }
}

// Each release that was kept `before`, in any realm, still has all that it served and hid.
pub spec fn spares_releases(before: State, after: State) -> Bool {
  every name: Text {
    every release: Release {
      if before.keeps(name, release) {
        has_same_rows(before, release.tree_in(name), after, release.tree_in(name))
      }
    }
  }
}

// What a download of `path` sends.
pub fn file_at(state: State, id: TreeId, path: Str) -> Served? {
  claim result == served_row(state, id, path)

  state.served.get((sheet_at(state, id, path), path))
}

pub fn hidden_at(state: State, id: TreeId, path: Str, pack: Str) -> Hidden? {
  claim result == hidden_row(state, id, path, pack)

  state.hidden.get((sheet_at(state, id, path), path, pack))
}

pub fn holds(state: State, id: TreeId, tree: Tree) -> Bool {
  claim result == holds_just(state, id, tree)

  serves(state, id, tree.served) and hides(state, id, tree.hidden)
}

fn serves(state: State, id: TreeId, files: Files) -> Bool {
  claim result == serves_just(state, id, files)

  files.all((path, file) => file_at(state, id, path) == file)
    and served_paths(state, id).all(path => files.has(path))
}

fn hides(state: State, id: TreeId, hidden: Map<(Text, Text), Hidden>) -> Bool {
  claim result == every path: Text {
    every pack: Text {
      hidden_row(state, id, path, pack) == hidden.get((path, pack))
    }
  }

  stored = state.hidden.keys_in(:under(id.base)) + state.hidden.keys_in(:under(id.patch))
  hidden.all(((path, pack), note) => hidden_at(state, id, path, pack) == note)
    and stored.all(
      ((_, path, pack)) => hidden_at(state, id, path, pack) == hidden.get((path, pack))
    )
}

pub fn files_of(state: State, id: TreeId) -> Files {
  claim serves_just(state, id, result)

  var files = Files()
  for path in served_paths(state, id) {
    files[path] = file_at(state, id, path) else panic("that path is served")
  }

  files
}

pub fn served_paths(state: State, id: TreeId) -> List<Text> {
  claim every path: Text {
    result.has(path) == (served_row(state, id, path) is not none)
  }

  claim result.all_distinct(path => path)

  shared = paths_in(state.served, id.base).filter(path => not state.patched.has((id.patch, path)))
  own = paths_in(state.patched, id.patch).filter(path => state.served.has((id.patch, path)))
  shared + own
}

pub fn paths_in<V: Copy + Owned>(rows: Rows<V>, sheet: Str) -> List<Text> {
  claim every path: Text { result.has(path) == (rows.row((sheet, path)) is not none) }

  claim result.all_distinct(path => path)

  rows.all().under(sheet).keys().map(key => key.1)
}

// `found` isn't before `from`, and no path between the two `is_wanted`. If it's none, no later one
// is.
pub spec fn skips_none(from: Str, found: Text?, is_wanted: fn(Str) -> Bool) -> Bool {
  (if found is some(first) { from <= first }) and every path: Text {
    if from <= path and is_wanted(path) { found is some(next) and next <= path }
  }
}

// The first served path that isn't before `from`.
pub fn first_served(state: State, id: TreeId, from: Str) -> Text? {
  claim if result is some(first) { served_row(state, id, first) is not none }
  claim skips_none(from, result, path => served_row(state, id, path) is not none)

  var start = Text(from)
  loop {
    invariant skips_none(from, start, passed => served_row(state, id, passed) is not none)

    path = try first_in(state.served, id.base, id.patch, start)
    if state.served.has((sheet_at(state, id, path), path)) { return path }
    start = paths.just_after(path)
  }
}

// The first path that isn't before `from`, and where the two trees may serve different files.
pub fn first_to_compare(state: State, one: TreeId, other: TreeId, from: Str) -> Text? {
  claim skips_none(
    from,
    result,
    path => served_row(state, one, path) != served_row(state, other, path),
  )

  if one == other { return none }
  if one.base == other.base { return first_in(state.patched, one.patch, other.patch, from) }

  earlier(
    first_in(state.served, one.base, one.patch, from),
    first_in(state.served, other.base, other.patch, from),
  )
}

// The first path that isn't before `from`, and has a row in `one` sheet or the `other`.
fn first_in<V: Copy + Owned>(rows: Rows<V>, one: Str, other: Str, from: Str) -> Text? {
  claim skips_none(from, result, path => {
    rows.row((one, path)) is not none or rows.row((other, path)) is not none
  })

  found = seek(rows, one, from)
  if one == other { found } else { earlier(found, seek(rows, other, from)) }
}

fn seek<V: Copy + Owned>(rows: Rows<V>, sheet: Str, from: Str) -> Text? {
  claim skips_none(from, result, path => rows.row((sheet, path)) is not none)

  row = try rows.all().under(sheet).from((sheet, from)).first()
  row.key().1
}

fn earlier(take one: Text?, take other: Text?) -> Text? {
  if other is some(second) and not (one is some(first) and first <= second) { other } else { one }
}

pub fn is_blank(state: State, sheet: Str) -> Bool {
  claim if result {
    every path: Text {
      state.served.row((sheet, path)) is none
        and state.patched.row((sheet, path)) is none
        and every pack: Text { state.hidden.row((sheet, path, pack)) is none }
    }
  }

  state.served.count_under(sheet) == 0
    and state.hidden.count_under(sheet) == 0
    and state.patched.count_under(sheet) == 0
}

// Whether a kept release is stored in this sheet.
pub fn is_used(state: State, sheet: Str) -> Bool {
  claim result == any name: Text {
    any release: Release {
      state.keeps(name, release) and release.tree_in(name).has(sheet)
    }
  }

  state.realms.count_by(it => it.sheet, sheet) > 0
}

// The trees of those releases.
pub fn trees_in(state: State, sheet: Str) -> List<TreeId> {
  claim every name: Text {
    every release: Release {
      if state.keeps(name, release) and release.tree_in(name).has(sheet) {
        result.has(release.tree_in(name))
      }
    }
  }

  realms = state.realms.all_with_key(it => it.sheet, sheet).keys()
  trees = realms.flat_map(name => history.trees_of(state, name))
  prove every name: Text {
    every release: Release {
      if state.keeps(name, release) and release.tree_in(name).has(sheet) { realms.has(name) }
    }
  }

  prove every name in realms {
    every release: Release {
      not state.keeps(name, release) or trees.has(release.tree_in(name))
    }
  }

  trees.filter(id => id.has(sheet))
}

// Whether a kept release looks `path` up in this sheet.
pub fn is_read(state: State, sheet: Str, path: Str) -> Bool {
  trees_in(state, sheet).any(id => sheet_at(state, id, path) == sheet)
}

spec fn differs_only_in(before: State, after: State, sheet: Str) -> Bool {
  (every key: (Text, Text) {
    key.0 == sheet
      or (identical(before.served.row(key), after.served.row(key))
        and identical(before.patched.row(key), after.patched.row(key)))
  })
    and every key: (Text, Text, Text) {
      key.0 == sheet or identical(before.hidden.row(key), after.hidden.row(key))
    }
}

// Each patch repeats the earlier ones' paths, so past this share of a tree, a new base is cheaper.
const max_patch_percent = 10

// Stores `next` in a new `sheet`, which is a patch of `base` if they differ little.
pub fn save(edit state: State, base: Str, sheet: Str, next: Tree) -> TreeId {
  claim holds_just(state, result, next) and result.patch == sheet
  claim not is_used(old state, sheet) and differs_only_in(old state, state, sheet)

  if is_used(state, sheet) or not is_blank(state, sheet) { panic("no version is used twice") }

  differing = differences(state, base, next)
  is_patch = differing.size * 100 <= (next.served.size + next.hidden.size) * max_patch_percent
  put_served(edit state.served, sheet, next, path => not is_patch or differing.has(path))
  put_hidden(edit state.hidden, sheet, next, path => not is_patch or differing.has(path))
  prove every path: Text {
    state.served.row((sheet, path))
      == if not is_patch or differing.has(path) { next.served.get(path) } else { none }
  }

  prove every path: Text {
    every pack: Text {
      state.hidden.row((sheet, path, pack))
        == if not is_patch or differing.has(path) { next.hidden.get((path, pack)) } else { none }
    }
  }

  if not is_patch { return TreeId { base: sheet, patch: sheet } }

  for path in differing {
    invariant every at: Text {
      (state.patched.row((sheet, at)) is not none) == (differing.has(at) and not _rest.has(at))
    }

    state.patched.put((sheet, path), ())
  }

  TreeId { base, patch: sheet }
}

fn put_served(edit rows: Rows<Served>, sheet: Str, next: Tree, is_own: fn(Str) -> Bool) {
  for path, file in next.served {
    invariant every key: (Text, Text) {
      is_done = next.served.has(key.1) and not _rest.has(key.1) and is_own(key.1)
      identical(
        rows.row(key),
        if key.0 == sheet and is_done { next.served.get(key.1) } else { (old rows).row(key) },
      )
    }

    if is_own(path) { rows.put((sheet, path), file) }
  }
}

fn put_hidden(edit rows: HiddenRows, sheet: Str, next: Tree, is_own: fn(Str) -> Bool) {
  for (path, pack), hidden in next.hidden {
    invariant every key: (Text, Text, Text) {
      is_done = next.hidden.has((key.1, key.2)) and not _rest.has((key.1, key.2)) and is_own(key.1)
      identical(
        rows.row(key),
        if key.0 == sheet and is_done {
          next.hidden.get((key.1, key.2))
        } else {
          (old rows).row(key)
        },
      )
    }

    if is_own(path) { rows.put((sheet, path, pack), hidden) }
  }
}

// The paths where `next` serves or hides anything other than what `base` has.
fn differences(state: State, base: Str, next: Tree) -> Set<Text> {
  claim every path: Text {
    result.has(path) or state.served.row((base, path)) == next.served.get(path)
  }

  claim every path: Text {
    every pack: Text {
      result.has(path) or state.hidden.row((base, path, pack)) == next.hidden.get((path, pack))
    }
  }

  served =
    next.served.keys().filter(path => state.served.get((base, path)) != next.served.get(path))
  unserved = paths_in(state.served, base).filter(path => not next.served.has(path))
  hidden =
    next.hidden.keys().filter(key => state.hidden.get((base, key.0, key.1)) != next.hidden.get(key))
  unhidden = state.hidden.keys_in(:under(base)).filter(key => not next.hidden.has((key.1, key.2)))
  prove every path: Text {
    every pack: Text {
      if next.hidden.has((path, pack)) {
        hidden.has((path, pack))
          or state.hidden.row((base, path, pack)) == next.hidden.get((path, pack))
      } else {
        unhidden.has((base, path, pack)) or state.hidden.row((base, path, pack)) is none
      }
    }
  }

  Set.of(served + unserved + hidden.map(key => key.0) + unhidden.map(key => key.1))
}
