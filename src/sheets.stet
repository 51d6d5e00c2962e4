// How a release's tree is stored. The rows that one activation writes are a *sheet*, which is named
// by its version. They're never edited, and sweep.stet removes them once no release reads them.
//
// Most activations change a few files of a large tree. Such a release shares an earlier one's sheet
// as its *base*, and its own sheet is a *patch*, with just the paths where it differs from that.
import server/store
import ./paths
import ./state { State }
import ./tree { Files, Hidden, Served, Tree }

pub type Rows<V: Copy + Owned> = store.Table<(Text, Text, Text), V>  // by realm, sheet and path
pub type HiddenRows = store.Table<(Text, Text, Text, Text), Hidden>  // by those, and then pack

// The sheet of the rows that a realm had before there were releases.
pub const inherited = ""

pub fn inherit_served(key: (Text, Text)) -> (Text, Text, Text)? { (key.0, inherited, key.1) }

pub fn inherit_hidden(key: (Text, Text, Text)) -> (Text, Text, Text, Text)? {
  (key.0, inherited, key.1, key.2)
}

// Where a tree is stored. If that's one whole sheet, it's both `base` and `patch`.
pub data TreeId { realm: Text, base: Text, patch: Text }

// The sheet that says what's served and hidden at `path`.
fn sheet_at(state: State, id: TreeId, path: Str) -> Str {
  if state.patched.has((id.realm, id.patch, path)) { id.patch } else { id.base }
}

pub spec fn served_row(state: State, id: TreeId, path: Str) -> Served? {
  if state.patched.row((id.realm, id.patch, path)) is none {
    state.served.row((id.realm, id.base, path))
  } else {
    state.served.row((id.realm, id.patch, path))
  }
}

pub spec fn hidden_row(state: State, id: TreeId, path: Str, pack: Str) -> Hidden? {
  if state.patched.row((id.realm, id.patch, path)) is none {
    state.hidden.row((id.realm, id.base, path, pack))
  } else {
    state.hidden.row((id.realm, id.patch, path, pack))
  }
}

pub spec fn serves_just(state: State, id: TreeId, files: Files) -> Bool {
  every path: Text { served_row(state, id, path) == files.get(path) }
}

// The stored tree has the rows of `tree`, and no others.
pub spec fn holds_just(state: State, id: TreeId, tree: Tree) -> Bool {
  serves_just(state, id, tree.served) and every path: Text {
    every pack: Text {
      hidden_row(state, id, path, pack) == tree.hidden.get((path, pack))
    }
  }
}

pub spec fn has_same_rows(before: State, after: State, id: TreeId) -> Bool {
  every path: Text {
    served_row(before, id, path) == served_row(after, id, path) and every pack: Text {
      hidden_row(before, id, path, pack) == hidden_row(after, id, path, pack)
    }
  }
}

// What a download of `path` sends.
pub fn file_at(state: State, id: TreeId, path: Str) -> Served? {
  claim result == served_row(state, id, path)

  state.served.get((id.realm, sheet_at(state, id, path), path))
}

pub fn hidden_at(state: State, id: TreeId, path: Str, pack: Str) -> Hidden? {
  claim result == hidden_row(state, id, path, pack)

  state.hidden.get((id.realm, sheet_at(state, id, path), path, pack))
}

pub fn files_of(state: State, id: TreeId) -> Files {
  claim serves_just(state, id, result)

  var files = Files()
  for path in served_paths(state, id) {
    files[path] = file_at(state, id, path) else panic("that path is served")
  }

  files
}

pub fn served_paths(state: State, id: TreeId) -> List<Text> {
  claim every path: Text {
    result.has(path) == (served_row(state, id, path) is not none)
  }

  claim result.all_distinct(path => path)

  shared = paths_in(state.served, id.realm, id.base)
    .filter(path => not state.patched.has((id.realm, id.patch, path)))
  own = paths_in(state.patched, id.realm, id.patch)
    .filter(path => state.served.has((id.realm, id.patch, path)))
  shared + own
}

pub fn paths_in<V: Copy + Owned>(rows: Rows<V>, realm: Str, sheet: Str) -> List<Text> {
  claim every path: Text {
    result.has(path) == (rows.row((realm, sheet, path)) is not none)
  }

  claim result.all_distinct(path => path)

  rows.all().under((realm, sheet)).keys().map(key => key.2)
}

// The first served path that isn't before `from`.
pub fn first_served(state: State, id: TreeId, from: Str) -> Text? {
  var start = Text(from)
  loop {
    path = try first_in(state.served, id.realm, id.base, id.patch, start)
    if state.served.has((id.realm, sheet_at(state, id, path), path)) { return path }
    start = paths.just_after(path)
  }
}

// The first path that isn't before `from`, and where the two trees may serve different files.
pub fn first_to_compare(state: State, one: TreeId, other: TreeId, from: Str) -> Text? {
  if one == other { return none }
  if one.realm == other.realm and one.base == other.base {
    return first_in(state.patched, one.realm, one.patch, other.patch, from)
  }

  earlier(
    first_in(state.served, one.realm, one.base, one.patch, from),
    first_in(state.served, other.realm, other.base, other.patch, from),
  )
}

// The first path that isn't before `from`, and has a row in `one` sheet or the `other`.
fn first_in<V: Copy + Owned>(rows: Rows<V>, realm: Str, one: Str, other: Str, from: Str) -> Text? {
  found = seek(rows, realm, one, from)
  if one == other { found } else { earlier(found, seek(rows, realm, other, from)) }
}

fn seek<V: Copy + Owned>(rows: Rows<V>, realm: Str, sheet: Str, from: Str) -> Text? {
  row = try rows.all().under((realm, sheet)).from((realm, sheet, from)).first()
  row.key().2
}

fn earlier(take one: Text?, take other: Text?) -> Text? {
  if other is some(second) and not (one is some(first) and first <= second) { other } else { one }
}

pub fn is_blank(state: State, realm: Str, sheet: Str) -> Bool {
  state.served.count_under((realm, sheet)) == 0
    and state.hidden.count_under((realm, sheet)) == 0
    and state.patched.count_under((realm, sheet)) == 0
}

// Whether a kept release is stored in this sheet.
pub fn is_used(state: State, realm: Str, sheet: Str) -> Bool {
  state.realms.read(realm, row => row.releases.any(release => release.is_stored_in(sheet))) == true
}

// Whether a kept release looks `path` up in this sheet.
pub fn is_read(state: State, realm: Str, sheet: Str, path: Str) -> Bool {
  state.realms.read(realm, row => row.releases.any(release => {
    release.is_stored_in(sheet) and sheet_at(state, release.tree_in(realm), path) == sheet
  })) == true
}

// Each patch repeats the earlier ones' paths, so past this share of a tree, a new base is cheaper.
const max_patch_percent = 10

// Stores `next` in a new `sheet`, which is a patch of `base` if they differ little.
pub fn save(edit state: State, realm: Str, base: Str, sheet: Str, next: Tree) -> TreeId {
  claim holds_just(state, result, next)

  if is_used(state, realm, sheet) or not is_blank(state, realm, sheet) {
    panic("no version is used twice")
  }

  differing = differences(state, realm, base, next)
  is_patch = differing.size * 100 <= (next.served.size + next.hidden.size) * max_patch_percent
  for path, file in next.served {
    if not is_patch or differing.has(path) { state.served.put((realm, sheet, path), file) }
  }

  for (path, pack), hidden in next.hidden {
    if not is_patch or differing.has(path) { state.hidden.put((realm, sheet, path, pack), hidden) }
  }

  if not is_patch { return TreeId { realm, base: sheet, patch: sheet } }
  for path in differing { state.patched.put((realm, sheet, path), ()) }
  TreeId { realm, base, patch: sheet }
}

// The paths where `next` serves or hides anything other than what `base` has.
fn differences(state: State, realm: Str, base: Str, next: Tree) -> Set<Text> {
  var found = Set<Text>()
  for path, file in next.served {
    if state.served.get((realm, base, path)) != file { found.add(path) }
  }

  for (path, pack), hidden in next.hidden {
    if state.hidden.get((realm, base, path, pack)) != hidden { found.add(path) }
  }

  for (_, _, path) in state.served.keys_in(:under((realm, base))) {
    if not next.served.has(path) { found.add(path) }
  }

  for (_, _, path, pack) in state.hidden.keys_in(:under((realm, base))) {
    if not next.hidden.has((path, pack)) { found.add(path) }
  }

  found
}
