// How a release's tree is stored. The rows that one activation writes are a *sheet*, which is named
// by its version. They're never edited, and sweep.stet removes them once no release reads them.
import server/store
import ./state { State }
import ./tree { Hidden, Served, Tree }

pub type Rows<V: Copy + Owned> = store.Table<(Text, Text, Text), V>  // by realm, sheet and path
pub type HiddenRows = store.Table<(Text, Text, Text, Text), Hidden>  // by those, and then pack

// The sheet of the rows that a realm had before there were releases.
pub const inherited = ""

pub fn inherit_served(key: (Text, Text)) -> (Text, Text, Text)? { (key.0, inherited, key.1) }

pub fn inherit_hidden(key: (Text, Text, Text)) -> (Text, Text, Text, Text)? {
  (key.0, inherited, key.1, key.2)
}

// Where a tree is stored.
pub data TreeId { realm: Text, base: Text }

pub spec fn served_row(state: State, id: TreeId, path: Str) -> Served? {
  state.served.row((id.realm, id.base, path))
}

pub spec fn hidden_row(state: State, id: TreeId, path: Str, pack: Str) -> Hidden? {
  state.hidden.row((id.realm, id.base, path, pack))
}

// The stored tree has the rows of `tree`, and no others.
pub spec fn holds_just(state: State, id: TreeId, tree: Tree) -> Bool {
  (every path: Text { served_row(state, id, path) == tree.served.get(path) }) and every path: Text {
    every pack: Text {
      hidden_row(state, id, path, pack) == tree.hidden.get((path, pack))
    }
  }
}

pub spec fn has_same_rows(before: State, after: State, id: TreeId) -> Bool {
  every path: Text {
    served_row(before, id, path) == served_row(after, id, path) and every pack: Text {
      hidden_row(before, id, path, pack) == hidden_row(after, id, path, pack)
    }
  }
}

// What a download of `path` sends.
pub fn file_at(state: State, id: TreeId, path: Str) -> Served? {
  claim result == served_row(state, id, path)

  state.served.get((id.realm, id.base, path))
}

pub fn hidden_at(state: State, id: TreeId, path: Str, pack: Str) -> Hidden? {
  state.hidden.get((id.realm, id.base, path, pack))
}

pub fn served_paths(state: State, id: TreeId) -> List<Text> {
  claim every path: Text { served_row(state, id, path) is none or result.has(path) }
  claim result.all_distinct(path => path)

  state.served.all().under((id.realm, id.base)).keys().map(key => key.2)
}

// The first served path that isn't before `from`.
pub fn first_served(state: State, id: TreeId, from: Str) -> Text? {
  row = try state.served.all().under((id.realm, id.base)).from((id.realm, id.base, from)).first()
  row.key().2
}

pub fn is_blank(state: State, realm: Str, sheet: Str) -> Bool {
  state.served.count_under((realm, sheet)) == 0 and state.hidden.count_under((realm, sheet)) == 0
}

// Whether a kept release is stored in this sheet.
pub fn is_used(state: State, realm: Str, sheet: Str) -> Bool {
  state.realms.read(realm, row => row.releases.any(release => release.base == sheet)) == true
}

// Stores `next` in a new sheet.
pub fn save(edit state: State, realm: Str, sheet: Str, next: Tree) -> TreeId {
  claim holds_just(state, result, next)

  if is_used(state, realm, sheet) or not is_blank(state, realm, sheet) {
    panic("no version is used twice")
  }

  for path, file in next.served { state.served.put((realm, sheet, path), file) }
  for (path, pack), hidden in next.hidden { state.hidden.put((realm, sheet, path, pack), hidden) }
  TreeId { realm, base: sheet }
}
