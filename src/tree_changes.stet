// How two trees differ, path by path. Previews and a game server's catching up both list these.
import ./sheets { served_row, TreeId }
import ./state { State }
import ./tree { Files, Served }

pub data Change { path: Text, before: Served?, after: Served? }

// With `origin_changed`, the bytes stay the same, but come from another pack, upload or alias.
pub type ChangeKind = added | removed | contents_changed | origin_changed

pub fn kind_of(change: Change) -> ChangeKind {
  before = change.before else return :added
  after = change.after else return :removed
  if before.asset.file.sha256 == after.asset.file.sha256 {
    :origin_changed
  } else {
    :contents_changed
  }
}

// How `next` differs from a stored tree.
pub fn between(state: State, id: TreeId, next: Files) -> List<Change> {
  claim every change in result {
    change.before != change.after
      and change.before == served_row(state, id, change.path)
      and change.after == next.get(change.path)
  }

  claim every path: Text {
    served_row(state, id, path) == next.get(path) or any change in result { change.path == path }
  }

  claim result.all_distinct(change => change.path)

  gone = sheets.served_paths(state, id).filter(path => not next.has(path))
  candidates = next.keys() + gone
  var found = List<Change>()
  prove candidates.all_distinct(path => path)
  for path in candidates {
    change = Change { path, before: sheets.file_at(state, id, path), after: next.get(path) }
    if change.before != change.after { found.push(change) }
  }

  found
}
