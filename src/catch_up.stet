// Finds the paths that a game server has to fetch or delete to get from one release to another.
import ./paging { Page }
import ./paths
import ./sheets { served_row, TreeId }
import ./state { State }
import ./tree_changes { Change }

spec fn hash_at(state: State, id: TreeId, path: Str) -> Text? {
  served_row(state, id, path)?.asset.file.sha256
}

// `changes` has just the paths from `from` until `end` whose bytes differ.
spec fn lists_until(
  state: State,
  first: TreeId,
  second: TreeId,
  from: Str,
  changes: [Change],
  end: Text?,
) -> Bool {
  every path: Text {
    (any change in changes { change.path == path })
      == (from <= path
        and not (end is some(stop) and stop <= path)
        and hash_at(state, first, path) != hash_at(state, second, path))
  }
}

pub fn page(state: State, first: TreeId, second: TreeId, from: Str, limit: Size) -> Page<Change> {
  claim lists_until(state, first, second, from, result.items, result.next_path)
  claim every change in result.items {
    change.before == served_row(state, first, change.path)
      and change.after == served_row(state, second, change.path)
  }

  claim every i in 1..result.items.size { result.items[i - 1].path < result.items[i].path }
  claim result.items.size <= limit and (result.next_path is none or result.items.size == limit)

  var changes = List<Change>(), start = Text(from)
  while sheets.first_to_compare(state, first, second, start) is some(path) {
    invariant from <= start and changes.size <= limit
    invariant lists_until(state, first, second, from, changes, start)

    before = sheets.file_at(state, first, path)
    after = sheets.file_at(state, second, path)
    if before?.asset.file.sha256 != after?.asset.file.sha256 {
      if changes.size == limit { return Page { items: changes, next_path: path } }
      changes.push(Change { path, before, after })
    }

    start = paths.just_after(path)
  }

  Page { items: changes, next_path: none }
}

// Applying a page to a copy of the first tree gives the second's bytes, at each path that it
// covers.
pub proof fn page_catches_up(
  state: State,
  first: TreeId,
  second: TreeId,
  from: Str,
  limit: Size,
  path: Str,
) {
  claim if page(state, first, second, from, limit) returns told {
    if from <= path and not (told.next_path is some(next) and next <= path) {
      hash_at(state, second, path) == match told.items.first_where(change => change.path == path) {
        some(change) => change.after?.asset.file.sha256
        none => hash_at(state, first, path)
      }
    }
  }
}
