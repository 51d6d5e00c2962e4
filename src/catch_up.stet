// Finds the paths that a game server has to fetch or delete to get from one release to another.
import ./activation { Change }
import ./paths
import ./sheets { TreeId }
import ./state { State }

// `next` is the path that the following page starts from.
pub data Page { changes: List<Change>, next: Text? }

pub fn page(state: State, first: TreeId, second: TreeId, from: Str, limit: Size) -> Page {
  var changes = List<Change>(), start = Text(from)
  while sheets.first_to_compare(state, first, second, start) is some(path) {
    before = sheets.file_at(state, first, path)
    after = sheets.file_at(state, second, path)
    if before?.asset.file.sha256 != after?.asset.file.sha256 {
      if changes.size == limit { return Page { changes, next: path } }
      changes.push(Change { path, before, after })
    }

    start = paths.just_after(path)
  }

  Page { changes, next: none }
}
