// Reads the tree that a realm serves.
part listing_lemmas

import ./paging { Page }
import ./paths { is_inside }
import ./sheets { file_at, served_row, TreeId }
import ./state { State }
import ./tree { Served }

// `file` is none for a folder.
pub data Item { path: Text, file: Served? }

// `prefix` is a folder's path and a slash, or "" for the root. A recursive listing has every file
// inside the folder, and no folders.
pub data Wanted { prefix: Text, from: Text = "", limit: Size, recursive: Bool = false }

spec fn is_served_under(state: State, id: TreeId, prefix: Str, path: Str) -> Bool {
  served_row(state, id, path) is not none and prefix.bytes.is_prefix_of(path.bytes)
}

spec fn is_child(prefix: Str, path: Str) -> Bool {
  prefix.size <= path.size and every i in prefix.size..path.size { path[i] != '/' }
}

// `item` is how the listing shows the file at `path`: as the row that a download looks up, or if
// it's deeper than the listing goes, as the folder that holds it.
spec fn stands_for(state: State, id: TreeId, wanted: Wanted, item: Item, path: Str) -> Bool {
  is_served_under(state, id, wanted.prefix, path)
    and if wanted.recursive or is_child(wanted.prefix, path) {
      item.path == path and item.file == served_row(state, id, path)
    } else {
      item.file is none and is_inside(path, item.path) and is_child(wanted.prefix, item.path)
    }
}

// `items` show each file from `wanted.from` until `end`, and no file past that.
spec fn lists_until(state: State, id: TreeId, wanted: Wanted, items: [Item], end: Text?) -> Bool {
  every path: Text {
    if is_served_under(state, id, wanted.prefix, path) and wanted.from <= path {
      (any item in items { stands_for(state, id, wanted, item, path) })
        == not (end is some(stop) and stop <= path)
    }
  }
}

pub fn list(state: State, id: TreeId, wanted: Wanted) -> Page<Item> {
  // A listing and a download agree.
  claim every item in result.items {
    item.file is none or item.file == file_at(state, id, item.path)
  }

  // Nothing is made up, and nothing is left out or shown again on the next page.
  claim every item in result.items {
    any path: Text {
      wanted.from <= path and stands_for(state, id, wanted, item, path)
    }
  }

  claim lists_until(state, id, wanted, result.items, result.next_path)
  claim result.items.all_distinct(item => item)

  // Only a full page has another after it.
  claim result.items.size <= wanted.limit
  claim if result.next_path is some(next) {
    result.items.size == wanted.limit and is_served_under(state, id, wanted.prefix, next)
  }

  var items = List<Item>(), from = wanted.from
  while first_path(state, id, wanted.prefix, from) is some(path) {
    invariant wanted.from <= from and items.size <= wanted.limit

    // Each file before `from` has been shown, and no later one has.
    invariant lists_until(state, id, wanted, items, from)

    if items.size == wanted.limit { return Page { items, next_path: path } }
    (item, past) = item_for(state, id, wanted, path)
    items.push(item)
    from = past
  }

  Page { items, next_path: none }
}

// Returns the item that shows `path`, and the first path that could follow all that it stands for.
fn item_for(state: State, id: TreeId, wanted: Wanted, path: Str) -> (Item, Text) {
  proved require is_served_under(state, id, wanted.prefix, path)
  claim stands_for(state, id, wanted, result.0, path) and path < result.1
  claim every other: Text {
    if path <= other and is_served_under(state, id, wanted.prefix, other) {
      stands_for(state, id, wanted, result.0, other) == (other < result.1)
    }
  }

  (name, deeper) = path[wanted.prefix.size..].cut('/')
  if deeper is none or wanted.recursive {
    return (Item { path, file: file_at(state, id, path) }, paths.just_after(path))
  }

  // "0" sorts just after "/", so this skips the folder's files.
  folder = "{wanted.prefix}{name}"
  past = "{folder}0"
  prove every other: Text {
    if path <= other { (other < past) == is_inside(other, folder) }
  } by {
    folder_is_together(folder, path, other)
  }

  (Item { path: folder, file: none }, past)
}

// The first served path that starts with `prefix`, and isn't before `from`.
fn first_path(state: State, id: TreeId, prefix: Str, from: Str) -> Text? {
  claim if result is some(first) { is_served_under(state, id, prefix, first) and from <= first }

  claim every path: Text {
    if is_served_under(state, id, prefix, path) and from <= path {
      result is some(first) and first <= path
    }
  }

  // Proofs know nothing of `with_prefix`, so this seeks to the prefix and tests what it finds.
  start = if from < prefix { prefix } else { from }
  found = try sheets.first_served(state, id, start)
  if found.starts_with(prefix) { found } else { none }
}

pub fn is_folder(state: State, id: TreeId, prefix: Str) -> Bool {
  claim result == (prefix == "" or any path: Text { is_served_under(state, id, prefix, path) })

  prefix == "" or first_path(state, id, prefix, "") is not none
}
