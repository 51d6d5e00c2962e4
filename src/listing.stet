// Reads the tree that a realm serves.
import ./state { State }
import ./tree { Served }

// What a download of `path` sends.
pub fn file_at(state: State, realm: Str, path: Str) -> Served? {
  claim result == state.served.row((realm, path))

  state.served.get((realm, path))
}

// `file` is none for a folder.
pub data Item { path: Text, file: Served? }

// `next` is the path that the following page starts from.
pub data Page { items: List<Item>, next: Text? }

// `prefix` is a folder's path and a slash, or "" for the root. A recursive listing has every file
// inside the folder, and no folders.
pub data Wanted { prefix: Text, from: Text = "", limit: Size, recursive: Bool = false }

pub fn list(state: State, realm: Str, wanted: Wanted) -> Page {
  // A listing and a download agree.
  claim every item in result.items {
    item.file is none or item.file == file_at(state, realm, item.path)
  }

  var items = List<Item>(), from = wanted.from
  while first_path(state, realm, wanted.prefix, from) is some(path) {
    if items.size == wanted.limit { return Page { items, next: path } }
    (name, deeper) = path[wanted.prefix.size..].cut('/')
    if deeper is none or wanted.recursive {
      items.push(Item { path, file: file_at(state, realm, path) })
      from = "{path} "  // No character in a path sorts before a space.
    } else {
      items.push(Item { path: "{wanted.prefix}{name}", file: none })

      // "0" sorts just after "/", so this skips the folder's files.
      from = "{wanted.prefix}{name}0"
    }
  }

  Page { items, next: none }
}

fn first_path(state: State, realm: Str, prefix: Str, from: Str) -> Text? {
  row = try state.served.all().with_prefix((realm, prefix)).from((realm, from)).first()
  row.key().1
}

pub fn is_folder(state: State, realm: Str, prefix: Str) -> Bool {
  prefix == "" or first_path(state, realm, prefix, "") is not none
}
