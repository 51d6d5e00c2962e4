// The routes that read a realm's combined tree. Each gets its answer from a `_reply` function,
// which privacy.stet's proof covers, so read the stored data only there.
import error
import json { Json }
import server/http { Request }
import server/verbs { Verbs }
import ./catch_up
import ./history { Release }
import ./keys { Reader }
import ./listing
import ./origin { Origin }
import ./paging { PageSize }
import ./requests
import ./sheets
import ./state { database, State }
import ./tree { Served }
import ./tree_changes { ChangeKind, kind_of }
import ./waiting

// queries.stet repeats these patterns, with the fields of each one's query, and refuses any others.
pub fn add_routes(edit router: http.Router<Text>) {
  router.with(keys.open_to_keys, group => {
    group.read("GET /realms/:realm/tree", list_root)
    group.read("GET /realms/:realm/tree/*", list)
    group.stream("GET /realms/:realm/files/*", download)
    group.read("GET /realms/:realm/origin/*", explain)
    group.with(requests.whole_tree, slow => {
      slow.read("GET /realms/:realm/changes", list_changes)
    })
  })
}

// A client that sends the `version` from its listing goes on reading that release, or is told that
// it has been dropped, and so never mixes the files of two.
fn release_to_read(state: State, realm: Str, version: Text?) -> Release {
  wanted = version else return history.active(state, realm)
  history.find(state, realm, wanted)
    else fail error.conflict("The realm doesn't keep that version.", code: "stale_version")
}

pub data FileView is Json { path: Text, pack: Text, source: Text, size: Int, sha256: Text }

pub fn file_view(path: Str, served: Served) -> FileView {
  claim result.path == path and result.pack == served.pack and result.source == served.source
  claim result.sha256 == served.asset.file.sha256 and result.size == served.asset.file.blob.size

  file = served.asset.file
  FileView {
    path,
    pack: served.pack,
    source: served.source,
    size: file.blob.size,
    sha256: file.sha256,
  }
}

fn start_of_page(from: Str) -> Text { paging.check_from(paging.path_in(from)) }

data ListQuery is http.Query {
  version: Text?,
  recursive: Bool = false,
  from: Text = "",
  limit: PageSize = paging.usual_page_size,
}

pub data FolderView is Json {
  version: Text,
  folders: List<Text>,
  files: List<FileView>,
  next: Text?,
}

fn list_root(reader: Reader, request: Request, query: ListQuery) -> FolderView {
  list(reader, request, http.Rest { text: "" }, query)
}

fn list(reader: Reader, request: Request, rest: http.Rest, query: ListQuery) -> FolderView {
  prefix = if rest.text == "" {
    ""
  } else {
    "{requests.path_in(http.Rest { text: rest.text.trim_suffix("/") })}/"
  }

  from = start_of_page(query.from)
  wanted = listing.Wanted { prefix, from, limit: query.limit, recursive: query.recursive }
  database.read(request, state => folder_reply(state, reader.realm, query.version, wanted))
}

pub fn folder_reply(
  state: State,
  realm: Str,
  version: Text?,
  wanted: listing.Wanted,
) -> FolderView {
  release = release_to_read(state, realm, version)
  id = release.tree_in(realm)
  if not listing.is_folder(state, id, wanted.prefix) { fail error.not_found() }
  page = listing.list(state, id, wanted)
  FolderView {
    version: release.version,
    folders: page.items.filter(item => item.file is none).map(item => item.path),
    files: page.items.filter_map(item => file_view(item.path, try item.file)),
    next: page.next_path.map(path => paging.cursor_at(path)),
  }
}

data AtVersion is http.Query { version: Text? }

fn download(
  reader: Reader,
  edit out: http.Stream,
  request: Request,
  rest: http.Rest,
  query: AtVersion,
) {
  path = requests.path_in(rest)
  reply = database.read(request, state => {
    file_reply(state, reader.realm, query.version, path, reader.is_member)
  })

  // This comes first, since a 404 has it too.
  if reply.waiting_in is some(pack) { http.add_response_header("x-waiting-in", pack) }
  served = error.found(reply.file)
  http.add_response_header("x-realm-version", reply.version)
  requests.send_asset(request, edit out, path, served.pack, served.asset)
}

pub data Download { version: Text, file: Served?, waiting_in: Text? }

pub fn file_reply(
  state: State,
  realm: Str,
  version: Text?,
  path: Str,
  is_member: Bool,
) -> Download {
  claim if succeeds {
    if is_member and version is none {
      state.realms.row(realm)?.active() is some(active)
        and waiting.is_highest(state, active.tree_in(realm), active.packs, path, result.waiting_in)
    } else {
      result.waiting_in is none
    }
  }

  release = release_to_read(state, realm, version)

  // A waiting upload is unreleased work, which a game server is never told about.
  may_tell = is_member and version is none
  Download {
    version: release.version,
    file: sheets.file_at(state, release.tree_in(realm), path),
    waiting_in: if may_tell { waiting.pack_at(state, realm, release, path) } else { none },
  }
}

fn explain(reader: Reader, request: Request, rest: http.Rest, query: AtVersion) -> Origin {
  path = requests.path_in(rest)
  database.read(request, state => origin_reply(state, reader.realm, query.version, path))
}

pub fn origin_reply(state: State, realm: Str, version: Text?, path: Str) -> Origin {
  release = release_to_read(state, realm, version)
  error.found(origin.explain(state, release.tree_in(realm), release, path))
}

data ChangesQuery is http.Query {
  since: Text?,
  version: Text?,
  from: Text = "",
  limit: PageSize = paging.usual_page_size,
}

pub data ChangeView { path: Text, change: ChangeKind, file: FileView? }
pub data ChangesView is Json { version: Text, changes: List<ChangeView>, next: Text? }

fn list_changes(reader: Reader, request: Request, query: ChangesQuery) -> ChangesView {
  since = error.check_field("since", query.since, "is needed")  // An empty one is none too.
  from_path = start_of_page(query.from)
  database.read(request, state => {
    changes_reply(state, reader.realm, query.version, since, from_path, query.limit)
  })
}

pub fn changes_reply(
  state: State,
  realm: Str,
  version: Text?,
  since: Str,
  from_path: Str,
  limit: PageSize,
) -> ChangesView {
  first = release_to_read(state, realm, Text(since))
  second = release_to_read(state, realm, version)
  page = catch_up.page(state, first.tree_in(realm), second.tree_in(realm), from_path, limit)
  ChangesView {
    version: second.version,
    changes: page.items.map(change => ChangeView {
      path: change.path,
      change: kind_of(change),
      file: change.after.map(file => file_view(change.path, file)),
    }),
    next: page.next_path.map(path => paging.cursor_at(path)),
  }
}
