// The routes for what's in a pack. Any member may look, and only the pack's owner may edit.
import error
import json { Json }
import server/attachments
import server/http { Request, Response, SignedIn }
import server/rules
import server/saved_state { Tx }
import server/verbs { Verbs }
import ./entry { Asset, Entry, Kind }
import ./paging { PageQuery }
import ./paths { AssetPath, Unsavable }
import ./requests
import ./state { database, State }

const max_file_bytes = 1 << 30
const max_entries = 100_000

pub fn add_routes(edit router: http.Router<Text>) {
  router.read("GET /packs/:pack/entries", list)  // queries.stet lists its query.
  router.write("PUT /packs/:pack/markers/*", add_marker)
  router.write("DELETE /packs/:pack/entries/*", delete)
  router.stream("GET /packs/:pack/files/*", download)
  router.with(http.Options { max_body: max_file_bytes, stream_body: true }, group => {
    group.write_stream("PUT /packs/:pack/files/*", upload)
  })
}

pub fn check_owner(state: State, tx: Tx, pack: Str) {
  claim succeeds == state.is_owner(tx.user_id, pack)

  if not state.packs.has(pack) { fail error.not_found() }
  if not state.is_owner(tx.user_id, pack) {
    fail error.forbidden("Only its owner can change a pack.", code: "not_owner")
  }
}

// Fails unless the caller may put an entry at `path`, in place of any that's there.
fn check_put(state: State, tx: Tx, request: Request, pack: Str, path: Str, kind: Kind) {
  if kind is :file | :alias and paths.why_unsavable(path) is some(reason) {
    fail error.bad_request(explain(reason), code: "bad_path")
  }

  check_owner(state, tx, pack)
  if contradicts_pack(state, pack, path, kind) {
    fail error.conflict(
      "In one pack, nothing can be inside a file, an alias or a removed path.",
      code: "path_conflict",
    )
  }

  if not state.entries.has((pack, path)) and state.entries.count_under(pack) >= max_entries {
    fail error.conflict("A pack holds up to {max_entries} entries.", code: "pack_full")
  }

  check_conditions(request, exists: state.entries.has((pack, path)))
}

// Call this in the change that makes the edit. The library makes a download's ETag and doesn't say
// what it is, so * is the only condition that an edit can check.
fn check_conditions(request: Request, exists: Bool) {
  (if_match, if_none_match) = (request.header("if-match"), request.header("if-none-match"))
  if [if_match, if_none_match].any(condition => condition is some(tags) and tags != "*") {
    fail error.bad_request("An edit's If-Match or If-None-Match can only be *.")
  }

  if (if_match is not none and not exists) or (if_none_match is not none and exists) {
    fail error.new(
      412,
      "The request's condition doesn't hold at that path.",
      code: "precondition_failed",
    )
  }
}

table explain(reason: Unsavable) -> error.Sentence {
  :bad_ending    => "Windows can't save a name that ends in a dot or a space."
  :bad_character => "Windows can't save a name that has a double quote or any of < > | ? * in it."
  :device_name   => "Windows can't save a device's name, such as CON, com1 or nul.png."
}

// A pack may have entries inside its own replace marker, and inside no other kind of entry.
fn contradicts_pack(state: State, pack: Str, path: Str, kind: Kind) -> Bool {
  if kind is not :replace and state.entries.count_prefix((pack, "{path}/")) > 0 { return true }
  paths.folders_of(path).any(folder => {
    state.entries.get((pack, folder)) is some(outer) and outer is not :replace
  })
}

fn put(
  edit state: State,
  edit tx: Tx,
  request: Request,
  pack: Str,
  path: AssetPath,
  entry: Entry,
) -> Response {
  check_put(state, tx, request, pack, path, entry.kind())
  status: u16 = if state.entries.has((pack, path)) { 200 } else { 201 }
  state.entries.put((pack, path), entry)
  note_edit(edit state, edit tx, pack)
  http.json_of(status, view_of(path, entry))
}

fn note_edit(edit state: State, edit tx: Tx, pack: Str) {
  version = tx.new_id()
  if not state.packs.update(pack, row => { row.version = version }) {
    panic("its owner was just checked")
  }
}

data EntryView is Json {
  path: Text,
  kind: Kind,
  size: Int? = none,
  sha256: Text? = none,
  target: Text? = none,
}

data EntryPage is Json { entries: List<EntryView>, next: Text? }

fn view_of(path: Str, entry: Entry) -> EntryView {
  view = EntryView { path, kind: entry.kind() }
  match entry {
    :file(asset) => EntryView { ..view, size: asset.file.blob.size, sha256: asset.file.sha256 }
    :alias(target) => EntryView { ..view, target }
    :remove | :replace => view
  }
}

fn list(_: SignedIn<Text>, request: Request, pack: Str, query: PageQuery) -> EntryPage {
  database.read(request, state => {
    if not state.packs.has(pack) { fail error.not_found() }
    page = state.entries.all()
      .under(pack)
      .page(query.from, query.limit, ((_, path), entry) => view_of(path, entry))
    EntryPage { entries: page.items, next: page.next }
  })
}

fn upload(
  caller: SignedIn<Text>,
  edit out: http.Stream,
  request: Request,
  pack: Str,
  rest: http.Rest,
) {
  path = requests.path_in(rest)
  attachments.receive(
    request,
    rules.caller(caller),
    database.upload_folder(),
    max_file_bytes,
    edit out,
    database,
    // This refuses an upload before its body is read, and says whose quota it counts against.
    (state, tx) => {
      check_put(state, tx, request, pack, path, :file)
      tx.user_id
    },
    (state, tx, file) => put(edit state, edit tx, request, pack, path, :file(Asset {
      file,
      uploaded_at: tx.now,
    })),
  )
}

type MarkerKind = remove | replace | alias
data NewMarker is Json { kind: MarkerKind, target: AssetPath? }

fn add_marker(
  caller: SignedIn<Text>,
  request: Request,
  pack: Str,
  rest: http.Rest,
  new: NewMarker,
) -> Response {
  path = requests.path_in(rest)
  marker: Entry = match (new.kind, new.target) {
    (:remove, none) => :remove
    (:replace, none) => :replace
    (:alias, some(target)) => :alias(target)
    else => fail error.bad_request("An alias needs a target, and other markers can't have one.")
  }

  database.write(
    request,
    caller,
    (state, tx) => put(edit state, edit tx, request, pack, path, marker),
  )
}

fn download(
  _: SignedIn<Text>,
  edit out: http.Stream,
  request: Request,
  pack: Str,
  rest: http.Rest,
) {
  path = requests.path_in(rest)
  some(:file(asset)) = database.state().entries.get((pack, path)) else fail error.not_found()
  requests.send_asset(request, edit out, path, pack, asset)
}

fn delete(caller: SignedIn<Text>, request: Request, pack: Str, rest: http.Rest) -> Response {
  path = requests.path_in(rest)
  database.write(request, caller, (state, tx) => {
    check_owner(state, tx, pack)
    if not state.entries.has((pack, path)) { fail error.not_found() }
    check_conditions(request, exists: true)
    state.entries.remove((pack, path))
    note_edit(edit state, edit tx, pack)
    http.empty(204)
  })
}
