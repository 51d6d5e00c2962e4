// Shows a lead what activating a stack or restoring a release would change, without changing
// anything.
import format { Flat }
import json { Json }
import server/http { Request, Response }
import server/verbs { Verbs }
import ./accounts { Lead }
import ./activation
import ./browse { FileView }
import ./choices { Stack }
import ./fingerprints
import ./history { Release }
import ./origin { HopView, is_whole_way }
import ./paging { Page, PageSize }
import ./paths { AssetPath }
import ./refusals
import ./requests
import ./restoration
import ./sheets { serves_just, served_row, TreeId }
import ./state { database, State }
import ./tree { Files, Flaw, Served }
import ./tree_changes { Change, ChangeKind, kind_of }

pub fn add_routes(edit router: http.Router<Text>) {
  router.with(requests.whole_tree, group => { group.read("POST /realms/:realm/preview", preview) })
}

data Proposal is Json {
  packs: Stack?,
  release: Text?,
  from: Text = "",
  limit: PageSize = paging.usual_page_size,
}

// A page's `next`. It has the path that the following page starts from, and the fingerprint of the
// preview that both belong to.
pub data Cursor { fingerprint: Text, path: Text }

pub Cursor is Shown, FromText {
  fn text(self) -> Text { "{@fingerprint}.{paging.cursor_at(@path)}" }

  fn read(text: Str) -> Cursor? {
    (fingerprint, rest) = text.cut('.')
    if not fingerprints.is_well_formed(fingerprint) { return none }
    Cursor { fingerprint, path: try AssetPath.of(try paging.path_in(try rest)) }
  }
}

data ChangeView { path: Text, change: ChangeKind, before: Side?, after: Side? }
pub data Side { file: Flat<FileView>, uploaded_at: Moment, aliases: List<HopView> }

// `totals` counts the changes on every page, by kind.
pub data Preview {
  fingerprint: Text,
  totals: Map<Text, Int>,
  changes: List<ChangeView>,
  next: Cursor?,
}

pub Preview is Json { fingerprint as "preview" }

// Only `of_stack` and `of_release` may refuse a choice, since agreement.stet's proofs are of them.
fn preview(_: Lead, request: Request, realm: Str, proposal: Proposal) -> Response {
  choice = choices.from_fields(proposal.packs, proposal.release)
  from: Cursor? = if proposal.from == "" {
    none
  } else {
    paging.check_from(Cursor.read(proposal.from))
  }

  database.read(request, state => {
    seen = {
      match choice {
        :stack(packs) => of_stack(state, realm, packs, from, proposal.limit)
        :release(version) => of_release(state, realm, version, from, proposal.limit)
      }
    } catch Flaw(flaw) {
      return refusals.of_flaw(flaw)
    }

    http.json_of(200, seen)
  })
}

// `from` is none for the first page.
pub fn of_stack(
  state: State,
  realm: Str,
  packs: [Text],
  from: Cursor?,
  limit: PageSize,
) -> Preview {
  claim if succeeds {
    starts_from_active(state, realm, result) and is_in_series(from, result)
  }

  claim if succeeds and activation.combine(state, packs) returns combined {
    foretells(result, combined.tree.served)
  }

  active = history.active(state, realm)
  fingerprint = fingerprints.of_stack(state, active, packs)
  fingerprints.check(from?.fingerprint, fingerprint)
  next = activation.combine(state, packs)
  compare(state, active.tree_in(realm), next.tree.served, fingerprint, from, limit)
}

pub fn of_release(
  state: State,
  realm: Str,
  version: Str,
  from: Cursor?,
  limit: PageSize,
) -> Preview {
  claim if succeeds {
    starts_from_active(state, realm, result) and is_in_series(from, result)
  }

  claim if succeeds and restoration.restorable(state, realm, version) returns release {
    came_true(state, release.tree_in(realm), result)
  }

  active = history.active(state, realm)
  fingerprint = fingerprints.of_release(active, version)
  fingerprints.check(from?.fingerprint, fingerprint)
  next = sheets.files_of(state, restoration.restorable(state, realm, version).tree_in(realm))
  compare(state, active.tree_in(realm), next, fingerprint, from, limit)
}

// `page` has the same fingerprint as the page that led to it, and as the one that it leads to.
spec fn is_in_series(from: Cursor?, page: Preview) -> Bool {
  (if from is some(cursor) { cursor.fingerprint == page.fingerprint })
    and if page.next is some(next) { next.fingerprint == page.fingerprint }
}

spec fn starts_from(state: State, id: TreeId, seen: Preview) -> Bool {
  every change in seen.changes { is_side_of(state, id, change.path, change.before) }
}

spec fn starts_from_active(state: State, realm: Str, seen: Preview) -> Bool {
  state.realms.row(realm) is some(row) and starts_from(state, row.active().tree_in(realm), seen)
}

// `seen` comes true in any stored tree that serves just `next`.
spec fn foretells(seen: Preview, next: Files) -> Bool {
  every activated: State {
    every saved: TreeId {
      if serves_just(activated, saved, next) { came_true(activated, saved, seen) }
    }
  }
}

fn compare(
  state: State,
  id: TreeId,
  next: Files,
  fingerprint: Str,
  from: Cursor?,
  limit: PageSize,
) -> Preview {
  claim starts_from(state, id, result) and foretells(result, next)

  changes = changes_to_show(state, id, next)
  totals = Map.of(
    ChangeKind.all,
    kind => (Text(kind.name), changes.count(change => kind_of(change) == kind)),
  )

  page = page_of(changes, from?.path else "", limit)
  Preview {
    fingerprint,
    totals,
    changes: page.items.map(change => view_of(state, id, next, change)),
    next: page.next_path.map(path => Cursor { fingerprint, path }),
  }
}

spec fn lists(changes: [Change], path: Str) -> Bool {
  any change in changes { change.path == path }
}

spec fn is_alias_of_listed(changes: [Change], file: Served?) -> Bool {
  file?.via is some(hop) and lists(changes, hop.to)
}

// A stored file records only its first alias. Its origin also changes with that of the file that
// the alias shows.
fn changes_to_show(state: State, id: TreeId, next: Files) -> List<Change> {
  claim every change in result {
    change.before == served_row(state, id, change.path) and change.after == next.get(change.path)
  }

  claim every path: Text {
    lists(result, path)
      == (served_row(state, id, path) != next.get(path)
        or is_alias_of_listed(result, next.get(path)))
  }

  claim result.all_distinct(change => change.path)

  var changes = tree_changes.between(state, id, next)
  var listed = Set.of(changes.map(change => change.path))
  loop {
    invariant every path: Text { listed.has(path) == lists(changes, path) }
    invariant every change in changes {
      change.before != change.after or (change.after?.via is some(hop) and listed.has(hop.to))
    }

    further = next.filter((path, file) => {
      file.via is some(hop) and listed.has(hop.to) and not listed.has(path)
    })

    if further.is_empty() { return changes }
    listed.extend(further.keys())
    changes += further.map((path, file) => Change { path, before: file, after: file })
  }
}

fn page_of(take changes: List<Change>, from: Str, limit: PageSize) -> Page<Change> {
  proved require changes.all_distinct(change => change.path)

  // It has just the changes from `from` until the next page, and is full if there is one.
  claim every change: Change {
    result.items.has(change)
      == ((old changes).has(change)
        and from <= change.path
        and not (result.next_path is some(next) and next <= change.path))
  }

  claim result.items.size <= limit and (result.next_path is none or result.items.size == limit)

  changes.sort_by(change => change.path[..])
  remaining = changes[changes.partition_point(change => change.path < from)..]
  Page { items: remaining.first_items(limit), next_path: remaining.get(limit)?.path }
}

// `side` has the file that the tree has at `path`, and each alias on the way to its upload.
spec fn is_side_of(state: State, id: TreeId, path: Str, side: Side?) -> Bool {
  file = served_row(state, id, path) else return side is none
  side is some(shown)
    and shown.file.value == browse.file_view(path, file)
    and shown.uploaded_at == file.asset.uploaded_at
    and is_whole_way(state, id, path, shown.aliases)
}

pub spec fn came_true(activated: State, id: TreeId, seen: Preview) -> Bool {
  every change in seen.changes { is_side_of(activated, id, change.path, change.after) }
}

fn view_of(state: State, id: TreeId, next: Files, change: Change) -> ChangeView {
  proved require change.before == served_row(state, id, change.path)
  proved require change.after == next.get(change.path)
  claim result.path == change.path and is_side_of(state, id, result.path, result.before)
  claim every activated: State {
    every saved: TreeId {
      if serves_just(activated, saved, next) {
        is_side_of(activated, saved, result.path, result.after)
      }
    }
  }

  path = change.path
  ChangeView {
    path,
    change: kind_of(change),
    before: side_of(path, change.before, origin.hops_from(state, id, path)),
    after: side_of(path, change.after, origin.follow(path, at => next.get(at)?.via)),
  }
}

fn side_of(path: Str, served: Served?, take aliases: List<HopView>) -> Side? {
  file = try served
  Side { file: Flat(browse.file_view(path, file)), uploaded_at: file.asset.uploaded_at, aliases }
}

// So each side says just what that path's origin does.
pub proof fn side_agrees_with_origin(
  state: State,
  id: TreeId,
  release: Release,
  path: Str,
  side: Side?,
) {
  require is_side_of(state, id, path, side)
  claim if origin.explain(state, id, release, path) returns told {
    side?.file.value == told?.file
      and side?.uploaded_at == told?.uploaded_at
      and (side is none or side?.aliases == told?.aliases)
  }

  if side is some(shown) and origin.explain(state, id, release, path) returns some(told) {
    origin.only_one_way(state, id, path, shown.aliases, told.aliases)
  }
}
