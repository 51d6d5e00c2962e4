// Explains where a served file came from, or why a path serves nothing.
import json { Json }
import ./browse { FileView }
import ./entry { Kind }
import ./history { Release }
import ./sheets { hidden_row, served_row, TreeId }
import ./state { State }
import ./tree { Hidden, Hop }

pub data HopView { pack: Text, alias: Text, from: Text, to: Text }
data HiderView { pack: Text, path: Text, kind: Kind }
data HiddenView { pack: Text, path: Text, kind: Kind, by: HiderView }

// `aliases` lead from the path that was asked for to the file's source. `hidden` is what lost out
// at each path on the way, from the top of the stack down.
pub data Origin {
  version: Text,
  file: FileView?,
  uploaded_at: Moment?,
  aliases: List<HopView>,
  hidden: List<HiddenView>,
}

pub Origin is Json

// `hops` follow one another from `path` to `end`. `via` gives the alias that a path is shown
// through.
spec fn leads(path: Str, hops: [HopView], end: Str, via: fn(Str) -> Hop?) -> Bool {
  end == (hops.last()?.to else path) and every i, hop in hops {
    hop.from == (if i == 0 { path } else { hops[i - 1].to })
      and via(hop.from) == Hop { pack: hop.pack, alias: hop.alias, to: hop.to }
  }
}

// `hops` are all the aliases that the tree's files record, from `path` to its upload.
pub spec fn is_whole_way(state: State, id: TreeId, path: Str, hops: [HopView]) -> Bool {
  end = hops.last()?.to else path
  leads(path, hops, end, at => served_row(state, id, at)?.via)
    and served_row(state, id, end)?.via is none
}

pub proof fn only_one_way(state: State, id: TreeId, path: Str, one: [HopView], other: [HopView]) {
  require is_whole_way(state, id, path, one), is_whole_way(state, id, path, other)
  claim one == other
}

// The release records just this of one of its packs.
spec fn is_recorded(state: State, id: TreeId, release: Release, view: HiddenView) -> Bool {
  release.packs.has(view.pack)
    and hidden_row(state, id, view.path, view.pack) == Hidden {
      kind: view.kind,
      by_pack: view.by.pack,
      by_path: view.by.path,
      by_kind: view.by.kind,
    }
}

// Returns none if no pack in the stack offers anything at `path`.
pub fn explain(state: State, id: TreeId, release: Release, path: Str) -> Origin? {
  claim (result is none)
    == (served_row(state, id, path) is none
      and every pack in release.packs { hidden_row(state, id, path, pack) is none })

  claim if result is some(origin) {
    origin.file == served_row(state, id, path).map(file => browse.file_view(path, file))
      and origin.uploaded_at == served_row(state, id, path)?.asset.uploaded_at
      and is_whole_way(state, id, path, origin.aliases)
  }

  claim if result is some(origin) {
    every view: HiddenView {
      origin.hidden.has(view)
        == (is_recorded(state, id, release, view)
          and (view.path == path or any hop in origin.aliases { hop.to == view.path }))
    }
  }

  served = sheets.file_at(state, id, path)
  aliases = hops_from(state, id, path)
  hidden = hidden_at(state, id, release, path)
    + aliases.flat_map(hop => hidden_at(state, id, release, hop.to))
  if served is none and hidden.is_empty() { return none }

  Origin {
    version: release.version,
    file: served.map(file => browse.file_view(path, file)),
    uploaded_at: served.map(file => file.asset.uploaded_at),
    aliases,
    hidden,
  }
}

pub fn hops_from(state: State, id: TreeId, path: Str) -> List<HopView> {
  claim is_whole_way(state, id, path, result)

  follow(path, at => sheets.file_at(state, id, at)?.via)
}

pub fn follow(path: Str, via: fn(Str) -> Hop?) -> List<HopView> {
  var hops = List<HopView>(), from = Text(path)
  while via(from) is some(hop) {
    invariant leads(path, hops, from, via)

    hops.push(HopView { pack: hop.pack, alias: hop.alias, from, to: hop.to })
    from = hop.to
  }

  hops
}

fn hidden_at(state: State, id: TreeId, release: Release, path: Str) -> List<HiddenView> {
  claim every view: HiddenView {
    result.has(view) == (view.path == path and is_recorded(state, id, release, view))
  }

  claim result.is_empty()
    == every pack in release.packs { hidden_row(state, id, path, pack) is none }

  release.packs.reversed().filter_map(pack => {
    hidden = try sheets.hidden_at(state, id, path, pack)
    by = HiderView { pack: hidden.by_pack, path: hidden.by_path, kind: hidden.by_kind }
    HiddenView { pack, path, kind: hidden.kind, by }
  })
}
