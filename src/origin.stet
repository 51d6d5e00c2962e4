// Explains where a served file came from, or why a path serves nothing.
import json { Json }
import ./browse { FileView }
import ./entry { Kind }
import ./listing
import ./state { Realm, State }

data HopView { pack: Text, alias: Text, from: Text, to: Text }
data HiderView { pack: Text, path: Text, kind: Kind }
data HiddenView { pack: Text, path: Text, kind: Kind, by: HiderView }

// `aliases` lead from the path that was asked for to the file's source. `hidden` is what lost out
// at each path on the way, from the top of the stack down.
pub data Origin {
  version: Text,
  file: FileView?,
  uploaded_at: Moment?,
  aliases: List<HopView>,
  hidden: List<HiddenView>,
}

pub Origin is Json

// Returns none if no pack in the stack offers anything at `path`.
pub fn explain(state: State, name: Str, realm: Realm, path: Str) -> Origin? {
  served = listing.file_at(state, name, path)
  aliases = hops_from(state, name, path)
  hidden = hidden_at(state, name, realm, path)
    + aliases.flat_map(hop => hidden_at(state, name, realm, hop.to))
  if served is none and hidden.is_empty() { return none }

  Origin {
    version: realm.version,
    file: served.map(file => browse.file_view(path, file)),
    uploaded_at: served.map(file => file.asset.uploaded_at),
    aliases,
    hidden,
  }
}

fn hops_from(state: State, name: Str, path: Str) -> List<HopView> {
  var hops = List<HopView>(), from = Text(path)
  while listing.file_at(state, name, from)?.via is some(hop) {
    hops.push(HopView { pack: hop.pack, alias: hop.alias, from, to: hop.to })
    from = hop.to
  }

  hops
}

fn hidden_at(state: State, name: Str, realm: Realm, path: Str) -> List<HiddenView> {
  realm.packs.reversed().filter_map(pack => {
    hidden = try state.hidden.get((name, path, pack))
    by = HiderView { pack: hidden.by_pack, path: hidden.by_path, kind: hidden.by_kind }
    HiddenView { pack, path, kind: hidden.kind, by }
  })
}
