// Makes a stack active. A realm stores its whole combined tree, so later edits to its packs don't
// reach it, and every read of a path gets its answer from one row.
import error
import ./entry { Entry }
import ./history { Release, Stamp }
import ./overlay { Layer, Overlay }
import ./sheets { holds_just, TreeId }
import ./state { State }
import ./tree { Flaw, is_tree_of, Tree }

// The most entries that a stack's packs may hold, and the most paths that they may come to.
pub const max_paths = 200_000

// `layer` has just the entries that are stored for `pack`.
spec fn is_layer_of(state: State, pack: Str, layer: Layer) -> Bool {
  layer.pack == pack and every path: Text {
    identical(layer.entries.get(path), state.entries.row((pack, path)))
  }
}

spec fn are_layers_of(state: State, packs: [Text], layers: [Layer]) -> Bool {
  layers.size == packs.size and every level, pack in packs {
    state.packs.row(pack) is not none and is_layer_of(state, pack, layers[level])
  }
}

// `next` is the combined tree of the stored `packs`, in that order.
pub spec fn is_tree_for(state: State, packs: [Text], next: Tree) -> Bool {
  any layers: List<Layer> {
    are_layers_of(state, packs, layers) and is_tree_of(layers, next)
  }
}

// The stored tree is just the combined tree of `packs`, as they were `before`.
pub spec fn is_activated(before: State, after: State, id: TreeId, packs: [Text]) -> Bool {
  any next: Tree {
    is_tree_for(before, packs, next) and holds_just(after, id, next)
  }
}

// `release` has the stack that was active `before`, and serves and hides just what that did.
pub spec fn changes_nothing(before: State, after: State, realm: Str, release: Release) -> Bool {
  before.realms.row(realm)?.active() is some(active)
    and active.packs == release.packs
    and sheets.has_same_rows(before, active.tree_in(realm), after, release.tree_in(realm))
}

// Each of `packs` is stored alike in both, whatever the other packs hold.
pub spec fn has_same_packs(one: State, other: State, packs: [Text]) -> Bool {
  every pack in packs {
    (one.packs.row(pack) is none) == (other.packs.row(pack) is none) and every path: Text {
      identical(one.entries.row((pack, path)), other.entries.row((pack, path)))
    }
  }
}

// A stack's tree, and its packs as they were when they were combined.
pub type Combined { layers: List<Layer>, pub readonly tree: Tree }
  claim is_tree_of(@layers, @tree)

// Makes `packs` the realm's active stack, and returns its release. Other writers wait for this, so
// it takes a tree that was combined `earlier`, and only combines the packs again if they've changed
// since.
pub fn activate(
  edit state: State,
  realm: Str,
  packs: [Text],
  earlier: Combined,
  stamp: Stamp,
) -> Release {
  claim if are_layers_of(old state, packs, earlier.layers) { tree.combine never called }

  // Either way, it installs what `combine` made of these packs, which is what a preview shows.
  claim if are_layers_of(old state, packs, earlier.layers) {
    succeeds and holds_just(state, result.tree_in(realm), earlier.tree)
  }

  claim if not are_layers_of(old state, packs, earlier.layers) {
    (if combine(old state, packs) fails _ { fails })
      and if combine(old state, packs) returns next {
        succeeds and holds_just(state, result.tree_in(realm), next.tree)
      }
  }

  // It makes a release just if that changes something.
  claim if succeeds {
    if changes_nothing(old state, state, realm, result) {
      identical(state, old state) and state.realms.row(realm)?.active() == result
    } else {
      history.is_added(old state, state, realm, result)
        and result.version == stamp.version
        and not sheets.is_used(old state, stamp.version)
    }
  }

  claim if succeeds { result.packs == packs }
  claim if succeeds { is_activated(old state, state, result.tree_in(realm), packs) }
  claim sheets.spares_releases(old state, state)
  claim if fails { identical(state, old state) }

  if is_current(state, packs, earlier.layers) {
    install(edit state, realm, packs, earlier.tree, stamp)
  } else {
    install(edit state, realm, packs, combine(state, packs).tree, stamp)
  }
}

// Stores `next` as a new release, unless the active one already has just that stack and tree.
fn install(edit state: State, realm: Str, packs: [Text], next: Tree, stamp: Stamp) -> Release {
  current = copy state.realms.get(realm)?.active()
  if current is some(active)
      and active.packs == packs
      and sheets.holds(state, active.tree_in(realm), next) {
    return active
  }

  // A new realm has no sheet to share. The one that's about to be written is still blank, so with
  // that as its base, the tree is stored whole.
  base = current?.tree_in(realm).base else stamp.version
  saved = sheets.save(edit state, base, stamp.version, next)
  release = Release {
    version: stamp.version,
    packs,
    tree: saved,
    files: next.served.size,
    made_at: stamp.made_at,
    made_by: stamp.made_by,
  }

  history.add(edit state, realm, release)
  release
}

fn is_current(state: State, packs: [Text], layers: [Layer]) -> Bool {
  claim result == are_layers_of(state, packs, layers)

  layers.map(layer => layer.pack) == packs
    and layers.all(layer => state.packs.has(layer.pack) and layer == layer_of(state, layer.pack))
}

// Combines `packs` as they are now, from the bottom up.
pub fn combine(state: State, packs: [Text]) -> Combined {
  claim if succeeds { are_layers_of(state, packs, result.layers) }
  claim if succeeds {
    every pack in packs { packs.count_of(pack) == 1 }
  }

  if Set.of(packs).size != packs.size {
    fail error.bad_request("A pack can be in a stack only once.", code: "repeated_pack")
  }

  if packs.find_where(pack => not state.packs.has(pack)) is some(level) {
    fail error.new(422, "Pack {level + 1} of that stack doesn't exist.", code: "unknown_pack")
  }

  if packs.sum(pack => state.entries.count_under(pack)) > max_paths { fail Flaw.too_large }
  var stack = Overlay()
  for pack in packs { stack.push(layer_of(state, pack)) }

  Combined { tree: tree.combine(stack, max_paths), layers: stack.layers }
}

fn layer_of(state: State, pack: Str) -> Layer {
  claim is_layer_of(state, pack, result)

  var entries = Map<Text, Entry>()
  for row in state.entries.all().under(pack) {
    invariant every path: Text {
      if entries.has(path) {
        identical(entries.get(path), state.entries.row((pack, path)))
      } else {
        state.entries.row((pack, path)) is none or _rest.rows_left().has((pack, path))
      }
    }

    entries[row.key().1] = row.value()
  }

  Layer { pack, entries }
}
