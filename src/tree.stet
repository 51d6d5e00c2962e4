// Combines a stack into one tree. A folder isn't stored: it exists while a file is served in it.
part tree_rules

import ./aliases { Alias, hops_fall, is_covered, is_in_effect }
import ./clashes
import ./entry { Asset, Kind }
import ./overlay { hides, is_hidden, Layer, Overlay, Spot }
import ./paths { AssetPath, is_within }

// A file in the tree. `pack` supplies it, and has it at `source`, which is another path if it's
// shown `via` an alias.
pub data Served { pack: Text, source: Text, asset: Asset, via: Hop? = none }

// One step through the alias that `pack` has at the path `alias`. It leads `to` another served
// file.
pub data Hop { pack: Text, alias: Text, to: Text }

// Something that a pack would have served, and the higher entry that's in its way.
pub data Hidden { kind: Kind, by_pack: Text, by_path: Text, by_kind: Kind }

pub type Files = Map<Text, Served>  // by path

pub type Tree {
  pub readonly served: Files = Map(),
  pub readonly hidden: Map<(Text, Text), Hidden> = Map(),  // by path and pack
}

// Why a stack can't be combined.
pub type Flaw =
  | looping(List<Alias>)
  | dangling(List<Alias>)
  | path_too_long(Alias)  // It would show a file at a path that nobody could ask for.
  | too_large
  | case_clash(List<Text>)  // The paths of the files and folders, in byte order.

// Aliases of folders can multiply a tree, so this gives up past `max_paths`, served or hidden.
pub fn combine(stack: Overlay, max_paths: Int) -> Tree {
  claim if succeeds { is_tree_of(stack.layers, result) }

  in_effect = aliases.in_effect(stack)
  _ = aliases.count_hops(stack, in_effect) catch e { fail Flaw.looping(e.aliases) }

  var tree = place_files(stack)
  tree.check_size(max_paths)
  tree.show_aliases(stack, in_effect, max_paths)

  broken = dangling(tree.served, in_effect)
  if not broken.is_empty() { fail Flaw.dangling(broken) }

  check_names(tree.served.map((path, _) => path[..]))
  tree
}

pub fn check_names(files: [Str]) {
  claim fails == any place: Text { clashes.is_clashing(files, place) }

  clashing = clashes.among(files)
  if not clashing.is_empty() { fail Flaw.case_clash(clashing.keys().sorted()) }
}

fn place_files(stack: Overlay) -> Tree {
  claim serves_all_unhidden(result.served, stack.layers)
  claim every path, file in result.served { is_unhidden_file(stack.layers, path, file) }
  claim is_truthful(stack.layers, result) and tells_of_entries(stack.layers, result.hidden)

  var tree = Tree {}
  for level, layer in stack.layers {
    for path, entry in layer.entries {
      invariant every lower in 0..level { serves_layer(tree.served, stack.layers, lower) }
      invariant every done, _ in layer.entries {
        _rest.has(done) or serves(tree.served, stack.layers, level, done)
      }

      invariant every lower in 0..level {
        every at: Text { tells_of(stack.layers, tree.hidden, lower, at) }
      }

      invariant every done, _ in layer.entries {
        _rest.has(done) or tells_of(stack.layers, tree.hidden, level, done)
      }

      invariant every (at, pack), hidden in tree.hidden {
        any loser in 0..stack.layers.size {
          stack.layers[loser].pack == pack
            and is_to_blame(stack.layers, loser, at, hidden)
            and has_lost(stack.layers, loser, at, hidden.kind)
        }
      }

      if entry is :remove | :replace { continue }
      prove every lower in 0..level { is_hidden(stack.layers, lower, path) }
      if stack.hider(level, path) is some(hider) {
        // An entry inside an alias leaves it in effect. `show` finds which of its files that hides.
        if entry is :alias(_) and hider.path.size > path.size { continue }
        tree.hidden[(path, layer.pack)] = hidden_by(stack, hider, entry.kind())
      } else if entry is :file(asset) {
        tree.served[path] = Served { pack: layer.pack, source: path, asset }
      }
    }
  }

  tree
}

// Offers each served file to the aliases that point at it, or at a folder around it. What they show
// is then offered in its turn.
fn Tree.show_aliases(edit self, stack: Overlay, in_effect: [Alias], max_paths: Int) {
  proved require is_right_for(stack.layers, @served) and is_truthful(stack.layers, self)
  proved require every alias: Alias { in_effect.has(alias) == is_in_effect(stack.layers, alias) }
  claim is_right_for(stack.layers, @served) and is_truthful(stack.layers, self)
  claim only_grows(old self, self)
  claim if succeeds {
    every original, _ in @served { all_show(stack.layers, self, original) }
  }

  by_target = in_effect.group_by(alias => alias.target)
  var waiting = @served.keys()
  while waiting.pop() is some(original) {
    // Each served file has been offered to every alias, or is waiting to be.
    invariant every path in waiting { @served.has(path) }
    invariant is_right_for(stack.layers, @served) and is_truthful(stack.layers, self)
    invariant every path, _ in @served { waiting.has(path) or all_show(stack.layers, self, path) }

    places = paths.places_of(original)
    for done, target in places {
      invariant every path, _ in @served {
        path == original or waiting.has(path) or all_show(stack.layers, self, path)
      }

      invariant every alias in in_effect {
        if places[..done].has(alias.target) { shows(stack.layers, self, alias, original) }
      }

      if by_target.get(target) is some(pointing) {
        @offer(stack, pointing, original, edit waiting, max_paths)
      }
    }
  }
}

// Shows `original` through each alias, and adds the paths that they serve to `waiting`.
fn Tree.offer(
  edit self,
  stack: Overlay,
  pointing: [Alias],
  original: Str,
  edit waiting: List<Text>,
  max_paths: Int,
) {
  proved require is_right_for(stack.layers, @served) and is_truthful(stack.layers, self)
  proved require @served.has(original)
  proved require every alias in pointing {
    is_in_effect(stack.layers, alias) and is_within(original, alias.target)
  }

  claim is_right_for(stack.layers, @served)
    and is_truthful(stack.layers, self)
    and only_grows(old self, self)
  claim every path in old waiting { waiting.has(path) }
  claim every path in waiting { (old waiting).has(path) or @served.has(path) }
  claim every path, _ in @served { (old @served).has(path) or waiting.has(path) }
  claim if succeeds {
    every alias in pointing { shows(stack.layers, self, alias, original) }
  }

  for alias in pointing {
    path = "{alias.path}{original[alias.target.size..]}"
    if @show(stack, alias, original, path) { waiting.push(path) }
    @check_size(max_paths)
  }
}

// Serves the file at `original` at `path` too. Returns false if a higher layer hides it there.
fn Tree.show(edit self, stack: Overlay, alias: Alias, original: Str, path: Str) -> Bool {
  proved require is_right_for(stack.layers, @served) and is_truthful(stack.layers, self)
  proved require is_in_effect(stack.layers, alias) and would_show(alias, original, path)
  proved require @served.has(original)
  claim is_right_for(stack.layers, @served)
    and is_truthful(stack.layers, self)
    and only_grows(old self, self)
  claim every other, _ in @served {
    (old @served).has(other) or (succeeds and result and other == path)
  }

  claim if succeeds {
    shows(stack.layers, self, alias, original) and (not result or @served.has(path))
  }

  pack = stack.layers[alias.level].pack
  if stack.hider(alias.level, path) is some(hider) {
    hidden = hidden_by(stack, hider, :alias)
    prove is_to_blame(stack.layers, alias.level, path, hidden)
    prove is_offered(stack.layers, @served, alias.level, path)
    @hidden[(path, pack)] = hidden
    return false
  }

  if AssetPath.of(path) is none { fail Flaw.path_too_long(alias) }
  if @served.has(path) { panic("a pack has nothing inside its own alias") }
  file = @served.get(original) else panic("only a served file is offered")
  @served[path] = Served { ..file, via: Hop { pack, alias: alias.path, to: original } }
  true
}

fn Tree.check_size(self, max_paths: Int) {
  if @served.size + @hidden.size > max_paths { fail Flaw.too_large }
}

fn dangling(served: Map<Text, Served>, in_effect: [Alias]) -> List<Alias> {
  claim every alias in in_effect { result.has(alias) != has_file_within(served, alias.target) }

  var missing = Set.of(in_effect.map(alias => alias.target))
  for path, _ in served {
    invariant every alias in in_effect {
      missing.has(alias.target)
        != any done, _ in served { not _rest.has(done) and is_within(done, alias.target) }
    }

    remove_places(edit missing, path)
  }

  in_effect.filter(alias => missing.has(alias.target))
}

fn remove_places(edit missing: Set<Text>, path: Str) {
  claim every place: Text {
    missing.has(place) == ((old missing).has(place) and not is_within(path, place))
  }

  places = paths.places_of(path)
  for place in places { _ = missing.swap_remove(place) }
}

fn hidden_by(stack: Overlay, hider: Spot, kind: Kind) -> Hidden {
  Hidden {
    kind,
    by_pack: stack.layers[hider.level].pack,
    by_path: hider.path,
    by_kind: stack.entry_at(hider).kind(),
  }
}
