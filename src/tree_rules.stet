// What a stack's combined tree has to be. These are terms for claims, and never run.
part of tree

// All that's proved of a combined tree.
pub spec fn is_tree_of(layers: [Layer], tree: Tree) -> Bool {
  is_right_for(layers, tree.served)
    and (every original, _ in tree.served { all_show(layers, tree, original) })
    and is_truthful(layers, tree)
    and tells_of_entries(layers, tree.hidden)
    and none_dangles(layers, tree.served)
    and none_clashes(tree.served)
    and any hops: Map<Text, Int> { hops_fall(layers, hops) }
}

// Every file that nothing higher hides is served, from its own pack.
spec fn serves_all_unhidden(served: Map<Text, Served>, layers: [Layer]) -> Bool {
  every level in 0..layers.size { serves_layer(served, layers, level) }
}

spec fn serves_layer(served: Map<Text, Served>, layers: [Layer], level: Int) -> Bool {
  every path: Text { serves(served, layers, level, path) }
}

spec fn serves(served: Map<Text, Served>, layers: [Layer], level: Int, path: Str) -> Bool {
  if 0 <= level < layers.size
      and layers[level].entries.get(path) is some(:file(asset))
      and not is_hidden(layers, level, path) {
    served.get(path) is some(file)
      and file.pack == layers[level].pack
      and file.via is none
      and identical(file.asset, asset)
  } else {
    true
  }
}

// `file` is one that its pack has at `path`, and nothing higher hides it.
spec fn is_unhidden_file(layers: [Layer], path: Str, file: Served) -> Bool {
  any level in 0..layers.size {
    layers[level].pack == file.pack
      and file.source == path
      and file.via is none
      and layers[level].entries.get(path) is some(:file(asset))
      and identical(asset, file.asset)
      and not is_hidden(layers, level, path)
  }
}

// `alias` would show the file that's at `original` at `path`.
spec fn would_show(alias: Alias, original: Str, path: Str) -> Bool {
  is_within(original, alias.target)
    and path.bytes == alias.path.bytes + original.bytes[alias.target.size..]
}

// `hop` is through an alias that's in effect, and that nothing higher hides at `path`.
spec fn is_open(layers: [Layer], path: Str, hop: Hop) -> Bool {
  any alias: Alias {
    is_in_effect(layers, alias)
      and hop.pack == alias.pack
      and hop.alias == alias.path
      and would_show(alias, hop.to, path)
      and not is_hidden(layers, alias.level, path)
  }
}

// `file` is another served file, shown by an alias that nothing higher hides at `path`.
spec fn is_unhidden_alias(
  layers: [Layer],
  served: Map<Text, Served>,
  path: Str,
  file: Served,
) -> Bool {
  file.via is some(hop)
    and is_open(layers, path, hop)
    and served.get(hop.to) is some(original)
    and identical(file, Served { ..original, via: hop })
}

// `alias` shows the file that's at `original`, or else it's noted that something higher hides it.
spec fn shows(layers: [Layer], tree: Tree, alias: Alias, original: Str) -> Bool {
  every path: Text {
    if would_show(alias, original, path) {
      if is_hidden(layers, alias.level, path) {
        tree.hidden.has((path, alias.pack))
      } else {
        tree.served.get(path)?.via is some(hop)
          and hop.pack == alias.pack
          and hop.alias == alias.path
          and hop.to == original
      }
    }
  }
}

spec fn all_show(layers: [Layer], tree: Tree, original: Str) -> Bool {
  every alias: Alias {
    if is_in_effect(layers, alias) { shows(layers, tree, alias, original) }
  }
}

// `file` has the bytes and the pack of an upload that's served at its own path. So no alias brings
// back a hidden file, and no aliases show one another a file that no pack has.
spec fn is_from_upload(served: Map<Text, Served>, file: Served) -> Bool {
  served.get(file.source) is some(upload) and identical(upload, Served { ..file, via: none })
}

spec fn is_right_for(layers: [Layer], served: Map<Text, Served>) -> Bool {
  serves_all_unhidden(served, layers) and every path, file in served {
    (is_unhidden_file(layers, path, file) or is_unhidden_alias(layers, served, path, file))
      and is_from_upload(served, file)
  }
}

spec fn has_file_within(served: Map<Text, Served>, place: Str) -> Bool {
  any path, _ in served { is_within(path, place) }
}

spec fn none_dangles(layers: [Layer], served: Map<Text, Served>) -> Bool {
  every alias: Alias {
    if is_in_effect(layers, alias) { has_file_within(served, alias.target) }
  }
}

// No folder, nor the top, holds two files or folders whose names differ only in case.
spec fn none_clashes(served: Map<Text, Served>) -> Bool {
  every one: Text {
    every other: Text {
      if has_file_within(served, one) and has_file_within(served, other) {
        not paths.clash(one, other)
      }
    }
  }
}

// The layer at `level` has an entry of this kind at `path` that has lost: a file that's hidden, or
// an alias that isn't in effect.
spec fn has_lost(layers: [Layer], level: Int, path: Str, kind: Kind) -> Bool {
  0 <= level < layers.size and match layers[level].entries.get(path) {
    some(:file(_)) => kind is :file and is_hidden(layers, level, path)
    some(:alias(_)) => kind is :alias and is_covered(layers, level, path)
    else => false
  }
}

// Each entry that has lost is noted as hidden.
spec fn tells_of_entries(layers: [Layer], hidden: Map<(Text, Text), Hidden>) -> Bool {
  every level in 0..layers.size {
    every path: Text { tells_of(layers, hidden, level, path) }
  }
}

spec fn tells_of(
  layers: [Layer],
  hidden: Map<(Text, Text), Hidden>,
  level: Int,
  path: Str,
) -> Bool {
  if has_lost(layers, level, path, :file) or has_lost(layers, level, path, :alias) {
    hidden.has((path, layers[level].pack))
  } else {
    true
  }
}

// An alias that's in effect at `level` would show a served file at `path`.
spec fn is_offered(layers: [Layer], served: Map<Text, Served>, level: Int, path: Str) -> Bool {
  any alias: Alias {
    is_in_effect(layers, alias)
      and alias.level == level
      and any original, _ in served { would_show(alias, original, path) }
  }
}

// The entry that `hidden` blames is there, is above `level`, and hides `path`.
spec fn is_to_blame(layers: [Layer], level: Int, path: Str, hidden: Hidden) -> Bool {
  any higher in 0..layers.size {
    higher > level
      and layers[higher].pack == hidden.by_pack
      and layers[higher].entries.get(hidden.by_path) is some(entry)
      and entry.kind() == hidden.by_kind
      and hides(hidden.by_path, entry, path)
  }
}

// `hidden` is something that the layer at `level` would have served, and the right entry is blamed.
spec fn is_true_at(
  layers: [Layer],
  served: Map<Text, Served>,
  level: Int,
  path: Str,
  hidden: Hidden,
) -> Bool {
  is_to_blame(layers, level, path, hidden)
    and (has_lost(layers, level, path, hidden.kind)
      or (hidden.kind is :alias and is_offered(layers, served, level, path)))
}

spec fn is_truthful(layers: [Layer], tree: Tree) -> Bool {
  every (path, pack), hidden in tree.hidden {
    any level in 0..layers.size {
      layers[level].pack == pack and is_true_at(layers, tree.served, level, path, hidden)
    }
  }
}

// No served file has changed, and no note of a hidden one has gone.
spec fn only_grows(before: Tree, after: Tree) -> Bool {
  (every path, file in before.served {
    after.served.get(path) is some(kept) and identical(kept, file)
  }) and every key, _ in before.hidden { after.hidden.has(key) }
}
