// What a stack's combined tree has to be. These are terms for claims, and never run.
part of tree

// All that's proved of a combined tree.
pub spec fn is_tree_of(layers: [Layer], tree: Tree) -> Bool {
  is_right_for(layers, tree.served)
    and (every original, _ in tree.served { all_show(layers, tree.served, original) })
    and none_dangles(layers, tree.served)
    and any hops: Map<Text, Int> { hops_fall(layers, hops) }
}

// Every file that nothing higher hides is served, from its own pack.
spec fn serves_all_unhidden(served: Map<Text, Served>, layers: [Layer]) -> Bool {
  every level in 0..layers.size { serves_layer(served, layers, level) }
}

spec fn serves_layer(served: Map<Text, Served>, layers: [Layer], level: Int) -> Bool {
  every path: Text { serves(served, layers, level, path) }
}

spec fn serves(served: Map<Text, Served>, layers: [Layer], level: Int, path: Str) -> Bool {
  if 0 <= level < layers.size
      and layers[level].entries.get(path) is some(:file(asset))
      and not is_hidden(layers, level, path) {
    served.get(path) is some(file)
      and file.pack == layers[level].pack
      and file.via is none
      and identical(file.asset, asset)
  } else {
    true
  }
}

// `file` is one that its pack has at `path`, and nothing higher hides it.
spec fn is_unhidden_file(layers: [Layer], path: Str, file: Served) -> Bool {
  any level in 0..layers.size {
    layers[level].pack == file.pack
      and file.source == path
      and file.via is none
      and layers[level].entries.get(path) is some(:file(asset))
      and identical(asset, file.asset)
      and not is_hidden(layers, level, path)
  }
}

// `alias` would show the file that's at `original` at `path`.
spec fn would_show(alias: Alias, original: Str, path: Str) -> Bool {
  is_within(original, alias.target)
    and path.bytes == alias.path.bytes + original.bytes[alias.target.size..]
}

// `hop` is through an alias that's in effect, and that nothing higher hides at `path`.
spec fn is_open(layers: [Layer], path: Str, hop: Hop) -> Bool {
  any alias: Alias {
    is_in_effect(layers, alias)
      and hop.pack == alias.pack
      and hop.alias == alias.path
      and would_show(alias, hop.to, path)
      and not is_hidden(layers, alias.level, path)
  }
}

// `file` is another served file, shown by an alias that nothing higher hides at `path`.
spec fn is_unhidden_alias(
  layers: [Layer],
  served: Map<Text, Served>,
  path: Str,
  file: Served,
) -> Bool {
  file.via is some(hop)
    and is_open(layers, path, hop)
    and served.get(hop.to) is some(original)
    and identical(file, Served { ..original, via: hop })
}

// `alias` shows the file that's at `original`, unless something higher hides it there.
spec fn shows(layers: [Layer], served: Map<Text, Served>, alias: Alias, original: Str) -> Bool {
  every path: Text {
    if would_show(alias, original, path) and not is_hidden(layers, alias.level, path) {
      served.get(path)?.via is some(hop)
        and hop.pack == alias.pack
        and hop.alias == alias.path
        and hop.to == original
    }
  }
}

spec fn all_show(layers: [Layer], served: Map<Text, Served>, original: Str) -> Bool {
  every alias: Alias {
    if is_in_effect(layers, alias) { shows(layers, served, alias, original) }
  }
}

// `file` has the bytes and the pack of an upload that's served at its own path. So no alias brings
// back a hidden file, and no aliases show one another a file that no pack has.
spec fn is_from_upload(served: Map<Text, Served>, file: Served) -> Bool {
  served.get(file.source) is some(upload) and identical(upload, Served { ..file, via: none })
}

spec fn is_right_for(layers: [Layer], served: Map<Text, Served>) -> Bool {
  serves_all_unhidden(served, layers) and every path, file in served {
    (is_unhidden_file(layers, path, file) or is_unhidden_alias(layers, served, path, file))
      and is_from_upload(served, file)
  }
}

spec fn has_file_within(served: Map<Text, Served>, place: Str) -> Bool {
  any path, _ in served { is_within(path, place) }
}

spec fn none_dangles(layers: [Layer], served: Map<Text, Served>) -> Bool {
  every alias: Alias {
    if is_in_effect(layers, alias) { has_file_within(served, alias.target) }
  }
}

spec fn keeps_served(before: Map<Text, Served>, after: Map<Text, Served>) -> Bool {
  every path, file in before { after.get(path) is some(kept) and identical(kept, file) }
}
