// Combines a stack into one tree. A folder isn't stored: it exists while a file is served in it.
import ./entry { Asset, Kind }
import ./overlay { is_hidden, Layer, Overlay, Spot }

// A file in the tree, and the pack that supplies it.
pub data Served { pack: Text, asset: Asset }

// Something that a pack would have served, and the higher entry that's in its way.
pub data Hidden { kind: Kind, by_pack: Text, by_path: Text, by_kind: Kind }

pub type Tree {
  pub readonly served: Map<Text, Served> = Map(),          // by path
  pub readonly hidden: Map<(Text, Text), Hidden> = Map(),  // by path and pack
}

// Every file that nothing higher hides is served, from its own pack.
pub spec fn serves_all_unhidden(served: Map<Text, Served>, layers: [Layer]) -> Bool {
  every level in 0..layers.size { serves_layer(served, layers, level) }
}

spec fn serves_layer(served: Map<Text, Served>, layers: [Layer], level: Int) -> Bool {
  every path: Text { serves(served, layers, level, path) }
}

spec fn serves(served: Map<Text, Served>, layers: [Layer], level: Int, path: Str) -> Bool {
  if 0 <= level < layers.size
      and layers[level].entries.get(path) is some(:file(asset))
      and not is_hidden(layers, level, path) {
    served.get(path) is some(file)
      and file.pack == layers[level].pack
      and identical(file.asset, asset)
  } else {
    true
  }
}

// `file` is one that its pack has at `path`, and nothing higher hides it.
pub spec fn is_unhidden_file(layers: [Layer], path: Str, file: Served) -> Bool {
  any level in 0..layers.size {
    layers[level].pack == file.pack
      and layers[level].entries.get(path) is some(:file(asset))
      and identical(asset, file.asset)
      and not is_hidden(layers, level, path)
  }
}

pub fn combine(stack: Overlay) -> Tree {
  claim serves_all_unhidden(result.served, stack.layers)
  claim every path, file in result.served { is_unhidden_file(stack.layers, path, file) }

  var tree = Tree {}
  for level, layer in stack.layers {
    invariant every lower in 0..level { serves_layer(tree.served, stack.layers, lower) }

    for path, entry in layer.entries {
      invariant every lower in 0..level { serves_layer(tree.served, stack.layers, lower) }
      invariant every done, _ in layer.entries {
        _rest.has(done) or serves(tree.served, stack.layers, level, done)
      }

      :file(asset) = entry else continue
      prove every lower in 0..level { is_hidden(stack.layers, lower, path) }
      match stack.hider(level, path) {
        some(hider) => tree.hidden[(path, layer.pack)] = hidden_by(stack, hider, :file)
        none => tree.served[path] = Served { pack: layer.pack, asset }
      }
    }
  }

  tree
}

fn hidden_by(stack: Overlay, hider: Spot, kind: Kind) -> Hidden {
  Hidden {
    kind,
    by_pack: stack.layers[hider.level].pack,
    by_path: hider.path,
    by_kind: stack.entry_at(hider).kind(),
  }
}
