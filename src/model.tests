// Compares `tree.combine` with a slow model on random stacks. The real code starts from the files
// and works toward the aliases. The model starts from a path, and looks down the stack for it.
import random
import ./entry { Entry, Kind }
import ./overlay { Layer, Overlay }
import ./tree { Hidden, Hop }

const max_hops = 40

// What's at a path: a pack's file, another path to look at, or nothing.
pub type Finding = file(pack: Text, source: Text) | see(Text) | nothing

// The first entry on the way down the stack that's at `path` or around it, with its level and path.
fn first_entry(layers: [Layer], path: Str) -> (Int, Text, Entry)? {
  for level, layer in reverse layers {
    around = layer.entries.keys().filter(at => "{path}/".starts_with("{at}/"))
    if around.max_by(at => at.size) is some(at) { return (level, at, layer.entries[at]) }
  }

  none
}

fn look_once(layers: [Layer], path: Str) -> Finding {
  (level, at, entry) = first_entry(layers, path) else return :nothing
  is_folder = layers[level + 1..].any(layer => {
    layer.entries.any(
      (inner, held) => inner.starts_with("{path}/") and held is :file(_) | :alias(_)
    )
  })

  match entry {
    :file(_) if at == path and not is_folder => :file(layers[level].pack, path)
    :alias(target) if not is_folder => :see("{target}{path[at.size..]}")
    else => :nothing
  }
}

pub fn look_up(layers: [Layer], path: Str, hops: Int = 0) -> Finding {
  expect hops <= max_hops
  finding = look_once(layers, path)
  if finding is :see(next) { look_up(layers, next, hops + 1) } else { finding }
}

// The path and target of each alias that's the first entry at its own path.
fn live_aliases(layers: [Layer]) -> List<(Text, Text)> {
  layers.flat_map(layer => layer.entries.keys()).filter_map(path => {
    if first_entry(layers, path) is some((_, at, :alias(target))) and at == path {
      some((Text(path), Text(target)))
    } else {
      none
    }
  })
}

fn never_ends(layers: [Layer], path: Str, hops: Int) -> Bool {
  if hops > max_hops { return true }
  if first_entry(layers, path) is some((_, at, :alias(target)))
      and never_ends(layers, "{target}{path[at.size..]}", hops + 1) {
    return true
  }

  live_aliases(layers)
    .any(((at, target)) => at.starts_with("{path}/") and never_ends(layers, target, hops + 1))
}

// Every path of up to `depth` parts, each of which is a, b or c.
fn all_paths(depth: Int) -> List<Text> {
  names: List<Text> = ["a", "b", "c"]
  if depth == 1 { return names }
  names + all_paths(depth - 1).flat_map(rest => names.map(name => "{name}/{rest}"))
}

fn random_path(edit rng: random.Rng) -> Text {
  List.filled_by(1 + rng.below(3), _ => ["a", "b", "c"][rng.below(3)]).join("/")
}

fn random_layer(edit rng: random.Rng, pack: Str) -> Layer {
  var entries = Map<Text, Entry>()
  for _ in 0..6 {
    path = random_path(edit rng)
    entry: Entry = match rng.below(10) {
      0 => :remove
      1 => :replace
      2 | 3 => :alias(random_path(edit rng))
      else => overlay.file_of(pack)
    }

    // The routes refuse these, as pack_entries.tests shows.
    conflicts = entries.any((at, held) => {
      (path.starts_with("{at}/") and held is not :replace)
        or (at.starts_with("{path}/") and entry is not :replace)
    })

    if not conflicts { entries[path] = entry }
  }

  Layer { pack, entries }
}

// The alias that a look at `path` goes through first.
pub fn first_hop(layers: [Layer], path: Str) -> Hop? {
  :see(to) = look_once(layers, path) else return none
  (level, alias, _) = try first_entry(layers, path)
  Hop { pack: layers[level].pack, alias, to }
}

// What the layer at `level` has to offer at `path`, whether or not it wins there. An alias that's
// in effect offers the files that it points at, and one that isn't has only itself to offer.
fn offer_of(layers: [Layer], level: Size, path: Str) -> Kind? {
  (_, at, entry) = try first_entry(layers[level..level + 1], path)
  match entry {
    :file(_) if at == path => :file
    :alias(target) if first_entry(layers[level + 1..], at) is none => if look_up(
      layers,
      "{target}{path[at.size..]}",
    ) is :nothing {
      none
    } else {
      :alias
    }
    :alias(_) if at == path => :alias
    else => none
  }
}

// The entries that may be blamed for hiding `path` from the layers that are below `above`. That's
// the first one at it or around it, or failing that, the highest files and aliases inside it.
fn to_blame(above: [Layer], path: Str, kind: Kind) -> List<Hidden> {
  if first_entry(above, path) is some((level, at, entry)) {
    return [Hidden { kind, by_pack: above[level].pack, by_path: at, by_kind: entry.kind() }]
  }

  for layer in reverse above {
    inside = layer.entries
      .filter((at, entry) => at.starts_with("{path}/") and entry is :file(_) | :alias(_))
      .map((at, entry) => Hidden { kind, by_pack: layer.pack, by_path: at, by_kind: entry.kind() })
    if not inside.is_empty() { return inside }
  }

  []
}

// Each true thing that could be said of what's hidden at `path` in the layer at `level`.
pub fn explanations(layers: [Layer], level: Size, path: Str) -> List<Hidden> {
  to_blame(layers[level + 1..], path, offer_of(layers, level, path) else return [])
}

fn compare_hidden(layers: [Layer], hidden: Map<(Text, Text), Hidden>, path: Str) {
  for level, layer in layers {
    blamed = explanations(layers, level, path)
    match hidden.get((path, layer.pack)) {
      some(said) => expect blamed.has(said)
      none => expect blamed.is_empty()
    }
  }
}

type Outcome = plain | aliased | dangling | looping

fn compare(stack: Overlay, short_paths: [Text]) -> Outcome {
  layers = stack.layers
  targets = live_aliases(layers).map(((_, target)) => target)
  if targets.any(target => never_ends(layers, target, 1)) {
    expect tree.combine(stack, 10_000) fails :looping(_)
    return :looping
  }

  dangles = targets.any(target => {
    look_up(layers, target) is :nothing
      and short_paths.all(rest => look_up(layers, "{target}/{rest}") is :nothing)
  })

  if dangles {
    expect tree.combine(stack, 10_000) fails :dangling(_)
    return :dangling
  }

  combined = tree.combine(stack, 10_000)
  served = combined.served
  for path in served.keys() + short_paths {
    found: Finding = if served.get(path) is some(file) {
      :file(file.pack, file.source)
    } else {
      :nothing
    }

    expect found == look_up(layers, path)
  }

  for path, file in served { expect file.via == first_hop(layers, path) }
  for path in combined.hidden.keys().map(key => key.0) + short_paths {
    compare_hidden(layers, combined.hidden, path)
  }

  // No path is both a file and a folder.
  expect served.all((path, _) => not served.any((other, _) => other.starts_with("{path}/")))
  if targets.is_empty() { :plain } else { :aliased }
}

test "random stacks combine as the model says" {
  set_time_limit(120s)
  short_paths = all_paths(5)
  var rng = random.new(1), counts = Map<Outcome, Int>()
  for _ in 0..4_000 {
    var stack = Overlay()
    for level in 0..1 + rng.below(4) { stack.push(random_layer(edit rng, "pack{level}")) }
    counts.increment(compare(stack, short_paths))
  }

  // The test would say little if an outcome were rare.
  for outcome in Outcome.all { expect counts[outcome] >= 200 }
}

fn respell(path: Str) -> Text { path.replace("c", "A") }

fn respell_layer(layer: Layer) -> Layer {
  entries = layer.entries.map((path, entry) => {
    (respell(path), if entry is :alias(target) { Entry.alias(respell(target)) } else { entry })
  })

  Layer { pack: layer.pack, entries: Map.of_pairs(entries) }
}

// Compares every two files, at the part where their paths first differ.
fn clashes_of(files: [Text]) -> List<Text> {
  var found = Set<Text>()
  for one in files {
    for other in files {
      (parts, others) = (one.split('/').list(), other.split('/').list())
      at = parts.common_prefix(others).size
      if one != other and parts[at].upper_ascii() == others[at].upper_ascii() {
        found.add(parts[..at + 1].join("/"))
      }
    }
  }

  found.keys().sorted()
}

// The test above vouches for each stack's files. Here they're all renamed, so that some clash.
test "a random stack is refused for just the names that clash, if it has no other flaw" {
  set_time_limit(120s)
  var rng = random.new(1), accepted = 0, clashing = 0
  for _ in 0..4_000 {
    var plain = Overlay(), mixed = Overlay()
    for level in 0..1 + rng.below(4) { plain.push(random_layer(edit rng, "pack{level}")) }
    for layer in plain.layers { mixed.push(respell_layer(layer)) }
    combined = tree.combine(plain, 10_000) catch _ {
      expect tree.combine(mixed, 10_000) fails :looping(_) | :dangling(_)
      continue
    }

    expected = clashes_of(combined.served.keys().map(path => respell(path)))
    if expected.is_empty() {
      expect tree.combine(mixed, 10_000).served.size == combined.served.size
      accepted += 1
    } else {
      expect tree.combine(mixed, 10_000) fails :case_clash(listed) and listed == expected
      clashing += 1
    }
  }

  expect accepted >= 200 and clashing >= 200
}
