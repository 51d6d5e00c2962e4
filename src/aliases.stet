// Finds the aliases that are in effect in a stack, and any loop among them.
import ./overlay { Layer, Overlay }
import ./paths { is_inside, is_within }

// As with an operating system's symbolic links, a longer chain counts as a loop.
pub const max_hops = 40

pub data Alias { level: Size, pack: Text, path: Text, target: Text }

// `aliases` are in the order that they were followed.
pub data Looping { aliases: List<Alias> }

// Whether a higher layer has an entry at `path`, or at a folder around it. One that's inside an
// alias doesn't cover it, and overrides just that part of what the alias shows.
pub spec fn is_covered(layers: [Layer], level: Int, path: Str) -> Bool {
  any higher in 0..layers.size {
    higher > level and any at, _ in layers[higher].entries { is_within(path, at) }
  }
}

pub spec fn is_in_effect(layers: [Layer], alias: Alias) -> Bool {
  alias.level < layers.size
    and alias.pack == layers[alias.level].pack
    and layers[alias.level].entries.get(alias.path) is some(:alias(target))
    and alias.target == target
    and not is_covered(layers, alias.level, alias.path)
}

pub fn in_effect(stack: Overlay) -> List<Alias> {
  claim every alias: Alias { result.has(alias) == is_in_effect(stack.layers, alias) }

  var found = List<Alias>()
  for level, layer in stack.layers {
    invariant every alias: Alias {
      found.has(alias) == (alias.level < level and is_in_effect(stack.layers, alias))
    }

    for path, entry in layer.entries {
      invariant every alias: Alias {
        found.has(alias)
          == (is_in_effect(stack.layers, alias)
            and (alias.level < level or (alias.level == level and not _rest.has(alias.path))))
      }

      :alias(target) = entry else continue
      if stack.top_cover(path) is some(cover) and cover.level > level { continue }
      found.push(Alias { level, pack: layer.pack, path, target })
    }
  }

  found
}

// `path` is inside `alias`, no other entry takes it over, and so it's looked up at `next`.
pub spec fn sends(layers: [Layer], alias: Alias, path: Str, next: Str) -> Bool {
  is_in_effect(layers, alias)
    and is_inside(path, alias.path)
    and not is_covered(layers, alias.level, path)
    and (every at, _ in layers[alias.level].entries {
      if is_within(path, at) { at.size <= alias.path.size }
    })
    and next.bytes == alias.target.bytes + path.bytes[alias.path.size..]
}

// To find what's at `path`, one has to look at `next`. Either an alias at `path` or inside it
// points there, or `path` is inside an alias that sends it there.
pub spec fn depends_on(layers: [Layer], path: Str, next: Str) -> Bool {
  any alias: Alias {
    (is_in_effect(layers, alias) and is_within(alias.path, path) and next == alias.target)
      or sends(layers, alias, path, next)
  }
}

// Each alias's target has a count of hops, and whatever a counted path depends on has a lower one.
// A count can't fall forever, so following aliases never leads back to a path, or on without end.
pub spec fn hops_fall(layers: [Layer], hops: Map<Text, Int>) -> Bool {
  (every alias: Alias {
    if is_in_effect(layers, alias) { hops.has(alias.target) }
  })
    and every path, _ in hops {
      every next: Text {
        if depends_on(layers, path, next) { has_fewer(hops, next, path) }
      }
    }
}

spec fn has_fewer(hops: Map<Text, Int>, path: Str, than: Str) -> Bool {
  hops.get(path) is some(fewer) and hops.get(than) is some(more) and fewer < more
}

// What those counts are for: however one follows aliases from a target, no path comes up twice.
pub proof fn no_path_comes_twice(
  layers: [Layer],
  hops: Map<Text, Int>,
  first: Alias,
  trail: [Text],
) {
  require hops_fall(layers, hops), is_in_effect(layers, first), trail.first() == first.target
  require every i in 1..trail.size { depends_on(layers, trail[i - 1], trail[i]) }
  claim every i in 0..trail.size - 1 { trail[i] != trail[trail.size - 1] }
  claim hops.has(trail[trail.size - 1])
  claim every i in 0..trail.size - 1 { has_fewer(hops, trail[trail.size - 1], trail[i]) }

  if trail.size > 1 {
    no_path_comes_twice(layers, hops, first, trail[..trail.size - 1])
  }
}

// The aliases that are at each path or inside it.
type ByPlace = Map<Text, List<Frozen<Alias>>>

// For each alias's target, counts the most aliases that it takes to get from there to a file. Fails
// if there's a loop.
pub fn count_hops(stack: Overlay, aliases: [Alias]) -> Map<Text, Int> {
  proved require every alias: Alias { aliases.has(alias) == is_in_effect(stack.layers, alias) }
  claim if succeeds { hops_fall(stack.layers, result) }

  within = by_place(aliases)
  var hops = Map<Text, Int>()
  for done, alias in aliases {
    invariant every i in 0..done { hops.has(aliases[i].target) }

    var trail: List<Alias> = [alias]
    _ = follow(stack, within, alias.target, edit trail, edit hops)
  }

  hops
}

spec fn leads_to(within: ByPlace, place: Str, target: Str) -> Bool {
  within.get(place) is some(found) and any alias in found { alias.target == target }
}

fn by_place(aliases: [Alias]) -> ByPlace {
  claim every alias in aliases {
    every place: Text {
      if is_within(alias.path, place) { leads_to(result, place, alias.target) }
    }
  }

  var within = ByPlace()
  for alias in aliases { add_places(edit within, Frozen.of(alias)) }
  within
}

fn add_places(edit within: ByPlace, alias: Frozen<Alias>) {
  claim every place: Text {
    if is_within(alias.path, place) { leads_to(within, place, alias.target) }
  }

  claim keeps_leads(old within, within)

  places = paths.places_of(alias.path)
  for done, place in places {
    invariant every i in 0..done { leads_to(within, places[i], alias.target) }

    within.get_or_insert(place, []).push(alias)
  }
}

spec fn keeps_leads(before: ByPlace, after: ByPlace) -> Bool {
  every place: Text {
    every target: Text {
      if leads_to(before, place, target) { leads_to(after, place, target) }
    }
  }
}

spec fn is_counted(within: ByPlace, hops: Map<Text, Int>) -> Bool {
  every place, found in within {
    if hops.has(place) {
      every alias in found { has_fewer(hops, alias.target, place) }
    }
  }
}

spec fn is_sent_on(layers: [Layer], hops: Map<Text, Int>) -> Bool {
  every path, _ in hops {
    every alias: Alias {
      every next: Text {
        if sends(layers, alias, path, next) { has_fewer(hops, next, path) }
      }
    }
  }
}

// Counts the hops from `path`, which `trail` led to, and remembers the answer in `hops`.
fn follow(
  stack: Overlay,
  within: ByPlace,
  path: Str,
  edit trail: List<Alias>,
  edit hops: Map<Text, Int>,
) -> Int {
  proved require is_counted(within, hops) and is_sent_on(stack.layers, hops)
  claim if succeeds { is_counted(within, hops) and hops.get(path) == result }
  claim if succeeds { is_sent_on(stack.layers, hops) }
  claim if succeeds {
    every known, count in old hops { hops.get(known) == count }
  }

  claim if succeeds { trail.size == (old trail).size }
  claim terminates
  decreases max_hops + 1 - trail.size

  // A chain that's known to be too long is followed again, so that the refusal can name all of it.
  if hops.get(path) is some(count) and trail.size + count <= max_hops { return count }
  if trail.size > max_hops { fail Looping { aliases: without_repeats(trail) } }

  var most = 0
  if redirect(stack, path) is some((alias, next)) {
    trail.push(alias)
    most = 1 + follow(stack, within, next, edit trail, edit hops)
    _ = trail.pop()
  }

  if within.get(path) is some(found) {
    for done, alias in found {
      invariant every i in 0..done { hops.get(found[i].target) is some(count) and count < most }
      invariant every outer: Alias {
        every next: Text {
          if sends(stack.layers, outer, path, next) {
            hops.get(next) is some(count) and count < most
          }
        }
      }

      trail.push(alias.value)
      most = max(most, 1 + follow(stack, within, alias.target, edit trail, edit hops))
      _ = trail.pop()
    }
  }

  hops.get_or_insert(path, most)
}

// If `path` is inside an alias of a folder, returns that alias and where it sends `path`.
fn redirect(stack: Overlay, path: Str) -> (Alias, Text)? {
  claim every alias: Alias {
    every next: Text {
      if sends(stack.layers, alias, path, next) { result is some((_, to)) and to == next }
    }
  }

  cover = try stack.top_cover(path)
  :alias(target) = stack.entry_at(cover) else return none
  rest = try path.strip_prefix("{cover.path}/")
  (
    Alias { level: cover.level, pack: stack.layers[cover.level].pack, path: cover.path, target },
    "{target}/{rest}",
  )
}

fn without_repeats(trail: [Alias]) -> List<Alias> {
  var distinct = List<Alias>()
  for alias in trail { _ = distinct.push_unique(alias) }
  distinct
}
