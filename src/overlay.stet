// Which of a stack's entries hide which paths. A layer's level is its place in the stack, and 0 is
// the bottom.
import ./aliases { is_covered }
import ./entry { Entry }
import ./paths { is_inside, is_within }

pub data Layer { pack: Text, entries: Map<Text, Entry> }

// Where an entry is in the stack.
pub data Spot { level: Size, path: Text }

// The rule of hiding, for an entry at `at` and a `path` in a lower layer. An entry hides its own
// path and all that's inside it. A file or an alias also hides a file that's where it needs a
// folder.
pub spec fn hides(at: Str, entry: Entry, path: Str) -> Bool {
  is_within(path, at) or (entry is :file(_) | :alias(_) and is_inside(at, path))
}

pub spec fn is_hidden(layers: [Layer], level: Int, path: Str) -> Bool {
  any higher in 0..layers.size {
    higher > level and any at, entry in layers[higher].entries { hides(at, entry, path) }
  }
}

// A stack, indexed so that a lookup doesn't depend on how many layers it has.
pub type Overlay {
  pub readonly layers: List<Layer>,
  top_at: Map<Text, Size>,              // The highest level that has an entry at each path.
  top_inside: Map<Text, Frozen<Spot>>,  // The highest file or alias inside each folder.
}
  claim every path, level in @top_at { level < @layers.size and @layers[level].entries.has(path) }
  claim every level in 0..@layers.size {
    every path, _ in @layers[level].entries { @top_at.get(path) is some(top) and top >= level }
  }
  claim every folder, spot in @top_inside {
    spot.level < @layers.size
      and @layers[spot.level].entries.get(spot.path) is some(:file(_) | :alias(_))
      and is_inside(spot.path, folder)
  }
  claim every level in 0..@layers.size {
    every path, entry in @layers[level].entries {
      every folder: Text {
        if entry is :file(_) | :alias(_) and is_inside(path, folder) {
          @top_inside.get(folder) is some(top) and top.level >= level
        }
      }
    }
  }

pub fn Overlay.new() -> Overlay {
  claim result.layers.is_empty()

  Overlay { layers: [], top_at: Map(), top_inside: Map() }
}

// Puts a layer on top.
pub fn Overlay.push(edit self, take layer: Layer) {
  claim identical(@layers, old @layers + [old layer])

  level = @layers.size
  for path, entry in layer.entries {
    invariant every folder, spot in old @top_inside {
      @top_inside.get(folder) is some(top) and top.level >= spot.level
    }

    invariant every done, done_entry in layer.entries {
      every folder: Text {
        if not _rest.has(done) and done_entry is :file(_) | :alias(_) and is_inside(done, folder) {
          @top_inside.get(folder)?.level == level
        }
      }
    }

    @top_at[path] = level
    if entry is :file(_) | :alias(_) {
      mark_folders(edit @top_inside, Frozen.of(Spot { level, path }))
    }
  }

  @layers.push(layer)
}

// The folders share one copy of `spot`, since a stack can have millions of them.
fn mark_folders(edit top_inside: Map<Text, Frozen<Spot>>, spot: Frozen<Spot>) {
  claim every folder: Text {
    top_inside.get(folder)
      == if is_inside(spot.path, folder) { some(spot) } else { (old top_inside).get(folder) }
  }

  folders = paths.folders_of(spot.path)
  for done, folder in folders {
    invariant every other: Text {
      top_inside.get(other)
        == if folders[..done].has(other) { some(spot) } else { (old top_inside).get(other) }
    }

    top_inside[folder] = spot
  }
}

pub fn Overlay.entry_at(self, spot: Spot) -> Entry {
  @layers[spot.level].entries.get(spot.path) else panic("a spot is where an entry is")
}

// `spot` is higher than the entry at `path` in `level`, or in that layer and at least as deep.
pub spec fn outranks(spot: Spot, level: Int, path: Str) -> Bool {
  spot.level > level or (spot.level == level and spot.path.size >= path.size)
}

// The highest entry at `path` or at a folder around it. Within a layer, that's the innermost.
pub fn Overlay.top_cover(self, path: Str) -> Spot? {
  claim if result is some(spot) {
    @top_at.get(spot.path) == spot.level and is_within(path, spot.path)
  }

  claim every at, level in @top_at {
    if is_within(path, at) { result is some(spot) and outranks(spot, level, at) }
  }

  var top: Spot? = none
  candidates = paths.places_of(path)
  for done, at in candidates {
    invariant every i in 0..done {
      if @top_at.get(candidates[i]) is some(seen) {
        top is some(spot) and outranks(spot, seen, candidates[i])
      }
    }

    level = @top_at.get(at) else continue
    if level >= (top?.level else 0) { top = Spot { level, path: at } }
  }

  top
}

// An entry that keeps the layer at `level` from serving a file at `path`, if there is one.
pub fn Overlay.hider(self, level: Size, path: Str) -> Spot? {
  claim (result is not none) == is_hidden(@layers, level, path)
  claim if result is some(spot) {
    level < spot.level < @layers.size
      and @layers[spot.level].entries.get(spot.path) is some(entry)
      and hides(spot.path, entry, path)
  }

  // It's only one inside `path` if none is at `path` or around it.
  claim is_covered(@layers, level, path) == (result is some(spot) and spot.path.size <= path.size)

  if @top_cover(path) is some(cover) and cover.level > level { return cover }
  inner = try @top_inside.get(path)
  if inner.level > level { inner.value } else { none }
}
