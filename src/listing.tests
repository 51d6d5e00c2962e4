import ./overlay

// These names sort on either side of "a/", where a listing skips.
const awkward: List<Text> = [
  "a/x", "a/y/z", "a/y0", "a b", "a.b/x", "a0", "a00/x", "b", "b ", "é/x",
]

fn tree_with(files: [Text]) -> tree.Tree {
  var stack = overlay.Overlay()
  stack.push(overlay.Layer {
    pack: "base",
    entries: Map.of(files, path => (path, overlay.file_of(path))),
  })

  tree.combine(stack, 1_000)
}

fn serving(files: [Text], base: [Text]) -> (State, TreeId) {
  var state = State {}
  _ = sheets.save(edit state, "0", "0", tree_with(base))
  id = sheets.save(edit state, "0", "1", tree_with(files))
  for sheet in ["", "00", "10", "2"] {
    _ = sheets.save(edit state, sheet, sheet, tree.tree_of(["p: a/other = 1"]))
  }

  (state, id)
}

test "the pages of any folder have each of its children once" {
  set_time_limit(120s)
  is_patch = each(false, true)
  unchanged = List.filled_by(if is_patch { 110 } else { 0 }, n => "c/{n}")
  for chosen in 0..1 << awkward.size {
    files = unchanged
      + List
        .filled_by(awkward.size, i => i)
        .filter(i => ((chosen >> i) & 1) == 1)
        .map(i => awkward[i])
    (state, id) = serving(files, base: unchanged + ["a/gone", "a/y/z", "a0", "b", "é/x"])
    expect (id.base != id.patch) == is_patch
    for prefix in ["", "a/", "a/y/", "é/"] {
      inside = files.filter(path => path.starts_with(prefix))
      children = inside.map(path => "{prefix}{path[prefix.size..].cut('/').0}")
      expect all_pages(state, id, Wanted { prefix, limit: 2 }).sorted()
        == Set.of(children).keys().sorted()
      expect all_pages(state, id, Wanted { prefix, limit: 3, recursive: true }) == inside.sorted()
    }
  }
}

fn all_pages(state: State, id: TreeId, wanted: Wanted) -> List<Text> {
  page = list(state, id, wanted)
  expect page.items.size <= wanted.limit
  expect page.items.all(item => item.file == file_at(state, id, item.path))
  listed = page.items.map(item => item.path)
  if page.next_path is some(from) {
    listed + all_pages(state, id, Wanted { ..wanted, from })
  } else {
    listed
  }
}
