import ./overlay

// These names sort on either side of "a/", where a listing skips.
const awkward: List<Text> = [
  "a/x", "a/y/z", "a/y0", "a b", "a.b/x", "a0", "a00/x", "b", "b ", "é/x",
]

fn serving(files: [Text]) -> State {
  var stack = overlay.Overlay(), state = State {}
  stack.push(overlay.Layer {
    pack: "base",
    entries: Map.of(files, path => (path, overlay.file_of(path))),
  })

  _ = sheets.save(edit state, "north", "1", tree.combine(stack, 100))
  for (realm, sheet) in [("nort", "1"), ("north2", "1"), ("north", ""), ("north", "10")] {
    _ = sheets.save(edit state, realm, sheet, tree.tree_of(["p: a/other = 1"]))
  }

  state
}

test "the pages of any folder have each of its children once" {
  for chosen in 0..1 << awkward.size {
    files = List
      .filled_by(awkward.size, i => i)
      .filter(i => ((chosen >> i) & 1) == 1)
      .map(i => awkward[i])
    state = serving(files)
    for prefix in ["", "a/", "a/y/", "é/"] {
      inside = files.filter(path => path.starts_with(prefix))
      children = inside.map(path => "{prefix}{path[prefix.size..].cut('/').0}")
      expect all_pages(state, Wanted { prefix, limit: 2 }).sorted()
        == Set.of(children).keys().sorted()
      expect all_pages(state, Wanted { prefix, limit: 3, recursive: true }) == inside.sorted()
    }
  }
}

fn all_pages(state: State, wanted: Wanted) -> List<Text> {
  id = TreeId { realm: "north", base: "1" }
  page = list(state, id, wanted)
  expect page.items.size <= wanted.limit
  expect page.items.all(item => item.file == file_at(state, id, item.path))
  listed = page.items.map(item => item.path)
  if page.next is some(from) {
    listed + all_pages(state, Wanted { ..wanted, from })
  } else {
    listed
  }
}
