import ./overlay { file_of }
import ./state { Pack }

fn stamp() -> Stamp {
  Stamp { version: "2", made_at: Moment.epoch(), made_by: "lea" }
}

fn with_packs() -> State {
  var state = State {}
  for pack in ["base", "fair", "bare"] {
    state.packs.put(pack, Pack { owner: "ann", version: "1" })
  }

  state.entries.put(("base", "sky"), file_of("blue"))
  state
}

test "an edit that comes after a stack was combined is activated with it" {
  var state = with_packs()
  earlier = combine(state, ["base", "fair"])
  state.entries.put(("fair", "sky"), file_of("gold"))
  release = activate(edit state, "north", ["base", "fair"], earlier, stamp())
  expect sheets.file_at(state, release.tree_in("north"), "sky")?.pack == "fair"
}

test "a stack is refused if it has been broken since it was combined" {
  var state = with_packs()
  earlier = combine(state, ["base", "bare"])
  if each(true, false) {
    state.entries.put(("base", "roof"), :alias("nowhere"))
    expect activate(edit state, "north", ["base", "bare"], earlier, stamp()) fails :dangling(_)
  } else {
    state.packs.remove("bare")
    expect activate(edit state, "north", ["base", "bare"], earlier, stamp()) fails error.Error {
      status: 422,
      ..,
    }
  }
}
