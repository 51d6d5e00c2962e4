import ./history { Release }
import ./tree

fn add_release(edit state: State, realm: Str, version: Str, packs: [Str]) {
  saved = sheets.save(edit state, realm, version, tree.tree_of(packs))
  history.add(edit state, realm, Release { version, packs: [], base: saved.base })
}

test "a sheet is swept a batch at a time, and no other with it" {
  var state = State {}
  for realm in ["north", "north2"] {
    add_release(edit state, realm, "1", ["base: a = 1, b = 1, c = 1", "fair: a = 2"])
  }

  history.delete_realm(edit state, "north")
  step(edit state, "north", "1", limit: 2)
  expect state.served.count_under("north") == 1
  expect state.sweeps.get(("north", "1")) == Moment.epoch() + 1ms

  step(edit state, "north", "1", limit: 2)
  expect state.sweeps.size() == 0 and state.served.size() == 3 and state.hidden.size() == 1
}
