import random
import ./history { Release }
import ./tree { Tree }

fn add_release(edit state: State, realm: Str, version: Str, next: Tree) -> TreeId {
  base = state.realms.get(realm)?.active().tree_in(realm).base else version
  id = sheets.save(edit state, base, version, next)
  release = Release { version, packs: [], tree: id }
  history.add(edit state, realm, release)
  id
}

test "a sheet is swept a batch at a time, and no other with it" {
  var state = State {}
  for (realm, version) in [("north", "1"), ("south", "10")] {
    _ = add_release(edit state, realm, version, tree.tree_of([
      "base: a = 1, b = 1, c = 1",
      "fair: a = 2",
    ]))
  }

  history.delete_realm(edit state, "north")
  step(edit state, "north", "1", limit: 2)
  expect state.served.count_under("1") == 1
  expect state.sweeps.get(("north", "1")) == Moment.epoch() + 1ms

  step(edit state, "north", "1", limit: 2)
  expect state.sweeps.size() == 0 and state.served.size() == 3 and state.hidden.size() == 1
}

const few_paths: List<Text> = ["a", "b", "c", "d"]

// With this many files that never change, a tree is a patch if up to three of the others do.
fn random_tree(edit rng: random.Rng) -> Tree {
  var base = List.filled_by(30, n => "same/{n} = 1"), fair: List<Text> = ["remove nothing"]
  for path in few_paths {
    if rng.below(4) > 0 { base.push("{path} = {rng.below(9)}") }
    if rng.below(2) > 0 { fair.push(["remove {path}", "{path} = fair"][rng.below(2)]) }
  }

  tree.tree_of(["base: {base.join(",")}", "fair: {fair.join(",")}"])
}

fn sweep_all(edit state: State) {
  while state.sweeps.size() > 0 {
    for (realm, sheet) in state.sweeps.all().keys() { step(edit state, realm, sheet, limit: 7) }
  }
}

fn check_holds(state: State, id: TreeId, expected: Tree) {
  expect sheets.served_paths(state, id).sorted() == expected.served.keys().sorted()
  for path in few_paths {
    expect sheets.file_at(state, id, path) == expected.served.get(path)
    expect sheets.hidden_at(state, id, path, "base") == expected.hidden.get((path, "base"))
  }
}

test "however late sweeps come, each release has its tree, and they leave just the files in those" {
  var rng = random.new(1), state = State {}, trees = Map<Text, Tree>(), patches = 0
  for round in 0..400 {
    version = round.zero_pad(3)
    trees[version] = random_tree(edit rng)
    if add_release(edit state, "north", version, trees[version]).base != version { patches += 1 }
    kept = history.releases_of(state, "north")
    if rng.below(2) == 0 {
      sweep_all(edit state)
      for ((_, path), file) in state.served.all().to_list() {
        expect kept.any(release => trees[release.version].served.get(path) == file)
      }
    }

    for release in kept {
      check_holds(state, release.tree_in("north"), trees[release.version])
    }
  }

  expect 100 <= patches <= 300
  history.delete_realm(edit state, "north")
  sweep_all(edit state)
  expect state.served.size() + state.hidden.size() + state.patched.size() == 0
}
