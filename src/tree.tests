import ./overlay { stack_of }

pub fn tree_of(packs: [Str]) -> Tree { combine(stack_of(packs), max_paths: 1_000) }

// Each served path and its pack, as in "sky:base sun:fair".
fn served_by(packs: [Str]) -> Text {
  tree_of(packs).served.map((path, file) => "{path}:{file.pack}").sorted().join(" ")
}

test "the highest pack's file is served, and folders are merged" {
  expect served_by([]) == ""
  expect served_by(["base: t/a = 1, t/b = 1", "fair: t/b = 2, t/c = 2"])
    == "t/a:base t/b:fair t/c:fair"
}

test "a removal marker hides only what's below it" {
  (base, cut, fair) = ("base: t/a = 1, tx = 1", "cut: remove t", "fair: t/b = 2")
  expect served_by([cut, base, fair]) == "t/a:base t/b:fair tx:base"
  expect served_by([base, cut, fair]) == "t/b:fair tx:base"
  expect served_by([base, fair, cut]) == "tx:base"
}

test "a replaced folder keeps the files of its own pack and of higher ones" {
  expect served_by(["base: t/a = 1, t/d/e = 1, u = 1", "snow: replace t, t/b = 2", "fair: t/c = 3"])
    == "t/b:snow t/c:fair u:base"
}

test "where a file meets a folder, the higher one wins" {
  expect served_by(["base: t/a = 1", "top: t = 2"]) == "t:top"
  expect served_by(["base: t = 1", "top: t/a = 2"]) == "t/a:top"
}

test "a hidden file says what hides it" {
  hidden = tree_of(["base: t/a = 1", "snow: replace t"]).hidden
  expect hidden.get(("t/a", "base"))
    == Hidden { kind: :file, by_pack: "snow", by_path: "t", by_kind: :replace }
}

test "an alias of a folder isn't said to be hidden by a file that overrides a part of it" {
  hidden = tree_of(["base: t/a = 1, t/b = 1, u -> t", "top: u/a = 2"]).hidden
  expect hidden.keys() == [("u/a", "base")]
}

test "an alias of a file is hidden by a higher folder, and any alias by an entry around it" {
  expect tree_of(["base: f = 1, u -> f", "top: u/a = 2"]).hidden.get(("u", "base"))
    == Hidden { kind: :alias, by_pack: "top", by_path: "u/a", by_kind: :file }
  expect tree_of(["base: t/a = 1, u/v -> t", "top: remove u"]).hidden.get(("u/v", "base"))
    == Hidden { kind: :alias, by_pack: "top", by_path: "u", by_kind: :remove }
}

test "an alias shows whatever wins at its target, from above or below" {
  expect served_by(["base: a = 1, b -> a", "fair: a = 2"]) == "a:fair b:fair"
  expect served_by(["base: a = 1, b = 1", "fair: b -> c, c -> a"]) == "a:base b:base c:base"
}

test "an alias of a folder takes a lower folder's place, and higher packs edit what it shows" {
  packs = ["base: t/a = 1, t/b = 1, t/c = 1, u/z = 1", "link: u -> t", "top: u/a = 2, remove u/b"]
  expect served_by(packs) == "t/a:base t/b:base t/c:base u/a:top u/c:base"
  expect tree_of(packs).served.get("u/c")?.via == Hop { pack: "link", alias: "u", to: "t/c" }
}

test "a stack with a looping or dangling alias is refused" {
  expect tree_of(["p: a -> b, b -> a"]) fails :looping([_, _])
  expect tree_of(["p: a -> b, bc = 1"]) fails :dangling([Alias { path: "a", .. }])
  expect tree_of(["p: a -> t, t/f = 1", "q: replace t"]) fails :dangling([_])
  expect tree_of(["p: a -> f/inside, f = 1, b -> a"]) fails :dangling([_, _])
  expect served_by(["p: a -> nowhere", "q: remove a"]) == ""
}

test "a higher entry inside an alias doesn't excuse it from dangling" {
  expect tree_of(["base: f = 1, u -> f", "top: u/a = 2, remove f"]) fails :dangling([_])
}

test "an alias may point inside itself only if a higher pack takes its target over" {
  expect served_by(["p: a -> a/b", "q: replace a/b, a/b/c = 1"]) == "a/b/c:q a/c:q"
  expect tree_of(["p: a -> a/b", "q: a/b/c = 1"]) fails :looping([_])
}

test "aliases can't make a tree too large, or a path too long" {
  doubling = List.filled_by(12, i => "d{i + 1}/a -> d{i}, d{i + 1}/b -> d{i}").join(",")
  expect tree_of(["p: d0/f = 1, {doubling}"]) fails :too_large
  expect tree_of(["p: t/f = 1, {"x".repeat(254)} -> t"]) fails :path_too_long(_)

  stack = stack_of(["p: a = 1", "q: a = 2, b -> a"])
  expect combine(stack, max_paths: 3).served.size == 2
  expect combine(stack, max_paths: 2) fails :too_large
}

test "a file clashes with a folder, and clashing folders are searched too" {
  expect tree_of(["p: T = 1, t/a = 1"]) fails :case_clash(["T", "t"])
  expect tree_of([
    "p: T/b = 1, t/B = 1, t/aa = 1, t/aA = 1, t/AA = 1, t.x = 1, t.X = 1",
  ]) fails :case_clash(["T", "t", "t.X", "t.x", "t/AA", "t/aA", "t/aa"])
}

test "markers and empty folders don't clash" {
  expect served_by(["p: t/a = 1, u = 1, V/a = 1", "q: replace T, remove U, remove V/a, v = 1"])
    == "t/a:p u:p v:q"
}
