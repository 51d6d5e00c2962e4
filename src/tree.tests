import ./overlay { stack_of }

fn tree_of(packs: [Str]) -> Tree { combine(stack_of(packs)) }

// Each served path and its pack, as in "sky:base sun:fair".
fn served_by(packs: [Str]) -> Text {
  tree_of(packs).served.map((path, file) => "{path}:{file.pack}").sorted().join(" ")
}

test "the highest pack's file is served, and folders are merged" {
  expect served_by([]) == ""
  expect served_by(["base: t/a = 1, t/b = 1", "fair: t/b = 2, t/c = 2"])
    == "t/a:base t/b:fair t/c:fair"
}

test "a removal marker hides only what's below it" {
  (base, cut, fair) = ("base: t/a = 1, tx = 1", "cut: remove t", "fair: t/b = 2")
  expect served_by([cut, base, fair]) == "t/a:base t/b:fair tx:base"
  expect served_by([base, cut, fair]) == "t/b:fair tx:base"
  expect served_by([base, fair, cut]) == "tx:base"
}

test "a replaced folder keeps the files of its own pack and of higher ones" {
  expect served_by(["base: t/a = 1, t/d/e = 1, u = 1", "snow: replace t, t/b = 2", "fair: t/c = 3"])
    == "t/b:snow t/c:fair u:base"
}

test "where a file meets a folder, the higher one wins" {
  expect served_by(["base: t/a = 1", "top: t = 2"]) == "t:top"
  expect served_by(["base: t = 1", "top: t/a = 2"]) == "t/a:top"
}

test "a hidden file says what hides it" {
  hidden = tree_of(["base: t/a = 1", "snow: replace t"]).hidden
  expect hidden.get(("t/a", "base"))
    == Hidden { kind: :file, by_pack: "snow", by_path: "t", by_kind: :replace }
}
