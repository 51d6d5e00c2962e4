import ./overlay { stack_of }

// The paths of the aliases that are blamed for a loop, or "" if there's none.
fn loop_in(packs: [Str]) -> Text {
  stack = stack_of(packs)
  _ = count_hops(stack, in_effect(stack)) catch e {
    return e.aliases.map(alias => alias.path).join(" ")
  }

  ""
}

test "aliases that lead back to themselves loop" {
  expect loop_in(["p: a -> a"]) == "a"
  expect loop_in(["p: a -> b, a2 = 1", "q: b -> c", "r: c -> a"]) == "a b c"
}

test "an alias loops if it points inside itself, or to a folder around itself" {
  expect loop_in(["p: a -> a/b"]) == "a"
  expect loop_in(["p: a/f = 1, a/b -> a"]) == "a/b"
  expect loop_in(["p: x/f = 1, x/a -> y, y/b -> x"]) == "x/a y/b"
}

test "a loop may go through the inside of a folder's alias" {
  expect loop_in(["p: t/f = 1, u -> t, t/x -> u/x"]) == "u t/x"
  expect loop_in(["p: t/f = 1, u -> t, t/x -> u/x", "q: u/x = 2"]) == ""
}

test "an alias can't reach the file that it hides" {
  expect loop_in(["p: a = 1, b -> a", "q: a -> b"]) == "b a"
}

test "passing through one alias twice needn't be a loop" {
  expect loop_in(["p: v2/a = 1, current -> v2, v2/default -> current/a"]) == ""
}

test "a loop is broken by hiding one of its aliases, but only from above" {
  expect loop_in(["p: a -> b, b -> a", "q: b = 1"]) == ""
  expect loop_in(["q: b = 1", "p: a -> b, b -> a"]) == "a b"
}

test "a chain may have 40 aliases and no more, in whichever order they're found" {
  for length in [40, 41] {
    var links = List.filled_by(length, i => "n{i} -> n{i + 1}")
    if each(true, false) { links.reverse() }
    blamed = loop_in(["p: {links.join(",")}"]).words().count()
    expect blamed == if length == 40 { 0 } else { 41 }
  }
}
