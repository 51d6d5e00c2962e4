import server/attachments
import ./entry { Asset }

pub fn file_of(contents: Str) -> Entry {
  :file(Asset { file: attachments.fake_file(contents), uploaded_at: Moment.epoch() })
}

// Builds a stack from the bottom up. Each pack is written as in
// "base: sky = blue, old -> new, remove sea, replace town".
pub fn stack_of(packs: [Str]) -> Overlay {
  var stack = Overlay()
  for written in packs {
    (pack, lines) = written.cut(':')
    var entries = Map<Text, Entry>()
    for line in (lines else panic("a pack needs a colon")).split(',') {
      match line.words().list() {
        [path, "=", contents] => entries[path] = file_of(contents)
        [path, "->", target] => entries[path] = :alias(target)
        ["remove", path] => entries[path] = :remove
        ["replace", path] => entries[path] = :replace
        else => panic("that isn't an entry")
      }
    }

    stack.push(Layer { pack, entries })
  }

  stack
}

test "any entry hides its path and what's inside it, but only in lower layers" {
  entry = each("remove town", "replace town", "town = x", "town -> sky")
  stack = stack_of(["base: sky = x", "mid: {entry}", "top: sea = x"])
  for path in ["town", "town/inn/sign"] {
    expect stack.hider(0, path) == Spot { level: 1, path: "town" }
    expect stack.hider(1, path) is none and stack.hider(2, path) is none
  }

  expect stack.hider(0, "townhall") is none and stack.hider(0, "old/town") is none
}

test "a higher folder hides a file, unless it holds only markers that serve nothing" {
  expect stack_of(["base: a = x", "top: a/b/c = x"]).hider(0, "a")
    == Spot { level: 1, path: "a/b/c" }
  expect stack_of(["base: a = x", "top: remove a/b, replace a/c"]).hider(0, "a") is none
}

test "the cover is the highest entry, and then the innermost" {
  stack = stack_of(["base: a/b/c = x", "top: replace a, a/b -> d"])
  expect stack.top_cover("a/b/c") == Spot { level: 1, path: "a/b" }
  expect stack.top_cover("d") is none
}
