// Paths in a pack or a realm's tree, such as "town/props/barrel.png". They never name a file on
// this machine.

pub const max_bytes = 255
pub const max_parts = 16

// Each path has one spelling, and can't climb out of the folder that a game server saves it in.
pub type AssetPath = Text
  where is_path(it), "must be a path such as town/props/barrel.png, of up to 255 bytes and 16 parts"

fn is_path(text: Str) -> Bool {
  text.size <= max_bytes
    and text.count("/") < max_parts
    and text.split('/').all(part => part is not ("" | "." | ".."))
    and text.bytes.all(c => c >= ' ' and c is not ('\\' | ':' | 0x7f))
}

// Whether `path` is somewhere inside `folder`. "townhall" isn't inside "town".
pub spec fn is_inside(path: Str, folder: Str) -> Bool {
  folder.size < path.size and path.bytes[..folder.size] == folder.bytes and path[folder.size] == '/'
}

pub spec fn is_within(path: Str, place: Str) -> Bool { path == place or is_inside(path, place) }

// Whether two paths are in the same folder, and have names that differ only in the case of A to Z.
pub spec fn clash(one: Str, other: Str) -> Bool {
  one != other
    and one.lower_ascii() == other.lower_ascii()
    and every folder: Text { is_inside(one, folder) == is_inside(other, folder) }
}

pub spec fn goes_inward(places: [Str]) -> Bool {
  every j in 0..places.size {
    every i in 0..j { places[i].size < places[j].size }
  }
}

// The folders that `path` is inside, from the outermost.
pub fn folders_of(path: Str) -> List<Str> {
  claim every folder: Text { result.has(folder) == is_inside(path, folder) }
  claim goes_inward(result)

  var folders = List<Str>()
  for end in 0..path.size {
    if path[end] == '/' { folders.push(path[..end]) }
  }

  folders
}

// Those folders, and then `path` itself.
pub fn places_of(path: Str) -> List<Str> {
  claim every place: Text { result.has(place) == is_within(path, place) }
  claim goes_inward(result)

  folders_of(path) + [path]
}

pub fn last_part(path: Str) -> Str { path.cut_last('/').1 else path }

expect folders_of("é/b/c.png") == ["é", "é/b"] and folders_of("a").is_empty()
expect last_part("a/b/c.png") == "c.png" and last_part("a") == "a"

test "a path has one spelling" {
  expect is_path(each("a", "a b/é.png", ".a/..b", "a".repeat(255), "a/".repeat(15) + "a"))
}

test "anything else isn't a path" {
  expect not is_path(each("", "/a", "a/", "a//b", "./a", "a/../b", "a\\b", "c:/a", "a\nb"))
  expect not is_path("a".repeat(256)) and not is_path("a/".repeat(16) + "a")
}
