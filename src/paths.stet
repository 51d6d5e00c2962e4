// Paths in a pack or a realm's tree, such as "town/props/barrel.png". They never name a file on
// this machine.

pub const max_bytes = 255
pub const max_parts = 16

// Each path has one spelling, and can't climb out of the folder that a game server saves it in.
pub type AssetPath = Text
  where is_path(it), "must be a path such as town/props/barrel.png, of up to 255 bytes and 16 parts"

fn is_path(text: Str) -> Bool {
  text.size <= max_bytes
    and text.count("/") < max_parts
    and text.split('/').all(part => part is not ("" | "." | ".."))
    and text.bytes.all(c => c >= ' ' and c is not ('\\' | ':' | 0x7f))
}

// Why Windows can't save a path. Such a path is still an AssetPath, since older entries may be
// stored at one, and a marker or an alias's target may name it.
pub type Unsavable = bad_ending | bad_character | device_name

pub fn why_unsavable(path: Str) -> Unsavable? {
  for part in path.split('/') {
    if part.ends_with(".") or part.ends_with(" ") { return :bad_ending }
    if part.bytes.any(c => c is '<' | '>' | '"' | '|' | '?' | '*') { return :bad_character }
    if is_device(part.cut('.').0) { return :device_name }
  }

  none
}

fn is_device(stem: Str) -> Bool {
  name = stem.upper_ascii()
  name is "CON" | "PRN" | "AUX" | "NUL"
    or name.bytes is ['C', 'O', 'M', '1'..='9'] | ['L', 'P', 'T', '1'..='9']
}

// Whether `path` is somewhere inside `folder`. "townhall" isn't inside "town".
pub spec fn is_inside(path: Str, folder: Str) -> Bool {
  folder.size < path.size and path.bytes[..folder.size] == folder.bytes and path[folder.size] == '/'
}

pub spec fn is_within(path: Str, place: Str) -> Bool { path == place or is_inside(path, place) }

// Whether two paths are in the same folder, and have names that differ only in the case of A to Z.
pub spec fn clash(one: Str, other: Str) -> Bool {
  one != other
    and one.lower_ascii() == other.lower_ascii()
    and every folder: Text { is_inside(one, folder) == is_inside(other, folder) }
}

pub spec fn goes_inward(places: [Str]) -> Bool {
  every j in 0..places.size {
    every i in 0..j { places[i].size < places[j].size }
  }
}

// The folders that `path` is inside, from the outermost.
pub fn folders_of(path: Str) -> List<Str> {
  claim every folder: Text { result.has(folder) == is_inside(path, folder) }
  claim goes_inward(result)

  var folders = List<Str>()
  for end in 0..path.size {
    if path[end] == '/' { folders.push(path[..end]) }
  }

  folders
}

// Those folders, and then `path` itself.
pub fn places_of(path: Str) -> List<Str> {
  claim every place: Text { result.has(place) == is_within(path, place) }
  claim goes_inward(result)

  folders_of(path) + [path]
}

// No text sorts between `path` and this.
pub fn just_after(path: Str) -> Text {
  claim path < result
  claim every other: Text {
    if path <= other { (other < result) == (other == path) }
  } by {
    nothing_between(path.bytes, other.bytes)
  }

  "{path}\0"
}

proof fn nothing_between(path: [u8], other: [u8]) {
  require not other.less(path)
  claim other.less(path + [0]) == (other == path)
}

pub fn last_part(path: Str) -> Str { path.cut_last('/').1 else path }

expect folders_of("é/b/c.png") == ["é", "é/b"] and folders_of("a").is_empty()
expect last_part("a/b/c.png") == "c.png" and last_part("a") == "a"

test "a path has one spelling" {
  expect is_path(each("a", "a b/é.png", ".a/..b", "a".repeat(255), "a/".repeat(15) + "a"))
}

test "anything else isn't a path" {
  expect not is_path(each("", "/a", "a/", "a//b", "./a", "a/../b", "a\\b", "c:/a", "a\nb"))
  expect not is_path("a".repeat(256)) and not is_path("a/".repeat(16) + "a")
}

test "Windows can't save a device's name, in any case, in any part and with any extension" {
  stem = each("con", "PRN", "Aux", "nuL", "com1", "COM5", "cOm9", "lpt1", "LPT5", "Lpt9")
  (before, after) = (each("", "a/"), each("", ".png", ".tar.gz", "/a"))
  expect why_unsavable("{before}{stem}{after}") == :device_name
  near =
    each("a{stem}", "{stem}0", "{stem} a", "a.{stem}", ".{stem}", "com", "com0", "lpt0", "lpta")
  expect why_unsavable("{before}{near}{after}") is none
}

test "Windows can't save six characters, or a part that ends in a dot or a space" {
  for c in u8(' ')..='~' {
    inner: Unsavable? = if `<>"|?*`.has(c) { :bad_character } else { none }
    last: Unsavable? = if ". ".has(c) { :bad_ending } else { inner }
    expect why_unsavable("é/{Char(c)}a") == inner
    expect why_unsavable("a{Char(c)}/é") == last and why_unsavable("é/a{Char(c)}") == last
  }
}
