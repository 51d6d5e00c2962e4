// Finds the files and folders that would overwrite one another on a disk that ignores case.
part clash_lemmas

import ./paths { clash, is_inside, is_within }

spec fn has_place(files: [Str], place: Str) -> Bool {
  any file in files { is_within(file, place) }
}

// `place` is one of `files` or a folder of theirs, and so is another that it clashes with.
pub spec fn is_clashing(files: [Str], place: Str) -> Bool {
  has_place(files, place) and any other: Text { has_place(files, other) and clash(place, other) }
}

// Searches a folder at a time, since a tree can have millions of folders, and those that hold one
// file can be skipped. `prefix` is the folder's path and a slash, or "" for the top.
pub fn among(files: [Str], prefix: Str = "") -> Set<Text> {
  proved require every file in files { prefix.bytes.is_prefix_of(file.bytes) }
  claim every place: Text { result.has(place) == is_clashing(files, place) }

  if files.size < 2 { return Set() }
  by_child = files.group_by(file => child_toward(file, prefix))
  prove is_grouped(files, prefix, by_child)
  var found = twins(by_child.keys())
  prove every place: Text {
    is_clashing(files, place)
      == (found.has(place) or any _, within in by_child { is_clashing(within, place) })
  } by {
    clash_is_here_or_deeper(files, prefix, by_child, place)
  }

  spec here = found
  for child, within in by_child {
    invariant every place: Text {
      found.has(place)
        == (here.has(place)
          or any done, group in by_child { not _rest.has(done) and is_clashing(group, place) })
    }

    found.add_all(inside(child, within))
  }

  found
}

fn inside(folder: Str, files: [Str]) -> Set<Text> {
  proved require every file in files { is_within(file, folder) }
  claim every place: Text { result.has(place) == is_clashing(files, place) }

  deeper = files.filter(file => file != folder)

  // allow(may-not-terminate): each call goes one folder deeper, and a path has up to 16 parts.
  among(deeper, "{folder}/")
}

// The file or folder that's directly under `prefix`, on the way to `file`.
fn child_toward(file: Str, prefix: Str) -> Str {
  claim if prefix.bytes.is_prefix_of(file.bytes) {
    is_within(file, result) and is_child(prefix, result)
  }

  file[..prefix.size + file[prefix.size..].find_or_end('/')]
}

// Those of `places` that differ only in case from another.
fn twins(places: [Str]) -> Set<Text> {
  claim every place: Text {
    result.has(place)
      == (places.has(place) and any other in places {
        other != place and other.lower_ascii() == place.lower_ascii()
      })
  }

  var first_spelling = Map<Text, Text>(), found = Set<Text>()
  for done, place in places {
    invariant every lower, first in first_spelling {
      places.has(first) and first.lower_ascii() == lower
    }

    invariant every i in 0..done {
      first_spelling.get(places[i].lower_ascii()) is some(first)
        and (first == places[i] or (found.has(first) and found.has(places[i])))
    }

    invariant every twin in found {
      places.has(twin)
        and any other in places { other != twin and other.lower_ascii() == twin.lower_ascii() }
    }

    first = first_spelling.get_or_insert(place.lower_ascii(), place)
    if first != place {
      found.add(first)
      found.add(place)
    }
  }

  found
}
