// Why it's enough to search for clashes a folder at a time.
part of clashes

spec fn is_child(prefix: Str, place: Str) -> Bool {
  prefix.bytes.is_prefix_of(place.bytes) and every i in prefix.size..place.size { place[i] != '/' }
}

// `by_child` has just `files`, each under the child of `prefix` that it's within.
spec fn is_grouped(files: [Str], prefix: Str, by_child: Map<Str, List<Str>>) -> Bool {
  (every file in files {
    any _, within in by_child { within.has(file) }
  })
    and every child, within in by_child {
      is_child(prefix, child)
        and within.size > 0
        and every file in within { files.has(file) and is_within(file, child) }
    }
}

proof fn clash_is_here_or_deeper(
  files: [Str],
  prefix: Str,
  by_child: Map<Str, List<Str>>,
  place: Str,
) {
  require is_grouped(files, prefix, by_child)
  claim is_clashing(files, place)
    == ((by_child.has(place) and any other, _ in by_child {
      other != place and other.lower_ascii() == place.lower_ascii()
    }) or any _, within in by_child { is_clashing(within, place) })

  prove every child, within in by_child { files.has(within[0]) and has_place(files, child) }
  prove every other, _ in by_child {
    if by_child.has(place) and other != place and other.lower_ascii() == place.lower_ascii() {
      clash(place, other)
    }
  } by {
    children_share_folders(prefix, place, other)
  }

  prove every child, within in by_child {
    every other_child, others in by_child {
      every file in within {
        every other_file in others {
          every other: Text {
            if child != other_child
                and is_within(file, place)
                and is_within(other_file, other)
                and clash(place, other) {
              place == child and other == other_child
            }
          }
        }
      }
    }
  } by {
    clash_is_where_they_part(prefix, file, child, place, other_file, other_child, other)
  }
}

proof fn clash_is_inside(files: [Str], folder: Str, one: Str, other: Str) {
  require every file in files { is_within(file, folder) }
  require has_place(files, one), has_place(files, other), clash(one, other)
  claim folder.size < one.size and folder.size < other.size
}

proof fn children_share_folders(prefix: Str, one: Str, other: Str) {
  require is_child(prefix, one), is_child(prefix, other)
  claim every folder: Text { is_inside(one, folder) == is_inside(other, folder) }
}

// Files within two children of a folder can clash only at those children.
proof fn clash_is_where_they_part(
  prefix: Str,
  file: Str,
  child: Str,
  place: Str,
  other_file: Str,
  other_child: Str,
  other: Str,
) {
  require is_child(prefix, child), is_within(file, child), is_within(file, place)
  require is_child(prefix, other_child),
    is_within(other_file, other_child),
    is_within(other_file, other)
  require child != other_child, clash(place, other)
  claim place == child and other == other_child

  prove place.size == other.size and place.size > prefix.size
  prove not is_inside(place, child) and not is_inside(other, other_child)
}
