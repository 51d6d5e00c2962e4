// Why it's enough to search for clashes a folder at a time.
part of clashes

spec fn is_child(prefix: Str, place: Str) -> Bool {
  prefix.bytes.is_prefix_of(place.bytes) and every i in prefix.size..place.size { place[i] != '/' }
}

// `by_child` has just `files`, each under the child of `prefix` that it's within.
spec fn is_grouped(files: [Str], prefix: Str, by_child: Map<Str, List<Str>>) -> Bool {
  (every file in files {
    any _, within in by_child { within.has(file) }
  })
    and every child, within in by_child {
      is_child(prefix, child)
        and within.size > 0
        and every file in within { files.has(file) and is_within(file, child) }
    }
}

proof fn clash_is_here_or_deeper(
  files: [Str],
  prefix: Str,
  by_child: Map<Str, List<Str>>,
  place: Str,
) {
  require is_grouped(files, prefix, by_child)
  claim is_clashing(files, place)
    == ((by_child.has(place) and any other, _ in by_child {
      other != place and other.lower_ascii() == place.lower_ascii()
    }) or any _, within in by_child { is_clashing(within, place) })

  prove every child, within in by_child { files.has(within[0]) and has_place(files, child) }
  prove every other, _ in by_child {
    if by_child.has(place) and other != place and other.lower_ascii() == place.lower_ascii() {
      clash(place, other)
    }
  }
}
