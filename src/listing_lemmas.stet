// How paths sort, which is what lets a listing skip ahead.
part of listing

// From any file in a folder, the rest of its files come next, and end just before "{folder}0".
proof fn folder_is_together(folder: Str, path: Str, other: Str) {
  require is_inside(path, folder), path <= other
  claim other.bytes.less(folder.bytes + ['0']) == is_inside(other, folder)
}

// Whatever sorts between a prefix and a text that starts with it starts with it too.
proof fn prefix_is_together(prefix: [u8], middle: [u8], last: [u8]) {
  require not middle.less(prefix), not last.less(middle), prefix.is_prefix_of(last)
  claim prefix.is_prefix_of(middle)
}
