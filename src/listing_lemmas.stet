// How paths sort, which is what lets a listing skip ahead.
part of listing

// From any file in a folder, the rest of its files come next, and end just before "{folder}0".
proof fn folder_is_together(folder: Str, path: Str, other: Str) {
  require is_inside(path, folder), path <= other
  claim other.bytes.less(folder.bytes + ['0']) == is_inside(other, folder)
}
