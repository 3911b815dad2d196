// Names and paths on the shelf.

// A path is relative to the shelf, and a link's file is as the catalog names it.
pub data Entry { path: Text, file: Text? }

// It's one step of a path, and staff can see it.
pub spec fn is_name(name: [u8]) -> Bool { name.size > 0 and name[0] != '.' and not name.has('/') }

// Names are made from what people typed, and nothing proves that they're fit for one folder. So
// they're checked on every run, before anything is written.
pub fn check_names(names: [Text]) {
  claim every name in names { is_name(name) }
  claim names.all_distinct(name => name)

  if names.any(name => name.is_empty() or name[0] == '.' or name.has('/')) {
    panic("a name has a slash, or would be hidden")
  }

  if Set.of(names).size != names.size { panic("two names in a folder are the same") }
}

// Linux opens paths of up to 4,095 bytes, and the shelf's own path may take 255 of them.
pub spec fn can_be_opened(entry: Entry) -> Bool { 255 + "/".size + entry.path.size <= 4095 }

// A folder's prefix is its path and a slash, or "" for the top folder.
pub spec fn is_prefix(prefix: [u8]) -> Bool { prefix.size == 0 or prefix[prefix.size - 1] == '/' }

pub spec fn is_directly_in(path: [u8], prefix: [u8]) -> Bool {
  prefix.is_prefix_of(path) and every at in prefix.size..path.size { path[at] != '/' }
}

// The path is `top`, or is somewhere inside it.
pub spec fn is_at_or_below(path: [u8], top: [u8]) -> Bool {
  top.is_prefix_of(path) and (path.size == top.size or path[top.size] == '/')
}

// Each entry is in the folder that has this prefix, or in a folder that's listed before it.
pub spec fn has_folders_first(entries: [Entry], prefix: [u8]) -> Bool {
  every at, entry in entries {
    is_directly_in(entry.path, prefix) or any folder in entries[..at] {
      folder.file is none and is_directly_in(entry.path, folder.path + "/")
    }
  }
}

// Two entries of a folder have no path in common.
pub proof fn names_part_paths(prefix: [u8], first: [u8], second: [u8], path: [u8]) {
  require is_name(first), is_name(second)
  require is_at_or_below(path, prefix + first), is_at_or_below(path, prefix + second)
  claim first == second
}

// A path has only one folder that it's directly in, so that's the one that is listed before it.
pub proof fn lists_its_folder(entries: [Entry], at: Int, folder: [u8]) {
  require has_folders_first(entries, ""), 0 <= at < entries.size
  claim if is_directly_in(entries[at].path, folder + "/") {
    any earlier in entries[..at] { earlier.file is none and earlier.path == folder }
  }
}

// The top folder's path is "".
pub spec fn path_in(folder: [u8], name: [u8]) -> [u8] {
  if folder.size == 0 { name } else { folder + "/" + name }
}

pub fn join_path(folder: Str, name: Str) -> Text {
  claim result == path_in(folder, name)

  if folder == "" { name } else { "{folder}/{name}" }
}

pub spec fn is_within_folder(path: [u8], folder: [u8]) -> Bool {
  folder.size == 0 or is_at_or_below(path, folder)
}

// The same as `names_part_paths`, for a folder's path in place of its prefix.
pub proof fn neighbors_are_apart(folder: [u8], first: [u8], second: [u8], path: [u8]) {
  require is_name(first), is_name(second), first != second
  claim not (is_within_folder(path, path_in(folder, first))
    and is_within_folder(path, path_in(folder, second)))
}
