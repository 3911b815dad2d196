// Names and paths on the shelf. A folder's prefix is its path and a slash, or "" for the top
// folder.

// A path is relative to the shelf, and a link's file is as the catalog names it.
pub data Entry { path: Text, file: Text? }

// It's one step of a path, and staff can see it.
pub spec fn is_name(name: [u8]) -> Bool { name.size > 0 and name[0] != '.' and not name.has('/') }

// Names are made from what people typed, and nothing proves that they're fit for one folder. So
// they're checked on every run, before anything is written.
pub fn check_names(names: [Text]) {
  claim every name in names { is_name(name) }
  claim names.all_distinct(name => name)

  if names.any(name => name.is_empty() or name[0] == '.' or name.has('/')) {
    panic("a name has a slash, or would be hidden")
  }

  if Set.of(names).size != names.size { panic("two names in a folder are the same") }
}

pub spec fn is_prefix(prefix: [u8]) -> Bool { prefix.size == 0 or prefix[prefix.size - 1] == '/' }

pub spec fn is_directly_in(path: [u8], prefix: [u8]) -> Bool {
  prefix.is_prefix_of(path) and every at in prefix.size..path.size { path[at] != '/' }
}

// The path is `top`, or is somewhere inside it.
pub spec fn is_from(path: [u8], top: [u8]) -> Bool {
  top.is_prefix_of(path) and (path.size == top.size or path[top.size] == '/')
}

// Each entry is in the folder that has this prefix, or in a folder that's listed before it.
pub spec fn has_folders_first(entries: [Entry], prefix: [u8]) -> Bool {
  every at, entry in entries {
    is_directly_in(entry.path, prefix) or any folder in entries[..at] {
      folder.file is none and is_directly_in(entry.path, folder.path + "/")
    }
  }
}

// Two entries of a folder have no path in common.
pub proof fn names_part_paths(prefix: [u8], first: [u8], second: [u8], path: [u8]) {
  require is_name(first), is_name(second)
  require is_from(path, prefix + first), is_from(path, prefix + second)
  claim first == second

  if first.size < second.size { prove path[prefix.size + first.size] == second[first.size] }
  if second.size < first.size { prove path[prefix.size + second.size] == first[second.size] }
  prove first.size == second.size
  prove every at in 0..first.size { first[at] == path[prefix.size + at] }
}

pub proof fn lists_its_folder(entries: [Entry], at: Int, folder: [u8]) {
  require has_folders_first(entries, ""), 0 <= at < entries.size
  claim if is_directly_in(entries[at].path, folder + "/") {
    any earlier in entries[..at] { earlier.file is none and earlier.path == folder }
  }

  path = entries[at].path
  if not is_directly_in(path, folder + "/") { return }
  prove path[folder.size] == '/'
  prove every earlier in entries[..at] {
    if is_directly_in(path, earlier.path + "/") { earlier.path == folder }
  } by {
    prove path[earlier.path.size] == '/'
    prove earlier.path.size == folder.size
  }
}

// The top folder's path is "".
pub spec fn path_in(folder: [u8], name: [u8]) -> [u8] {
  if folder.size == 0 { name } else { folder + "/" + name }
}

pub spec fn is_within_folder(path: [u8], folder: [u8]) -> Bool {
  folder.size == 0 or is_from(path, folder)
}

pub proof fn neighbors_are_apart(folder: [u8], first: [u8], second: [u8], path: [u8]) {
  require is_name(first), is_name(second), first != second
  claim not (is_within_folder(path, path_in(folder, first))
    and is_within_folder(path, path_in(folder, second)))

  if is_within_folder(path, path_in(folder, first))
      and is_within_folder(path, path_in(folder, second)) {
    names_part_paths(path_in(folder, ""), first, second, path)
  }
}
