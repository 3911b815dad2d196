// The changes can be made in the order that they're listed.
part of changes

// A folder is made before what goes in it, unless it's there already.
pub proof fn folders_come_first(present: [Entry], wanted: [Entry]) {
  require has_folders_first(wanted, "")
  claim if between(present, wanted) returns changes {
    every at, entry in changes.additions {
      is_directly_in(entry.path, "") or any folder in wanted {
        folder.file is none
          and is_directly_in(entry.path, folder.path + "/")
          and (present.has(folder) or changes.additions[..at].has(folder))
      }
    }
  }
}

// No entry comes after the folder that it's in.
spec fn has_folders_last(entries: [Entry]) -> Bool {
  every at in 0..entries.size {
    every earlier in 0..at {
      not is_directly_in(entries[at].path, entries[earlier].path + "/")
    }
  }
}

// A folder is emptied before it goes.
pub proof fn folders_go_last(present: [Entry], wanted: [Entry]) {
  require present.all_distinct(entry => entry.path)
  require has_folders_first(present, ""), has_folders_first(wanted, "")
  claim if between(present, wanted) returns changes {
    has_folders_last(changes.obstacles + changes.leftovers)
  }

  claim every folder in present {
    every entry in wanted {
      if folder.file is none and is_directly_in(entry.path, folder.path + "/") {
        wanted.has(folder)
      }
    }
  }

  prove every folder in present {
    every at, entry in wanted {
      if folder.file is none and is_directly_in(entry.path, folder.path + "/") {
        wanted.has(folder)
      }
    }
  } by {
    lists_its_folder(wanted, at, folder.path)
  }

  prove every at in 0..present.size {
    every later in at..present.size {
      not is_directly_in(present[at].path, present[later].path + "/")
    }
  } by {
    lists_its_folder(present, at, present[later].path)
  }

  if between(present, wanted) returns changes {
    prove has_folders_last(present.reversed())
    prove has_folders_last(present.filter(entry => not wanted.has(entry)).reversed())
    prove has_folders_last(changes.obstacles)
    prove has_folders_last(changes.leftovers)
    prove every folder in changes.obstacles {
      every entry in changes.leftovers { not is_directly_in(entry.path, folder.path + "/") }
    } by {
      blocks_with_its_folder(entry.path, folder.path, changes.additions)
    }
  }
}

proof fn blocks_with_its_folder(path: Str, folder: Str, additions: [Entry]) {
  claim if is_directly_in(path, folder + "/") and blocks(folder, additions) {
    blocks(path, additions)
  }
}
