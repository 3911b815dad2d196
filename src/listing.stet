// Turns a tree into the paths that are previewed and written.
part of tree

// The entry is one of the tree's links or folders, at the path that the names on the way spell.
pub spec fn lists(contents: Contents, prefix: [u8], entry: Entry) -> Bool {
  claim if result { prefix.is_prefix_of(entry.path) }

  match contents {
    :links(links) => any link in links {
      entry.path == prefix + link.link.spelling and entry.file == link.file
    }
    :folders(folders) => any folder in folders {
      (entry.path == prefix + folder.name and entry.file is none)
        or lists(folder.contents, prefix + folder.name + "/", entry)
    }
  }
}

// Lists every folder and link, with a folder before what it holds.
pub fn Contents.entries(self, prefix: Str = "") -> List<Entry> {
  proved require is_well_named(self)
  claim every entry: Entry { result.has(entry) == lists(self, prefix, entry) }
  claim result.all_distinct(entry => entry.path)
  claim has_folders_first(result, prefix)
  claim every card: Card {
    if leads_to(self, card) {
      any entry in result { entry.file == card.file }
    }
  }

  match self {
    :links(cards) => cards.map(card => Entry { path: prefix + card.link.spelling, file: card.file })
    :folders(folders) => {
      var entries = List<Entry>()
      for at, folder in folders {
        invariant every entry: Entry {
          entries.has(entry) == any done in folders[..at] { folder_lists(done, prefix, entry) }
        }

        invariant entries.all_distinct(entry => entry.path)
        invariant has_folders_first(entries, prefix)

        more = folder.entries(prefix)
        proof add_folder(entries, more, folders, at, prefix)
        entries.append(more)
      }

      entries
    }
  }
}

spec fn folder_lists(folder: Folder, prefix: [u8], entry: Entry) -> Bool {
  claim if result { is_at_or_below(entry.path, prefix + folder.name) }

  (entry.path == prefix + folder.name and entry.file is none)
    or lists(folder.contents, prefix + folder.name + "/", entry)
}

fn Folder.entries(self, prefix: Str) -> List<Entry> {
  proved require is_name(@name) and is_well_named(@contents)
  claim every entry: Entry { result.has(entry) == folder_lists(self, prefix, entry) }
  claim result.all_distinct(entry => entry.path)
  claim has_folders_first(result, prefix)
  claim every card: Card {
    if leads_to(@contents, card) {
      any entry in result { entry.file == card.file }
    }
  }

  path = prefix + @name
  [Entry { path, file: none }] + @contents.entries("{path}/")
}
