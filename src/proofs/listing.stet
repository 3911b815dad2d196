// Lemmas that carry the rules over from a tree to its paths.
part of tree

// A folder's entries can follow those of the folders before it.
proof fn add_folder(before: [Entry], more: [Entry], folders: [Folder], at: Int, prefix: [u8]) {
  require 0 <= at < folders.size, folders.all_distinct(folder => folder.name)
  require every folder in folders { is_name(folder.name) }
  require every entry in before {
    any done in folders[..at] { is_at_or_below(entry.path, prefix + done.name) }
  }

  require every entry in more { is_at_or_below(entry.path, prefix + folders[at].name) }
  require before.all_distinct(entry => entry.path), more.all_distinct(entry => entry.path)
  require has_folders_first(before, prefix), has_folders_first(more, prefix)
  claim (before + more).all_distinct(entry => entry.path)
  claim has_folders_first(before + more, prefix)
}

// The links that are listed are the tree's links.
pub proof fn links_are_listed(contents: Contents, prefix: [u8], entry: Entry) {
  claim if lists(contents, prefix, entry) and entry.file is some(file) {
    any link: Card { has_link(contents, link) and link.file == file }
  }

  if contents is :folders(folders) {
    prove every folder in folders {
      if lists(folder.contents, prefix + folder.name + "/", entry) and entry.file is some(file) {
        any link: Card { has_link(folder.contents, link) and link.file == file }
      }
    } by {
      links_are_listed(folder.contents, prefix + folder.name + "/", entry)
    }
  }
}

// Entries that are all in one folder on disk are all in one folder of the tree.
pub proof fn few_are_together(
  contents: Contents,
  prefix: [u8],
  limit: Int,
  together: [Entry],
  folder_prefix: [u8],
) {
  require is_well_named(contents),
    is_within(contents, limit),
    is_prefix(prefix),
    is_prefix(folder_prefix)
  require together.all_distinct(entry => entry.path)
  require every entry in together {
    lists(contents, prefix, entry) and is_directly_in(entry.path, folder_prefix)
  }

  claim together.size <= limit

  if together.size == 0 { return }
  first = together[0]
  match contents {
    :links(links) => pigeonhole(
      together,
      entry => entry.path.bytes,
      links.map(link => prefix + link.link.spelling),
    )
    :folders(folders) => if folder_prefix.size <= prefix.size {
      prove every entry in together { is_directly_in(entry.path, prefix) }
      prove every entry in together {
        any folder in folders { entry.path == prefix + folder.name }
      }

      pigeonhole(together, entry => entry.path.bytes, folders.map(folder => prefix + folder.name))
    } else if folders.first_where(each => folder_lists(each, prefix, first)) is some(folder) {
      inner = prefix + folder.name + "/"
      prove inner.is_prefix_of(folder_prefix)
      prove every entry in together {
        every other in folders {
          if folder_lists(other, prefix, entry) { other.name == folder.name }
        }
      } by {
        names_part_paths(prefix, other.name, folder.name, entry.path)
      }

      prove every entry in together { lists(folder.contents, inner, entry) }
      few_are_together(folder.contents, inner, limit, together, folder_prefix)
    }
  }
}
