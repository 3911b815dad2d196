// When pinned links fit, and that they then keep the rules that hold of a tree's paths.
part of pins

spec fn is_taken(name: Str, folders: [Folder]) -> Bool {
  any folder in folders { unicode.name_key(folder.name) == unicode.name_key(name) }
}

spec fn are_crowded_out(scores: [Score], names: [LinkName], folders: [Folder], limit: Int) -> Bool {
  folders.size + scores.count(score => score.is_pinned) > limit or any at, score in scores {
    score.is_pinned and at < names.size and is_taken(names[at].text, folders)
  }
}

// The top folder has room for the links, and each has a name of its own there.
pub spec fn fit_beside(links: [Entry], top: Contents, limit: Int) -> Bool {
  :folders(folders) = top else return links.size == 0
  folders.size + links.size <= limit
    and links.all_distinct(link => link.path)
    and every link in links {
      is_name(link.path) and every folder in folders { folder.name != link.path }
    }
}

// No path comes twice or before its folder, and no folder is over the limit.
pub spec fn paths_keep_rules(entries: [Entry], limit: Int) -> Bool {
  entries.all_distinct(entry => entry.path)
    and has_folders_first(entries, "")
    and every prefix: Text {
      if is_prefix(prefix) {
        entries.count(entry => is_directly_in(entry.path, prefix)) <= limit
      }
    }
}

pub proof fn pinning_keeps_rules(top: Contents, listed: [Entry], links: [Entry], limit: Int) {
  require every entry in listed { tree.lists(top, "", entry) }
  require paths_keep_rules(listed, limit), fit_beside(links, top, limit)
  claim paths_keep_rules(listed + links, limit)

  :folders(folders) = top else return
  at_top = listed.filter(entry => is_directly_in(entry.path, ""))
  prove every entry in listed {
    if is_directly_in(entry.path, "") {
      any folder in folders { entry.path == folder.name }
    }
  }

  pigeonhole(at_top, entry => entry.path, folders.map(folder => folder.name))
  prove every link in links { is_directly_in(link.path, "") }
}
