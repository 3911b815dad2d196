// The difference between what a shelf holds and what it should hold.
part proofs/order

import unicode
import ./shelf_paths { Entry, has_folders_first, is_directly_in, is_at_or_below, lists_its_folder }

// The three lists are carried out in order. New links are made before old ones go, so that a score
// that's moving can be found throughout. Only what has a new entry's name has to go first.
pub data Changes { obstacles: List<Entry>, additions: List<Entry>, leftovers: List<Entry> }

// The path, or a folder that it's in, has the name of one of the additions.
spec fn blocks(path: Str, additions: [Entry]) -> Bool {
  any top: Text {
    is_at_or_below(path, top)
      and any addition in additions { unicode.name_key(addition.path) == unicode.name_key(top) }
  }
}

// Both lists have a folder before what it holds. Removals come in the opposite order.
pub fn between(present: [Entry], wanted: [Entry]) -> Changes {
  // What's missing is added, what's unwanted is removed, and nothing else is touched.
  claim result.additions == wanted.filter(entry => not present.has(entry))
  claim every entry: Entry {
    (result.obstacles.has(entry) or result.leftovers.has(entry))
      == (present.has(entry) and not wanted.has(entry))
  }

  // No new link is removed in mistake for an old one, and no other link goes before the new ones
  // come.
  claim every entry in result.leftovers { not blocks(entry.path, result.additions) }
  claim every entry in result.obstacles { blocks(entry.path, result.additions) }
  claim if present.all_distinct(entry => entry.path) {
    every leftover in result.leftovers {
      every entry in wanted { entry.path != leftover.path }
    }
  }

  additions = missing_from(present, wanted)
  removals = missing_from(wanted, present).reversed()
  needed = Set.of(additions.map(entry => unicode.name_key(entry.path)))
  prove every key in needed {
    any addition in additions { unicode.name_key(addition.path) == key }
  }

  prove every addition in additions { needed.has(unicode.name_key(addition.path)) }
  prove every removal in removals {
    every entry in wanted {
      if present.all_distinct(each => each.path) and entry.path == removal.path {
        additions.has(entry) and is_at_or_below(removal.path, entry.path)
      }
    }
  }

  Changes {
    obstacles: removals.filter(entry => is_in_the_way(entry.path, needed)),
    additions,
    leftovers: removals.filter(entry => not is_in_the_way(entry.path, needed)),
  }
}

fn missing_from(known: [Entry], entries: [Entry]) -> List<Entry> {
  claim result == entries.filter(entry => not known.has(entry))

  index = Set.of(known)
  entries.filter(entry => not index.has(entry))
}

// This ignores case, as some disks do.
fn is_in_the_way(path: Str, needed: Set<Text>) -> Bool {
  claim result == any top: Text {
    is_at_or_below(path, top) and needed.has(unicode.name_key(top))
  }

  if needed.has(unicode.name_key(path)) { return true }
  (folder, name) = path.cut_last('/')
  name is not none and is_in_the_way(folder, needed)
}

pub fn Changes.removals(self) -> List<Entry> { @obstacles + @leftovers }
