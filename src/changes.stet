// The difference between what a shelf holds and what it should hold.
import unicode
import ./shelf_paths { Entry }

// The three lists are carried out in order. New links are made before old ones go, so that a score
// that's moving can be found throughout. Only what has a new entry's name has to go first.
pub data Changes { obstacles: List<Entry>, additions: List<Entry>, leftovers: List<Entry> }

// Both lists have a folder before what it holds. Removals come in the opposite order.
pub fn between(present: [Entry], wanted: [Entry]) -> Changes {
  additions = missing_from(present, wanted)
  removals = missing_from(wanted, present).reversed()
  needed = Set.of(additions.map(entry => unicode.name_key(entry.path)))
  Changes {
    obstacles: removals.filter(entry => is_in_the_way(entry.path, needed)),
    additions,
    leftovers: removals.filter(entry => not is_in_the_way(entry.path, needed)),
  }
}

fn missing_from(known: [Entry], entries: [Entry]) -> List<Entry> {
  index = Set.of(known)
  entries.filter(entry => not index.has(entry))
}

// This ignores case, as some disks do.
fn is_in_the_way(path: Str, needed: Set<Text>) -> Bool {
  if needed.has(unicode.name_key(path)) { return true }
  (folder, name) = path.cut_last('/')
  name is not none and is_in_the_way(folder, needed)
}

pub fn Changes.removals(self) -> List<Entry> { @obstacles + @leftovers }
