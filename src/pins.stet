// A pinned score has one more link, in the top folder. These links are added to a tree that's
// already laid out, so that they can't move or rename any other.
import unicode
import ./catalog { Refusal, Score }
import ./divisions { Limit }
import ./link_names { LinkName }
import ./shelf_paths { Entry, check_names }
import ./tree { Contents, Folder }

// Returns the links that go beside the top folder's folders, in the order of their names. An
// undivided folder needs none, since it has every score's link already.
pub fn links_for(top: Contents, scores: [Score], names: [LinkName], limit: Limit) -> List<Entry> {
  require scores.size == names.size

  :folders(folders) = top else return []
  var links = List<Entry>()
  for at, score in scores {
    if score.is_pinned { links.push(Entry { path: names[at].text, file: score.file }) }
  }

  check_fit(links, folders, limit)
  links.sort_by(link => link_names.sort_key(link.path))
  check_names(links.map(link => link.path))
  links
}

// Nothing may give way to a pinned link, so the run is refused if one has no room, or if its name
// is taken. This ignores case, as some disks do.
fn check_fit(links: [Entry], folders: [Folder], limit: Limit) {
  if folders.size + links.size > limit {
    pinned = links.size.with_noun("pinned score", "pinned scores")
    entries = "{folders.size.with_noun("folder", "folders")} and {pinned}"
    problem = "the top folder would have over {limit} entries: {entries}"
    fail Refusal { reasons: ["{problem}. Pin fewer, change --by, or raise --max-entries"] }
  }

  taken = Set.of(folders.map(folder => unicode.name_key(folder.name)))
  clashing = links.filter(link => taken.has(unicode.name_key(link.path)))
  if not clashing.is_empty() {
    fail Refusal {
      reasons: clashing.map(link => {
        "the pinned link \"{link.path}\" has the name of a folder. Unpin it, or change its title"
      }),
    }
  }
}
