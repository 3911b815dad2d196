// A pinned score has one more link, in the top folder. These links are added to a tree that's
// already laid out, so that they can't move or rename any other.
part proofs/pins

import unicode
import ./catalog { Score }
import ./divisions { Limit }
import ./link_names { LinkName }
import ./refusals { Refusal }
import ./shelf_paths { Entry, check_names, has_folders_first, is_directly_in, is_name, is_prefix }
import ./tree { Contents, Folder }

// Returns the links that go beside the top folder's folders, in the order of their names. An
// undivided folder needs none, since it has every score's link already.
pub fn links_for(top: Contents, scores: [Score], names: [LinkName], limit: Limit) -> List<Entry> {
  require scores.size == names.size

  // A run is only refused if a link has no room, or has a folder's name.
  claim fails == (top is :folders(beside) and are_crowded_out(scores, names, beside, limit))

  // Each pinned score gets one link, with its own name, and no other score does.
  claim if succeeds {
    result.size == if top is :folders(_) { scores.count(score => score.is_pinned) } else { 0 }
  }

  claim if succeeds and top is :folders(_) {
    every at, score in scores {
      if score.is_pinned { result.has(link_to(score, names[at])) }
    }
  }

  claim if succeeds {
    every link in result {
      any at, score in scores { score.is_pinned and link == link_to(score, names[at]) }
    }
  }

  claim if succeeds { fit_beside(result, top, limit) }

  :folders(folders) = top else return []
  var links = List<Entry>()
  for at, score in scores {
    invariant every earlier, done in scores[..at] {
      if done.is_pinned { links.has(link_to(done, names[earlier])) }
    }

    if score.is_pinned { links.push(link_to(score, names[at])) }
  }

  check_fit(links, folders, limit)
  links.sort_by(link => link_names.sort_key(link.path))
  check_names(links.map(link => link.path))
  links
}

fn link_to(score: Score, name: LinkName) -> Entry { Entry { path: name.text, file: score.file } }

// Nothing may give way to a pinned link, so the run is refused if one has no room, or if its name
// is taken. This ignores case, as some disks do.
fn check_fit(links: [Entry], folders: [Folder], limit: Limit) {
  claim fails
    == (folders.size + links.size > limit or any link in links { is_taken(link.path, folders) })

  if folders.size + links.size > limit {
    fail NoRoom { limit, folders: folders.size, links: links.size }
  }

  taken = Set.of(folders.map(folder => unicode.name_key(folder.name)))
  clashing = links.filter(link => taken.has(unicode.name_key(link.path)))
  if not clashing.is_empty() {
    fail Refusal {
      reasons: clashing.map(link => {
        "the pinned link \"{link.path}\" has the name of a folder. Unpin it, or change its title"
      }),
    }
  }
}

// The top folder's folders and the pinned links would be over the limit together.
pub data NoRoom { limit: Limit, folders: Size, links: Size }

pub fn NoRoom.refusal(self, is_new_shelf: Bool) -> Refusal {
  pinned = @links.with_noun("pinned score", "pinned scores")
  entries = "{@folders.with_noun("folder", "folders")} and {pinned}"
  var advice = "Pin fewer, change --by, or raise --max-entries"

  // A new shelf may spend a higher limit on more folders, and still leave no room.
  if is_new_shelf {
    advice.add(". For a new shelf, apply it without pins first, and then raise the limit")
  }

  Refusal { reasons: ["the top folder would have over {@limit} entries: {entries}. {advice}"] }
}
