// Arranges the cards in a tree of folders.
import ./cards { Card, one_per_score }
import ./divisions { Division, Limit }
import ./labels { Label }
import ./revision

pub type Contents = links(List<Card>) | folders(List<Folder>)
pub data Folder { label: Label, score_count: Size, contents: Contents }

// Each divided folder's division, by the folder's path. The top folder's is "". A folder that's out
// of stock keeps its division, for when the stock comes back.
pub type Divisions = Map<Text, Division>

pub fn arrange(cards: [Card], limit: Limit, edit divisions: Divisions) -> Contents {
  fill(cards, [], limit, edit divisions)
}

// `trail` has the labels of the folder and those above it.
fn fill(cards: [Card], trail: [Label], limit: Limit, edit divisions: Divisions) -> Contents {
  path = trail.map(label => label.folder_name()).join("/")
  scores = one_per_score(cards)
  if scores.size <= limit and not divisions.has(path) { return :links(scores) }

  division = revision.settle(divisions.get(path), cards, trail, limit)
  divisions[path] = division
  var folders = List<Folder>()
  for part in division.split(cards) {
    contents = fill(part.cards, trail + [part.label], limit, edit divisions)
    folders.push(Folder { label: part.label, score_count: part.score_count(), contents })
  }

  :folders(folders)
}

// A path is relative to the shelf, and a link's file is as the catalog names it.
pub data Entry { path: Text, file: Text? }

// Lists every folder and link, with a folder before what it holds.
pub fn Contents.entries(self, prefix: Str = "") -> List<Entry> {
  match self {
    :links(cards) => cards.map(card => Entry { path: prefix + card.link.spelling, file: card.file })
    :folders(folders) => folders.flat_map(folder => {
      path = prefix + folder.label.folder_name()
      [Entry { path, file: none }] + folder.contents.entries("{path}/")
    })
  }
}
