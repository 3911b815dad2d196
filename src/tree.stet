// Arranges the cards in a tree of folders.
import ./cards { Card, one_per_score }
import ./choice
import ./divisions { Limit }
import ./labels { Label }

pub type Contents = links(List<Card>) | folders(List<Folder>)
pub data Folder { label: Label, score_count: Size, contents: Contents }

pub fn arrange(cards: [Card], limit: Limit) -> Contents { fill(cards, [], limit) }

// `trail` has the labels of the folder and those above it.
fn fill(cards: [Card], trail: [Label], limit: Limit) -> Contents {
  scores = one_per_score(cards)
  if scores.size <= limit { return :links(scores) }

  var folders = List<Folder>()
  for part in choice.choose(cards, trail, limit).split(cards) {
    contents = fill(part.cards, trail + [part.label], limit)
    folders.push(Folder { label: part.label, score_count: part.score_count(), contents })
  }

  :folders(folders)
}

// A path is relative to the shelf, and a link's file is as the catalog names it.
pub data Entry { path: Text, file: Text? }

// Lists every folder and link, with a folder before what it holds.
pub fn Contents.entries(self, prefix: Str = "") -> List<Entry> {
  match self {
    :links(cards) => cards.map(card => Entry { path: prefix + card.link.spelling, file: card.file })
    :folders(folders) => folders.flat_map(folder => {
      path = prefix + folder.label.folder_name()
      [Entry { path, file: none }] + folder.contents.entries("{path}/")
    })
  }
}
