// Catalogs for the tests of other modules.
import ./cards { Card, Value, write_cards }
import ./catalog
import ./divisions { Division }
import ./labels { Heading }
import ./link_names

pub const header = "file,title,composer,instruments,period,difficulty\n"
pub const header_with_pins = "file,title,composer,instruments,period,difficulty,pinned\n"

// Each group is a number of scores and the cells that they share, as in (3, "Bach,Organ,Baroque,").
// The scores are titled Piece 1, Piece 2 and so on.
pub fn catalog_of(groups: [(Int, Str)]) -> Text {
  var text: Text = header, number = 0
  for (count, cells) in groups {
    for _ in 0..count {
      number += 1
      text.add("{number}.pdf,Piece {number},{cells}\n")
    }
  }

  text
}

pub fn cards_in(text: Str) -> List<Card> {
  scores = catalog.parse(text) catch _ { panic("a sample catalog is valid") }
  write_cards(scores, link_names.name_links(scores))
}

pub fn cards_of(groups: [(Int, Str)]) -> List<Card> { cards_in(catalog_of(groups)) }

pub fn headings(spellings: [Str]) -> List<Heading> {
  spellings
    .filter_map(spelling => Value.of(spelling))
    .map(value => Heading { id: value.id, spelling: value.spelling })
}

// Describes each folder that a division gives, as in "Period - Baroque: 12".
pub fn folders(division: Division, cards: [Card]) -> List<Text> {
  division.split(cards).map(part => "{part.label.folder_name()}: {part.score_count()}")
}
