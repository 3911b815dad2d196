// As in a card catalog, a score has a card for each of its instruments. A card has at most one
// value for any attribute, so it belongs in exactly one folder, and a duet ends up in at most two.
import unicode
import ./alphabet
import ./catalog { Score }
import ./link_names { LinkName }

// If two attributes divide a folder equally well, the earlier one is used.
pub table Attribute | singular: Str | plural: Str {
  instrument        | "Instrument"  | "Instruments"
  composer          | "Composer"    | "Composers"
  period            | "Period"      | "Periods"
  difficulty        | "Difficulty"  | "Difficulties"
  title             | "Title"       | "Titles"
}

// Values with the same id are the same value. The sort key also ignores accents and punctuation, so
// it can't be the id: it would put grade 3+ under the label of grade 3.
pub data Value { spelling: Text, id: Text, sort_key: Text }

pub fn Value.of(spelling: Str) -> Value? {
  claim stands_for(result, spelling)

  if spelling.is_empty() { return none }
  Value { spelling, id: unicode.name_key(spelling), sort_key: alphabet.sort_key(spelling) }
}

pub data Details {
  file: Text,
  link: Value,  // the name of the score's links, whose sort key no other score has
  instrument: Value?,
  composer: Value?,
  period: Value?,
  difficulty: Value?,
}

// Every list of cards keeps the order that `write_cards` gave them, so a score's are side by side.
pub type Card = Frozen<Details>

pub fn value_of(card: Card, attribute: Attribute) -> read Value? {
  match attribute {
    :instrument => card.instrument
    :composer => card.composer
    :period => card.period
    :difficulty => card.difficulty
    :title => some(card.link)
  }
}

// The value is what a cell of the catalog says. A blank cell has none.
pub spec fn stands_for(value: Value?, cell: Str) -> Bool {
  given = value else return cell == ""
  cell != ""
    and given.spelling == cell
    and given.id == unicode.name_key(cell)
    and given.sort_key == alphabet.sort_key(cell)
}

// The instruments that staff may look for a score under. One that has none is under a blank.
pub spec fn instruments_or_blank(score: Score) -> [Text] {
  if score.instruments.size == 0 { [""] } else { score.instruments }
}

// The card says what the score's row does, for one of its instruments.
pub spec fn is_card_of(card: Card, score: Score, instrument: Str) -> Bool {
  opaque
  card.file == score.file
    and stands_for(value_of(card, :instrument), instrument)
    and stands_for(value_of(card, :composer), score.composer)
    and stands_for(value_of(card, :period), score.period)
    and stands_for(value_of(card, :difficulty), score.difficulty)
    and value_of(card, :title) is some(title)
    and title.spelling == card.link.spelling
    and title.sort_key == link_names.sort_key(title.spelling)
}

pub spec fn is_from(card: Card, scores: [Score]) -> Bool {
  any score in scores {
    any instrument in instruments_or_blank(score) { is_card_of(card, score, instrument) }
  }
}

// A score's cards are side by side, so this counts the cards that begin a new file.
pub spec fn count_scores(cards: [Card]) -> Int {
  if cards.size <= 1 { return cards.size }
  last = cards.size - 1
  count_scores(cards[..last]) + if cards[last].file == cards[last - 1].file { 0 } else { 1 }
}

// Keeps the first card of each score.
pub fn one_per_score(cards: [Card]) -> List<Card> {
  claim every card in cards {
    any kept in result { kept.file == card.file }
  }

  claim every kept in result { cards.has(kept) }
  claim result.size == count_scores(cards)

  var kept = List<Card>()
  for at, card in cards {
    invariant if at > 0 {
      kept.size > 0 and kept[kept.size - 1].file == cards[at - 1].file
    }

    if kept.is_empty() or kept[kept.size - 1].file != card.file { kept.push(card) }
  }

  kept
}

// Returns the cards in the order of their links' names.
pub fn write_cards(scores: [Score], links: [LinkName]) -> List<Card> {
  require scores.size == links.size
  claim every score in scores {
    every instrument in instruments_or_blank(score) {
      any card in result { is_card_of(card, score, instrument) }
    }
  }

  claim every card in result { is_from(card, scores) }

  var cards = List<Card>()
  for at, score in scores {
    invariant every done in scores[..at] {
      every instrument in instruments_or_blank(done) {
        any card in cards { is_card_of(card, done, instrument) }
      }
    }

    cards.append(cards_for(score, links[at]))
  }

  cards.sorted_by(card => card.link.sort_key[..])
}

fn cards_for(score: Score, link: LinkName) -> List<Card> {
  claim result.size == instruments_or_blank(score).size
  claim every at, instrument in instruments_or_blank(score) {
    is_card_of(result[at], score, instrument)
  }

  details = Details {
    file: score.file,
    link: Value { spelling: link.text, id: link.text, sort_key: link.sort_key() },
    instrument: none,
    composer: Value.of(score.composer),
    period: Value.of(score.period),
    difficulty: Value.of(score.difficulty),
  }

  if score.instruments.is_empty() { return [Frozen.of(details)] }
  score.instruments.map(instrument => {
    Frozen.of(Details { ..details, instrument: Value.of(instrument) })
  })
}
