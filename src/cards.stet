// As in a card catalog, a score has a card for each of its instruments. A card has at most one
// value for any attribute, so it belongs in exactly one folder, and a duet ends up in at most two.
import unicode
import ./alphabet
import ./catalog { Score }
import ./link_names { LinkName }

// If two attributes divide a folder equally well, the earlier one is used.
pub table Attribute | singular: Str | plural: Str {
  instrument        | "Instrument"  | "Instruments"
  composer          | "Composer"    | "Composers"
  period            | "Period"      | "Periods"
  difficulty        | "Difficulty"  | "Difficulties"
  title             | "Title"       | "Titles"
}

// Values with the same id are the same value. The sort key also ignores accents and punctuation, so
// it can't be the id: it would put grade 3+ under the label of grade 3.
pub data Value { spelling: Text, id: Text, sort_key: Text }

pub fn Value.of(spelling: Str) -> Value? {
  if spelling.is_empty() { return none }
  Value { spelling, id: unicode.name_key(spelling), sort_key: alphabet.sort_key(spelling) }
}

pub data Details {
  file: Text,
  link: Value,  // the name of the score's links, whose sort key no other score has
  instrument: Value?,
  composer: Value?,
  period: Value?,
  difficulty: Value?,
}

// Every list of cards keeps the order that `write_cards` gave them, so a score's are side by side.
pub type Card = Frozen<Details>

pub fn value_of(card: Card, attribute: Attribute) -> read Value? {
  match attribute {
    :instrument => card.instrument
    :composer => card.composer
    :period => card.period
    :difficulty => card.difficulty
    :title => some(card.link)
  }
}

// Keeps the first card of each score.
pub fn one_per_score(cards: [Card]) -> List<Card> {
  claim every card in cards {
    any kept in result { kept.file == card.file }
  }

  claim every kept in result { cards.has(kept) }

  var kept = List<Card>()
  for card in cards {
    if kept.is_empty() or kept[kept.size - 1].file != card.file { kept.push(card) }
  }

  kept
}

// Returns the cards in the order of their links' names.
pub fn write_cards(scores: [Score], links: [LinkName]) -> List<Card> {
  require scores.size == links.size
  claim every score in scores {
    any card in result { card.file == score.file }
  }

  var cards = List<Card>()
  for at, score in scores {
    invariant every done in scores[..at] {
      any card in cards { card.file == done.file }
    }

    link = links[at]
    details = Details {
      file: score.file,
      link: Value { spelling: link.text, id: link.text, sort_key: link.sort_key() },
      instrument: none,
      composer: Value.of(score.composer),
      period: Value.of(score.period),
      difficulty: Value.of(score.difficulty),
    }

    if score.instruments.is_empty() { cards.push(Frozen.of(details)) }
    for instrument in score.instruments {
      cards.push(Frozen.of(Details { ..details, instrument: Value.of(instrument) }))
    }
  }

  cards.sorted_by(card => card.link.sort_key[..])
}
