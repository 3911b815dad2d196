// Chooses a division for a folder that has too many scores.
import ./cards { Attribute, Card, one_per_score, value_of }
import ./divisions { Division, Limit, Part, enough_scores, room_for_values }
import ./labels { Heading, Label }
import ./ranges

const by_value: List<Attribute> = [:instrument, :composer, :period, :difficulty]

// The divisions that a folder may be given.
pub type Menu = any_division | ranges_of(Attribute)

// `trail` has the labels of the folder and those above it.
pub fn choose(cards: [Card], trail: [Label], limit: Limit, menu: Menu = :any_division) -> Division {
  claim every card in cards { result.knows(card) }

  if menu is :ranges_of(attribute) { return ranges.divide_somehow(attribute, cards, trail, limit) }
  candidates = by_value.map(attribute => divide_by_value(attribute, cards, limit))
  if best(candidates, cards, limit) is some(division) { return division }
  by_composer = ranges.divide(:composer, cards, trail, limit)
  if is_useful(by_composer.split(cards), one_per_score(cards).size) { return by_composer }
  ranges.divide(:title, cards, trail, limit)
}

// Of two divisions that take the same effort, the one with fewer and fuller folders is better.
fn best(candidates: [Division], cards: [Card], limit: Limit) -> Division? {
  claim if result is some(division) { candidates.has(division) }

  total = one_per_score(cards).size
  ranked = candidates.filter_map(division => {
    parts = division.split(cards)
    if is_useful(parts, total) {
      ((effort(parts, total, limit), parts.size), division)
    } else {
      none
    }
  })

  (try ranked.min_by(((rank, _)) => rank)).1
}

// A division isn't worth a click if one folder keeps over four fifths of the scores, or if over a
// third of them are under vague labels.
pub fn is_useful(parts: [Part], total: Size) -> Bool {
  vague = parts.filter(part => part.label.is_vague()).sum(part => part.score_count())
  parts.all(part => 5 * part.score_count() <= 4 * total) and 3 * vague <= total
}

// Adds up, for each score, how many are left to search after opening its folder. Every folder that
// fits the limit is as good as any other, so tiny folders gain nothing. A vague label narrows
// nothing down, and a nearly empty folder costs as much as a small vague one.
fn effort(parts: [Part], total: Size, limit: Limit) -> Int {
  parts.sum(part => {
    count = part.score_count()
    if count < enough_scores(limit) { return enough_scores(limit) * total }
    count * if part.label.is_vague() { total } else { max(count, limit) }
  })
}

// The commonest values get folders of their own, and the rest share one.
fn divide_by_value(attribute: Attribute, cards: [Card], limit: Limit) -> Division {
  claim every card in cards { result.knows(card) }

  tallies = tally(attribute, cards)
  room = room_for_values(attribute, cards, limit)
  common = tallies.count(each => each.scores >= enough_scores(limit))

  // A single value that's left over might as well have its name on the folder.
  count = min(common, room - 1)
  named = if tallies.size == count + 1 { tallies.size } else { count }
  headings = tallies[..named].map(each => each.heading)
  others = tallies[named..].map(each => each.heading.id)
  Division { attribute, scheme: :values(headings), others }
}

pub data Tally { heading: Heading, scores: Int }

// Counts the scores that have each value, and puts the commonest first.
pub fn tally(attribute: Attribute, cards: [Card]) -> List<Tally> {
  claim every card in cards {
    if value_of(card, attribute) is some(value) {
      any each in result { each.heading.id == value.id }
    }
  }

  var tallies = Map<Text, Tally>(), counted = Set<(Text, Text)>()
  for at, card in cards {
    invariant every id, each in tallies { each.heading.id == id }
    invariant every pair in counted { tallies.has(pair.0) }
    invariant every done in cards[..at] {
      if value_of(done, attribute) is some(seen) { tallies.has(seen.id) }
    }

    value = value_of(card, attribute) else continue
    if not counted.add((value.id, card.file)) { continue }
    edit found = tallies.get_or_insert_by(value.id, () => {
      Tally { heading: Heading { id: value.id, spelling: value.spelling }, scores: 0 }
    })

    found.scores += 1
  }

  tallies.values().sorted_by(each => (-each.scores, each.heading.id[..]))
}
