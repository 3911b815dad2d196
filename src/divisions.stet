// A division is how one folder is split into smaller ones. It has a label for any card that could
// ever arrive, and only the labels that have cards become folders.
import ./alphabet
import ./cards { Attribute, Card, one_per_score, value_of }
import ./labels { Condition, Heading, Label, is_before }

// The most entries that a folder may have. With fewer than two, nothing could be divided.
pub type Limit = Int where it >= 2, "must be at least 2"

pub type Scheme =
  | values(List<Heading>)  // a folder for each of these, and one for all other values
  | ranges(List<Text>)     // a folder on each side of each of these cuts, which are in order

pub data Division {
  attribute: Attribute,
  scheme: Scheme,
  // The ids that have been in the folder for other values. Giving one of them a heading would move
  // its scores.
  others: List<Text> = [],
}

// The card's value has a heading or is on record among the others, so it's never taken for a new
// one.
pub spec fn Division.knows(self, card: Card) -> Bool {
  :values(headings) = @scheme else return true
  value = value_of(card, @attribute) else return true
  @others.has(value.id) or any heading in headings { heading.id == value.id }
}

// True of every division that the command makes. One that was edited by hand could give two folders
// the same name, or give a folder a name that its scores don't fit.
pub fn Division.is_sound(self) -> Bool {
  match @scheme {
    :values(headings) => headings.all(heading => heading.is_sound())
      and Set.of(headings.map(heading => heading.id)).size == headings.size
    :ranges(cuts) =>
      cuts.all(cut => alphabet.is_cut(cut)) and cuts.is_sorted() and Set.of(cuts).size == cuts.size
  }
}

pub data Part { label: Label, cards: List<Card> }

pub fn Part.score_count(self) -> Size { one_per_score(@cards).size }

// The range that ends at the cut in this position, or the last range.
spec fn range_at(cuts: [Text], at: Int) -> Condition {
  :between(cuts.get(at - 1) else "", cuts.get(at))
}

// The labels of all the folders that the division could have.
pub spec fn Division.all_labels(self) -> [Label] {
  conditions = match @scheme {
    :values(headings) => headings.map(heading => Condition.equals(heading)) + [:none_of(headings)]
    :ranges(cuts) => range_list(0, cuts.size + 1).map(at => range_at(cuts, at))
  }

  (conditions + [Condition.unknown]).map(condition => Label { attribute: @attribute, condition })
}

// The labels of the folders that it has with this stock.
pub spec fn Division.labels_for(self, stock: [Card]) -> [Label] {
  @all_labels().filter(label => stock.any(card => label.admits(card)))
}

pub fn Division.labels(self) -> List<Label> {
  claim result == @all_labels()
  claim every card: Card {
    any label in result { label.admits(card) }
  }

  conditions = match @scheme {
    :values(headings) => value_conditions(headings)
    :ranges(cuts) => range_conditions(cuts)
  }

  (conditions + [Condition.unknown]).map(condition => Label { attribute: @attribute, condition })
}

fn value_conditions(headings: [Heading]) -> List<Condition> {
  var conditions = headings.map(heading => Condition.equals(heading))
  conditions.push(:none_of(headings))
  conditions
}

spec fn spans(condition: Condition, key: Str) -> Bool {
  condition is :between(from, until) and from <= key and is_before(key, until)
}

fn range_conditions(cuts: [Text]) -> List<Condition> {
  claim every key: Text {
    any condition in result { spans(condition, key) }
  }

  claim result == range_list(0, cuts.size + 1).map(at => range_at(cuts, at))

  var conditions = List<Condition>(), from = ""
  for cut in cuts {
    // The ranges so far cover every key before `from`.
    invariant every key: Text {
      from <= key or any condition in conditions { spans(condition, key) }
    }

    conditions.push(:between(from, cut))
    from = cut
  }

  conditions.push(:between(from, none))
  conditions
}

pub fn Division.split(self, cards: [Card]) -> List<Part> {
  claim every card in cards {
    any part in result { part.cards.has(card) }
  }

  claim every part in result {
    every card in part.cards { cards.has(card) and part.label.admits(card) }
  }

  claim result.map(part => part.label) == @labels_for(cards)
  claim every part in result { part.cards == cards.filter(card => part.label.admits(card)) }

  var parts = List<Part>()
  labels = @labels()
  for at, label in labels {
    invariant every card in cards {
      if labels[..at].any(done => done.admits(card)) {
        any part in parts { part.cards.has(card) }
      }
    }

    invariant parts.map(part => part.label)
      == labels[..at].filter(done => cards.any(card => done.admits(card)))

    admitted = cards.filter(card => label.admits(card))
    if not admitted.is_empty() { parts.push(Part { label, cards: admitted }) }
  }

  parts
}

pub fn Division.fits(self, cards: [Card], limit: Limit) -> Bool {
  claim result == (@labels_for(cards).size <= limit)

  @split(cards).size <= limit
}

// Cuts one of the division's ranges at the ends of the smaller ones, which are in order.
pub fn Division.replacing(self, range: Label, smaller: [Label]) -> Division {
  claim result.scheme is :ranges(_) and @all_labels().has(range)
  claim every label in @all_labels() { label == range or result.all_labels().has(label) }

  :ranges(cuts) = @scheme else panic("only a division into ranges has a range")
  at = @labels().find(range) else panic("the range is one of the division's")
  var inner = List<Text>()
  for label in smaller {
    (from, until) = label.ends()
    inner.push(from)
    if until is some(end) { inner.push(end) }
  }

  inner.dedup()
  inner.retain(cut => range.surrounds(cut))
  widened = Division { attribute: @attribute, scheme: :ranges(cuts[..at] + inner[..] + cuts[at..]) }
  proof other_ranges_stay(self, widened, cuts, inner, at)
  widened
}

proof fn other_ranges_stay(was: Division, now: Division, cuts: [Text], inner: [Text], at: Int) {
  require 0 <= at <= cuts.size, now.attribute == was.attribute
  require was.scheme is :ranges(before) and before == cuts
  require now.scheme is :ranges(after) and after == cuts[..at] + inner + cuts[at..]
  claim every index, label in was.all_labels() { index == at or now.all_labels().has(label) }

  prove every index in at + 1..cuts.size + 2 {
    was.all_labels()[index] == now.all_labels()[index + inner.size]
  }
}

// Drops the cuts that are inside these wider ranges.
pub fn Division.merged_into(self, wider: [Label]) -> Division {
  :ranges(cuts) = @scheme else panic("only a division into ranges has a range")
  Division {
    attribute: @attribute,
    scheme: :ranges(cuts.filter(cut => not wider.any(range => range.surrounds(cut)))),
  }
}

// A new folder of ranges aims to be two thirds full, which leaves room for new stock.
pub fn comfortable_size(limit: Limit) -> Int { limit - limit / 3 }

// A folder with fewer scores than this is nearly empty. New divisions avoid those where they can.
pub fn enough_scores(limit: Limit) -> Int { max(min(2, limit - 1), limit.ceil_div(5)) }

// How many folders the values or ranges may take, after the one for cards that have no value.
pub fn room_for_values(attribute: Attribute, cards: [Card], limit: Limit) -> Int {
  if cards.any(card => value_of(card, attribute) is none) { limit - 1 } else { limit }
}
