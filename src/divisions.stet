// A division is how one folder is split into smaller ones. It has a label for any card that could
// ever arrive, and only the labels that have cards become folders.
import ./cards { Attribute, Card, one_per_score, value_of }
import ./labels { Condition, Heading, Label }

// The most entries that a folder may have. With fewer than two, nothing could be divided.
pub type Limit = Int where it >= 2, "must be at least 2"

pub type Scheme =
  // A folder for each heading, and one for all other values. `others` has the ids that have been
  // seen in that one, which mustn't get a heading later, since their scores would move.
  | values(headings: List<Heading>, others: List<Text>)
  // A folder on each side of each cut. The cuts are in order.
  | ranges(cuts: List<Text>)

pub data Division { attribute: Attribute, scheme: Scheme }

pub data Part { label: Label, cards: List<Card> }

pub fn Part.score_count(self) -> Size { one_per_score(@cards).size }

pub fn Division.labels(self) -> List<Label> {
  conditions = match @scheme {
    :values(headings, _) => value_conditions(headings)
    :ranges(cuts) => range_conditions(cuts)
  }

  (conditions + [Condition.unknown]).map(condition => Label { attribute: @attribute, condition })
}

fn value_conditions(headings: [Heading]) -> List<Condition> {
  var conditions = headings.map(heading => Condition.equals(heading))
  conditions.push(:none_of(headings))
  conditions
}

fn range_conditions(cuts: [Text]) -> List<Condition> {
  var conditions = List<Condition>(), from = ""
  for cut in cuts {
    conditions.push(:between(from, cut))
    from = cut
  }

  conditions.push(:between(from, none))
  conditions
}

pub fn Division.split(self, cards: [Card]) -> List<Part> {
  var parts = List<Part>()
  for label in @labels() {
    admitted = cards.filter(card => label.admits(card))
    if not admitted.is_empty() { parts.push(Part { label, cards: admitted }) }
  }

  parts
}

pub fn Division.fits(self, cards: [Card], limit: Limit) -> Bool { @split(cards).size <= limit }

// A folder with fewer scores than this is nearly empty. New divisions avoid those where they can.
pub fn enough_scores(limit: Limit) -> Int { max(min(2, limit - 1), limit.ceil_div(5)) }

// How many folders the values or ranges may take, after the one for cards that have no value.
pub fn room_for_values(attribute: Attribute, cards: [Card], limit: Limit) -> Int {
  if cards.any(card => value_of(card, attribute) is none) { limit - 1 } else { limit }
}
