// Divides a folder into alphabetical ranges of about the same size.
import ./alphabet
import ./cards { Attribute, Card, value_of }
import ./divisions { Division, Limit, comfortable_size, enough_scores, room_for_values }
import ./labels { Label }

// `trail` has the labels of the folder and those above it.
pub fn divide(
  attribute: Attribute,
  cards: [Card],
  trail: [Label],
  limit: Limit,
  allows_tiny: Bool = false,
) -> Division {
  claim result.scheme is :ranges(_)

  keys = sorted_keys(attribute, cards)
  count = min(range_count(keys.size, limit), room_for_values(attribute, cards, limit))
  (from, until) = outer_cuts(attribute, keys, trail)

  // The ranges beyond the outer cuts have no stock, and so no folders. They're there so that the
  // first and last folders can be called "D to F" and "S to Z", and not "# to F" and "S onward".
  var cuts = List<Text>()
  if from != "" { cuts.push(from) }
  cuts.append(inner_cuts(keys, count, if allows_tiny { 1 } else { enough_scores(limit) }))
  if until is some(end) { cuts.push(end) }
  Division { attribute, scheme: :ranges(cuts) }
}

// For a folder that nothing else may divide. If most of its values sort alike, the only place to
// cut may leave a range nearly empty.
pub fn divide_somehow(
  attribute: Attribute,
  cards: [Card],
  trail: [Label],
  limit: Limit,
) -> Division {
  claim result.scheme is :ranges(_)

  usual = divide(attribute, cards, trail, limit)
  parts = usual.split(cards).filter(part => not part.label.is_vague())
  is_stuck = parts is [only] and only.score_count() > limit
  if is_stuck { divide(attribute, cards, trail, limit, allows_tiny: true) } else { usual }
}

// A key is repeated for each score that has it.
fn sorted_keys(attribute: Attribute, cards: [Card]) -> List<Text> {
  var keys = List<Text>(), previous_file = ""
  for card in cards {
    value = value_of(card, attribute) else continue
    if card.file != previous_file or keys.last() != value.sort_key { keys.push(value.sort_key) }
    previous_file = card.file
  }

  keys.sorted()
}

// If folders of a comfortable size take several levels, each gets a similar number of ranges, so
// that the last isn't left with just two.
fn range_count(score_count: Size, limit: Limit) -> Int {
  bottom_folders = score_count.ceil_div(comfortable_size(limit))
  var levels = 1
  while limit.pow(levels) < bottom_folders { levels += 1 }
  var count = 1
  while count.pow(levels) < bottom_folders { count += 1 }
  count
}

fn outer_cuts(attribute: Attribute, keys: [Text], trail: [Label]) -> (Text, Text?) {
  var from = "", until: Text? = none
  for label in trail {
    if label.attribute == attribute and label.condition is :between(start, end) {
      from = start
      until = end
    }
  }

  if from == "" and keys.all(key => key >= alphabet.before_a) { from = alphabet.before_a }
  if until is none and keys.all(key => key < alphabet.after_z) { until = alphabet.after_z }
  (from, until)
}

// A place to cut, which has `position` keys before it.
data Gap { position: Size, cut: Text }

fn inner_cuts(keys: [Text], count: Int, min_keys: Int) -> List<Text> {
  var gaps = List<Gap>()
  for position in 1..keys.size {
    if keys[position - 1] == keys[position] { continue }
    gaps.push(Gap { position, cut: alphabet.cut_between(keys[position - 1], keys[position]) })
  }

  var cuts = List<Text>(), start = 0
  for index in 1..count {
    // A cut may stray this far from an even split to get a shorter label.
    slack = keys.size / count / 5
    ideal = index * keys.size / count
    best = gaps.min_by(gap => {
      distance = (gap.position - ideal).abs()
      (max(distance, slack), gap.cut.char_count(), distance)
    }) else break

    if min(best.position - start, keys.size - best.position) >= min_keys {
      cuts.push(best.cut)
      start = best.position
    }
  }

  cuts
}
