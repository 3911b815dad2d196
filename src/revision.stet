// Carries a division over to new stock, and changes as little as it can.
import ./cards { Card, one_per_score }
import ./choice { Menu, Tally }
import ./divisions { Division, Limit, Part, enough_scores, room_for_values }
import ./labels { Label, is_before }
import ./shelf_paths { path_in }

// What it means for a division to stay. It has the same ranges, or all the same headings. A value
// that has been under "Other" gets no heading, and stays on record so that it never will.
pub spec fn stays(was: Division, now: Division) -> Bool {
  if now.attribute != was.attribute { return false }
  :values(headings) = was.scheme else return now.scheme == was.scheme
  :values(new_headings) = now.scheme else return false
  headings.is_prefix_of(new_headings)
    and (every id in was.others { now.others.has(id) })
    and every heading in new_headings[headings.size..] { not was.others.has(heading.id) }
}

// The folder at this path has every range that it had, but for those that are replaced.
pub spec fn keeps_ranges(was: Division, now: Division, path: Str, replaced: [Text]) -> Bool {
  now.scheme is :ranges(_) and every label in was.all_labels() {
    now.all_labels().has(label) or is_replaced(label, path, replaced)
  }
}

pub spec fn is_replaced(label: Label, above: Str, replaced: [Text]) -> Bool {
  any range in replaced { range == path_in(above, label.folder_name()) }
}

// Decides which folders are reported as divided anew.
pub fn preserves(was: Division, now: Division) -> Bool {
  claim result == stays(was, now)

  if now.attribute != was.attribute { return false }
  :values(headings) = was.scheme else return now.scheme == was.scheme
  :values(new_headings) = now.scheme else return false
  on_record = Set.of(now.others)
  new_headings.starts_with(headings)
    and was.others.all(id => on_record.has(id))
    and new_headings[headings.size..].all(heading => not was.others.has(heading.id))
}

// Returns the division for a folder, given the one that it had, if any. `trail` has the labels of
// the folder and those above it.
pub fn settle(
  familiar: read Division?,
  cards: [Card],
  trail: [Label],
  limit: Limit,
  menu: Menu = :any_division,
) -> Division {
  claim result.fits(cards, limit)
  claim if familiar is some(was) and was.labels_for(cards).size <= limit { stays(was, result) }
  claim every card in cards { result.knows(card) }

  if familiar is some(division) {
    if division.fits(cards, limit) { return welcome(division, cards, limit) }
    narrowed = narrow(division, cards, limit)
    if choice.is_useful(narrowed.split(cards), one_per_score(cards).size) {
      return welcome(narrowed, cards, limit)
    }
  }

  narrow(choice.choose(cards, trail, limit, menu), cards, limit)
}

// Gives headings to values that the division hasn't seen, while there's room for their folders.
fn welcome(division: Division, cards: [Card], limit: Limit) -> Division {
  proved require division.fits(cards, limit)
  claim result.fits(cards, limit) and stays(division, result)
  claim every card in cards { result.knows(card) }

  :values(headings) = division.scheme else return division
  seen = Set.of(headings.map(heading => heading.id) + division.others)
  newcomers = choice.tally(division.attribute, cards).filter(each => not seen.has(each.heading.id))
  if newcomers.is_empty() { return division }

  // The folder for other values may no longer be needed, which makes room for one more.
  parts = division.split(cards)
  var count = min(deserving_count(newcomers, parts, limit), limit - parts.size + 1)
  prove every each in newcomers { not division.others.has(each.heading.id) }
  loop {
    widened = Division {
      attribute: division.attribute,
      scheme: :values(headings + newcomers[..count].map(each => each.heading)),
      others: division.others + newcomers[count..].map(each => each.heading.id),
    }

    prove stays(division, widened)

    // Without this step, the claim that every card is known takes a long search.
    prove every at, each in newcomers {
      if at < count {
        widened.scheme is :values(named) and named[headings.size + at] == each.heading
      } else {
        widened.others[division.others.size + at - count] == each.heading.id
      }
    }

    if count == 0 or widened.fits(cards, limit) { return widened }
    count -= 1
  }
}

// A rare value only gets a folder if it would be alone among the others anyway, and if no folder
// is nearly empty yet. Otherwise stock that trickles in would fill the shelf with tiny folders.
fn deserving_count(newcomers: [Tally], parts: [Part], limit: Limit) -> Size {
  common = newcomers.count(each => each.scores >= enough_scores(limit))
  new_ids = Set.of(newcomers.map(each => each.heading.id))
  is_welcome = parts.all(part => match part.label.condition {
    :equals(_) => part.score_count() >= enough_scores(limit)
    :none_of(_) =>
      choice.tally(part.label.attribute, part.cards).all(each => new_ids.has(each.heading.id))
    :between(_, _) | :unknown | :anything(_) => true
  })

  if newcomers.size == common + 1 and is_welcome { newcomers.size } else { common }
}

// Merges the smallest folders until the division fits.
fn narrow(take division: Division, cards: [Card], limit: Limit) -> Division {
  claim result.fits(cards, limit)
  claim every card in cards {
    if (old division).knows(card) { result.knows(card) }
  }

  var narrowed = division
  while not narrowed.fits(cards, limit) {
    parts = narrowed.split(cards)
    room = room_for_values(narrowed.attribute, cards, limit)
    match narrowed.scheme {
      :values(headings) => {
        rare = rarest_ids(parts, room - 1)
        narrowed.scheme = :values(headings.filter(heading => not rare.has(heading.id)))
        narrowed.others.append(rare)
      }
      :ranges(cuts) => narrowed.scheme = :ranges(merge_ranges(cuts, parts, room))
    }
  }

  narrowed
}

// Returns the ids of the headings that have stock, apart from the `keep` that have the most.
fn rarest_ids(parts: [Part], keep: Int) -> List<Text> {
  var stocked = List<Tally>()
  for part in parts {
    if part.label.condition is :equals(heading) {
      stocked.push(Tally { heading, scores: part.score_count() })
    }
  }

  stocked.sort_by(each => -each.scores)
  stocked[keep..].map(each => each.heading.id)
}

data Span { from: Text, until: Text?, scores: Int }

// Returns the cuts that remain when the smallest neighbors have been merged to leave `keep` ranges.
fn merge_ranges(cuts: [Text], parts: [Part], keep: Int) -> List<Text> {
  var spans = List<Span>()
  for part in parts {
    if part.label.condition is :between(from, until) {
      spans.push(Span { from, until, scores: part.score_count() })
    }
  }

  while spans.size > keep {
    pairs = List.filled_by(spans.size - 1, at => spans[at].scores + spans[at + 1].scores)
    at = pairs.find_min_by(scores => scores) else panic("at least one range is kept")
    next = spans.remove(at + 1)
    spans[at] = Span { from: spans[at].from, until: next.until, scores: pairs[at] }
  }

  cuts.filter(cut => not spans.any(span => span.from < cut and is_before(cut, span.until)))
}

// A division that stays puts a card that it knew in a folder of the same name.
pub proof fn card_keeps_its_folder(was: Division, now: Division, card: Card, label: Label) {
  require stays(was, now), was.knows(card), was.all_labels().has(label), label.admits(card)
  claim any successor in now.all_labels() {
    successor.admits(card) and successor.is_named_like(label)
  }
}
