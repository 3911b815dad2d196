import ./samples { cards_of, folders }

fn by_composer(counts: [(Int, Str)], limit: Limit, trail: [Label] = []) -> List<Text> {
  cards = cards_of(counts)
  folders(divide(:composer, cards, trail, limit), cards)
}

test "ranges are even, and cover the alphabet" {
  counts = [(3, "Bach,,,"), (3, "Chopin,,,"), (3, "Liszt,,,"), (3, "Mozart,,,"), (6, "Ravel,,,")]
  expect by_composer(counts, 9)
    == ["Composers A to K: 6", "Composers L to Q: 6", "Composers R to Z: 6"]
}

test "a slightly uneven split is taken for a shorter label" {
  counts = [(9, "Liszt,,,"), (1, "Schubert,,,"), (10, "Schumann,,,")]
  expect by_composer(counts, 15) == ["Composers A to R: 9", "Composers S to Z: 11"]
}

test "no range is nearly empty" {
  counts = [(20, "Bach,,,"), (1, "Chopin,,,"), (20, "Liszt,,,")]
  expect by_composer(counts, 20) == ["Composers A to B: 20", "Composers C to Z: 21"]
}

test "ranges inside a range stay within it" {
  trail = [Label { attribute: :composer, condition: :between("d", "n") }]
  expect by_composer([(3, "Elgar,,,"), (3, "Liszt,,,")], 5, trail)
    == ["Composers D to K: 3", "Composers L to M: 3"]
}

test "numbers and other alphabets widen the first and last ranges" {
  expect by_composer([(3, "10cc,,,"), (3, "Liszt,,,"), (3, "Глинка,,,")], 4)
    == ["Composers # to K: 3", "Composers L to В: 3", "Composers Г onward: 3"]
}

test "titles divide any folder that's too full, into folders that aren't nearly empty" {
  cards = cards_of([(150, "Bach,,,")])
  for limit in 2..=30 {
    for size in limit + 1..=cards.size {
      parts = divide(:title, cards[..size], [], limit).split(cards[..size])
      expect 2 <= parts.size <= limit
      expect parts.all(part => part.score_count() >= enough_scores(limit))
    }
  }
}

test "a folder that only ranges may divide gets a nearly empty one, if it has to" {
  cards = cards_of([(20, "Bach,,,"), (1, "Chopin,,,")])
  expect folders(divide(:composer, cards, [], 20), cards) == ["Composers A to Z: 21"]
  expect folders(divide_somehow(:composer, cards, [], 20), cards)
    == ["Composers A to B: 20", "Composers C to Z: 1"]
}
