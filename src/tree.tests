import ./samples { cards_of }

fn afresh(cards: [Card], limit: Limit) -> Contents {
  var divisions = Divisions()
  arrange(cards, limit, edit divisions)
}

fn paths(contents: Contents) -> List<Text> { contents.entries().map(entry => entry.path) }

test "scores that fit in one folder aren't divided" {
  expect paths(afresh(cards_of([(1, "Bach,Oboe;Harp,,"), (1, "Liszt,Piano,,")]), 2))
    == ["Piece 1 - Bach.pdf", "Piece 2 - Liszt.pdf"]
  expect paths(afresh([], 2)).is_empty()
}

test "each branch gets the division that suits it" {
  groups = [(2, "A,Oboe,Old,"), (2, "A,Oboe,New,"), (2, "A,Harp,,1"), (2, "A,Harp,,2")]
  expect paths(afresh(cards_of(groups), 3)).filter(path => not path.ends_with(".pdf")) == [
    "Instrument - Harp",
    "Instrument - Harp/Difficulty - 1",
    "Instrument - Harp/Difficulty - 2",
    "Instrument - Oboe",
    "Instrument - Oboe/Period - New",
    "Instrument - Oboe/Period - Old",
  ]
}

test "a folder stays divided as its stock goes and comes back" {
  stock = cards_of([(2, "A,,,"), (2, "B,,,")])
  var divisions = Divisions()
  _ = arrange(stock, 3, edit divisions)
  expect paths(arrange([], 3, edit divisions)).is_empty()
  expect paths(arrange(stock[..1], 3, edit divisions))
    == ["Composer - A", "Composer - A/Piece 1 - A.pdf"]
}

test "a tree can be held to ranges of one attribute" {
  var divisions = Divisions()
  stock = cards_of([(1, "A,,Early,"), (1, "B,,Late,"), (1, "A,,New,"), (1, "B,,Old,")])
  contents = arrange(stock, 3, edit divisions, :ranges_of(:period))
  expect paths(contents).filter(path => not path.ends_with(".pdf"))
    == ["Periods A to M", "Periods N to Z"]
}
