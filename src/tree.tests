import ./model { Batch, SmallLimit }
import ./samples { cards_in, cards_of }

fn paths(contents: Contents) -> List<Text> { contents.entries().map(entry => entry.path) }

test "scores that fit in one folder aren't divided" {
  expect paths(arrange(cards_of([(1, "Bach,Oboe;Harp,,"), (1, "Liszt,Piano,,")]), 2))
    == ["Piece 1 - Bach.pdf", "Piece 2 - Liszt.pdf"]
  expect paths(arrange([], 2)).is_empty()
}

test "each branch gets the division that suits it" {
  groups = [(2, "A,Oboe,Old,"), (2, "A,Oboe,New,"), (2, "A,Harp,,1"), (2, "A,Harp,,2")]
  expect paths(arrange(cards_of(groups), 3)).filter(path => not path.ends_with(".pdf")) == [
    "Instrument - Harp",
    "Instrument - Harp/Difficulty - 1",
    "Instrument - Harp/Difficulty - 2",
    "Instrument - Oboe",
    "Instrument - Oboe/Period - New",
    "Instrument - Oboe/Period - Old",
  ]
}

test "every score is reachable, under true labels, in folders that fit" (
  batches: List<Batch>,
  limit: SmallLimit,
) {
  rows = model.rows_of(batches)
  model.check_rules(rows, arrange(cards_in(model.catalog_of(rows)), limit).entries(), limit)
}
