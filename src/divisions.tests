import ./samples { cards_of, folders, headings }

test "a duet is under both of its instruments" {
  division = Division { attribute: :instrument, scheme: :values(headings(["Cello", "Violin"])) }
  expect folders(division, cards_of([(1, ",violin;cello,,"), (2, ",Violin,,")]))
    == ["Instrument - Cello: 1", "Instrument - Violin: 3"]
}

test "other values and missing ones have folders, but a value with no stock doesn't" {
  division = Division { attribute: :instrument, scheme: :values(headings(["Cello", "Violin"])) }
  expect folders(division, cards_of([(1, ",Violin,,"), (2, ",Oboe;Harp,,"), (3, ",,,")]))
    == ["Instrument - Violin: 1", "Other instruments: 2", "Unknown instrument: 3"]
}

test "a cut belongs to the range that it starts" {
  division = Division { attribute: :composer, scheme: :ranges(["a", "d", "m"]) }
  cards = cards_of([(1, "Czerny,,,"), (2, "D,,,"), (3, "Élgar,,,"), (4, "M,,,"), (6, ",,,")])
  expect folders(division, cards) == [
    "Composers A to C: 1",
    "Composers D to L: 5",
    "Composers M onward: 4",
    "Unknown composer: 6",
  ]
}
