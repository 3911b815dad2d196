import ./samples { cards_of, folders, headings }

fn by_composer(named: [Str], others: List<Text> = []) -> Division {
  Division { attribute: :composer, scheme: :values(headings(named)), others }
}

fn settled(division: Division, groups: [(Int, Str)], limit: Limit) -> List<Text> {
  cards = cards_of(groups)
  folders(settle(some(division), cards, [], limit), cards)
}

test "a division stays even when another would now be better" {
  expect settled(by_composer(["A", "B"]), [(9, "A,,Old,"), (9, "a,,New,"), (1, "B,,New,")], 10)
    == ["Composer - A: 18", "Composer - B: 1"]
}

test "a new value gets a folder if there's room" {
  groups = [(3, "A,,,"), (3, "B,,,"), (5, "C,,,"), (4, "D,,,"), (2, "E,,,")]
  expect settled(by_composer(["A", "B"]), groups, 5).size == 5
  expect settled(by_composer(["A", "B"]), groups, 4)
    == ["Composer - A: 3", "Composer - B: 3", "Composer - C: 5", "Other composers: 6"]
}

test "rare new values don't each get a folder" {
  expect settled(by_composer(["A"]), [(6, "A,,,"), (1, "B,,,")], 5)
    == ["Composer - A: 6", "Composer - B: 1"]
  expect settled(by_composer(["A", "B"]), [(6, "A,,,"), (1, "B,,,"), (1, "C,,,")], 5)
    == ["Composer - A: 6", "Composer - B: 1", "Other composers: 1"]
}

test "a value stays among the others however much it grows" {
  expect settled(by_composer(["A"], ["b"]), [(3, "A,,,"), (50, "B,,,")], 5)
    == ["Composer - A: 3", "Other composers: 50"]
}

test "a division with too many values gives up its smallest" {
  groups = [(9, "A,,,"), (2, "B,,,"), (8, "C,,,"), (1, "D,,,")]
  expect settled(by_composer(["A", "B", "C"]), groups, 3)
    == ["Composer - A: 9", "Composer - C: 8", "Other composers: 3"]
}

test "a division with too many ranges merges its smallest neighbors" {
  division = Division { attribute: :composer, scheme: :ranges(["a", "c", "e", "g"]) }
  expect settled(division, [(5, "A,,,"), (2, "C,,,"), (2, "E,,,"), (1, "10cc,,,")], 3)
    == ["Composers #: 1", "Composers A to B: 5", "Composers C to F: 4"]
}

test "a division is chosen afresh if merging would leave it useless" {
  groups = [(2, "A,,Old,"), (2, "B,,Old,"), (2, "C,,New,"), (2, "D,,New,")]
  expect settled(by_composer(["A", "B", "C", "D"]), groups, 2)
    == ["Period - New: 4", "Period - Old: 4"]
}

test "a division that forgets a value under Other isn't preserved" {
  was = by_composer(["A"], ["b", "c"])
  expect preserves(was, by_composer(["A", "D"], ["b", "c", "e"]))
  expect not preserves(was, by_composer(["A"], ["b"]))
  expect not preserves(was, by_composer(["A", "B"], ["b", "c"]))
}

test "a value stays among the others after it has been out of stock" {
  division = settle(some(by_composer(["A"], ["b"])), cards_of([(3, "A,,,"), (3, "C,,,")]), [], 5)
  expect settled(division, [(3, "A,,,"), (50, "B,,,"), (3, "C,,,")], 5)
    == ["Composer - A: 3", "Composer - C: 3", "Other composers: 50"]
}
