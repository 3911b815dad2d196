import ./samples { cards_of, folders }

fn chosen(groups: [(Int, Str)], limit: Limit) -> List<Text> {
  cards = cards_of(groups)
  folders(choose(cards, [], limit), cards)
}

test "the attribute that divides most evenly is chosen" {
  expect chosen([(8, "Bach,Piano,,Easy"), (4, "Bach,Piano,,Hard"), (4, "Liszt,Piano,,Hard")], 8)
    == ["Difficulty - Easy: 8", "Difficulty - Hard: 8"]
}

test "a few full folders are better than many small ones" {
  groups = [(3, "A,,Old,"), (3, "B,,Old,"), (3, "C,,New,"), (3, "D,,New,")]
  expect chosen(groups, 10) == ["Period - New: 6", "Period - Old: 6"]
}

test "rare values share a folder, unless there's only one" {
  expect chosen([(6, ",Piano,,"), (5, ",Oboe,,"), (1, ",Harp,,"), (1, ",Tuba,,")], 10)
    == ["Instrument - Piano: 6", "Instrument - Oboe: 5", "Other instruments: 2"]
  expect chosen([(6, ",Piano,,"), (5, ",Oboe,,"), (1, ",Harp,,")], 10)
    == ["Instrument - Piano: 6", "Instrument - Oboe: 5", "Instrument - Harp: 1"]
}

test "the folders for other and unknown values count toward the limit" {
  expect chosen([(9, "A,,,"), (8, "B,,,"), (2, "C,,,"), (2, "D,,,"), (2, ",,,")], 4)
    == ["Composer - A: 9", "Composer - B: 8", "Other composers: 4", "Unknown composer: 2"]
}

test "an attribute that's mostly missing isn't used" {
  expect chosen([(2, ",,Old,"), (2, ",,New,"), (4, ",,,")], 5)
    == ["Titles A to Piece 4: 4", "Titles Piece 5 to Z: 4"]
}

test "many composers with few scores each are put in ranges" {
  groups = [(1, "Bach,,,"), (1, "Chopin,,,"), (1, "Elgar,,,"), (1, "Liszt,,,"), (2, "Ravel,,,")]
  expect chosen(groups, 5) == ["Composers A to K: 3", "Composers L to Z: 3"]
}

test "instruments that every score has don't divide anything" {
  expect chosen([(6, "Bach,Violin;Piano,,")], 5)
    == ["Titles A to Piece 3: 3", "Titles Piece 4 to Z: 3"]
}

test "instruments aren't put in ranges, which would hide a common one behind its initial" {
  groups = [(3, "Bach,Piano,,"), (1, "Bach,Harp,,"), (1, "Bach,Lute,,"), (1, "Bach,Tuba,,")]
  expect chosen(groups, 5) == ["Titles A to Piece 3: 3", "Titles Piece 4 to Z: 3"]
}
