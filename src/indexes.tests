import ./marks { Marks }
import ./sample_plans { folders_in }
import ./samples { cards_of }

fn by_composer(groups: [(Int, Str)], limit: Limit, was: IndexMemory = IndexMemory {}) -> Index {
  make(:composer, cards_of(groups), was, limit)
}

fn Index.folders(self) -> List<Text> { folders_in(@contents.entries()) }

test "every value has a folder, however few scores there are" {
  expect by_composer([(1, "Bach,,,"), (1, "BACH,,,"), (1, "Liszt,,,"), (1, ",,,")], 20).folders()
    == ["Unknown composer", "Composer - Bach", "Composer - Liszt"]
  expect by_composer([], 20).folders().is_empty()
}

test "the blanks take an entry, and stay beside the ranges" {
  expect by_composer([(1, "Bach,,,"), (1, "Liszt,,,"), (1, ",,,")], 2).folders() == [
    "Composers A to Z",
    "Composers A to Z/Composer - Bach",
    "Composers A to Z/Composer - Liszt",
    "Unknown composer",
  ]
}

test "ranges are cut by values, and count a duet once" {
  stock = cards_of([(3, ",Cello;Flute,,"), (1, ",Oboe,,"), (1, ",Viola,,")])
  :folders(ranges) = make(:instrument, stock, IndexMemory {}, 3).contents else panic("no folders")
  expect ranges.map(range => "{range.name}: {range.score_count}")
    == ["Instruments A to N: 3", "Instruments O to Z: 2"]
}

test "a value's folder moves with divisions that it would no longer be given" {
  first = by_composer([(2, "Bach,Oboe,,"), (2, "Bach,Harp,,")], 3)
  groups = [(1, "Bach,Oboe,,"), (1, "Chopin,,,"), (1, "Elgar,,,"), (1, "Satie,,,")]
  expect by_composer(groups, 3, first.memory)
    .folders()
    .has("Composers A to D/Composer - Bach/Instrument - Oboe")
}

test "a value keeps its spelling and its divisions while it's out of stock" {
  first = by_composer([(2, "Bach,Oboe,,"), (2, "Bach,Harp,,")], 3)
  second = by_composer([(1, "Liszt,,,")], 3, first.memory)
  expect second.folders() == ["Composer - Liszt"]
  expect by_composer([(1, "BACH,Oboe,,")], 3, second.memory).folders()
    == ["Composer - Bach", "Composer - Bach/Instrument - Oboe"]
}

test "ranges stay when the values dwindle" {
  first = by_composer([(1, "Bach,,,"), (1, "Chopin,,,"), (1, "Elgar,,,"), (1, "Satie,,,")], 3)
  expect by_composer([(1, "Liszt,,,")], 3, first.memory).folders()
    == ["Composers E to Z", "Composers E to Z/Composer - Liszt"]
}

test "values that sort alike keep separate folders, in one range" {
  groups = [(1, "Dvořák,,,"), (1, "Dvorak,,,"), (1, "Dvorák,,,"), (1, "Elgar,,,")]
  expect by_composer(groups, 3).folders() == [
    "Composers A to D",
    "Composers A to D/Composer - Dvorak",
    "Composers A to D/Composer - Dvorák",
    "Composers A to D/Composer - Dvořák",
    "Composers E to Z",
    "Composers E to Z/Composer - Elgar",
  ]
}

// There's one score for each letter, which is its composer.
fn lettered(letters: Str, limit: Limit, was: IndexMemory, more_rows: Str = "") -> Index {
  rows = letters.char_list().map(letter => "{letter}.pdf,Air,{letter},,,\n")
  make(:composer, samples.cards_in(samples.header + rows.join("") + more_rows), was, limit)
}

test "an index is marked when it first needs ranges, when one is split, and when it has no room" {
  var was = IndexMemory {}
  for (letters, expected) in [
    ("ABC", Marks {}),
    ("ABCD", Marks { redivided: [""] }),
    ("ABCDE", Marks {}),
    ("ABCDEF", Marks { cut_apart: ["Composers C to Z"] }),
    ("ABCDEFGH", Marks { redivided: [""], rejoined: ["Composers E to Z"] }),
  ] {
    index = lettered(letters, 3, was)
    expect marks.of_index(index, was) == expected
    was = index.memory
  }
}

test "ranges that leave no room for the first blank are merged" {
  was = lettered("ABCDEF", 3, IndexMemory {}).memory
  index = lettered("ABCDEF", 3, was, "1.pdf,Air,,,,\n")
  expect index.folders().filter(path => not path.has('/'))
    == ["Composers A to D", "Composers E to Z", "Unknown composer"]
  expect marks.of_index(index, was) == Marks { redivided: [""] }
}

fn titled(letters: Str, composer: Str) -> Text {
  letters.char_list().map(letter => "{letter}-{composer}.pdf,{letter},{composer},,,\n").join("")
}

test "in a section that moves, a split range is marked where it was" {
  was = lettered("B", 3, IndexMemory {}, titled("ABCD", "Z") + titled("ABCD", "")).memory
  index = lettered("BC", 3, was, titled("ABCDEF", "Z") + titled("ABCDEF", ""))
  expect marks.of_index(index, was) == Marks {
    redivided: [""],
    cut_apart: ["Unknown composer/Titles C to Z", "Composer - Z/Titles C to Z"],
  }
}

test "a section that moves and is divided anew is marked where it is" {
  was = lettered("AB", 4, IndexMemory {}, titled("ABCDEFGHIJKL", "Z")).memory
  index = lettered("ABC", 3, was, titled("ABCDEFGHIJKL", "Z"))
  expect marks.of_index(index, was) == Marks { redivided: ["", "Composers C to Z/Composer - Z"] }
}
