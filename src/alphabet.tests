test "texts are ordered as a librarian would order them" {
  ordered = [
    "?", "9 Songs", "1812 Overture", "Air - Bach", "Air 2 - Abel", "air 10", "Airs", "Dvořák",
    "Élgar", "Lutosławski", "Lutz", "Ørsted", "'Tis", "Zelenka", "Глинка",
  ]
  for at in 1..ordered.size { expect sort_key(ordered[at - 1]) < sort_key(ordered[at]) }
}

test "case, accents and punctuation don't count, but sharps and flats do" {
  expect sort_key("  DVOŘÁK, Op. 007") == sort_key("dvorak op 7")
  expect sort_key("Prelude in C#") != sort_key("Prelude in C")
  expect sort_key("Prelude in B♭") != sort_key("Prelude in B")
}

// Cuts are saved with a shelf, so a change here would move scores on the shelves that exist.
test sort_key {
  "Dvořák - Op. 46"   => "dvorak\top 000000000046"
  "Æ Đ Ð ı Ł Ø Œ Þ ß" => "ae d d i l o oe th ss"
  "C#, F♯ and B♭"     => "c# f♯ and b♭"
  "No. 1234567890123" => "no 1234567890123"
}

test "a cut is as short as it can be" {
  expect cut_between("bach", "chopin") == "c"
  expect cut_between("bach", "beethoven") == "be"
  expect cut_between("bach", "bach carl") == "bach c"
  expect cut_between("глинка", "гречанинов") == "гр"
  expect cut_between(sort_key("No. 19 in C"), sort_key("No. 200 in D")) == sort_key("no 200")
}

test "a cut parts any two keys, and its ranges can be described" (first: Text, second: Text) {
  low = min(sort_key(first), sort_key(second))
  high = max(sort_key(first), sort_key(second))
  if low == high { return }
  cut = cut_between(low, high)
  expect low < cut <= high and is_cut(cut)
  expect describe_range("", cut) != describe_range(cut, none)
}

// Otherwise a shelf could save a cut that it then refused to read.
test "every character's key is a cut" {
  set_time_limit(120s)
  for code in 0..0x20000 {
    key = sort_key("{Char.of(u32(code)) else continue}")
    expect key == "" or is_cut(key)
  }
}

test "a range is described with no gap before the next" {
  expect describe_range("a", "d") == "A to C"
  expect describe_range("d", "e") == "D"
  expect describe_range("e", "sch") == "E to Scg"
  expect describe_range("sch", "t") == "Sch to the end of S"
  expect describe_range("t", after_z) == "T to Z"
  expect describe_range("s", "sa") == "S to before Sa"
  expect describe_range("air\tb", "air\tm") == "Air - B to Air - L"
  expect describe_range(sort_key("No. 9"), sort_key("No. 20")) == "No 9 to No 19"
  expect describe_range("m", sort_key("No. 0")) == "M to before No 0"
}

test "the ends of the alphabet are described" {
  expect describe_range("", before_a) == "#"
  expect describe_range("", "d") == "# to C"
  expect describe_range("t", none) == "T onward"
  expect describe_range(after_z, none) == "after Z"
  expect describe_range("б", "д") == "Б to Г"
}
