import ./samples

fn composer_folder(spelling: Str) -> Text {
  Label { attribute: :composer, condition: :equals(samples.headings([spelling])[0]) }.folder_name()
}

test "long names are shortened, and still differ" {
  padding = "é".repeat(200)
  first = composer_folder("{padding}1{padding}")
  expect first.starts_with("Composer - é") and first.size <= 255
  expect first != composer_folder("{padding}2{padding}")
}

test "a range of long titles still says where it starts" {
  title = "The Well-Tempered Clavier, Book I, edited and fingered by Carl Czerny with notes on "
    + "performance practice: Prelude and Fugue No."
  range = Condition.between(alphabet.sort_key("{title} 13"), alphabet.sort_key("{title} 25"))
  name = Label { attribute: :title, condition: range }.folder_name()
  expect name.contains("fugue no 13 to The well tempered") and name.contains("fugue no 24")
}

// A text, and how many letters to put before it.
type Padded = (u8, Text)

fn padded_key(letter: Str, parts: [Padded]) -> Text {
  alphabet.sort_key(parts.map(((count, text)) => letter.repeat(count) + text).join(""))
}

test "any range's name fits on a disk, and shows how each end starts and finishes" (
  attribute: Attribute,
  common: Padded,
  ends: (Padded, Padded),
  is_last: Bool,
) {
  letter = each("b", "я", "곡")
  keys = [padded_key(letter, [common, ends.0]), padded_key(letter, [common, ends.1])].sorted()
  if keys[0] == keys[1] { return }
  until: Text? = if is_last { none } else { keys[1] }
  name = Label { attribute, condition: :between(keys[0], until) }.folder_name()
  expect name.size <= 255

  in_full = alphabet.describe_range(keys[0], until)
  first = alphabet.describe_range(keys[0], none).trim_suffix(" onward")
  expect name.starts_with("{attribute.plural} {first.first_bytes(40)}")
  expect name.contains(first.last_bytes(40) + in_full[first.size..].first_bytes(40))
  expect name.contains(in_full.last_bytes(40))
}
