import ./samples

fn composer_folder(spelling: Str) -> Text {
  Label { attribute: :composer, condition: :equals(samples.headings([spelling])[0]) }.folder_name()
}

test "long names are shortened, and still differ" {
  padding = "é".repeat(200)
  first = composer_folder("{padding}1{padding}")
  expect first.starts_with("Composer - é") and first.size <= 255
  expect first != composer_folder("{padding}2{padding}")
}

test "a range of long titles still says where it starts" {
  title = "The Well-Tempered Clavier, Book I, edited and fingered by Carl Czerny with notes on "
    + "performance practice: Prelude and Fugue No."
  range = Condition.between(alphabet.sort_key("{title} 13"), alphabet.sort_key("{title} 25"))
  name = Label { attribute: :title, condition: range }.folder_name()
  expect name.contains("fugue no 13 to The well tempered") and name.contains("fugue no 24")
}
