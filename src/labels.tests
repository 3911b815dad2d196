import ./samples

fn composer_folder(spelling: Str) -> Text {
  Label { attribute: :composer, condition: :equals(samples.headings([spelling])[0]) }.folder_name()
}

test "long names are shortened, and still differ" {
  padding = "é".repeat(200)
  first = composer_folder("{padding}1{padding}")
  expect first.starts_with("Composer - é") and first.size <= 255
  expect first != composer_folder("{padding}2{padding}")
}
