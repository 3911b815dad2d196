import ./catalog
import ./plan { Memory }
import ./samples

test "folders are drawn in alphabetical order, and not by their sizes" {
  text = samples.catalog_of([(4, ",,,10"), (3, ",,,9"), (1, ",,,1"), (1, ",,,2"), (1, ",,,")])
  expect drawing("shelf", plan.make(catalog.parse(text), Memory {}, 5), shows_links: false) == [
    "shelf (10)",
    "├── Difficulty - 9 (3)",
    "├── Difficulty - 10 (4)",
    "├── Other difficulties (2)",
    "└── Unknown difficulty (1)",
  ]
}

test "a file's name can't send codes to the terminal, or add a line" {
  expect join([["a\u{1b}[2J\nb"], [], ["c"]]) == "a\u{fffd}[2J\u{fffd}b\n\nc\n"
}
