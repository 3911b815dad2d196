import ./plan { Memory }
import ./sample_plans { plan_catalog }
import ./samples
import ./ways { Way }

test "folders are drawn in alphabetical order, and not by their sizes" {
  text = samples.catalog_of([(4, ",,,10"), (3, ",,,9"), (1, ",,,1"), (1, ",,,2"), (1, ",,,")])
  expect drawing("shelf", plan_catalog(text, Memory {}, 5), shows_links: false) == [
    "shelf (10)",
    "├── Difficulty - 9 (3)",
    "├── Difficulty - 10 (4)",
    "├── Other difficulties (2)",
    "└── Unknown difficulty (1)",
  ]
}

test "a file's name can't send codes to the terminal, or add a line" {
  expect join([["a\u{1b}[2J\nb"], [], ["c"]]) == "a\u{fffd}[2J\u{fffd}b\n\nc\n"
}

test "the ways are drawn in the order of their folders' names" {
  text = samples.catalog_of([(1, "Bach,Oboe;Harp,,3")])
  planned = plan_catalog(text, Memory {}, 5, ways.describe(Way.all))
  expect drawing("shelf", planned, shows_links: false) == [
    "shelf (1)",
    "├── By composer (1)",
    "│   └── Composer - Bach (1)",
    "├── By difficulty (1)",
    "│   └── Difficulty - 3 (1)",
    "├── By instrument (1)",
    "│   ├── Instrument - Harp (1)",
    "│   └── Instrument - Oboe (1)",
    "├── By period (1)",
    "│   └── Unknown period (1)",
    "└── Mixed (1)",
  ]
}
