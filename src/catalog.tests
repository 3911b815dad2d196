import ./samples { header, header_with_pins }

fn reasons_for(text: Str) -> List<Text> {
  _ = parse(text) catch refusal { return refusal.reasons }
  []
}

test "a row becomes a score" {
  expect parse("{header}a/b.pdf, Duo  No. 1,\"Bach, J. S.\",Violin; Cello,Baroque,3\n") == [
    Score {
      line: 2,
      file: "a/b.pdf",
      title: "Duo No. 1",
      composer: "Bach, J. S.",
      instruments: ["Violin", "Cello"],
      period: "Baroque",
      difficulty: "3",
    },
  ]
}

test "a spreadsheet's export is read, whatever its separator, headings and extra columns" {
  text = "\u{feff}Price;Difficulty; Period;Instrument;Composer;FILE\r\n"
    + "4,50;;;Oboe, oboe,;;old/air.pdf\r\n;;;;;\r\n"
  expect parse(text)
    == [Score { line: 2, file: "old/air.pdf", title: "air", instruments: ["Oboe"] }]
}

test "no cell can put a slash or a control character in a name" {
  cell = "\" 1/2 \n \u{1b}size\""
  tidied = "1\u{2215}2 size"
  expect parse("{header}a.pdf,{cell},{cell},{cell},{cell},{cell}\n") == [
    Score {
      line: 2,
      file: "a.pdf",
      title: tidied,
      composer: tidied,
      instruments: [tidied],
      period: tidied,
      difficulty: tidied,
    },
  ]
  expect parse("{header}an\u{1b}air.pdf,,,,,\n")[0].title == "an air"
}

test "a catalog may have no scores" { expect parse(header).is_empty() }

test "every mistake is reported" {
  expect reasons_for("file,composer,instruments\n")
    == ["the catalog has no column called period", "the catalog has no column called difficulty"]
  expect reasons_for("{header},Air,,,,\nb.pdf,,,,,\n ,Jig,,,,\n")
    == ["line 2: no file is named", "line 4: no file is named"]
  expect reasons_for("{header}a.pdf,Air\n") == [
    "the catalog isn't valid CSV: a row has a different number of cells than the header, on line 2",
  ]
  expect not reasons_for("").is_empty()
}

test "yes pins a score, in any capitals and with any spaces around it" {
  cells = ["yes", " YES ", "\u{a0}Yes\t", "no", " nO", "", "  "]
  scores = parse(header_with_pins + cells.map(cell => "a.pdf,,,,,,{cell}\n").join(""))
  expect scores.map(score => score.is_pinned) == [true, true, true, false, false, false, false]
}

test "every other answer is reported, along with the other mistakes" {
  expect reasons_for("{header_with_pins}a.pdf,,,,,,Maybe\nb.pdf,,,,,,yes\n,,,,,,y es\n") == [
    `line 2: pinned is "Maybe", and not yes, no or blank`,
    "line 4: no file is named",
    `line 4: pinned is "y es", and not yes, no or blank`,
  ]
}

test "a damaged catalog is read or refused" (position: u16, replacement: Char) {
  var chars = "{header}a.pdf,\"Air, slow\",Bach,Violin;Cello,Baroque,3\n".char_list()
  chars[Int(position) % chars.size] = replacement
  var text = ""
  for char in chars { text.push_char(char) }
  scores = parse(text) catch refusal {
    expect not refusal.reasons.is_empty()
    return
  }

  expect scores.all(score => not score.file.is_empty())
}

fn quoted(cell: Str) -> Text { "\"{cell.replace("\"", "\"\"")}\"" }

const unseen: List<Char> = ['\u{ad}', '\u{200b}', '\u{2060}', '\u{feff}']

// Each number picks one: a cell, a place in it, and a character to put there.
data Paste { cell: u8, place: u8, char: u8 }

fn with_pastes(cells: [Text], pastes: [Paste]) -> List<Text> {
  var pasted: List<Text> = cells
  for paste in pastes {
    edit cell = pasted[Int(paste.cell) % cells.size]
    at = cell.first_chars(Int(paste.place) % (cell.char_count() + 1)).size
    cell.insert(at, "{unseen[Int(paste.char) % unseen.size]}")
  }

  pasted
}

// The cells go from the title to the difficulty.
fn catalog_with(file: Str, cells: [Text]) -> Text {
  "{header}{file},{cells.map(cell => quoted(cell)).join(",")}\n"
}

test "invisible characters never change how a row is read" (cells: [Text; 5], pastes: List<Paste>) {
  expect parse(catalog_with("a.pdf", with_pastes(cells, pastes)))
    == parse(catalog_with("a.pdf", cells))
  expect parse(catalog_with("", with_pastes(["", "", "", "", ""], pastes))).is_empty()
}

test "a file's name keeps its invisible characters, and other cells keep their joiners" {
  expect parse("{header}a\u{ad}\u{200b}b.pdf,,c\u{200c}\u{200d}d,,,\n") == [
    Score {
      line: 2,
      file: "a\u{ad}\u{200b}b.pdf",
      title: "a\u{ad}\u{200b}b",
      composer: "c\u{200c}\u{200d}d",
    },
  ]
  expect parse("{header}\u{ad},,,,,\n").map(score => score.file) == ["\u{ad}"]
}

const all_separators: List<Text> = [",", ";", "\t", "|"]
const needed: List<Text> = ["file", "composer", "instruments", "period", "difficulty"]

test "the header alone decides which columns there are" (
  lines: List<List<Text>>,
  left_out: List<u8>,
  quotes_headings: Bool,
) {
  missing = needed.filter(column => left_out.any(pick => needed.get(pick % 10) == column))
  present = needed.filter(column => not missing.has(column))
  for separator in all_separators {
    for other in all_separators.filter(each => each != separator) {
      headings = present + ["contents{other} in order"]
      top = headings.map(heading => if quotes_headings { quoted(heading) } else { heading })
      row = present.map(column => "my {column}")
        + [quoted(lines.map(words => words.join(other)).join("\n"))]
      text = "{top.join(separator)}\n{row.join(separator)}\n"
      expect reasons_for(text) == missing.map(column => "the catalog has no column called {column}")
      if missing.is_empty() {
        expect parse(text).map(score => score.period) == ["my period"]
      }
    }
  }
}
