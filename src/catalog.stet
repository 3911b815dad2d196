// Reads the catalog, which is a CSV file with a row for each score.
import csv
import unicode
import ./names
import ./refusals { Refusal }

// The text of an attribute is tidied, and is empty if the catalog doesn't give it.
pub data Score {
  line: Int,
  file: Text,
  title: Text,
  composer: Text = "",
  instruments: List<Text> = [],
  period: Text = "",
  difficulty: Text = "",
  is_pinned: Bool = false,
}

const required_columns: List<Text> = ["file", "composer", "instruments", "period", "difficulty"]
const cell_separators: List<csv.Separator> = [',', ';', '\t', '|']
const instrument_separators = ascii_set(";,")

// These columns are read as if they had no soft hyphen, zero-width space, word joiner or U+FEFF.
// That isn't part of `names.tidy`, which also judges the names that older shelves have saved.
const descriptive_columns: List<Text> = ["title", "composer", "instruments", "period", "difficulty"]
const invisible: List<Char> = ['\u{ad}', '\u{200b}', '\u{2060}', '\u{feff}']

// Fails with every mistake that it finds, so that they can all be mended at once.
pub fn parse(text: Str) -> List<Score> {
  read_rows(text) catch csv.ParseError(error) {
    fail Refusal { reasons: ["the catalog isn't valid CSV: {error}"] }
  }
}

fn read_rows(text: Str) -> List<Score> {
  var reader = csv.named_reader(text, separator_of(text))
  reader.rename_columns(column_name)
  var reasons = required_columns
    .filter(column => not reader.names.has(column))
    .map(column => "the catalog has no column called {column}")
  if not reasons.is_empty() { fail Refusal { reasons } }

  var scores = List<Score>()
  while reader.next() {
    if is_blank_row(reader) { continue }
    var score = read_score(reader)
    if score.file.is_empty() { reasons.push("line {score.line}: no file is named") }
    pinned = unicode.trim(reader.get("pinned") else "")
    match pinned.lower_ascii() {
      "yes" => score.is_pinned = true
      "no" | "" => {}
      else => reasons.push("line {score.line}: pinned is \"{pinned}\", and not yes, no or blank")
    }

    scores.push(score)
  }

  if not reasons.is_empty() { fail Refusal { reasons } }
  scores
}

// Returns the separator that finds the most required columns in the header. No other row is read.
fn separator_of(text: Str) -> csv.Separator {
  ranked = cell_separators.filter_map(separator => {
    var reader = csv.reader(text, separator)
    _ = reader.next() catch csv.ParseError(_) { return none }
    columns = reader.row.map(heading => column_name(heading))
    (separator, required_columns.count(column => not columns.has(column)))
  })

  // If none can read the header, any will do to report why.
  if ranked.min_by(((_, missing)) => missing) is some((best, _)) { best } else { ',' }
}

fn column_name(heading: Str) -> Text {
  name = heading.trim().lower_ascii()
  if name == "instrument" { "instruments" } else { name }
}

fn as_read(column: Str, cell: Str) -> Text {
  if cell.is_ascii() or not descriptive_columns.has(column) { return cell }
  var visible = ""
  for char in cell.chars {
    if not invisible.has(char) { visible.push_char(char) }
  }

  visible
}

fn is_blank_row(reader: csv.Reader) -> Bool {
  for at, cell in reader.row {
    if not as_read(reader.names[at], cell).is_blank() { return false }
  }

  true
}

fn read_score(reader: csv.Reader) -> Score {
  file: Text = required_cell(reader, "file").trim()
  title = names.tidy(as_read("title", reader.get("title") else ""))
  Score {
    line: reader.line,
    file,
    title: if title.is_empty() { names.tidy(names.stem_and_extension(file).0) } else { title },
    composer: names.tidy(required_cell(reader, "composer")),
    instruments: parse_instruments(required_cell(reader, "instruments")),
    period: names.tidy(required_cell(reader, "period")),
    difficulty: names.tidy(required_cell(reader, "difficulty")),
  }
}

fn required_cell(reader: csv.Reader, column: Str) -> Text {
  as_read(column, reader.get(column) else panic("the header was checked"))
}

// An instrument that's named twice, as in a duet for two violins, is listed once.
fn parse_instruments(cell: Str) -> List<Text> {
  var instruments = List<Text>(), seen = Set<Text>()
  for typed in cell.split_in(instrument_separators) {
    instrument = names.tidy(typed)
    if not instrument.is_empty() and seen.add(unicode.name_key(instrument)) {
      instruments.push(instrument)
    }
  }

  instruments
}
