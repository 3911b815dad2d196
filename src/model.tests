// Generated stock, and a check of the rules that reads only the names that staff would see.
import unicode
import ./alphabet { sort_key }
import ./samples
import ./shelf_paths { Entry }

// There are few values, so that scores often share one. Some differ only slightly.
const titles: List<Text> = [
  "Air", "air", "Air 2", "Air 10", "Air on G", "Bourrée", "1812", "Zamba", "Вальс", "?",
  "Air - Bach",
]

const composers: List<Text> = [
  "Bach", "BACH", "Bach C P E", "Dvořák", "Dvorak", "Liszt", "Satie", "10cc", "Глинка", "",
]

const instruments: List<Text> = ["Piano", "Violin", "Viola", "Cello", "Oboe", "Harp"]
const periods: List<Text> = ["Baroque", "Romantic", "Modern", ""]
const difficulties: List<Text> = ["1", "3", "3+", "10", ""]

pub type SmallLimit = Int where 2 <= it <= 9

pub data Row {
  file: Text,
  title: Text,
  composer: Text,
  instruments: List<Text>,
  period: Text,
  difficulty: Text,
}

// A delivery of similar scores. Each number picks from one of the lists above.
pub data Batch {
  size: u8,
  title: u8,
  composer: u8,
  instruments: (u8, u8),
  period: u8,
  difficulty: u8,
}

pub fn rows_of(batches: [Batch], prefix: Str = "") -> List<Row> {
  var rows = List<Row>()
  for batch in batches {
    played = Int(batch.instruments.0 & batch.instruments.1)
    for index in 0..=batch.size % 7 {
      rows.push(Row {
        file: "{prefix}{rows.size}.pdf",
        title: titles[(Int(batch.title) + index / 2) % titles.size],
        composer: composers[Int(batch.composer) % composers.size],
        instruments: instruments.filter(
          name => ((played >> (instruments.find(name) else 0)) & 1) == 1
        ),
        period: periods[Int(batch.period) % periods.size],
        difficulty: difficulties[Int(batch.difficulty) % difficulties.size],
      })
    }
  }

  rows
}

fn Row.cells(self) -> Text {
  "{@file},{@title},{@composer},{@instruments.join(";")},{@period},{@difficulty}"
}

pub fn catalog_of(rows: [Row]) -> Text {
  samples.header + rows.map(row => "{row.cells()}\n").join("")
}

// `pinned` has the files of the scores to pin.
pub fn catalog_with_pins(rows: [Row], pinned: [Text]) -> Text {
  lines = rows.map(row => "{row.cells()},{if pinned.has(row.file) { "yes" } else { "no" }}\n")
  samples.header_with_pins + lines.join("")
}

// Copies each pinned score's link to the top folder, unless it's there already.
pub fn with_pins(entries: [Entry], pinned: [Text]) -> List<Entry> {
  var shelved: List<Entry> = entries
  for link in entries.filter(entry => pinned.any(file => entry.file == file)) {
    shelved.push_unique(Entry { ..link, path: link.path.cut_last('/').1 else link.path })
  }

  shelved
}

pub fn parent_of(path: Str) -> Str {
  (parent, name) = path.cut_last('/')
  if name is none { "" } else { parent }
}

// The names in each folder, by its path.
type Listing = Map<Text, List<Text>>

pub fn check_rules(rows: [Row], entries: [Entry], limit: Int) {
  expect Set.of(entries.map(entry => unicode.lower(entry.path))).size == entries.size
  var listing = Listing()
  for entry in entries {
    folder = parent_of(entry.path)
    listing.get_or_insert(folder, []).push(entry.path[folder.size..].trim_prefix("/"))
  }

  expect listing.all((_, names) => names.size <= limit)
  for entry in entries {
    if entry.file is some(file) {
      expect rows.any(row => row.file == file)
    } else {
      expect listing.has(entry.path)
    }
  }

  for row in rows {
    paths = entries.filter(entry => entry.file == row.file).map(entry => entry.path)
    played: List<Text> = if row.instruments.is_empty() { [""] } else { row.instruments }
    expect paths.size <= played.size
    title = if row.composer == "" { row.title } else { "{row.title} - {row.composer}" }
    for path in paths {
      expect path[parent_of(path).size..].trim_prefix("/").starts_with(title)
    }

    for instrument in played {
      expect paths.any(path => fits_path(row, instrument, path, listing))
    }

    for path in paths {
      expect played.any(instrument => fits_path(row, instrument, path, listing))
    }
  }
}

// The folders that the report says are "divided anew", or "split".
pub fn marked_folders(output: Str, outcome: Str) -> List<Text> {
  output.lines().filter_map(line => {
    notice = (try line.strip_prefix("! ")).cut_text(", as it would have over ").0
    folder = try notice.strip_suffix(" is {outcome}")
    if folder == "the top folder" { "" } else { copy folder.trim_suffix("/") }
  })
}

// A link that's still in stock is where it was, or deeper if its folder filled up, unless a folder
// above it was reported as divided anew or split.
pub fn check_nothing_moved(before: [Entry], after: [Entry], marked: [Text]) {
  for link in before {
    successors = after.filter(entry => link.file is not none and entry.file == link.file)
    if successors.is_empty() { continue }
    if marked.any(path => path == "" or link.path.starts_with("{path}/")) { continue }
    folder = parent_of(link.path)
    name = link.path[folder.size..]
    prefix = if folder == "" { "" } else { "{folder}/" }
    expect successors.any(entry => entry.path.starts_with(prefix) and entry.path.ends_with(name))
  }
}

fn fits_path(row: Row, instrument: Str, path: Str, listing: Listing) -> Bool {
  steps = path.split('/').list()
  title = steps[steps.size - 1].trim_suffix(".pdf") + " - pdf"
  for depth, name in steps[..steps.size - 1] {
    beside = listing.get(steps[..depth].join("/")) else panic("this folder is in its parent")
    fits = fits_name(name, beside, "Instrument", "Instruments", instrument)
      or fits_name(name, beside, "Composer", "Composers", row.composer)
      or fits_name(name, beside, "Period", "Periods", row.period)
      or fits_name(name, beside, "Difficulty", "Difficulties", row.difficulty)
      or fits_name(name, beside, "Title", "Titles", title)
    if not fits { return false }
  }

  true
}

fn fits_name(name: Str, beside: [Text], singular: Str, plural: Str, value: Str) -> Bool {
  if value == "" { return name == "Unknown {singular.lower_ascii()}" }
  own_folder = "{singular} - {value}"
  if name == "Other {plural.lower_ascii()}" {
    return not beside.any(other => unicode.equals_no_case(other, own_folder))
  }

  if name.strip_prefix("{plural} ") is some(range) { return is_in_range(sort_key(value), range) }
  unicode.equals_no_case(name, own_folder)
}

fn is_in_range(key: Str, range: Str) -> Bool {
  (first, rest) = range.trim_suffix(" onward").cut_text(" to ")
  is_past_z = key >= "z" and not key.starts_with("z")
  if not (if first == "after Z" { is_past_z } else { first == "#" or key >= sort_key(first) }) {
    return false
  }

  if range.ends_with(" onward") or range == "after Z" { return true }
  if range == "#" { return key < "a" }
  last = (rest else first).trim_prefix("the end of ")
  if last.strip_prefix("before ") is some(end) { return key < sort_key(end) }
  key < sort_key(last) or key.starts_with(sort_key(last))
}
