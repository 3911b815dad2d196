// Checks the rules for the ways in, and reads only the names that staff would see.
import unicode
import ./model { Row, parent_of }
import ./shelf_paths { Entry }

const all_names: List<Text> = ["composer", "difficulty", "instrument", "mixed", "period"]

// Returns a list of ways, in order, that's within the limit. Each number picks one.
pub fn names_of(picks: [u8], limit: Int) -> List<Text> {
  Set.of(picks.first_items(limit).map(pick => all_names[Int(pick) % all_names.size]))
    .keys()
    .sorted()
}

pub data Shelved { ways: List<Text> = ["mixed"], entries: List<Entry> = [] }

fn Shelved.prefix(self, way: Str) -> Text {
  if @ways.size == 1 { "" } else if way == "mixed" { "Mixed/" } else { "By {way}/" }
}

// The way's entries, with paths that start from its folder.
pub fn Shelved.inside(self, way: Str) -> List<Entry> {
  prefix = @prefix(way)
  @entries.filter_map(entry => Entry { ..entry, path: try entry.path.strip_prefix(prefix) })
}

pub fn check_rules(rows: [Row], shelved: Shelved, limit: Int) {
  if shelved.ways.size > 1 {
    top = shelved.entries.filter(entry => parent_of(entry.path) == "")
    expect top.map(entry => "{entry.path}/").sorted()
      == shelved.ways.map(way => shelved.prefix(way)).sorted()
  }

  for way in shelved.ways {
    model.check_rules(rows, shelved.inside(way), limit)
    if way != "mixed" { check_values(rows, way, shelved.inside(way)) }
  }

  names = shelved.entries.filter_map(entry => (try entry.file, last_name(entry.path)))
  expect Set.of(names).size == rows.size
}

fn last_name(path: Str) -> Text { path.cut_last('/').1 else path }

// Each value has one folder, with just its scores, and only the way's ranges are above that.
fn check_values(rows: [Row], way: Str, entries: [Entry]) {
  var expected = Map<Text, Set<Text>>(), found = Map<Text, Set<Text>>()
  for row in rows {
    for cell in cells_of(row, way) {
      name = if cell == "" { "unknown {way}" } else { "{way} - {unicode.lower(cell)}" }
      expected.get_or_insert(name, Set()).add(row.file)
    }
  }

  for entry in entries {
    path = below_ranges(way, entry.path)
    if path == "" { continue }
    name = unicode.lower(path.cut('/').0)
    if name == "unknown {way}" { expect path == entry.path }
    expect found.has(name) == path.has('/')
    edit files = found.get_or_insert(name, Set())
    if entry.file is some(file) { files.add(file) }
  }

  expect found == expected
}

fn cells_of(row: Row, way: Str) -> List<Text> {
  match way {
    "composer" => [row.composer]
    "period" => [row.period]
    "difficulty" => [row.difficulty]
    else => if row.instruments.is_empty() { [""] } else { row.instruments }
  }
}

// Drops the way's own ranges from the start of a path.
fn below_ranges(way: Str, path: Str) -> Text {
  plural = if way == "difficulty" { "difficulties " } else { "{way}s " }
  var rest = path
  while rest.lower_ascii().starts_with(plural) { rest = rest.cut('/').1 else "" }
  rest
}

// Within its way, a link only moves if a folder above it is marked. Within its value's folder, it
// only moves if the mark is in there too.
pub fn check_nothing_moved(before: Shelved, after: Shelved, redivided: [Text], split: [Text]) {
  for way in before.ways.filter(each => after.ways.has(each)) {
    marked = marks_under(after.prefix(way), redivided) + marks_under(before.prefix(way), split)
    model.check_nothing_moved(before.inside(way), after.inside(way), marked)
    if way == "mixed" { continue }
    model.check_nothing_moved(
      without_ranges(way, before),
      without_ranges(way, after),
      marked.map(path => below_ranges(way, path)).filter(path => path != ""),
    )
  }
}

fn marks_under(prefix: Str, paths: [Text]) -> List<Text> {
  paths.filter_map(path => copy (try "{path}/".strip_prefix(prefix)).trim_suffix("/"))
}

fn without_ranges(way: Str, shelved: Shelved) -> List<Entry> {
  shelved.inside(way).map(entry => Entry { ..entry, path: below_ranges(way, entry.path) })
}
