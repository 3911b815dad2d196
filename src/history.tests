// Runs the real main week after week, and judges it only by what it prints and what's on the disk.
import io
import server/scenarios { main_host, run_command, write_file }
import ./commands { apply_command, marks_in, preview_command, with_tool }
import ./model { Batch, Row, SmallLimit, marked_folders }
import ./shelf_paths { Entry }
import ./ways_model { Shelved }

data Week { arrivals: Delivery, edits: Edits, new_limit: SmallLimit? }

type Delivery = List<Batch> where it.size <= 4
type Picks = List<u8> where it.size <= 3
type Edits = List<Edit> where it.size <= 4

// Each number picks a row.
type Edit = sell_out(u8) | restock | correct(u8, like: u8)

data Shop { listed: List<Row> = [], sold_out: List<Row> = [] }

fn Shop.edit_catalog(edit self, change: Edit) {
  match change {
    :restock => if @sold_out.pop() is some(row) { @listed.push(row) }
    _ if @listed.is_empty() => {}
    :sell_out(pick) => @sold_out.push(@listed.remove(Int(pick) % @listed.size))
    :correct(pick, like) => {
      at = Int(pick) % @listed.size
      @listed[at] = Row { ..@listed[Int(like) % @listed.size], file: @listed[at].file }
    }
  }
}

fn Shop.files_at(self, picks: Picks) -> List<Text> {
  if @listed.is_empty() { return [] }
  picks.map(pick => @listed[Int(pick) % @listed.size].file)
}

// Each score file holds its own name, so opening a link shows where it really leads.
fn browse(shelf: Path = "shelf") -> List<Entry> {
  main_host().run_function(() => {
    if not io.exists(shelf) { return [] }
    visible = io.walk(shelf, _ => true).filter(found => {
      found.name != ".shelves.json" and not found.name.ends_with("/Thumbs.db")
    })

    visible.map(found => {
      path = shelf.inside(found.name) else panic("it was found there")
      file: Text? = if found.stat.kind is :folder { none } else { io.read_text(path.any_links()) }
      Entry { path: found.name, file }
    })
  })
}

fn change_lines(sign: Str, entries: [Entry], others: [Entry]) -> List<Text> {
  entries.filter(entry => not others.has(entry)).sorted_by(entry => entry.path[..]).map(entry => {
    if entry.file is some(file) { "{sign} {entry.path} -> {file}" } else { "{sign} {entry.path}/" }
  })
}

fn printed_changes(output: Str) -> List<Text> {
  output.lines()
    .filter(line => line.starts_with("- ") or line.starts_with("+ "))
    .map(line => copy line)
}

// Reads a drawing that shows links back as paths. A folder's ends in its number of scores.
fn drawn_paths(output: Str) -> List<Text> {
  var paths = List<Text>(), trail = List<Text>()
  for line in output.lines() {
    (indent, some(shown)) = line.cut_text("── ") else continue
    trail.truncate(indent.char_count() / 4)
    paths.push(trail.join("") + shown)
    trail.push("{shown.cut_last(' ').0}/")
  }

  paths
}

fn counted_paths(entries: [Entry]) -> List<Text> {
  entries.map(entry => {
    if entry.file is not none { return entry.path }
    below = entries.filter(each => each.path.starts_with("{entry.path}/"))
    "{entry.path} ({Set.of(below.filter_map(each => each.file)).size})"
  })
}

fn run_week(rows: [Row], limit: Int, old_ways: [Text], ways: [Text], options: Str, edited: [Text]) {
  write_file("catalog.csv", model.catalog_of(rows))
  before = browse()
  browsed = before.filter(entry => entry.file is none)
  for folder in browsed { write_file("shelf/{folder.path}/Thumbs.db", "pictures") }
  preview = run_command("{preview_command} --links{options}")
  expect preview.exit_code == 0 and browse() == before

  applied = run_command("{apply_command}{options}")
  after = browse()
  expect applied.exit_code == 0
  ways_model.check_rules(rows, Shelved { ways, entries: after }, limit)
  for folder in browsed {
    expect (scenarios.read_file("shelf/{folder.path}/Thumbs.db") is not none) == after.has(folder)
  }

  changes = change_lines("-", before, after) + change_lines("+", after, before)
  expect printed_changes(preview.stdout) == changes and printed_changes(applied.stdout) == changes
  expect drawn_paths(preview.stdout).sorted() == counted_paths(after).sorted()

  expect marks_in(applied) == marks_in(preview)
  unedited = before.filter(entry => not edited.any(file => entry.file == file))
  ways_model.check_nothing_moved(
    Shelved { ways: old_ways, entries: unedited },
    Shelved { ways, entries: after },
    marked_folders(preview.stdout, "divided anew"),
    marked_folders(preview.stdout, "split"),
  )
}

// The twin is a second shelf with the same history, but for its pins. It has to match the first,
// which has had its run this week, with just the pinned links added.
fn run_twin(rows: [Row], pinned: [Text], limit: Int, options: Str) {
  write_file("pinned.csv", model.catalog_with_pins(rows, pinned))
  before = browse("twin")
  expected = model.with_pins(browse(), pinned)
  preview = run_command("pinned.csv scores twin --links{options}")
  applied = run_command("pinned.csv scores twin --apply{options}")
  after = browse("twin")
  if expected.count(entry => model.parent_of(entry.path) == "") > limit {
    expect applied.exit_code == 1 and preview == applied and after == before
    is_new = scenarios.read_file("twin/.shelves.json") is none
    expect applied.stderr.contains("apply it without pins first") == is_new
    expect run_command("catalog.csv scores twin --apply{options}").exit_code == 0

    // That advice works.
    if is_new {
      expect run_command("pinned.csv scores twin -n {limit + pinned.size}").exit_code == 0
    }
  } else {
    expect applied.exit_code == 0 and Set.of(after) == Set.of(expected)
    changes = change_lines("-", before, after) + change_lines("+", after, before)
    expect printed_changes(preview.stdout) == changes and printed_changes(applied.stdout) == changes
    expect drawn_paths(preview.stdout).sorted() == counted_paths(after).sorted()
  }

  expect scenarios.read_file("twin/.shelves.json") == scenarios.read_file("shelf/.shelves.json")
}

// Each week may have `picks`, which choose new ways in, and `pins`, which choose rows to pin.
fn check_weeks(first_limit: SmallLimit, weeks: [Week], picks: [Picks] = [], pins: [Picks] = []) {
  with_tool(() => {
    main_host().run_function(() => io.make_folders("scores"))
    var shop = Shop {}, limit: Int = first_limit, ways: List<Text> = ["mixed"]
    for number, week in weeks {
      last_week = shop.listed
      for row in model.rows_of(week.arrivals, "week{number}-") {
        write_file("scores/{row.file}", row.file)
        shop.listed.push(row)
      }

      for change in week.edits { shop.edit_catalog(change) }
      edited = shop.listed.filter(row => not last_week.has(row)).map(row => row.file)
      limit = week.new_limit else limit
      is_given = number == 0 or week.new_limit is not none
      var options = if is_given { " -n {limit}" } else { "" }
      old_ways = ways
      if picks.get(number) is some(picked) and not picked.is_empty() {
        ways = ways_model.names_of(picked, limit)
      }

      ways.truncate(limit)
      if ways != old_ways { options.add(" --by {ways.join(",")}") }
      run_week(shop.listed, limit, old_ways, ways, options, edited)
      if pins.get(number) is some(picked) {
        run_twin(shop.listed, shop.files_at(picked), limit, options)
      }
    }

    for row in shop.listed + shop.sold_out {
      expect scenarios.read_file("scores/{row.file}") == row.file
    }
  })
}

test "the disk keeps the rules and matches the preview" (limit: SmallLimit, weeks: [Week; 3])
    with scenarios {
  set_time_limit(120s)
  check_weeks(limit, weeks)
}

test "it does so too as the ways change" (limit: SmallLimit, weeks: [Week; 3], picks: [Picks; 3])
    with scenarios {
  set_time_limit(120s)
  check_weeks(limit, weeks, picks)
}

test "pins add their own links and change nothing else, or are refused for lack of room" (
  limit: SmallLimit,
  weeks: [Week; 3],
  picks: [Picks; 3],
  pins: [Picks; 3],
) with scenarios {
  set_time_limit(120s)
  check_weeks(limit, weeks, picks, pins)
}
