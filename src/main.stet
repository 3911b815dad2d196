// shelves CATALOG SCORES SHELF [--by LIST] [--max-entries N] [--links] [--apply]
import cli
import io
import system
import ./browser_files
import ./catalog { Score }
import ./changes { Changes }
import ./divisions { Limit }
import ./pins
import ./plan { Memory, Plan, Settings }
import ./refusals { Refusal }
import ./report
import ./score_files
import ./shelf { Shelf }
import ./shelf_paths { can_be_opened }
import ./ways { Mistake, Way, Ways }

// Builds a tree of links for browsing a sheet music catalog. Without --apply, it only shows the
// tree and the links that would change. The ways in are instrument, composer, period, difficulty
// and mixed, which divides each branch as suits it best.
data Options {
  catalog: cli.File,  // a CSV file: file, title, composer, instruments, period, difficulty, pinned
  scores: cli.File,  // the folder that the catalog's files are in
  shelf: cli.File,  // the folder for the tree of links
  by: Text?,  // the ways in, with commas between (default: as last time, or mixed)
  max_entries: Limit?,  // the most entries in a folder (default: as last time, or 20)
  links: Bool,  // show the links in the preview's tree, as well as the folders
  apply: Bool,  // make the changes
}

Options is cli.Cli {
  catalog as "CATALOG"
  scores as "SCORES"
  shelf as "SHELF"
  by as "--by LIST"
  max_entries as "-n --max-entries N"
}

fn run(options: Options, by: Ways?) {
  // A preview changes nothing.
  claim if not options.apply { apply never called }
  claim never uses files except [files.read, io.Folder.lock, apply]

  score_files.check_folder(options.scores.path(), options.shelf.path())
  output = if options.apply { apply(options, by) } else { preview(options, by) }
  io.with_stdout(print => print(output))
}

// Call this once the shelf is locked. While a run waits for that, another may shelve newer stock.
fn read_scores(options: Options) -> List<Score> {
  listed = catalog.parse(io.read_text(options.catalog.path()))
  score_files.locate(listed, options.scores.path(), options.shelf.path())
}

fn preview(options: Options, by: Ways?) -> Text {
  existing = shelf.open_to_preview(options.shelf.path(), options.scores.path())
  (planned, needed) = work_out(existing, read_scores(options), options.max_entries, by)
  report.join([
    report.drawing(options.shelf.text(), planned, options.links),
    report.change_list(existing?.ways(), existing?.entries else [], planned, needed),
    [report.summary(needed, is_applied: false)],
  ])
}

fn apply(options: Options, by: Ways?) -> Text {
  claim never uses files except [files.read, io.Folder.open_or_create, io.Folder.lock, Shelf.apply]

  // What's saved and changed is what was worked out for this shelf and the catalog's scores.
  claim before Shelf.apply(target, memory, applied) {
    last plan.make(listed, was, _, _) returned made
      and last read_scores(_) returned latest
      and listed == latest
      and identical(was, target.memory)
      and identical(memory, made.memory)
      and applied == changes.between(target.entries, made.entries)
      and every entry in made.entries { can_be_opened(entry) }
  }

  claim if succeeds { Shelf.apply returned _ }

  // A missing shelf can't be locked, and isn't made for a run that's refused. So the catalog is
  // read early then, which will do if no other run gets to the shelf first.
  early = if io.exists(options.shelf.path()) { none } else { some(read_scores(options)) }
  if early is some(listed) { check_new_shelf(listed, options.max_entries, by) }

  existing = shelf.open_to_change(options.shelf.path(), options.scores.path())
  scores = if early is some(first) and existing.is_new { first } else { read_scores(options) }
  (planned, needed) = work_out(some(existing), scores, options.max_entries, by)
  existing.apply(planned.memory, needed)
  report.join([
    report.change_list(existing.ways(), existing.entries, planned, needed),
    [report.summary(needed, is_applied: true)],
  ])
}

fn check_new_shelf(scores: [Score], max_entries: Limit?, by: Ways?) {
  settings = settings_for(Memory {}, max_entries, by)
  plan.check_ways(scores, settings)

  // It takes a whole plan to tell whether the pinned links fit.
  if scores.any(score => score.is_pinned) { _ = make_plan(none, scores, settings) }
}

fn work_out(
  existing: read Shelf?,
  scores: [Score],
  max_entries: Limit?,
  by: Ways?,
) -> (Plan, Changes) {
  claim if succeeds and max_entries is some(chosen) { result.0.memory.max_entries == chosen }
  claim if succeeds and by is some(chosen) { result.0.memory.ways == chosen }
  claim if succeeds {
    every entry in result.0.entries { can_be_opened(entry) }
  }

  memory = existing?.memory else Memory {}
  settings = settings_for(memory, max_entries, by)
  plan.check_ways(scores, settings)
  var planned = make_plan(existing, scores, settings)

  // A score can be called Thumbs.db too, and it's the link that gives way. But pinning mustn't
  // rename a score's links, so `Shelf.check` refuses a pinned link that's blocked.
  if existing is some(found) {
    blocked = planned.entries.filter(entry => found.has_browser_file_in_way(entry))
    if blocked.any(link => not planned.pinned.has(link)) {
      planned = make_plan(existing, scores, settings, browser_files.names)
    }
  }

  shelf.check_depth(planned.entries)
  needed = changes.between(existing?.entries else [], planned.entries)
  if existing is some(found) { found.check(needed, scores) }
  (planned, needed)
}

fn settings_for(was: Memory, max_entries: Limit?, by: Ways?) -> Settings {
  Settings { max_entries: max_entries else was.max_entries, ways: by else was.ways }
}

fn make_plan(
  existing: read Shelf?,
  scores: [Score],
  settings: Settings,
  reserved: [Text] = [],
) -> Plan {
  plan.make(
    scores,
    existing?.memory else Memory {},
    settings,
    reserved,
  ) catch pins.NoRoom(problem) {
    fail problem.refusal(is_new_shelf: existing?.is_new else true)
  }
}

fn complain(message: Str) { Log.line("shelves: {system.unquoted_line(message)}") }

fn explain(mistake: Mistake) -> LogLine {
  choices = system.unquoted_line(ways.describe(Way.all))
  match mistake {
    :empty_list => "--by: the list is empty. Choose from {choices}"
    :unknown(name) => "--by: {name} isn't a way in. Choose from {choices}"
    :repeated(name) => "--by: {name} is named more than once"
  }
}

fn main() -> u8 {
  options = cli.read<Options>("shelves") catch e { return cli.report(e) }
  by = options.by.map(list => ways.parse(list)) catch mistake {
    return cli.report(cli.invalid("shelves", explain(mistake)))
  }

  run(options, by) catch failure {
    match failure {
      Refusal(refusal) => for reason in refusal.reasons { complain(reason) }
      io.Error(error) => complain("{error}")
    }

    return 1
  }

  0
}
