// shelves CATALOG SCORES SHELF [--by LIST] [--max-entries N] [--links] [--apply]
import cli
import io
import system
import ./catalog { Score }
import ./changes
import ./divisions { Limit }
import ./plan
import ./planning { Proposal, Request, propose, work_out }
import ./refusals { Refusal }
import ./report
import ./score_files
import ./shelf { Shelf }
import ./shelf_paths { can_be_opened }
import ./ways { Mistake, Way }

// Builds a tree of links for browsing a sheet music catalog. Without --apply, it only shows the
// tree and the links that would change. The ways in are instrument, composer, period, difficulty
// and mixed, which divides each branch as suits it best.
data Options {
  catalog: cli.File,  // a CSV file: file, title, composer, instruments, period, difficulty, pinned
  scores: cli.File,  // the folder that the catalog's files are in
  shelf: cli.File,  // the folder for the tree of links
  by: Text?,  // the ways in, with commas between (default: as last time, or mixed)
  max_entries: Limit?,  // the most entries in a folder (default: as last time, or 20)
  links: Bool,  // show the links in the preview's tree, as well as the folders
  apply: Bool,  // make the changes
}

Options is cli.Cli {
  catalog as "CATALOG"
  scores as "SCORES"
  shelf as "SHELF"
  by as "--by LIST"
  max_entries as "-n --max-entries N"
}

fn run(options: Options, request: Request) {
  // A preview changes nothing.
  claim if not options.apply { apply never called }
  claim never uses files except [files.read, io.Folder.lock, apply]

  score_files.check_folder(options.scores.path(), options.shelf.path())
  output = if options.apply { apply(options, request) } else { preview(options, request) }
  io.with_stdout(print => print(output))
}

// Call this once the shelf is locked. While a run waits for that, another may shelve newer stock.
fn read_scores(options: Options) -> List<Score> {
  listed = catalog.parse(io.read_text(options.catalog.path()))
  score_files.locate(listed, options.scores.path(), options.shelf.path())
}

fn preview(options: Options, request: Request) -> Text {
  existing = shelf.open_to_preview(options.shelf.path(), options.scores.path())
  (planned, needed) = work_out(existing, propose(existing, read_scores(options), request))
  report.join([
    report.drawing(options.shelf.text(), planned, options.links),
    report.change_list(existing?.ways(), existing?.entries else [], planned, needed),
    [report.summary(needed, is_applied: false)],
  ])
}

fn apply(options: Options, request: Request) -> Text {
  claim never uses files except [files.read, io.Folder.open_or_create, io.Folder.lock, Shelf.apply]

  // What's saved and changed is what was worked out for this shelf and the catalog's scores.
  claim before Shelf.apply(target, memory, applied) {
    last plan.make(listed, was, _, _) returned made
      and last read_scores(_) returned latest
      and listed == latest
      and identical(was, target.memory)
      and identical(memory, made.memory)
      and applied == changes.between(target.entries, made.entries)
      and every entry in made.entries { can_be_opened(entry) }
  }

  claim if succeeds { Shelf.apply returned _ }

  // A missing shelf can't be locked, and isn't made for a run that's refused. So the run is planned
  // early then, which will do if no other run gets to the shelf first.
  is_missing = not io.exists(options.shelf.path())
  early: Proposal? = if is_missing { propose(none, read_scores(options), request) } else { none }

  existing = shelf.open_to_change(options.shelf.path(), options.scores.path())
  proposal = match take early {
    some(first) if existing.is_new => first
    else => propose(some(existing), read_scores(options), request)
  }

  (planned, needed) = work_out(some(existing), proposal)
  existing.apply(planned.memory, needed)
  report.join([
    report.change_list(existing.ways(), existing.entries, planned, needed),
    [report.summary(needed, is_applied: true)],
  ])
}

fn complain(message: Str) { Log.line("shelves: {system.unquoted_line(message)}") }

fn explain(mistake: Mistake) -> LogLine {
  choices = system.unquoted_line(ways.describe(Way.all))
  match mistake {
    :empty_list => "--by: the list is empty. Choose from {choices}"
    :unknown(name) => "--by: {name} isn't a way in. Choose from {choices}"
    :repeated(name) => "--by: {name} is named more than once"
  }
}

fn main() -> u8 {
  options = cli.read<Options>("shelves") catch e { return cli.report(e) }
  by = options.by.map(list => ways.parse(list)) catch mistake {
    return cli.report(cli.invalid("shelves", explain(mistake)))
  }

  run(options, Request { max_entries: options.max_entries, ways: by }) catch failure {
    match failure {
      Refusal(refusal) => for reason in refusal.reasons { complain(reason) }
      io.Error(error) => complain("{error}")
    }

    return 1
  }

  0
}
