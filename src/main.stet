// shelves CATALOG SCORES SHELF [--max-entries N] [--links]
import cli
import io
import system
import ./catalog { Refusal }
import ./changes
import ./divisions { Limit }
import ./plan { Memory }
import ./report
import ./score_files

// Builds a tree of links for browsing a sheet music catalog. Without --apply, it only shows the
// tree and the links that would change.
data Options {
  catalog: cli.File,    // a CSV file: file, title, composer, instruments, period, difficulty
  scores: cli.File,     // the folder that the catalog's files are in
  shelf: cli.File,      // the folder for the tree of links
  max_entries: Limit?,  // the most entries in a folder (default: as last time, or 20)
  links: Bool,          // show the links in the tree, as well as the folders
}

Options is cli.Cli {
  catalog as "CATALOG"
  scores as "SCORES"
  shelf as "SHELF"
  max_entries as "-n --max-entries N"
}

fn run(options: Options) {
  listed = catalog.parse(io.read_text(options.catalog.path()))
  scores = score_files.locate(listed, options.scores.path())
  memory = Memory {}
  planned = plan.make(scores, memory, options.max_entries else memory.max_entries)
  needed = changes.between([], planned.contents.entries())
  io.write_stdout(report.join([
    report.drawing(options.shelf.text(), planned, options.links),
    report.change_list(planned, needed),
    [report.summary(needed, is_applied: false)],
  ]))
}

fn complain(message: Str) { Log.line("shelves: {system.unquoted_line(message)}") }

fn main() -> u8 {
  options = cli.read<Options>("shelves") catch e { return cli.report(e) }
  run(options) catch failure {
    match failure {
      Refusal(refusal) => for reason in refusal.reasons { complain(reason) }
      io.Error(error) => complain("{error}")
    }

    return 1
  }

  0
}
