// shelves CATALOG
import cli
import io
import system
import ./catalog { Refusal }

// Builds a tree of links for browsing a sheet music catalog.
data Options {
  catalog: cli.File,  // a CSV file with a row for each score
}

Options is cli.Cli { catalog as "CATALOG" }

fn run(options: Options) {
  scores = catalog.parse(io.read_text(options.catalog.path()))
  Console.print(scores.size.with_noun("score", "scores"))
}

fn complain(message: Str) { Log.line("shelves: {system.unquoted_line(message)}") }

fn main() -> u8 {
  options = cli.read<Options>("shelves") catch e { return cli.report(e) }
  run(options) catch failure {
    match failure {
      Refusal(refusal) => for reason in refusal.reasons { complain(reason) }
      io.Error(error) => complain("{error}")
    }

    return 1
  }

  0
}
