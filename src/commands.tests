// Helpers for the tests that run the real main on a simulated machine.
import io
import server/scenarios { CommandResult, main_host, write_file }
import ./main
import ./samples

pub const preview_command = "catalog.csv scores shelf"
pub const apply_command = "{preview_command} --apply"

// Runs the scene on a machine that has the command, and an empty disk.
pub fn with_tool(scene: fn()) { scenarios.run(main.main, autostart: false, scene) }

// The same, but the machine starts with these rows in stock.
pub fn with_stock(rows: Str, header: Str = samples.header, scene: fn()) {
  with_tool(() => {
    stock_up(rows, header)
    scene()
  })
}

// Replaces the catalog, and writes a score file for each of its rows.
pub fn stock_up(rows: Str, header: Str = samples.header) {
  write_file("catalog.csv", header + rows)
  for row in rows.lines() {
    file = row.cut(',').0
    write_file("scores/{file}", "music of {file}")
  }
}

// `read_file` doesn't follow links.
pub fn open_link(path: Path) -> Text { main_host().run_function(() => io.read_text(path)) }

pub fn exists(path: Path) -> Bool { main_host().run_function(() => io.exists(path)) }

pub fn refused(messages: [Str]) -> CommandResult {
  CommandResult { exit_code: 1, stderr: messages.map(message => "shelves: {message}\n").join("") }
}

pub fn marks_in(run: CommandResult) -> List<Text> {
  run.stdout.lines().filter(line => line.starts_with("!")).map(line => copy line)
}
