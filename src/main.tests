// These tests run the real main on a simulated machine.
import server/scenarios { CommandResult, run_command, write_file }
import ./samples { header }

const stock = """
  air.pdf,Air,Bach,Violin,Baroque,2
  duos/duet.pdf,Duet,Bach,Violin;Cello,Baroque,2
  jig.pdf,Jig,Bach,Cello,Baroque,2

  """

const preview = "catalog.csv scores shelf"

// Writes the catalog, and a score file for each of its rows.
fn stock_up(rows: Str) {
  write_file("catalog.csv", header + rows)
  for row in rows.lines() { write_file("scores/{row.cut(',').0}", "music") }
}

fn with_tool(scene: fn()) {
  scenarios.run(main, autostart: false, () => {
    stock_up(stock)
    scene()
  })
}

fn refused(messages: [Str]) -> CommandResult {
  CommandResult { exit_code: 1, stderr: messages.map(message => "shelves: {message}\n").join("") }
}

test "a preview shows the tree and the link changes" with scenarios {
  expected = """
    shelf (3)
    ├── Instrument - Cello (2)
    └── Instrument - Violin (2)

    + Instrument - Cello/
    + Instrument - Cello/Duet - Bach.pdf -> duos/duet.pdf
    + Instrument - Cello/Jig - Bach.pdf -> jig.pdf
    + Instrument - Violin/
    + Instrument - Violin/Air - Bach.pdf -> air.pdf
    + Instrument - Violin/Duet - Bach.pdf -> duos/duet.pdf

    Would add 4 links and 2 folders, and remove 0 links and 0 folders. To do that, add --apply.

    """
  with_tool(() => {
    expect run_command("{preview} --max-entries 2") == CommandResult { stdout: expected }
    expect run_command("{preview} -n 2 --links").stdout
      .contains("│   └── Jig - Bach.pdf\n└── Instrument - Violin (2)\n    ├── Air - Bach.pdf\n")
  })
}

test "every row whose link would lead nowhere is reported" with scenarios {
  with_tool(() => {
    rows = ["air.pdf", "./air.pdf", "lost.pdf", "duos", "../catalog.csv", "/etc/passwd"]
    write_file("catalog.csv", header + rows.map(file => "{file},,,,,\n").join(""))
    expect run_command(preview) == refused([
      "line 3: ./air.pdf: already listed on line 2",
      "line 4: lost.pdf: no such file",
      "line 5: duos: not a file",
      "line 6: ../catalog.csv: it has .. as one of its parts",
      "line 7: /etc/passwd: it isn't inside the folder",
    ])
  })
}

test "a wrong command line or catalog is refused" with scenarios {
  with_tool(() => {
    expect run_command("{preview} -n 1").exit_code == 2
    expect run_command("x scores shelf") == refused(["\"x\": no such file or folder"])
    write_file("catalog.csv", "{header},Air,,,,\n")
    expect run_command(preview) == refused(["line 2: no file is named"])
  })
}
