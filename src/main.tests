// These tests run the real main on a simulated machine.
import io
import server/scenarios { CommandResult, main_host, read_file, run_command, write_file }
import ./samples { header }

const stock = """
  air.pdf,Air,Bach,Violin,Baroque,2
  duos/duet.pdf,Duet,Bach,Violin;Cello,Baroque,2
  jig.pdf,Jig,Bach,Cello,Baroque,2

  """

const preview_command = "catalog.csv scores shelf"
const apply_command = "{preview_command} --apply"

// Writes the catalog, and a score file for each of its rows.
fn stock_up(rows: Str) {
  write_file("catalog.csv", header + rows)
  for row in rows.lines() {
    file = row.cut(',').0
    write_file("scores/{file}", "music of {file}")
  }
}

fn with_tool(scene: fn()) {
  scenarios.run(main, autostart: false, () => {
    stock_up(stock)
    scene()
  })
}

// `read_file` doesn't follow links.
fn open_link(path: Path) -> Text { main_host().run_function(() => io.read_text(path)) }

fn refused(messages: [Str]) -> CommandResult {
  CommandResult { exit_code: 1, stderr: messages.map(message => "shelves: {message}\n").join("") }
}

test "a preview shows the tree and the link changes" with scenarios {
  expected = """
    shelf (3)
    ├── Instrument - Cello (2)
    └── Instrument - Violin (2)

    + Instrument - Cello/
    + Instrument - Cello/Duet - Bach.pdf -> duos/duet.pdf
    + Instrument - Cello/Jig - Bach.pdf -> jig.pdf
    + Instrument - Violin/
    + Instrument - Violin/Air - Bach.pdf -> air.pdf
    + Instrument - Violin/Duet - Bach.pdf -> duos/duet.pdf

    Would add 4 links and 2 folders, and remove 0 links and 0 folders. To do that, add --apply.

    """
  with_tool(() => {
    expect run_command("{preview_command} --max-entries 2") == CommandResult { stdout: expected }
    expect run_command("{preview_command} -n 2 --links").stdout
      .contains("│   └── Jig - Bach.pdf\n└── Instrument - Violin (2)\n    ├── Air - Bach.pdf\n")
  })
}

test "every row whose link would lead nowhere is reported" with scenarios {
  with_tool(() => {
    rows = ["air.pdf", "./air.pdf", "lost.pdf", "duos", "../catalog.csv", "/etc/passwd"]
    write_file("catalog.csv", header + rows.map(file => "{file},,,,,\n").join(""))
    expect run_command(preview_command) == refused([
      "line 3: ./air.pdf: already listed on line 2",
      "line 4: lost.pdf: no such file",
      "line 5: duos: not a file",
      "line 6: ../catalog.csv: it has .. as one of its parts",
      "line 7: /etc/passwd: it isn't inside the folder",
    ])
  })
}

test "a wrong command line or catalog is refused" with scenarios {
  with_tool(() => {
    expect run_command("{preview_command} -n 1").exit_code == 2
    expect run_command("x scores shelf") == refused(["\"x\": no such file or folder"])
    write_file("catalog.csv", "{header},Air,,,,\n")
    expect run_command(preview_command) == refused(["line 2: no file is named"])
  })
}

test "applying makes the links that were previewed, and they lead to the scores" with scenarios {
  with_tool(() => {
    previewed = run_command("{preview_command} -n 2").stdout.split_text("\n\n")[1]
    expect read_file("shelf/.shelves.json") is none
    expect run_command("{apply_command} -n 2") == CommandResult {
      stdout: "{previewed}\n\nAdded 4 links and 2 folders, and removed 0 links and 0 folders.\n",
    }

    expect open_link("shelf/Instrument - Cello/Duet - Bach.pdf") == "music of duos/duet.pdf"
    expect open_link("shelf/Instrument - Violin/Duet - Bach.pdf") == "music of duos/duet.pdf"
    expect run_command(apply_command) == CommandResult { stdout: "No links need to change.\n" }
  })
}

test "new stock is filed under the familiar division, with the same limit" with scenarios {
  expected = """
    - Instrument - Violin/Air - Bach.pdf -> air.pdf
    + Instrument - Violin/Waltz - Elgar.pdf -> waltz.pdf

    Added 1 link and 0 folders, and removed 1 link and 0 folders.

    """
  with_tool(() => {
    expect run_command("{apply_command} -n 2").exit_code == 0
    stock_up(stock.replace("air.pdf,Air,Bach", "waltz.pdf,Waltz,Elgar"))
    expect run_command(apply_command) == CommandResult { stdout: expected }
    expect read_file("scores/air.pdf") == "music of air.pdf"
  })
}

test "a division that breaks the limit is named" with scenarios {
  with_tool(() => {
    expect run_command("{apply_command} -n 2").exit_code == 0
    stock_up("{stock}reel.pdf,Reel,Bach,Harp,Baroque,2\n")
    expect run_command(preview_command).stdout
      .contains("\n! the top folder is divided anew, as it would have over 2 entries\n")
  })
}
