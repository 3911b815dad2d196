// These tests run the real main on a simulated machine.
import file_details
import io
import sim
import server/scenarios {
  CommandResult, check_concurrent, main_host, read_file, run_command, start_command, write_file,
}
import ./commands {
  apply_command, exists, marks_in, open_link, preview_command, refused, stock_up, with_stock,
  with_tool,
}
import ./samples { header }

const stock = """
  air.pdf,Air,Bach,Violin,Baroque,2
  duos/duet.pdf,Duet,Bach,Violin;Cello,Baroque,2
  jig.pdf,Jig,Bach,Cello,Baroque,2

  """

test "a preview shows the tree and the link changes" with scenarios {
  expected = """
    shelf (3)
    ├── Instrument - Cello (2)
    └── Instrument - Violin (2)

    + Instrument - Cello/
    + Instrument - Cello/Duet - Bach.pdf -> duos/duet.pdf
    + Instrument - Cello/Jig - Bach.pdf -> jig.pdf
    + Instrument - Violin/
    + Instrument - Violin/Air - Bach.pdf -> air.pdf
    + Instrument - Violin/Duet - Bach.pdf -> duos/duet.pdf

    Would add 4 links and 2 folders, and remove 0 links and 0 folders. To do that, add --apply.

    """
  with_stock(stock, () => {
    expect run_command("{preview_command} --max-entries 2") == CommandResult { stdout: expected }
    expect run_command("{preview_command} -n 2 --links").stdout
      .contains("│   └── Jig - Bach.pdf\n└── Instrument - Violin (2)\n    ├── Air - Bach.pdf\n")
  })
}

test "every row whose link would lead nowhere is reported" with scenarios {
  with_stock(stock, () => {
    rows = ["air.pdf", "./air.pdf", "lost.pdf", "duos", "../catalog.csv", "/etc/passwd"]
    write_file("catalog.csv", header + rows.map(file => "{file},,,,,\n").join(""))
    expect run_command(preview_command) == refused([
      "line 3: ./air.pdf: already listed on line 2",
      "line 4: lost.pdf: no such file",
      "line 5: duos: not a file",
      "line 6: ../catalog.csv: it has .. as one of its parts",
      "line 7: /etc/passwd: it isn't inside the folder",
    ])
  })
}

test "a file's links stay as they are, however its path is spelled" with scenarios {
  with_stock(stock, () => {
    expect run_command(apply_command).exit_code == 0
    write_file("catalog.csv", header + stock.replace("duos/", each("./duos/", "duos//", "duos/./")))
    expect run_command(apply_command) == CommandResult { stdout: "No links need to change.\n" }
  })
}

test "a wrong command line or catalog is refused" with scenarios {
  with_stock(stock, () => {
    expect run_command("{preview_command} -n 1").exit_code == 2
    expect run_command("x scores shelf") == refused(["\"x\": no such file or folder"])
    expect run_command("catalog.csv x shelf") == refused(["\"x\": no such file or folder"])
    write_file("catalog.csv", "{header},Air,,,,\n")
    expect run_command(preview_command) == refused(["line 2: no file is named"])
  })
}

test "a cell may have several lines with semicolons" with scenarios {
  album = """
    file,title,composer,instruments,period,difficulty,contents
    1.pdf,Album,Bach,Piano,,,"Minuet; BWV 114
    March; BWV 122
    Musette; BWV 126"

    """
  expected = """
    shelf (1)

    + Album - Bach.pdf -> 1.pdf

    Would add 1 link and 0 folders, and remove 0 links and 0 folders. To do that, add --apply.

    """
  with_stock(stock, () => {
    write_file("catalog.csv", album)
    write_file("scores/1.pdf", "score\n")
    expect run_command(preview_command) == CommandResult { stdout: expected }
  })
}

test "links are named and drawn in order, from a catalog with semicolons" with scenarios {
  exported = """
    File;Title;Composer;Instrument;Period;Difficulty
    bach/bwv114.mxl;;Bach;Piano;;
    ten.pdf;Study No. 10;Sor;Guitar;;
    two.pdf;Study No. 2;Sor;Guitar;;
    waltz.pdf;Waltz in 3/4;;Violin, Piano;;

    """
  expected = """
    shelf (4)
    ├── bwv114 - Bach.mxl
    ├── Study No. 2 - Sor.pdf
    ├── Study No. 10 - Sor.pdf
    └── Waltz in 3\u{2215}4.pdf

    + Study No. 10 - Sor.pdf -> ten.pdf
    + Study No. 2 - Sor.pdf -> two.pdf
    + Waltz in 3\u{2215}4.pdf -> waltz.pdf
    + bwv114 - Bach.mxl -> bach/bwv114.mxl

    Would add 4 links and 0 folders, and remove 0 links and 0 folders. To do that, add --apply.

    """
  with_tool(() => {
    write_file("catalog.csv", exported)
    for file in ["bach/bwv114.mxl", "ten.pdf", "two.pdf", "waltz.pdf"] {
      write_file("scores/{file}", "score\n")
    }

    expect run_command("{preview_command} --links") == CommandResult { stdout: expected }
  })
}

test "no shelf is made for a catalog that's refused" with scenarios {
  with_stock(stock, () => {
    write_file("catalog.csv", "{header}lost.pdf,,,,,\n")
    expect run_command(apply_command) == refused(["line 2: lost.pdf: no such file"])
    write_file("catalog.csv", "{header}air.pdf,Air,Bach,Piano,,\nlost.pdf,Gigue,Bach,Piano,,\n")
    expect run_command(apply_command) == refused(["line 3: lost.pdf: no such file"])
    expect not exists("shelf")
  })
}

test "applying makes the links that were previewed, and they lead to the scores" with scenarios {
  with_stock(stock, () => {
    previewed = run_command("{preview_command} -n 2").stdout.split_text("\n\n")[1]
    expect read_file("shelf/.shelves.json") is none
    expect run_command("{apply_command} -n 2") == CommandResult {
      stdout: "{previewed}\n\nAdded 4 links and 2 folders, and removed 0 links and 0 folders.\n",
    }

    expect open_link("shelf/Instrument - Cello/Duet - Bach.pdf") == "music of duos/duet.pdf"
    expect open_link("shelf/Instrument - Violin/Duet - Bach.pdf") == "music of duos/duet.pdf"
    expect run_command(apply_command) == CommandResult { stdout: "No links need to change.\n" }
  })
}

test "new stock is filed under the familiar division, with the same limit" with scenarios {
  expected = """
    - Instrument - Violin/Air - Bach.pdf -> air.pdf
    + Instrument - Violin/Waltz - Elgar.pdf -> waltz.pdf

    Added 1 link and 0 folders, and removed 1 link and 0 folders.

    """
  with_stock(stock, () => {
    expect run_command("{apply_command} -n 2").exit_code == 0
    stock_up(stock.replace("air.pdf,Air,Bach", "waltz.pdf,Waltz,Elgar"))
    expect run_command(apply_command) == CommandResult { stdout: expected }
    expect read_file("scores/air.pdf") == "music of air.pdf"
  })
}

test "a new composer may get a folder, but one that's under Other stays there" with scenarios {
  rows = """
    air.pdf,Air,Bach,Piano,,
    gigue.pdf,Gigue,Bach,Piano,,
    minuet.pdf,Minuet,Bach,Piano,,
    prelude.pdf,Prelude,Bach,Piano,,
    ballade.pdf,Ballade,Chopin,Piano,,
    nocturne.pdf,Nocturne,Chopin,Piano,,
    waltz.pdf,Waltz,Chopin,Piano,,
    romance.pdf,Romance,Elgar,Piano,,
    gnossienne.pdf,Gnossienne,Satie,Piano,,
    greensleeves.pdf,Greensleeves,,Piano,,

    """
  applied = """
    + Composer - Bach/
    + Composer - Bach/Air - Bach.pdf -> air.pdf
    + Composer - Bach/Gigue - Bach.pdf -> gigue.pdf
    + Composer - Bach/Minuet - Bach.pdf -> minuet.pdf
    + Composer - Bach/Prelude - Bach.pdf -> prelude.pdf
    + Composer - Chopin/
    + Composer - Chopin/Ballade - Chopin.pdf -> ballade.pdf
    + Composer - Chopin/Nocturne - Chopin.pdf -> nocturne.pdf
    + Composer - Chopin/Waltz - Chopin.pdf -> waltz.pdf
    + Other composers/
    + Other composers/Gnossienne - Satie.pdf -> gnossienne.pdf
    + Other composers/Romance - Elgar.pdf -> romance.pdf
    + Unknown composer/
    + Unknown composer/Greensleeves.pdf -> greensleeves.pdf

    Added 10 links and 4 folders, and removed 0 links and 0 folders.

    """
  arrivals = """
    adieu.pdf,Adieu,Elgar,Piano,,
    serenade.pdf,Serenade,Elgar,Piano,,
    consolation.pdf,Consolation,Liszt,Piano,,
    rhapsody.pdf,Rhapsody,Liszt,Piano,,

    """
  previewed = """
    shelf (14)
    ├── Composer - Bach (4)
    ├── Composer - Chopin (3)
    ├── Composer - Liszt (2)
    ├── Other composers (4)
    └── Unknown composer (1)

    + Composer - Liszt/
    + Composer - Liszt/Consolation - Liszt.pdf -> consolation.pdf
    + Composer - Liszt/Rhapsody - Liszt.pdf -> rhapsody.pdf
    + Other composers/Adieu - Elgar.pdf -> adieu.pdf
    + Other composers/Serenade - Elgar.pdf -> serenade.pdf

    Would add 4 links and 1 folder, and remove 0 links and 0 folders. To do that, add --apply.

    """
  with_stock(rows, () => {
    expect run_command("{apply_command} -n 5") == CommandResult { stdout: applied }
    stock_up(rows + arrivals)
    expect run_command(preview_command) == CommandResult { stdout: previewed }
  })
}

test "a division that breaks the limit is named" with scenarios {
  with_stock(stock, () => {
    expect run_command("{apply_command} -n 2").exit_code == 0
    stock_up("{stock}reel.pdf,Reel,Bach,Harp,Baroque,2\n")
    expect run_command(preview_command).stdout
      .contains("\n! the top folder is divided anew, as it would have over 2 entries\n")
  })
}

test "a division further down is named by its path" with scenarios {
  with_stock(stock, () => {
    rows = "{stock}reel.pdf,Reel,Elgar,Cello,Baroque,2\n"
    expect run_command("{apply_command} -n 2").exit_code == 0
    stock_up(rows)
    expect run_command(apply_command).stdout.contains("+ Instrument - Cello/Composer - Elgar/\n")
    stock_up("{rows}waltz.pdf,Waltz,Liszt,Cello,Baroque,2\n")
    expect marks_in(run_command(preview_command))
      == ["! Instrument - Cello/ is divided anew, as it would have over 2 entries"]
  })
}

test "a folder that isn't a shelf is left alone" with scenarios {
  with_stock(stock, () => {
    main_host().run_function(() => io.make_folders("shelf/photos"))
    expect run_command(apply_command)
      == refused(["shelf isn't a shelf, and isn't empty. Choose a new folder"])
    for folder in ["scores", "."] {
      expect run_command("catalog.csv scores {folder} --apply")
        == refused(["the folder of scores can't be the shelf, or be inside it"])
    }
  })
}

test "a folder that has a file in it isn't made into a shelf" with scenarios {
  with_stock("air.pdf,Air,Bach,Piano,,", () => {
    write_file("shelf/orders.txt", "two of the Air\n")
    expect run_command(apply_command)
      == refused(["shelf isn't a shelf, and isn't empty. Choose a new folder"])
  })
}

test "a file that staff left on the shelf stops the run, and is kept" with scenarios {
  with_stock(stock, () => {
    expect run_command("{apply_command} -n 2").exit_code == 0
    write_file("shelf/Instrument - Cello/notes.txt", "bowings")
    stock_up("")
    for command in [preview_command, apply_command] {
      expect run_command(command)
        == refused(["shelf/Instrument - Cello/notes.txt isn't a link. Move it off the shelf"])
    }

    expect read_file("shelf/Instrument - Cello/notes.txt") == "bowings"
    expect open_link("shelf/Instrument - Violin/Air - Bach.pdf") == "music of air.pdf"
  })
}

test "a hidden file is ignored until its folder has to go" with scenarios {
  hidden = "shelf/Instrument - Cello/{each(".notes", "._.DS_Store")}"
  with_stock(stock, () => {
    expect run_command("{apply_command} -n 2").exit_code == 0
    write_file(hidden, "icons")
    expect run_command(apply_command) == CommandResult { stdout: "No links need to change.\n" }
    stock_up("")
    expect run_command(apply_command)
      == refused(["{hidden} is in a folder that has to go. Move it off the shelf"])
    expect read_file(hidden) == "icons"
  })
}

fn any_browser_file() -> Str {
  each(".DS_Store", "Thumbs.db", "desktop.ini", ".ds_store", "THUMBS.DB", "Desktop.ini")
}

test "a browser's file isn't an entry, and goes only with its folder" with scenarios {
  name = any_browser_file()
  expected = """
    - Instrument - Cello/
    - Instrument - Cello/Duet - Bach.pdf -> duos/duet.pdf
    - Instrument - Cello/Jig - Bach.pdf -> jig.pdf
    - Instrument - Violin/Duet - Bach.pdf -> duos/duet.pdf

    Added 0 links and 0 folders, and removed 3 links and 1 folder.

    """
  staying = ["shelf", "shelf/Instrument - Violin", "scores", "scores/duos"]
  with_stock(stock, () => {
    expect run_command("{apply_command} -n 2").exit_code == 0
    for folder in staying { write_file("{folder}/{name}", "view") }
    write_file("shelf/Instrument - Cello/{name}", "view")
    expect run_command(apply_command) == CommandResult { stdout: "No links need to change.\n" }

    stock_up(stock.lines()[0])
    expect run_command(preview_command).exit_code == 0
    expect read_file("shelf/Instrument - Cello/{name}") == "view"
    expect run_command(apply_command) == CommandResult { stdout: expected }
    expect not exists("shelf/Instrument - Cello")
    for folder in staying { expect read_file("{folder}/{name}") == "view" }
  })
}

test "a run that's refused keeps a browser's file" with scenarios {
  path = "shelf/Instrument - Cello/{any_browser_file()}"
  with_stock(stock, () => {
    expect run_command("{apply_command} -n 2").exit_code == 0
    write_file(path, "view")
    write_file("shelf/Instrument - Violin/{each(".notes", "Thumbs.db.txt")}", "bowings")
    stock_up("")
    expect run_command(apply_command).exit_code == 1
    expect read_file(path) == "view"
  })
}

test "a folder with only a browser's file counts as empty" with scenarios {
  path = "shelf/{any_browser_file()}"
  with_stock(stock, () => {
    write_file(path, "view")
    expect run_command(preview_command).exit_code == 0 and run_command(apply_command).exit_code == 0
    expect read_file(path) == "view"
  })
}

test "a link or a folder isn't a browser's file, whatever its name" with scenarios {
  with_stock(stock, () => {
    expect run_command("{apply_command} -n 2").exit_code == 0
    main_host().run_function(() => {
      io.make_folders("other/Thumbs.db")
      file_details.make_symlink("../scores/air.pdf", "shelf/desktop.ini")
      file_details.make_symlink("../../scores/air.pdf", "shelf/Instrument - Cello/.DS_Store")
    })

    expect run_command("catalog.csv scores other --apply")
      == refused(["other isn't a shelf, and isn't empty. Choose a new folder"])
    expect run_command(apply_command).stdout.starts_with("- desktop.ini -> air.pdf\n")
    stock_up("")
    expect run_command(apply_command) == refused([
      "shelf/Instrument - Cello/.DS_Store is in a folder that has to go. Move it off the shelf",
    ])
  })
}

test "a link may have the name of a browser's file, unless one is in its way" with scenarios {
  with_stock(stock, () => {
    stock_up("Thumbs.db,,,,,\n")
    write_file("shelf/desktop.ini", "view")
    expect run_command(apply_command).stdout.starts_with("+ Thumbs.db -> Thumbs.db\n")
    expect run_command(apply_command) == CommandResult { stdout: "No links need to change.\n" }

    path = "other/{each("Thumbs.db", "thumbs.DB")}"
    command = "catalog.csv scores other --apply"
    write_file(path, "view")
    expect run_command(command).stdout.starts_with("+ Thumbs (2).db -> Thumbs.db\n")
    expect run_command(command) == CommandResult { stdout: "No links need to change.\n" }
    expect read_file(path) == "view" and open_link("other/Thumbs (2).db") == "music of Thumbs.db"
  })
}

test "a score on the shelf isn't taken for a browser's file" with scenarios {
  command = "catalog.csv scores scores/shelf --apply -n 2"
  file = "shelf/Instrument - Cello/{any_browser_file()}"
  with_stock(stock, () => {
    expect run_command(command).exit_code == 0
    stock_up("{file},Reel,Bach,Violin,Baroque,2\n")
    expect run_command(command)
      == refused(["scores/{file} is in a folder that has to go. Move it off the shelf"])
    expect read_file("scores/{file}") == "music of {file}"
  })
}

test "the shelf may be among the scores, but no score may be on the shelf" with scenarios {
  command = "catalog.csv scores scores/shelf --apply"
  with_stock(stock, () => {
    expect run_command(command).exit_code == 0
    expect open_link("scores/shelf/Air - Bach.pdf") == "music of air.pdf"
    main_host().run_function(() => {
      file_details.make_symlink("shelf/Air - Bach.pdf", "scores/alias.pdf")
    })

    for file in ["shelf/Air - Bach.pdf", "alias.pdf"] {
      write_file("catalog.csv", "{header}{file},,,,,\n")
      expect run_command(command)
        == refused(["line 2: {file}: it's behind a link. Name the file itself"])
    }
  })
}

test "a score may be a link to another, if the shelf is elsewhere" with scenarios {
  with_stock(stock, () => {
    main_host().run_function(() => file_details.make_symlink("air.pdf", "scores/alias.pdf"))
    write_file("catalog.csv", "{header}alias.pdf,,,,,\n")
    expect run_command(apply_command).exit_code == 0
    expect open_link("shelf/alias.pdf") == "music of air.pdf"
  })
}

test "a link that was removed or replaced is mended, and none is followed" with scenarios {
  with_stock(stock, () => {
    expect run_command("{apply_command} -n 2").exit_code == 0
    main_host().run_function(() => {
      io.remove_tree("shelf/Instrument - Cello")
      file_details.make_symlink("../scores/duos", "shelf/Instrument - Cello")
    })

    expect run_command(apply_command).stdout.starts_with("- Instrument - Cello -> duos\n")
    expect open_link("shelf/Instrument - Cello/Jig - Bach.pdf") == "music of jig.pdf"
    expect main_host().run_function(() => io.list_names("scores/duos")) == ["duet.pdf"]
  })
}

test "a link that names its score but can't open it is mended" with scenarios {
  link: Path = "shelf/Air - Bach.pdf"
  with_stock(stock, () => {
    expect run_command(apply_command).exit_code == 0
    main_host().run_function(() => {
      io.remove(link)
      file_details.make_symlink("../scores/air.pdf/", link)
    })

    expect run_command(apply_command).stdout.contains("+ Air - Bach.pdf -> air.pdf\n")
    expect open_link(link) == "music of air.pdf"
  })
}

test "a damaged memory isn't taken for an empty one" with scenarios {
  with_stock(stock, () => {
    write_file("shelf/.shelves.json", each("", `{"max_entries":1}`))
    result = run_command(apply_command)
    expect result.exit_code == 1
    expect result.stderr.starts_with("shelves: shelf/.shelves.json is damaged: ")
  })
}

test "a memory that would give false or clashing names is refused" with scenarios {
  scheme = each(
    `"values":[{"id":"bach","spelling":"Elgar"}]`,
    `"values":[{"id":"bach","spelling":"Bach"},{"id":"bach","spelling":"Bach"}]`,
    `"values":[{"id":"a/b","spelling":"a/b"}]`,
    `"ranges":["m","a","m"]`,
    `"ranges":["a","a"]`,
    `"ranges":["M"]`,
  )
  with_stock(stock, () => {
    write_file(
      "shelf/.shelves.json",
      `{"divisions":{"":{"attribute":"composer","scheme":{` + scheme + "}}}}",
    )
    expect run_command(each(preview_command, apply_command))
      == refused(["shelf/.shelves.json is damaged: a division's names or ranges have been altered"])
  })
}

test "a memory whose ways have been altered is refused" with scenarios {
  index = `"indexes":[["composer",{_}]]`
  saved = each(
    `"ways":[]`,
    `"ways":["mixed","mixed"]`,
    index.replace("_", `"sections":{"bach":{"spelling":"Elgar"}}`),
    index.replace("_", `"sections":{"bach":{"spelling":""}}`),
    index.replace("_", `"sections":{"":{"spelling":"Bach"}}`),
    index.replace("_", `"ranges":{"":{"attribute":"period","scheme":{"ranges":["a"]}}}`),
    index.replace("_", `"ranges":{"":{"attribute":"composer","scheme":{"ranges":["M"]}}}`),
    index.replace("_", `"ranges":{"":{"attribute":"composer","scheme":{"values":[]}}}`),
  )
  with_stock(stock, () => {
    write_file("shelf/.shelves.json", "\{{saved}}")
    result = run_command(apply_command)
    expect result.exit_code == 1
    expect result.stderr.starts_with("shelves: shelf/.shelves.json is damaged: ")
    expect result.stderr.contains(
      if saved.contains("ways") { "one or more ways" } else { "altered" }
    )
  })
}

// Two commands that lead to different trees, and one that reads.
table Concurrent | arguments: Str {
  preview        | "catalog.csv scores shelf"
  apply_narrow   | "catalog.csv scores shelf --apply -n 2"
  apply_other    | "other.csv scores shelf --apply"
}

test "two runs at once act as if one ran after the other" (first: Concurrent, second: Concurrent)
    with scenarios {
  with_stock(stock, () => {
    write_file("other.csv", header + stock.lines()[0])
    check_concurrent(first.arguments, second.arguments, reads: ["{preview_command} --links"])
  })
}

const new_row = "waltz.pdf,Waltz,Elgar,Violin,Romantic,4\n"

test "a run that has to wait for its turn shelves the stock that came meanwhile" with scenarios {
  with_stock(stock, () => {
    expect run_command(apply_command).exit_code == 0
    lock = main_host().run_function(() => io.lock("shelf/"))
    waiting = start_command(apply_command)
    expect waiting.wait_for_exit(1s) is none

    stock_up(stock + new_row)
    _ = take lock
    expect waiting.wait_for_exit(1m) == 0
    expect run_command(apply_command) == CommandResult { stdout: "No links need to change.\n" }
  })
}

// Pauses a command before one of its file operations. Meanwhile a score arrives, and a second run
// shelves it, or waits to.
fn run_as_stock_arrives(command: Str, operation: Int) -> (CommandResult, Bool) {
  (result, second) = sim.pause_at_file_operation(
    operation,
    1m,
    () => run_command(command),
    _ => {
      stock_up(stock + new_row)
      process = start_command(apply_command)
      _ = process.wait_for_exit(1s)
      process
    },
  )

  if second is some(process) { expect process.wait_for_exit(1m) == 0 }
  (result, second is not none)
}

const more_than_any_run_makes = 100

test "no run undoes the work of one that had a newer catalog, or offers to" with scenarios {
  with_stock(stock, () => {
    is_first_run = each(true, false)
    if not is_first_run { expect run_command(apply_command).exit_code == 0 }
    operation = each(1..=more_than_any_run_makes)
    (result, was_paused) = run_as_stock_arrives(each(preview_command, apply_command), operation)
    if operation == more_than_any_run_makes { expect not was_paused }

    expect result.exit_code == 0 and not result.stdout.contains("- Waltz")
    if was_paused {
      expect open_link("shelf/Waltz - Elgar.pdf") == "music of waltz.pdf"
    }
  })
}

test "a reader that goes away ends the run quietly, once the changes are made" with scenarios {
  with_stock(stock, () => {
    process = start_command(apply_command)
    process.close_output()
    expect process.wait_for_exit(1m) == 141 and process.stderr() == ""
    expect run_command(apply_command) == CommandResult { stdout: "No links need to change.\n" }
  })
}
