// The owner's examples of choosing the ways in, and others, run by the real main.
import server/scenarios { CommandResult, run_command, write_file }
import ./commands {
  apply_command, exists, marks_in, preview_command, refused, stock_up, with_stock, with_tool,
}

const rows = """
  air.pdf,Air,Bach,Violin,Baroque,2
  duet.pdf,Duet,Bach,Violin;Cello,Baroque,2
  gigue.pdf,Gigue,Bach,Cello,Baroque,2
  prelude.pdf,Prelude,Bach,Cello,Baroque,2
  romance.pdf,Romance,Elgar,Violin,Romantic,4
  greensleeves.pdf,Greensleeves,,Oboe,,1
  waltz.pdf,Waltz,Chopin,Piano,Romantic,5
  gnossienne.pdf,Gnossienne,Satie,Piano,Modern,3
  pavane.pdf,Pavane,Faure,Piano,Romantic,4
  consolation.pdf,Consolation,Liszt,Piano,Romantic,6
  """

// Picks the rows whose files are named.
fn rows_for(names: Str) -> Text {
  names.words()
    .map(name => rows.lines().first_where(line => line.starts_with(name)) else panic("no such row"))
    .join("\n")
}

const two_ways = """
  shelf (4)
  ├── By composer (4)
  │   ├── Composer - Bach (2)
  │   │   ├── Air - Bach.pdf
  │   │   └── Duet - Bach.pdf
  │   ├── Composer - Elgar (1)
  │   │   └── Romance - Elgar.pdf
  │   └── Unknown composer (1)
  │       └── Greensleeves.pdf
  └── By instrument (4)
      ├── Instrument - Cello (1)
      │   └── Duet - Bach.pdf
      ├── Instrument - Oboe (1)
      │   └── Greensleeves.pdf
      └── Instrument - Violin (3)
          ├── Air - Bach.pdf
          ├── Duet - Bach.pdf
          └── Romance - Elgar.pdf

  + By composer/
  + By composer/Composer - Bach/
  + By composer/Composer - Bach/Air - Bach.pdf -> air.pdf
  + By composer/Composer - Bach/Duet - Bach.pdf -> duet.pdf
  + By composer/Composer - Elgar/
  + By composer/Composer - Elgar/Romance - Elgar.pdf -> romance.pdf
  + By composer/Unknown composer/
  + By composer/Unknown composer/Greensleeves.pdf -> greensleeves.pdf
  + By instrument/
  + By instrument/Instrument - Cello/
  + By instrument/Instrument - Cello/Duet - Bach.pdf -> duet.pdf
  + By instrument/Instrument - Oboe/
  + By instrument/Instrument - Oboe/Greensleeves.pdf -> greensleeves.pdf
  + By instrument/Instrument - Violin/
  + By instrument/Instrument - Violin/Air - Bach.pdf -> air.pdf
  + By instrument/Instrument - Violin/Duet - Bach.pdf -> duet.pdf
  + By instrument/Instrument - Violin/Romance - Elgar.pdf -> romance.pdf

  Would add 9 links and 8 folders, and remove 0 links and 0 folders. To do that, add --apply.

  """

test "each way has a folder, and each value has one inside that" with scenarios {
  with_stock(rows_for("air duet romance greensleeves"), () => {
    expect run_command("{preview_command} --by instrument,composer --links")
      == CommandResult { stdout: two_ways }
  })
}

const mixed_alone = """
  + Instrument - Cello/
  + Instrument - Cello/Duet - Bach.pdf -> duet.pdf
  + Instrument - Cello/Gigue - Bach.pdf -> gigue.pdf
  + Instrument - Cello/Prelude - Bach.pdf -> prelude.pdf
  + Instrument - Violin/
  + Instrument - Violin/Air - Bach.pdf -> air.pdf
  + Instrument - Violin/Duet - Bach.pdf -> duet.pdf

  Added 5 links and 2 folders, and removed 0 links and 0 folders.

  """

const composer_added = """
  ! the ways in change from mixed to composer,mixed
  - Instrument - Cello/
  - Instrument - Cello/Duet - Bach.pdf -> duet.pdf
  - Instrument - Cello/Gigue - Bach.pdf -> gigue.pdf
  - Instrument - Cello/Prelude - Bach.pdf -> prelude.pdf
  - Instrument - Violin/
  - Instrument - Violin/Air - Bach.pdf -> air.pdf
  - Instrument - Violin/Duet - Bach.pdf -> duet.pdf
  + By composer/
  + By composer/Composer - Bach/
  + By composer/Composer - Bach/Instrument - Cello/
  + By composer/Composer - Bach/Instrument - Cello/Duet - Bach.pdf -> duet.pdf
  + By composer/Composer - Bach/Instrument - Cello/Gigue - Bach.pdf -> gigue.pdf
  + By composer/Composer - Bach/Instrument - Cello/Prelude - Bach.pdf -> prelude.pdf
  + By composer/Composer - Bach/Instrument - Violin/
  + By composer/Composer - Bach/Instrument - Violin/Air - Bach.pdf -> air.pdf
  + By composer/Composer - Bach/Instrument - Violin/Duet - Bach.pdf -> duet.pdf
  + By composer/Composer - Elgar/
  + By composer/Composer - Elgar/Romance - Elgar.pdf -> romance.pdf
  + Mixed/
  + Mixed/Instrument - Cello/
  + Mixed/Instrument - Cello/Duet - Bach.pdf -> duet.pdf
  + Mixed/Instrument - Cello/Gigue - Bach.pdf -> gigue.pdf
  + Mixed/Instrument - Cello/Prelude - Bach.pdf -> prelude.pdf
  + Mixed/Instrument - Violin/
  + Mixed/Instrument - Violin/Air - Bach.pdf -> air.pdf
  + Mixed/Instrument - Violin/Duet - Bach.pdf -> duet.pdf
  + Mixed/Instrument - Violin/Romance - Elgar.pdf -> romance.pdf

  Added 12 links and 8 folders, and removed 5 links and 2 folders.

  """

const mixed_dropped = """
  ! the ways in change from composer,mixed to composer
  - By composer/
  - By composer/Composer - Bach/
  - By composer/Composer - Bach/Instrument - Cello/
  - By composer/Composer - Bach/Instrument - Cello/Duet - Bach.pdf -> duet.pdf
  - By composer/Composer - Bach/Instrument - Cello/Gigue - Bach.pdf -> gigue.pdf
  - By composer/Composer - Bach/Instrument - Cello/Prelude - Bach.pdf -> prelude.pdf
  - By composer/Composer - Bach/Instrument - Violin/
  - By composer/Composer - Bach/Instrument - Violin/Air - Bach.pdf -> air.pdf
  - By composer/Composer - Bach/Instrument - Violin/Duet - Bach.pdf -> duet.pdf
  - By composer/Composer - Elgar/
  - By composer/Composer - Elgar/Romance - Elgar.pdf -> romance.pdf
  - Mixed/
  - Mixed/Instrument - Cello/
  - Mixed/Instrument - Cello/Duet - Bach.pdf -> duet.pdf
  - Mixed/Instrument - Cello/Gigue - Bach.pdf -> gigue.pdf
  - Mixed/Instrument - Cello/Prelude - Bach.pdf -> prelude.pdf
  - Mixed/Instrument - Violin/
  - Mixed/Instrument - Violin/Air - Bach.pdf -> air.pdf
  - Mixed/Instrument - Violin/Duet - Bach.pdf -> duet.pdf
  - Mixed/Instrument - Violin/Romance - Elgar.pdf -> romance.pdf
  + Composer - Bach/
  + Composer - Bach/Instrument - Cello/
  + Composer - Bach/Instrument - Cello/Duet - Bach.pdf -> duet.pdf
  + Composer - Bach/Instrument - Cello/Gigue - Bach.pdf -> gigue.pdf
  + Composer - Bach/Instrument - Violin/
  + Composer - Bach/Instrument - Violin/Air - Bach.pdf -> air.pdf
  + Composer - Bach/Instrument - Violin/Duet - Bach.pdf -> duet.pdf
  + Composer - Elgar/
  + Composer - Elgar/Romance - Elgar.pdf -> romance.pdf

  Added 5 links and 4 folders, and removed 12 links and 8 folders.

  """

const first_ranges = """
  ! the top folder is divided anew, as it would have over 3 entries
  - Composer - Bach/
  - Composer - Bach/Instrument - Cello/
  - Composer - Bach/Instrument - Cello/Duet - Bach.pdf -> duet.pdf
  - Composer - Bach/Instrument - Cello/Gigue - Bach.pdf -> gigue.pdf
  - Composer - Bach/Instrument - Violin/
  - Composer - Bach/Instrument - Violin/Air - Bach.pdf -> air.pdf
  - Composer - Bach/Instrument - Violin/Duet - Bach.pdf -> duet.pdf
  - Composer - Elgar/
  - Composer - Elgar/Romance - Elgar.pdf -> romance.pdf
  + Composers A to D/
  + Composers A to D/Composer - Bach/
  + Composers A to D/Composer - Bach/Instrument - Cello/
  + Composers A to D/Composer - Bach/Instrument - Cello/Duet - Bach.pdf -> duet.pdf
  + Composers A to D/Composer - Bach/Instrument - Cello/Gigue - Bach.pdf -> gigue.pdf
  + Composers A to D/Composer - Bach/Instrument - Violin/
  + Composers A to D/Composer - Bach/Instrument - Violin/Air - Bach.pdf -> air.pdf
  + Composers A to D/Composer - Bach/Instrument - Violin/Duet - Bach.pdf -> duet.pdf
  + Composers A to D/Composer - Chopin/
  + Composers A to D/Composer - Chopin/Waltz - Chopin.pdf -> waltz.pdf
  + Composers E to Z/
  + Composers E to Z/Composer - Elgar/
  + Composers E to Z/Composer - Elgar/Romance - Elgar.pdf -> romance.pdf
  + Composers E to Z/Composer - Satie/
  + Composers E to Z/Composer - Satie/Gnossienne - Satie.pdf -> gnossienne.pdf

  Added 7 links and 8 folders, and removed 5 links and 4 folders.

  """

const split_range = """
  shelf (8)
  ├── Composers A to D (4)
  │   ├── Composer - Bach (3)
  │   │   ├── Instrument - Cello (2)
  │   │   └── Instrument - Violin (2)
  │   └── Composer - Chopin (1)
  ├── Composers E to K (2)
  │   ├── Composer - Elgar (1)
  │   └── Composer - Faure (1)
  └── Composers L to Z (2)
      ├── Composer - Liszt (1)
      └── Composer - Satie (1)

  ! Composers E to Z/ is split, as it would have over 3 entries
  - Composers E to Z/
  - Composers E to Z/Composer - Elgar/
  - Composers E to Z/Composer - Elgar/Romance - Elgar.pdf -> romance.pdf
  - Composers E to Z/Composer - Satie/
  - Composers E to Z/Composer - Satie/Gnossienne - Satie.pdf -> gnossienne.pdf
  + Composers E to K/
  + Composers E to K/Composer - Elgar/
  + Composers E to K/Composer - Elgar/Romance - Elgar.pdf -> romance.pdf
  + Composers E to K/Composer - Faure/
  + Composers E to K/Composer - Faure/Pavane - Faure.pdf -> pavane.pdf
  + Composers L to Z/
  + Composers L to Z/Composer - Liszt/
  + Composers L to Z/Composer - Liszt/Consolation - Liszt.pdf -> consolation.pdf
  + Composers L to Z/Composer - Satie/
  + Composers L to Z/Composer - Satie/Gnossienne - Satie.pdf -> gnossienne.pdf

  Would add 4 links and 6 folders, and remove 2 links and 3 folders. To do that, add --apply.

  """

test "ways are added, dropped and remembered, and their values go into ranges" with scenarios {
  with_stock(rows_for("air duet gigue prelude"), () => {
    expect run_command("{apply_command} -n 3") == CommandResult { stdout: mixed_alone }

    stock_up(rows_for("air duet gigue prelude romance"))
    expect run_command("{apply_command} --by mixed,composer")
      == CommandResult { stdout: composer_added }

    stock_up(rows_for("air duet gigue romance"))
    expect run_command("{apply_command} --by composer") == CommandResult { stdout: mixed_dropped }

    stock_up(rows_for("air duet gigue romance waltz gnossienne"))
    expect run_command(apply_command) == CommandResult { stdout: first_ranges }

    stock_up(rows_for("air duet gigue romance waltz gnossienne pavane consolation"))
    expect run_command(preview_command) == CommandResult { stdout: split_range }

    expect run_command("{apply_command} --by composer,instrument,period,mixed")
      == too_many_ways(4, limit: 3)
    expect run_command(preview_command) == CommandResult { stdout: split_range }
  })
}

fn too_many_ways(count: Int, limit: Int) -> CommandResult {
  problem = "there are too many ways in: {count}, for a folder of {limit} entries"
  refused(["{problem}. Change --by, or raise --max-entries"])
}

test "too many ways make no shelf, and are refused even if they're only remembered" with scenarios {
  command = "{apply_command} --by composer,period,mixed"
  with_stock(rows_for("air"), () => {
    expect run_command("{command} -n 2") == too_many_ways(3, limit: 2)
    expect not exists("shelf")
    expect run_command("{command} -n 3").exit_code == 0
    expect run_command("{apply_command} -n 2") == too_many_ways(3, limit: 2)
  })
}

test "a wrong list is a wrong command line" with scenarios {
  choices = "Choose from composer,difficulty,instrument,mixed,period"
  cases: List<(Text, Text)> = [
    ("composer,publisher", "publisher isn't a way in. {choices}"),
    ("title", "title isn't a way in. {choices}"),
    ("composer,", "\"\" isn't a way in. {choices}"),
    ("period,mixed,period", "period is named more than once"),
    ("", "the list is empty. {choices}"),
  ]

  with_tool(() => {
    for (list, message) in cases {
      expect run_command("{preview_command} --by={list}")
        == CommandResult { exit_code: 2, stderr: "shelves: --by: {message} (see --help)\n" }
    }
  })
}

test "only a change to an existing shelf's ways is marked, even if no link changes" with scenarios {
  with_stock(rows_for("air duet gigue prelude"), () => {
    write_file("shelf/Thumbs.db", "pictures")
    expect not run_command("{preview_command} --by instrument -n 3").stdout.contains("!")
    expect run_command("{apply_command} --by instrument -n 3")
      == CommandResult { stdout: mixed_alone }
    expect run_command("{apply_command} --by mixed").stdout
      == "! the ways in change from instrument to mixed\n\nNo links need to change.\n"
    expect run_command("{apply_command} --by mixed").stdout == "No links need to change.\n"
  })
}

test "the marks in a way that moves come after the change of ways" with scenarios {
  with_stock(rows_for("air romance waltz"), () => {
    expect run_command("{apply_command} --by composer -n 2").exit_code == 0
    stock_up(rows_for("air romance waltz gnossienne"))
    expect marks_in(run_command("{preview_command} --by mixed,composer")) == [
      "! the ways in change from composer to composer,mixed",
      "! By composer/ is divided anew, as it would have over 2 entries",
      "! Composers C to Z/ is split, as it would have over 2 entries",
    ]
  })
}

test "a shelf from before there were ways keeps its divisions as the mixed way" with scenarios {
  division = `{"attribute":"title","scheme":{"ranges":["a","c","{"]},"others":[]}`
  with_stock(rows_for("air"), () => {
    write_file(
      "shelf/.shelves.json",
      `{"max_entries":3,"divisions":{"":` + division + `},"links":{}}`,
    )
    expect run_command(apply_command).stdout.starts_with("+ Titles A to B/\n")
    expect run_command("{apply_command} --by period,mixed").stdout
      .contains("+ Mixed/Titles A to B/\n")
  })
}
