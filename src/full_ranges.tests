// The owner's examples of a range that fills up, run by the real main.
import server/scenarios { CommandResult, read_file, run_command, write_file }
import ./commands {
  apply_command, marks_in, preview_command, refused, stock_up, with_stock, with_tool,
}
import ./samples { header }

// Adds a score to the catalog for each name. `cells` has the rest of its row, with _ for the name.
fn deliver(names: [Str], cells: Str) {
  listed = read_file("catalog.csv") else header
  arrivals = names.map(name => "{name.lower_ascii()}.pdf,{cells.replace("_", name)},Baroque,3\n")
  stock_up(listed.trim_prefix(header) + arrivals.join(""))
}

const first_titles = """
  + Titles A to B/
  + Titles A to B/Air - Bach.pdf -> air.pdf
  + Titles A to B/Bourree - Bach.pdf -> bourree.pdf
  + Titles C to Z/
  + Titles C to Z/Courante - Bach.pdf -> courante.pdf
  + Titles C to Z/Gigue - Bach.pdf -> gigue.pdf
  + Titles C to Z/Minuet - Bach.pdf -> minuet.pdf

  Added 5 links and 2 folders, and removed 0 links and 0 folders.

  """

const split_tree = """
  shelf (8)
  ├── Titles A to B (2)
  │   ├── Air - Bach.pdf
  │   └── Bourree - Bach.pdf
  ├── Titles C to O (3)
  │   ├── Courante - Bach.pdf
  │   ├── Gigue - Bach.pdf
  │   └── Minuet - Bach.pdf
  └── Titles P to Z (3)
      ├── Prelude - Bach.pdf
      ├── Rondo - Bach.pdf
      └── Sarabande - Bach.pdf
  """

const split_titles = """
  ! Titles C to Z/ is split, as it would have over 4 entries
  - Titles C to Z/
  - Titles C to Z/Courante - Bach.pdf -> courante.pdf
  - Titles C to Z/Gigue - Bach.pdf -> gigue.pdf
  - Titles C to Z/Minuet - Bach.pdf -> minuet.pdf
  + Titles C to O/
  + Titles C to O/Courante - Bach.pdf -> courante.pdf
  + Titles C to O/Gigue - Bach.pdf -> gigue.pdf
  + Titles C to O/Minuet - Bach.pdf -> minuet.pdf
  + Titles P to Z/
  + Titles P to Z/Prelude - Bach.pdf -> prelude.pdf
  + Titles P to Z/Rondo - Bach.pdf -> rondo.pdf
  + Titles P to Z/Sarabande - Bach.pdf -> sarabande.pdf
  """

const by_instrument = """
  - Titles A to B/Air - Bach.pdf -> air.pdf
  - Titles A to B/Bourree - Bach.pdf -> bourree.pdf
  + Titles A to B/Instrument - Piano/
  + Titles A to B/Instrument - Piano/Air - Bach.pdf -> air.pdf
  + Titles A to B/Instrument - Piano/Bourree - Bach.pdf -> bourree.pdf
  + Titles A to B/Instrument - Violin/
  + Titles A to B/Instrument - Violin/Adagio - Bach.pdf -> adagio.pdf
  + Titles A to B/Instrument - Violin/Allemande - Bach.pdf -> allemande.pdf
  + Titles A to B/Instrument - Violin/Badinerie - Bach.pdf -> badinerie.pdf

  Added 5 links and 2 folders, and removed 2 links and 0 folders.

  """

test "a full range of titles is split, unless an instrument divides it better" with scenarios {
  with_tool(() => {
    deliver(["Air", "Bourree", "Courante", "Gigue", "Minuet"], "_,Bach,Piano")
    expect run_command("{apply_command} -n 4") == CommandResult { stdout: first_titles }

    deliver(["Prelude", "Rondo", "Sarabande"], "_,Bach,Piano")
    offer =
      "Would add 6 links and 2 folders, and remove 3 links and 1 folder. To do that, add --apply."
    expect run_command("{preview_command} --links")
      == CommandResult { stdout: "{split_tree}\n\n{split_titles}\n\n{offer}\n" }

    write_file("shelf/Titles C to Z/.DS_Store", "view\n")
    write_file("shelf/Titles C to Z/Thumbs.db", "pictures\n")
    expect run_command(apply_command) == CommandResult {
      stdout: "{split_titles}\n\nAdded 6 links and 2 folders, and removed 3 links and 1 folder.\n",
    }

    for path in ["Thumbs.db", "Titles A to B/Desktop.ini", "Titles P to Z/.DS_Store"] {
      write_file("shelf/{path}", "view\n")
    }

    expect run_command(apply_command) == CommandResult { stdout: "No links need to change.\n" }

    deliver(["Adagio", "Allemande", "Badinerie"], "_,Bach,Violin")
    expect run_command(apply_command) == CommandResult { stdout: by_instrument }

    write_file("shelf/Titles C to O/Thumbs.db.txt", "ask about the Gigue\n")
    expect run_command(apply_command)
      == refused(["shelf/Titles C to O/Thumbs.db.txt isn't a link. Move it off the shelf"])
  })
}

const first_composers = """
  + Composers A to Q/
  + Composers A to Q/Sonata - Lully.pdf -> lully.pdf
  + Composers A to Q/Sonata - Purcell.pdf -> purcell.pdf
  + Composers R to Z/
  + Composers R to Z/Sonata - Rameau.pdf -> rameau.pdf
  + Composers R to Z/Sonata - Telemann.pdf -> telemann.pdf
  + Composers R to Z/Sonata - Vivaldi.pdf -> vivaldi.pdf

  Added 5 links and 2 folders, and removed 0 links and 0 folders.

  """

const split_composers = """
  ! Composers A to Q/ is split, as it would have over 4 entries
  - Composers A to Q/
  - Composers A to Q/Sonata - Lully.pdf -> lully.pdf
  - Composers A to Q/Sonata - Purcell.pdf -> purcell.pdf
  + Composers A to G/
  + Composers A to G/Sonata - Albinoni.pdf -> albinoni.pdf
  + Composers A to G/Sonata - Corelli.pdf -> corelli.pdf
  + Composers A to G/Sonata - Fasch.pdf -> fasch.pdf
  + Composers H to Q/
  + Composers H to Q/Sonata - Handel.pdf -> handel.pdf
  + Composers H to Q/Sonata - Lully.pdf -> lully.pdf
  + Composers H to Q/Sonata - Purcell.pdf -> purcell.pdf

  Added 6 links and 2 folders, and removed 2 links and 1 folder.

  """

test "a full range of composers is split" with scenarios {
  with_tool(() => {
    write_file("shelf/Thumbs.db", "pictures\n")
    deliver(["Lully", "Purcell", "Rameau", "Telemann", "Vivaldi"], "Sonata,_,Piano")
    expect run_command("{apply_command} -n 4") == CommandResult { stdout: first_composers }

    deliver(["Albinoni", "Corelli", "Fasch", "Handel"], "Sonata,_,Piano")
    expect run_command(apply_command) == CommandResult { stdout: split_composers }
  })
}

test "a range that never had a folder is split with no mark" with scenarios {
  with_tool(() => {
    deliver(["Air", "Bourree", "Courante", "Gigue", "Minuet"], "_,Bach,Piano")
    expect run_command("{apply_command} -n 4").exit_code == 0
    deliver(["1", "2", "3", "4", "5"], "_ Pieces,Bach,Piano")
    expect run_command(apply_command).stdout.lines().filter(line => not line.ends_with(".pdf")) == [
      "+ Titles # to 2/",
      "+ Titles 3 to before A/",
      "",
      "Added 5 links and 2 folders, and removed 0 links and 0 folders.",
    ]
  })
}

const undivided = """
  ! Titles G to Z/ is divided anew, as it would have over 3 entries
  - Titles G to Z/Instrument - Cello/
  - Titles G to Z/Instrument - Cello/Prelude - Bach.pdf -> 5.pdf
  - Titles G to Z/Instrument - Cello/Sarabande - Bach.pdf -> 6.pdf
  - Titles G to Z/Instrument - Violin/
  - Titles G to Z/Instrument - Violin/Gigue - Bach.pdf -> 3.pdf
  - Titles G to Z/Instrument - Violin/Minuet - Bach.pdf -> 4.pdf
  + Titles G to Z/Gigue - Bach.pdf -> 3.pdf
  + Titles G to Z/Trio - Bach.pdf -> 7.pdf
  + Titles G to Z/Waltz - Bach.pdf -> 8.pdf
  """

test "a range that stays but loses its folders is marked as divided anew" with scenarios {
  with_tool(() => {
    rows = [
      "1.pdf,Air,Bach,Violin,,",
      "2.pdf,Bourree,Bach,Violin,,",
      "3.pdf,Gigue,Bach,Violin,,",
      "4.pdf,Minuet,Bach,Violin,,",
      "5.pdf,Prelude,Bach,Cello,,",
      "6.pdf,Sarabande,Bach,Cello,,",
      "7.pdf,Trio,Bach,Cello;Flute;Oboe,,",
      "8.pdf,Waltz,Bach,,,",
    ]

    stock_up(rows[..4].join("\n"))
    expect run_command("{apply_command} -n 3").exit_code == 0
    stock_up(rows[..6].join("\n"))
    expect marks_in(run_command(apply_command)).is_empty()

    stock_up((rows[..3] + rows[6..]).join("\n"))
    tree = "shelf (5)\n├── Titles A to F (2)\n└── Titles G to Z (3)"
    offer =
      "Would add 3 links and 0 folders, and remove 4 links and 2 folders. To do that, add --apply."
    expect run_command(preview_command)
      == CommandResult { stdout: "{tree}\n\n{undivided}\n\n{offer}\n" }
    expect run_command(apply_command) == CommandResult {
      stdout: "{undivided}\n\nAdded 3 links and 0 folders, and removed 4 links and 2 folders.\n",
    }
  })
}

test "a range is marked as split even if one of its parts has its name" with scenarios {
  with_tool(() => {
    rows = ["1,A,,,,?", "2,B,,,,#1", "3,C,,,,Easy", "4,D,,,,Hard", "5,E,,,,-", "6,F,,,,#2"]
    stock_up(rows[..4].join("\n"))
    expect run_command("{apply_command} -n 3 --by difficulty").exit_code == 0
    stock_up(rows.join("\n"))
    run = run_command(each(preview_command, apply_command))
    expect run.stdout.contains("+ Difficulties # to before #/Difficulty - ?/\n")
    expect marks_in(run) == ["! Difficulties # to D/ is split, as it would have over 3 entries"]
  })
}

test "a range whose parts are merged again has no mark of its own" with scenarios {
  applied = """
    + Titles A/
    + Titles A/Air - Bach.pdf -> 1.pdf
    + Titles B to Z/
    + Titles B to Z/Bourree - Bach.pdf -> 2.pdf
    + Titles B to Z/Courante - Bach.pdf -> 3.pdf

    Added 3 links and 2 folders, and removed 0 links and 0 folders.

    """
  previewed = """
    shelf (4)
    ├── Titles A (1)
    └── Titles B to Z (3)
        ├── Titles B (1)
        └── Titles C to Z (2)

    ! the top folder is divided anew, as it would have over 2 entries
    - Titles B to Z/Bourree - Bach.pdf -> 2.pdf
    - Titles B to Z/Courante - Bach.pdf -> 3.pdf
    + Titles B to Z/Titles B/
    + Titles B to Z/Titles B/Bourree - Bach.pdf -> 2.pdf
    + Titles B to Z/Titles C to Z/
    + Titles B to Z/Titles C to Z/Courante - Bach.pdf -> 3.pdf
    + Titles B to Z/Titles C to Z/Duet - Bach.pdf -> 4.pdf

    Would add 3 links and 2 folders, and remove 2 links and 0 folders. To do that, add --apply.

    """
  rows = """
    1.pdf,Air,Bach,Piano,,
    2.pdf,Bourree,Bach,Piano,,
    3.pdf,Courante,Bach,Piano,,

    """
  with_stock(rows, () => {
    expect run_command("{apply_command} -n 2") == CommandResult { stdout: applied }
    stock_up("{rows}4.pdf,Duet,Bach,Piano,,\n")
    expect run_command(preview_command) == CommandResult { stdout: previewed }
    run = run_command(apply_command)
    expect run.stdout.contains("+ Titles B to Z/Titles C to Z/\n")
    expect marks_in(run) == ["! the top folder is divided anew, as it would have over 2 entries"]
  })
}
