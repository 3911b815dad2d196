// The owner's examples of pinning scores, and others, run by the real main.
import io
import server/scenarios { CommandResult, main_host, read_file, run_command, write_file }
import ./commands {
  apply_command, exists, open_link, preview_command, refused, stock_up, with_stock,
}
import ./samples { header_with_pins }

const first_stock = """
  air.pdf,Air,Bach,Violin,Baroque,2,No
  bourree.pdf,Bourree,Bach,Violin,Baroque,2,
  duet.pdf,Duet,Bach,Violin;Cello,Baroque,2,yes
  gigue.pdf,Gigue,Bach,Cello,Baroque,2,
  minuet.pdf,Minuet,Bach,Violin,Baroque,2,
  prelude.pdf,Prelude,Bach,Cello,Baroque,2, YES 

  """

const first_changes = """
  + Duet - Bach.pdf -> duet.pdf
  + Instrument - Cello/
  + Instrument - Cello/Duet - Bach.pdf -> duet.pdf
  + Instrument - Cello/Gigue - Bach.pdf -> gigue.pdf
  + Instrument - Cello/Prelude - Bach.pdf -> prelude.pdf
  + Instrument - Violin/
  + Instrument - Violin/Air - Bach.pdf -> air.pdf
  + Instrument - Violin/Bourree - Bach.pdf -> bourree.pdf
  + Instrument - Violin/Duet - Bach.pdf -> duet.pdf
  + Instrument - Violin/Minuet - Bach.pdf -> minuet.pdf
  + Prelude - Bach.pdf -> prelude.pdf
  """

test "pinned links are drawn after the folders, and are made like any others" with scenarios {
  drawing = """
    shelf (6)
    ├── Instrument - Cello (3)
    │   ├── Duet - Bach.pdf
    │   ├── Gigue - Bach.pdf
    │   └── Prelude - Bach.pdf
    ├── Instrument - Violin (4)
    │   ├── Air - Bach.pdf
    │   ├── Bourree - Bach.pdf
    │   ├── Duet - Bach.pdf
    │   └── Minuet - Bach.pdf
    ├── Duet - Bach.pdf
    └── Prelude - Bach.pdf
    """
  summary =
    "Would add 9 links and 2 folders, and remove 0 links and 0 folders. To do that, add --apply."
  with_stock(first_stock, header_with_pins, () => {
    expect run_command("{preview_command} -n 5 --links")
      == CommandResult { stdout: "{drawing}\n\n{first_changes}\n\n{summary}\n" }
    expect run_command("{apply_command} -n 5") == CommandResult {
      stdout: "{first_changes}\n\nAdded 9 links and 2 folders, and removed 0 links and 0 folders.\n",
    }

    expect open_link("shelf/Duet - Bach.pdf") == "music of duet.pdf"
  })
}

const later_stock = """
  air.pdf,Air,Bach,Violin,Baroque,2,yes
  bourree.pdf,Bourree,Bach,Violin,Baroque,2,
  duet.pdf,Duet,Bach,Violin;Cello,Baroque,2,no
  gigue.pdf,Gigue,Bach,Cello,Baroque,2,
  minuet.pdf,Minuet,Bach,Violin,Baroque,2,

  """

test "a pinned link goes when its score is unpinned or leaves the catalog" with scenarios {
  expected = """
    - Duet - Bach.pdf -> duet.pdf
    - Instrument - Cello/Prelude - Bach.pdf -> prelude.pdf
    - Prelude - Bach.pdf -> prelude.pdf
    + Air - Bach.pdf -> air.pdf

    Added 1 link and 0 folders, and removed 3 links and 0 folders.

    """
  with_stock(first_stock, header_with_pins, () => {
    expect run_command("{apply_command} -n 5").exit_code == 0
    stock_up(later_stock, header_with_pins)
    expect run_command(apply_command) == CommandResult { stdout: expected }
  })
}

test "an answer other than yes or no changes nothing" with scenarios {
  unchanged = """
    shelf (5)
    ├── Instrument - Cello (2)
    └── Instrument - Violin (4)

    No links need to change.

    """
  with_stock(first_stock, header_with_pins, () => {
    expect run_command("{apply_command} -n 5").exit_code == 0
    stock_up(later_stock, header_with_pins)
    expect run_command(apply_command).exit_code == 0

    gigue = "Gigue,Bach,Cello,Baroque,2,"
    unpinned = later_stock.replace(",yes", ",").replace(",no", ",")
    stock_up(unpinned.replace(gigue, "{gigue}maybe"), header_with_pins)
    expect run_command(apply_command)
      == refused([`line 5: pinned is "maybe", and not yes, no or blank`])

    stock_up(later_stock, header_with_pins)
    expect run_command(preview_command) == CommandResult { stdout: unchanged }
  })
}

test "an undivided top folder's link stays there when the ways change" with scenarios {
  rows = """
    air.pdf,Air,Bach,Violin,Baroque,2,
    romance.pdf,Romance,Elgar,Violin,Romantic,4,yes
    """
  undivided = """
    + Air - Bach.pdf -> air.pdf
    + Romance - Elgar.pdf -> romance.pdf

    Added 2 links and 0 folders, and removed 0 links and 0 folders.

    """
  with_two_ways = """
    ! the ways in change from mixed to composer,mixed
    - Air - Bach.pdf -> air.pdf
    + By composer/
    + By composer/Composer - Bach/
    + By composer/Composer - Bach/Air - Bach.pdf -> air.pdf
    + By composer/Composer - Elgar/
    + By composer/Composer - Elgar/Romance - Elgar.pdf -> romance.pdf
    + Mixed/
    + Mixed/Air - Bach.pdf -> air.pdf
    + Mixed/Romance - Elgar.pdf -> romance.pdf

    Added 4 links and 4 folders, and removed 1 link and 0 folders.

    """
  with_stock(rows, header_with_pins, () => {
    expect run_command(apply_command) == CommandResult { stdout: undivided }
    expect run_command("{apply_command} --by composer,mixed")
      == CommandResult { stdout: with_two_ways }
  })
}

test "pinned links have the numbers and the order that links have in any folder" with scenarios {
  rows = """
    ten.pdf,Study No. 10,Sor,Guitar,Classical,3,yes
    two.pdf,Study No. 2,Sor,Guitar,Classical,2,
    urtext.pdf,Study No. 2,Sor,Guitar,Classical,2,yes
    """
  expected = """
    shelf (3)
    ├── Instrument - Guitar (3)
    │   ├── Study No. 2 - Sor.pdf
    │   ├── Study No. 2 - Sor (2).pdf
    │   └── Study No. 10 - Sor.pdf
    ├── Study No. 2 - Sor (2).pdf
    └── Study No. 10 - Sor.pdf

    + Instrument - Guitar/
    + Instrument - Guitar/Study No. 10 - Sor.pdf -> ten.pdf
    + Instrument - Guitar/Study No. 2 - Sor (2).pdf -> urtext.pdf
    + Instrument - Guitar/Study No. 2 - Sor.pdf -> two.pdf
    + Study No. 10 - Sor.pdf -> ten.pdf
    + Study No. 2 - Sor (2).pdf -> urtext.pdf

    Would add 5 links and 1 folder, and remove 0 links and 0 folders. To do that, add --apply.

    """
  with_stock(rows, header_with_pins, () => {
    expect run_command("{preview_command} --by instrument --links")
      == CommandResult { stdout: expected }
  })
}

fn no_room(limit: Int, entries: Str, is_new: Bool = false) -> CommandResult {
  var advice = "Pin fewer, change --by, or raise --max-entries"
  if is_new {
    advice.add(". For a new shelf, apply it without pins first, and then raise the limit")
  }

  refused(["the top folder would have over {limit} entries: {entries}. {advice}"])
}

test "no shelf is made if the pinned links don't fit" with scenarios {
  with_stock(first_stock, header_with_pins, () => {
    expect run_command("{each(preview_command, apply_command)} --by instrument -n 3")
      == no_room(3, "2 folders and 2 pinned scores", is_new: true)
    expect not exists("shelf")
  })
}

test "no shelf is made if a pinned link has a folder's name" with scenarios {
  with_stock("air.pdf,Air,Bach,Piano,,,\nmedley,MIXED,,Piano,,,yes", header_with_pins, () => {
    expect run_command("{apply_command} --by composer,mixed") == refused([
      `the pinned link "MIXED" has the name of a folder. Unpin it, or change its title`,
    ])
    expect not exists("shelf")
  })
}

const studies = """
  1.pdf,Study 1,Bach,Cello,,,yes
  2.pdf,Study 2,Bach,Cello,,,
  3.pdf,Study 3,Bach,Flute,,,
  4.pdf,Study 4,Bach,Flute,,,
  5.pdf,Study 5,Bach,Oboe,,,
  6.pdf,Study 6,Bach,Oboe,,,
  7.pdf,Study 7,Bach,Violin,,,
  8.pdf,Study 8,Bach,Violin,,,
  """

test "the advice for a new shelf is to apply it without pins first" with scenarios {
  with_stock(studies, header_with_pins, () => {
    if each(false, true) { write_file("shelf/Thumbs.db", "pictures") }
    expect run_command("{each(apply_command, preview_command)} -n 4")
      == no_room(4, "4 folders and 1 pinned score", is_new: true)
  })
}

test "a shelf that was applied with no stock isn't new" with scenarios {
  with_stock(studies, header_with_pins, () => {
    stock_up("", header_with_pins)
    expect run_command(apply_command).exit_code == 0
    stock_up(studies, header_with_pins)
    expect run_command("{apply_command} -n 4") == no_room(4, "4 folders and 1 pinned score")
  })
}

test "stock that crowds the pinned links out is refused until the limit is raised" with scenarios {
  with_stock(first_stock, header_with_pins, () => {
    expect run_command("{apply_command} --by instrument -n 4").exit_code == 0
    stock_up("{first_stock}solo.pdf,Solo,Bach,Oboe,Baroque,2,\n", header_with_pins)
    expect run_command(apply_command) == no_room(4, "3 folders and 2 pinned scores")
    expect run_command("{apply_command} -n 5").stdout
      .ends_with("Added 1 link and 1 folder, and removed 0 links and 0 folders.\n")
  })
}

test "a browser's file in a pinned link's way is kept, and no link is renamed" with scenarios {
  path: Path = "shelf/{each("Thumbs.db", "thumbs.DB")}"
  with_stock("Thumbs.db,,,,,,no", header_with_pins, () => {
    expect run_command("{apply_command} --by composer").exit_code == 0
    write_file("{path}", "view")
    stock_up("Thumbs.db,,,,,,yes", header_with_pins)
    expect run_command(each(preview_command, apply_command))
      == refused(["shelf/Thumbs.db is in a pinned link's way. Move it off the shelf"])
    expect read_file("{path}") == "view"

    main_host().run_function(() => io.remove(path))
    expect run_command(apply_command).stdout
      == "+ Thumbs.db -> Thumbs.db\n\nAdded 1 link and 0 folders, and removed 0 links and 0 folders.\n"
  })
}
