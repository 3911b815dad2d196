// The owner's examples of correcting the catalog, and others, run by the real main.
import server/scenarios { CommandResult, run_command, write_file }
import ./commands { apply_command, stock_up, with_stock, with_tool }

// Fills out rows that have just a file, a title and a composer.
fn padded(rows: [Str]) -> Text { rows.map(row => "{row},,,\n").join("") }

test "editions keep their numbers when their spelling is corrected" with scenarios {
  misspelled = """
    + Air - BACH (2).pdf -> a2.pdf
    + Air - BACH (3).pdf -> a3.pdf
    + Air - BACH.pdf -> a1.pdf
    + Gige - Bach (2).pdf -> g2.pdf
    + Gige - Bach.pdf -> g1.pdf
    + Gigue - Bach.pdf -> g3.pdf
    + Humoresque - Dvorak (2).pdf -> h2.pdf
    + Humoresque - Dvorak.pdf -> h1.pdf

    Added 8 links and 0 folders, and removed 0 links and 0 folders.

    """
  corrected = """
    - Air - BACH (2).pdf -> a2.pdf
    - Air - BACH (3).pdf -> a3.pdf
    - Air - BACH.pdf -> a1.pdf
    - Gige - Bach (2).pdf -> g2.pdf
    - Gige - Bach.pdf -> g1.pdf
    - Humoresque - Dvorak (2).pdf -> h2.pdf
    - Humoresque - Dvorak.pdf -> h1.pdf
    + Air (Urtext) - Bach.pdf -> a2.pdf
    + Air - Bach (3).pdf -> a3.pdf
    + Gigue - Bach (2).pdf -> g2.pdf
    + Gigue - Bach (3).pdf -> g1.pdf
    + Humoresque - Dvořák (2).pdf -> h2.pdf
    + Humoresque - Dvořák (3).pdf -> h3.pdf
    + Humoresque - Dvořák.pdf -> h1.pdf

    Added 7 links and 0 folders, and removed 7 links and 0 folders.

    """
  with_tool(() => {
    stock_up(padded([
      "a1.pdf,Air,BACH",
      "a2.pdf,Air,BACH",
      "a3.pdf,Air,BACH",
      "g1.pdf,Gige,Bach",
      "g2.pdf,Gige,Bach",
      "g3.pdf,Gigue,Bach",
      "h1.pdf,Humoresque,Dvorak",
      "h2.pdf,Humoresque,Dvorak",
    ]))
    expect run_command(apply_command) == CommandResult { stdout: misspelled }

    stock_up(padded([
      "a2.pdf,Air (Urtext),Bach",
      "a3.pdf,Air,Bach",
      "g1.pdf,Gigue,Bach",
      "g2.pdf,Gigue,Bach",
      "g3.pdf,Gigue,Bach",
      "h3.pdf,Humoresque,Dvořák",
      "h2.pdf,Humoresque,Dvořák",
      "h1.pdf,Humoresque,Dvořák",
    ]))
    expect run_command(apply_command) == CommandResult { stdout: corrected }
  })
}

test "a composer has one folder, whatever invisible characters were pasted in" with scenarios {
  expected = """
    + Composer - Tchaikovsky/
    + Composer - Tchaikovsky/Barcarolle - Tchaikovsky (2).pdf -> 2.pdf
    + Composer - Tchaikovsky/Barcarolle - Tchaikovsky.pdf -> 1.pdf
    + Composer - Tchaikovsky/Troika - Tchaikovsky.pdf -> 3.pdf
    + Unknown composer/
    + Unknown composer/Greensleeves.pdf -> 4.pdf

    Added 4 links and 2 folders, and removed 0 links and 0 folders.

    """
  rows = [
    "1.pdf,Barcarolle,Tchai\u{ad}kovsky",
    "2.pdf,Barca\u{2060}rolle,Tchaikovsky",
    "3.pdf,Troika,\u{feff}Tchaikovsky \u{200b}",
    "4.pdf,Greensleeves,\u{200b}",
  ]

  with_stock(padded(rows), () => {
    expect run_command("{apply_command} --by composer") == CommandResult { stdout: expected }
  })
}

// What was saved while invisible characters still counted, with ~ for a soft hyphen.
const old_memory = [
  `{"max_entries":2,"ways":["composer","mixed"],"divisions":{"":{"attribute":"composer",`,
  `"scheme":{"values":[{"id":"gr~ieg","spelling":"Gr~ieg"}]},"others":[]}},`,
  `"indexes":[["composer",{"sections":{"gr~ieg":{"spelling":"Gr~ieg"}}}]],`,
  `"links":{"2.pdf":{"text":"Air - Gr~ieg.pdf","number":1},`,
  `"1.pdf":{"text":"Air - Gr~ieg (2).pdf","number":2}}}`,
].join("")

test "a shelf with invisible characters changes as if they had been corrected" with scenarios {
  rows = ["1.pdf,Air,Gr\u{ad}ieg", "2.pdf,Air,Gr\u{ad}ieg"]
  with_stock(padded(rows), () => {
    write_file("shelf/.shelves.json", old_memory.replace("~", "\u{ad}"))
    expect run_command(apply_command).stdout.lines().filter(line => line.ends_with(".pdf")) == [
      "+ By composer/Composer - Grieg/Air - Grieg (2).pdf -> 1.pdf",
      "+ By composer/Composer - Grieg/Air - Grieg.pdf -> 2.pdf",
      "+ Mixed/Composer - Grieg/Air - Grieg (2).pdf -> 1.pdf",
      "+ Mixed/Composer - Grieg/Air - Grieg.pdf -> 2.pdf",
    ]
  })
}
