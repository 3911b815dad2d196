import unicode

fn score(file: Str, title: Str, composer: Str = "") -> Score {
  Score { line: 2, file, title, composer }
}

fn texts(scores: [Score]) -> List<Text> { name_links(scores).map(link => link.text) }

test "a link is named for its title and composer, and keeps the file's extension" {
  expect texts([score("1.pdf", "Air", "Bach"), score("2.mxl", "Air", "Bach"), score("3", "Jig")])
    == ["Air - Bach.pdf", "Air - Bach.mxl", "Jig"]
}

test "names that would clash are numbered" {
  expect texts([score("1.pdf", "Air"), score("2.pdf", "Air (2)"), score("3.pdf", "AIR")])
    == ["Air.pdf", "Air (2).pdf", "AIR (3).pdf"]
}

test "a score keeps its name when a namesake comes or goes" {
  familiar: Map<Text, LinkName> = Map.of_pairs([
    ("1.pdf", LinkName { text: "Air.pdf", number: 1 }),
    ("2.pdf", LinkName { text: "Air (2).pdf", number: 2 }),
    ("3.pdf", LinkName { text: "Jig.pdf", number: 1 }),
  ])
  scores = [score("3.pdf", "Air"), score("2.pdf", "Air"), score("1.pdf", "Air")]
  expect name_links(scores, familiar).map(link => link.text)
    == ["Air (3).pdf", "Air (2).pdf", "Air.pdf"]
  expect name_links([score("2.pdf", "Air")], familiar)[0].text == "Air (2).pdf"
}

test "no link is hidden" {
  expect texts([score("1", ".."), score("2", "... and Dance")]) == ["Untitled", "and Dance"]
}

test "any titles give names that a disk can hold and tell apart" (
  rows: List<(Text, Text, Text)>,
  repeats: u8,
) {
  scores = (rows + rows).map(((file, title, composer)) => {
    score(file, names.tidy(title.repeat(repeats)), names.tidy(composer.repeat(repeats)))
  })

  links = texts(scores)
  expect Set.of(links.map(link => unicode.name_key(link))).size == scores.size
  expect links.all(link => 1 <= link.size <= 255 and not link.has('/') and link[0] != '.')
}
