import unicode

fn score(file: Str, title: Str, composer: Str = "") -> Score {
  Score { line: 2, file, title, composer }
}

fn texts(scores: [Score]) -> List<Text> { name_links(scores).map(link => link.text) }

test "a link is named for its title and composer, and keeps the file's extension" {
  expect texts([score("1.pdf", "Air", "Bach"), score("2.mxl", "Air", "Bach"), score("3", "Jig")])
    == ["Air - Bach.pdf", "Air - Bach.mxl", "Jig"]
}

test "names that would clash are numbered" {
  expect texts([score("1.pdf", "Air"), score("2.pdf", "Air (2)"), score("3.pdf", "AIR")])
    == ["Air.pdf", "Air (2).pdf", "AIR (3).pdf"]
}

test "a score keeps its name when a namesake comes or goes" {
  familiar: Map<Text, LinkName> = Map.of_pairs([
    ("1.pdf", LinkName { text: "Air.pdf", number: 1 }),
    ("2.pdf", LinkName { text: "Air (2).pdf", number: 2 }),
    ("3.pdf", LinkName { text: "Jig.pdf", number: 1 }),
  ])
  scores = [score("3.pdf", "Air"), score("2.pdf", "Air"), score("1.pdf", "Air")]
  expect name_links(scores, familiar).map(link => link.text)
    == ["Air (3).pdf", "Air (2).pdf", "Air.pdf"]
  expect name_links([score("2.pdf", "Air")], familiar)[0].text == "Air (2).pdf"
}

test "a score keeps its number if its name sorts as before, with the number or without" {
  (file, was, now) = each(("2", "J.S.Bach", "J. S. Bach"), ("2.pdf", "?", ""))
  familiar = by_file([score(file, "Air", was)], [link_name(score(file, "Air", was), 2)])
  expect name_links([score(file, "Air", now)], familiar)[0].number == 2
}

test "no link is hidden" {
  expect texts([score("1", ".."), score("2", "... and Dance")]) == ["Untitled", "and Dance"]
}

test "any titles give names that a disk can hold and tell apart" (
  rows: List<(Text, Text, Text)>,
  repeats: u8,
) {
  scores = (rows + rows).map(((file, title, composer)) => {
    score(file, names.tidy(title.repeat(repeats)), names.tidy(composer.repeat(repeats)))
  })

  links = texts(scores)
  expect Set.of(links.map(link => unicode.name_key(link))).size == scores.size
  expect links.all(link => 1 <= link.size <= 255 and not link.has('/') and link[0] != '.')
}

fn by_file(scores: [Score], links: [LinkName]) -> Map<Text, LinkName> {
  var familiar = Map<Text, LinkName>()
  for at, each in scores { familiar[each.file] = links[at] }
  familiar
}

test "namesakes that are corrected together keep their numbers, whatever they're called" (
  was: (Text, Text),
  now: (Text, Text),
) {
  extension = each(".pdf", "")
  before = List.filled_by(4, at => score("{at}{extension}", names.tidy(was.0), names.tidy(was.1)))
  after = [3, 1].map(at => score(before[at].file, names.tidy(now.0), names.tidy(now.1)))
  expect name_links(after, by_file(before, name_links(before))).map(link => link.number) == [4, 2]
}

// Each work has three spellings of its title and composer, which sort alike.
const works: List<List<(Text, Text)>> = [
  [("Humoresque", "Dvorak"), ("Humoresque", "Dvořák"), ("HUMORESQUE", "Dvorak")],
  [("Humoresque", "Dvorjak"), ("Humoresque!", "Dvorjak"), ("Humoresque", "DVORJAK")],
  [("Air (2)", "Bach"), ("Air 2", "Bach"), ("Air 02", "Bach")],
]

type Pick = Int where 0 <= it < 3

data Name { work: Pick, spelling: Pick }

// A score's name in two runs, in either of which it may be out of stock. The rows of the second are
// sorted by `place`.
data Edition { was: Name?, now: Name?, place: u8 }

fn Name.score(self, id: Int) -> Score {
  (title, composer) = works[@work][@spelling]
  score("{id}.pdf", title, composer)
}

// What became of a score that's in the second run.
data Outcome { old_work: Pick?, old_number: Int?, work: Pick, number: Int }

fn outcomes_of(editions: [Edition]) -> List<Outcome> {
  ids = List.filled_by(editions.size, id => id)
  before = ids.filter_map(id => (try editions[id].was).score(id))
  familiar = by_file(before, name_links(before))
  rows = ids.sorted_by(id => editions[id].place).filter_map(id => (id, try editions[id].now))
  links = name_links(rows.map(((id, name)) => name.score(id)), familiar)
  List.filled_by(rows.size, at => {
    (id, name) = rows[at]
    Outcome {
      old_work: editions[id].was?.work,
      old_number: familiar.get(name.score(id).file)?.number,
      work: name.work,
      number: links[at].number,
    }
  })
}

test "each score has the number that it's owed, or else the lowest that's free" (
  editions: List<Edition>,
) {
  outcomes = outcomes_of(editions)
  respelled = outcomes.filter(each => each.old_work == each.work)
  moved = outcomes.filter(each => each.old_work is some(work) and work != each.work)
  moved_together = moved.filter(each => {
    moved.any(
      other => other != each and other.old_work == each.old_work and other.work == each.work
    )
  })

  var owed = List<Outcome>(), given = Set<(Pick, Int?)>()
  for each in respelled + moved_together {
    if given.add((each.work, each.old_number)) { owed.push(each) }
  }

  for each in owed { expect each.number == each.old_number }
  for each in outcomes.filter(other => not owed.has(other)) {
    for lower in 1..each.number { expect given.has((each.work, some(lower))) }
    expect given.add((each.work, some(each.number)))
  }

  expect given.size == outcomes.size
}
