import ./link_names

test "a score has a card for each instrument, or one if it has none" {
  scores = [
    Score { line: 2, file: "b", title: "Duet", instruments: ["Violin", "Cello"] },
    Score { line: 3, file: "a", title: "Air" },
  ]
  cards = write_cards(scores, link_names.name_links(scores))
  expect cards.map(card => "{card.file} {value_of(card, :instrument)?.spelling else "none"}")
    == ["a none", "b Violin", "b Cello"]
  expect one_per_score(cards).map(card => card.link.spelling) == ["Air", "Duet"]
}

test "values are the same if they differ only in case" {
  expect Value.of("DVOŘÁK")?.id == Value.of("Dvořák")?.id
  expect Value.of("3+")?.id != Value.of("3")?.id
}
