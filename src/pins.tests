import ./catalog
import ./plan { Memory, Plan }
import ./samples { header_with_pins }
import ./ways { Ways }

fn plan_for(rows: Str, limit: Limit, by: Ways) -> Plan {
  plan.make(catalog.parse(header_with_pins + rows), Memory {}, limit, by)
}

const strings = """
  air.pdf,Air,Bach,Violin,,,
  duet.pdf,Duet,Bach,Violin;Cello,,,yes
  """

test "a pinned duet gets one more link, whatever the ways in" {
  planned = plan_for(strings, 3, ways.parse(each("instrument", "instrument,mixed")))
  expect planned.entries.filter(entry => entry.file is not none and not entry.path.has('/'))
    == [Entry { path: "Duet - Bach.pdf", file: "duet.pdf" }]
}

test "nothing is added to an undivided top folder, so it may be full" {
  expect plan_for(strings, 2, [:mixed]).entries.map(entry => entry.path)
    == ["Air - Bach.pdf", "Duet - Bach.pdf"]
}

test "a pinned link that would put the top folder over the limit is refused" {
  expect plan_for(strings, 2, ways.parse(each("instrument", "instrument,mixed"))) fails Refusal {
    reasons: [
      "the top folder would have over 2 entries: 2 folders and 1 pinned score. Pin fewer, change --by, or raise --max-entries",
    ],
  }
}

test "a pinned link can't have the name of a folder beside it, in any capitals" {
  expect plan_for("medley,Mixed,,,,,yes", 9, [:composer, :period]).pinned
    == [Entry { path: "Mixed", file: "medley" }]
  expect plan_for("medley,Mixed,,,,,yes\nsuite,BY PERIOD,,,,,yes", 9, [
    :mixed,
    :period,
  ]) fails Refusal {
    reasons: [
      `the pinned link "Mixed" has the name of a folder. Unpin it, or change its title`,
      `the pinned link "BY PERIOD" has the name of a folder. Unpin it, or change its title`,
    ],
  }
}
