import ./plan { Memory }
import ./sample_plans { plan_catalog }
import ./samples { header_with_pins }

const strings = header_with_pins + """
  air.pdf,Air,Bach,Violin,,,
  duet.pdf,Duet,Bach,Violin;Cello,,,yes
  """

test "a pinned duet gets one more link, whatever the ways in" {
  planned = plan_catalog(strings, Memory {}, 3, each("instrument", "instrument,mixed"))
  expect planned.entries.filter(entry => entry.file is not none and not entry.path.has('/'))
    == [Entry { path: "Duet - Bach.pdf", file: "duet.pdf" }]
}

test "nothing is added to an undivided top folder, so it may be full" {
  expect plan_catalog(strings, Memory {}, 2).entries.map(entry => entry.path)
    == ["Air - Bach.pdf", "Duet - Bach.pdf"]
}

test "a pinned link that would put the top folder over the limit is refused" {
  by = each("instrument", "instrument,mixed")
  expect plan_catalog(strings, Memory {}, 2, by) fails NoRoom { limit: 2, folders: 2, links: 1 }
  expect NoRoom { limit: 2, folders: 2, links: 1 }.refusal(is_new_shelf: false) == Refusal {
    reasons: [
      "the top folder would have over 2 entries: 2 folders and 1 pinned score. Pin fewer, change --by, or raise --max-entries",
    ],
  }
}

test "a pinned link can't have the name of a folder beside it, in any capitals" {
  medley = "{header_with_pins}medley,Mixed,,,,,yes\n"
  expect plan_catalog(medley, Memory {}, 9, "composer,period").pinned
    == [Entry { path: "Mixed", file: "medley" }]

  with_suite = "{medley}suite,BY PERIOD,,,,,yes\n"
  expect plan_catalog(with_suite, Memory {}, 9, "mixed,period") fails Refusal {
    reasons: [
      `the pinned link "Mixed" has the name of a folder. Unpin it, or change its title`,
      `the pinned link "BY PERIOD" has the name of a folder. Unpin it, or change its title`,
    ],
  }
}
