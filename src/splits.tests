import ./marks { Marks }
import ./plan { Memory, Plan }
import ./sample_plans { folders_in, plan_catalog }
import ./samples

// Plans for one score by Bach for each letter, which is its title.
fn plan_titles(letters: Str, was: Memory, limit: Limit) -> Plan {
  rows = letters.char_list().map(letter => "{letter}.pdf,{letter},Bach,,,\n")
  plan_catalog(samples.header + rows.join(""), was, limit)
}

fn by_title(divisions: [(Str, List<Text>)]) -> Memory {
  Memory {
    divisions: Map.of(divisions, ((path, cuts)) => {
      (copy path, Division { attribute: :title, scheme: :ranges(cuts) })
    }),
  }
}

test "a lower limit splits the ranges that are over it, and no others" {
  planned = plan_titles("ABCDEFGHIJ", by_title([("", ["a", "f", "\{"])]), 5)
  expect folders_in(planned.entries) == ["Titles A to E", "Titles F to Z"]
    and planned.marks == Marks {}

  lowered = plan_titles("ABCDEFGHIJ", planned.memory, 4)
  expect folders_in(lowered.entries)
    == ["Titles A to B", "Titles C to E", "Titles F to G", "Titles H to Z"]
  expect lowered.marks == Marks { cut_apart: ["Titles A to E", "Titles F to Z"] }
}

test "a deep shelf keeps its divisions, and its full range is split where it lies" {
  deep = by_title([
    ("", ["a", "c", "\{"]),
    ("Titles C to Z", ["c", "e", "\{"]),
    ("Titles C to Z/Titles E to Z", ["e", "g", "\{"]),
  ])

  before = plan_titles("ABCDEFGHIJ", deep, 4)
  expect before.memory.divisions == deep.divisions

  after = plan_titles("ABCDEFGHIJK", before.memory, 4)
  bottom = "Titles C to Z/Titles E to Z"
  expect after.marks == Marks { cut_apart: ["{bottom}/Titles G to Z"] }
  expect folders_in(after.entries).filter(path => not folders_in(before.entries).has(path))
    == ["{bottom}/Titles G to H", "{bottom}/Titles I to Z"]
}

test "a range that has no room for a split is split in its turn" {
  was = by_title([("", ["a", "c", "\{"]), ("Titles C to Z", ["c", "e", "g", "i", "\{"])])
  planned = plan_titles("ABCDEFGHIJKLM", was, 4)
  expect planned.marks == Marks { cut_apart: ["Titles C to Z/Titles I to Z", "Titles C to Z"] }
  expect not planned.memory.divisions.has("Titles C to Z")
  expect folders_in(planned.entries).filter(path => not path.has('/'))
    == ["Titles A to B", "Titles C to F", "Titles G to Z"]
}

test "a top folder that has no room for a split is divided anew" {
  planned = plan_titles("ABCDEFGHIJK", by_title([("", ["a", "c", "e", "g", "\{"])]), 4)
  expect planned.marks == Marks { redivided: [""], cut_apart: ["Titles G to Z"] }
  expect folders_in(planned.entries) == [
    "Titles A to D",
    "Titles E to Z",
    "Titles E to Z/Titles E to F",
    "Titles E to Z/Titles G to H",
    "Titles E to Z/Titles I to Z",
  ]
}

test "a folder with no room is marked even if its ranges come out the same" {
  planned = plan_titles("ABCDE", by_title([("", ["a", "c", "\{"])]), 2)
  expect planned.marks.redivided == [""] and folders_in(planned.entries).has("Titles C to Z")
}

test "a large delivery's ranges are divided inside themselves, near the top" {
  planned = plan_titles("ABCDEFGHIJKLMNO", by_title([("", ["a", "c", "\{"])]), 4)
  expect planned.marks == Marks { cut_apart: ["Titles C to Z"] }
  expect folders_in(planned.entries).filter(path => not path.has('/'))
    == ["Titles A to B", "Titles C to F", "Titles G to J", "Titles K to Z"]
  expect folders_in(planned.entries).has("Titles K to Z/Titles M to Z")
}

test "a range of composers is divided inside itself by titles" {
  was = Memory {
    divisions: Map.of_pairs([("", Division { attribute: :composer, scheme: :ranges(["a", "c"]) })]),
  }

  expect folders_in(plan_titles("ABCDE", was, 4).entries)
    == ["Composers A to B", "Composers A to B/Titles A to B", "Composers A to B/Titles C to Z"]
}

test "a new shelf has ranges inside ranges" {
  planned = plan_titles("ABCDEFGHIJKLM", Memory {}, 4)
  expect folders_in(planned.entries).has("Titles A to D")
    and folders_in(planned.entries).has("Titles I to Z/Titles K to Z")
  expect planned.marks == Marks {}
}
