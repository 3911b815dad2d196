import ./catalog
import ./plan { Memory, Plan }
import ./samples

// Plans for one score by Bach for each letter, which is its title.
fn shelve(letters: Str, was: Memory, limit: Limit) -> Plan {
  rows = letters.char_list().map(letter => "{letter}.pdf,{letter},Bach,,,\n")
  plan.make(catalog.parse(samples.header + rows.join("")), was, limit)
}

fn by_title(divisions: [(Str, List<Text>)]) -> Memory {
  Memory {
    divisions: Map.of(divisions, ((path, cuts)) => {
      (copy path, Division { attribute: :title, scheme: :ranges(cuts) })
    }),
  }
}

fn folders(planned: Plan) -> List<Text> {
  planned.entries.filter(entry => entry.file is none).map(entry => entry.path)
}

test "a lower limit splits the ranges that are over it, and no others" {
  planned = shelve("ABCDEFGHIJ", by_title([("", ["a", "f", "\{"])]), 5)
  expect folders(planned) == ["Titles A to E", "Titles F to Z"] and planned.split.is_empty()

  lowered = shelve("ABCDEFGHIJ", planned.memory, 4)
  expect folders(lowered) == ["Titles A to B", "Titles C to E", "Titles F to G", "Titles H to Z"]
  expect lowered.split == ["Titles A to E", "Titles F to Z"] and lowered.redivided.is_empty()
}

test "a deep shelf keeps its divisions, and its full range is split where it lies" {
  deep = by_title([
    ("", ["a", "c", "\{"]),
    ("Titles C to Z", ["c", "e", "\{"]),
    ("Titles C to Z/Titles E to Z", ["e", "g", "\{"]),
  ])

  before = shelve("ABCDEFGHIJ", deep, 4)
  expect before.memory.divisions == deep.divisions

  after = shelve("ABCDEFGHIJK", before.memory, 4)
  bottom = "Titles C to Z/Titles E to Z"
  expect after.split == ["{bottom}/Titles G to Z"] and after.redivided.is_empty()
  expect folders(after).filter(path => not folders(before).has(path))
    == ["{bottom}/Titles G to H", "{bottom}/Titles I to Z"]
}

test "a range that has no room for a split is split in its turn" {
  was = by_title([("", ["a", "c", "\{"]), ("Titles C to Z", ["c", "e", "g", "i", "\{"])])
  planned = shelve("ABCDEFGHIJKLM", was, 4)
  expect planned.split == ["Titles C to Z/Titles I to Z", "Titles C to Z"]
  expect planned.redivided.is_empty() and not planned.memory.divisions.has("Titles C to Z")
  expect folders(planned).filter(path => not path.has('/'))
    == ["Titles A to B", "Titles C to F", "Titles G to Z"]
}

test "a top folder that has no room for a split is divided anew" {
  planned = shelve("ABCDEFGHIJK", by_title([("", ["a", "c", "e", "g", "\{"])]), 4)
  expect planned.split == ["Titles G to Z"] and planned.redivided == [""]
  expect folders(planned) == [
    "Titles A to D",
    "Titles E to Z",
    "Titles E to Z/Titles E to F",
    "Titles E to Z/Titles G to H",
    "Titles E to Z/Titles I to Z",
  ]
}

test "a folder with no room is marked even if its ranges come out the same" {
  planned = shelve("ABCDE", by_title([("", ["a", "c", "\{"])]), 2)
  expect planned.redivided == [""] and folders(planned).has("Titles C to Z")
}

test "a large delivery's ranges are divided inside themselves, near the top" {
  planned = shelve("ABCDEFGHIJKLMNO", by_title([("", ["a", "c", "\{"])]), 4)
  expect planned.split == ["Titles C to Z"] and planned.redivided.is_empty()
  expect folders(planned).filter(path => not path.has('/'))
    == ["Titles A to B", "Titles C to F", "Titles G to J", "Titles K to Z"]
  expect folders(planned).has("Titles K to Z/Titles M to Z")
}

test "a range of composers is divided inside itself by titles" {
  was = Memory {
    divisions: Map.of_pairs([("", Division { attribute: :composer, scheme: :ranges(["a", "c"]) })]),
  }

  expect folders(shelve("ABCDE", was, 4))
    == ["Composers A to B", "Composers A to B/Titles A to B", "Composers A to B/Titles C to Z"]
}

test "a new shelf has ranges inside ranges" {
  planned = shelve("ABCDEFGHIJKLM", Memory {}, 4)
  expect folders(planned).has("Titles A to D")
    and folders(planned).has("Titles I to Z/Titles K to Z")
  expect planned.split.is_empty()
}
