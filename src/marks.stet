// Decides which folders the report marks with `!`, and whether as divided anew or as split.
//
// Marks are read off a tree that's already laid out, by comparing it with the divisions that it
// was made from. They never change the tree.
part proofs/marks

import ./branches { Branch }
import ./cards { Card }
import ./choice { Menu }
import ./divisions { Limit }
import ./indexes { Index, IndexMemory }
import ./revision { stays }
import ./shelf_paths { Entry, is_within_folder, join_path }
import ./splits
import ./tree { Divisions }

// A folder may move in the run that marks it. One that's divided anew goes by its new path, and a
// range that's replaced goes by its old one, since it has no other.
pub data Marks {
  redivided: List<Text> = [],  // the folders that are divided anew
  cut_apart: List<Text> = [],  // the ranges that gave way to smaller ones
  rejoined: List<Text> = [],   // the ranges whose parts a folder above put together again
}

// `was` has the divisions that the branch was made from.
pub fn of_branch(branch: Branch, was: Divisions) -> Marks {
  // Unless a split forgets its division, a folder is marked just if that didn't stay. Taking in the
  // parts of a range doesn't count, if there was room for them.
  claim every path in result.redivided { was.has(path) }
  claim every path, familiar in was {
    if not branch.splits.forgets(path) and branch.divisions.get(path) is some(now) {
      widened = branch.splits.divisions.get(path) else familiar
      result.redivided.has(path) == (branch.splits.regrouped.has(path) or not stays(widened, now))
    }
  }

  // Every replaced range is listed. A rejoined one may not be printed, so a folder above it has to
  // account for it.
  claim every range, _ in branch.splits.replaced {
    result.redivided.has(range) != (result.cut_apart.has(range) or result.rejoined.has(range))
  }

  claim every range in result.rejoined { branch.splits.has_change_above(range) }

  // A range can come out of a split whole. Either a folder above merged its parts again, or it had
  // too few scores to cut and only lost its division.
  whole = ranges_left_whole(branch)
  rejoined = whole.filter(path => branch.splits.has_change_above(path))
  uncut = Set.of(whole.filter(path => not branch.splits.has_change_above(path)))
  redivided = was.keys().filter(path => uncut.has(path) or has_new_division(path, branch, was))
  listed = Set.of(redivided + rejoined)
  cut_apart = branch.splits.replaced.keys().filter(path => not listed.has(path))
  Marks { redivided, cut_apart, rejoined }
}

// Returns the paths of the replaced ranges that the branch still has. This goes by their labels,
// since a smaller range can have the same name.
fn ranges_left_whole(branch: Branch) -> List<Text> {
  claim every path in result { branch.splits.replaced.has(path) }

  branch.splits.replaced.filter_map((path, place) => {
    division = try branch.divisions.get(place.above)
    if division.labels().has(place.range) { copy path } else { none }
  })
}

fn has_new_division(path: Str, branch: Branch, was: Divisions) -> Bool {
  before = branch.splits.revised_at(path, was) else return false
  branch.splits.regrouped.has(path)
    or (branch.divisions.get(path) is some(now) and not revision.preserves(before, now))
}

// `familiar` is the memory that the index was made from. A new way has none, and gets no marks.
pub fn of_index(index: Index, familiar: read IndexMemory?) -> Marks {
  was = familiar else return Marks {}
  var found = of_branch(index.outline, was.ranges)

  // The values' folders move when the way first needs ranges.
  ranges = index.memory.ranges
  if ranges.has("") and not was.ranges.has("") { found.redivided.push("") }

  for id, section in index.sections {
    before = was.sections.get(id) else continue
    inner = of_branch(section.branch, before.divisions)
    if inner == Marks {} { continue }
    found.add(inner, from: section.path_among(was.ranges), to: section.path_among(ranges))
  }

  found
}

// Adds the marks of a tree that was in the folder `from`, and is now in `to`.
pub fn Marks.add(edit self, inner: Marks, from: Str, to: Str) {
  claim if to == "" { @redivided == old @redivided + inner.redivided }
  claim if from == "" { @cut_apart == old @cut_apart + inner.cut_apart }
  claim if from == "" { @rejoined == old @rejoined + inner.rejoined }

  @redivided.append(paths_below(to, inner.redivided))
  @cut_apart.append(paths_below(from, inner.cut_apart))
  @rejoined.append(paths_below(from, inner.rejoined))
}

// The path "" stands for the folder itself.
fn paths_below(folder: Str, paths: [Text]) -> List<Text> {
  paths.map(path => if path == "" { copy folder } else { join_path(folder, path) })
}

// Returns the folders to mark as split, out of those that were `present` before the run. A range
// that had no stock has no folder to mark. One that's rejoined where it was needs no mark but that
// of the folder above.
pub fn Marks.split_folders(self, present: [Entry], removals: [Entry]) -> List<Entry> {
  claim every entry in result {
    present.has(entry) and (@cut_apart.has(entry.path) or @rejoined.has(entry.path))
  }

  claim every entry in present {
    if @cut_apart.has(entry.path) and not @rejoined.has(entry.path) { result.has(entry) }
  }

  (cut_apart, rejoined) = (Set.of(@cut_apart), Set.of(@rejoined))
  moved = Set.of(removals.filter(entry => rejoined.has(entry.path)))
  split = present.filter(entry => {
    if rejoined.has(entry.path) { moved.has(entry) } else { cut_apart.has(entry.path) }
  })

  split.sorted_by(entry => entry.path[..])
}
