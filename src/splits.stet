// Splits a full range into neighbors, so that a branch doesn't get deeper as stock lands in it.
//
// This reads a draft of the tree, in which every full folder is divided inside itself. Where that
// gave a range more ranges of its own kind, they take its place, and the tree is arranged again.
// As in a B-tree, a folder that has no room for them is regrouped, and may give way in its turn.
part proofs/neighbors

import ./divisions { Division, Limit, comfortable_size }
import ./labels { Label }
import ./revision { is_replaced, keeps_ranges, stays }
import ./shelf_paths { is_within_folder, join_path }
import ./tree { Contents, Divisions }

pub data Splits {
  replaced: Map<Text, Place> = Map(),  // the ranges that give way, by their paths
  divisions: Divisions = Map(),        // the new divisions of the folders that they were in
  regrouped: Set<Text> = Set(),        // the paths of those folders that had no room
}

// A range, and the path of the folder that it was in.
pub data Place { above: Text, range: Label }

// The divisions before and after the draft was arranged.
pub data Draft { was: read Divisions, now: read Divisions, limit: Limit }

// Only a folder in which a range is replaced gets a new division. It keeps its other ranges, unless
// it's regrouped.
pub spec fn Splits.spares_neighbors(self, was: Divisions) -> Bool {
  if any path in @regrouped { not @divisions.has(path) } { return false }
  every path, now in @divisions {
    was.get(path) is some(familiar) and @spares(path, familiar, now)
  }
}

spec fn Splits.spares(self, path: Str, familiar: Division, now: Division) -> Bool {
  (any label in familiar.all_labels() { is_replaced(label, path, @replaced.keys()) })
    and (@regrouped.has(path) or keeps_ranges(familiar, now, path, @replaced.keys()))
}

// The draft had to divide this folder, or one inside it, anew or for the first time.
pub spec fn Draft.changes_within(self, folder: Str) -> Bool {
  any place, division in @now {
    is_within_folder(place, folder)
      and not (@was.get(place) is some(familiar) and stays(familiar, division))
  }
}

pub fn find(contents: Contents, draft: Draft) -> Splits {
  claim result.spares_neighbors(draft.was)
  claim every path, _ in result.replaced { draft.changes_within(path) }

  var splits = Splits {}
  _ = splits.visit(contents, "", 0, draft)
  splits
}

// A large delivery needs ranges inside its new ranges, and a run of those would make a chain. So
// from this many ranges down, it's the innermost that take the full one's place.
const max_depth = 4

data FullRange { label: Label, successors: List<Label> }

// Returns the labels that the folder is to be divided into, or none if it isn't too full. `depth`
// counts the ranges in a row that end with this folder.
fn Splits.visit(
  edit self,
  contents: Contents,
  path: Str,
  depth: Int,
  draft: Draft,
) -> List<Label>? {
  proved require @spares_neighbors(draft.was)
  claim @spares_neighbors(draft.was)
  claim every range, _ in @replaced { (old @replaced).has(range) or draft.changes_within(range) }
  claim if result is not none { draft.changes_within(path) }

  :folders(folders) = contents else return none
  var labels = List<Label>(), full = List<FullRange>()
  for folder in folders {
    invariant every range in full { draft.changes_within(path_of(range.label, path)) }
    invariant full.size == 0 or draft.changes_within(path)

    label = folder.label
    inner_path = path_of(label, path)

    inner_depth = if label.condition is :between(_, _) { depth + 1 } else { 0 }
    inside = @visit(folder.contents, inner_path, inner_depth, draft)
    if inside is some(successors) and successors.all(each => each.is_range_like(label)) {
      labels.extend(successors)
      full.push(FullRange { label, successors })
    } else {
      labels.push(label)
    }
  }

  drafted = draft.now.get(path) else panic("a divided folder has a division")
  if draft.was.get(path) is some(familiar) and revision.preserves(familiar, drafted) {
    if full.is_empty() { return none }
    groups = if labels.size > draft.limit { some(group(labels, draft.limit)) } else { none }
    @record(path, full, groups, draft.was)
    return groups
  }

  if depth < max_depth { folders.map(folder => folder.label) } else { labels }
}

// Splits the full ranges of the folder at `path`, and merges its ranges into any `groups`.
fn Splits.record(
  edit self,
  path: Str,
  full: [FullRange],
  groups: read List<Label>?,
  was: Divisions,
) {
  proved require full.size > 0 and @spares_neighbors(was)
  claim @spares_neighbors(was)
  claim every range, _ in @replaced {
    (old @replaced).has(range) or any each in full { range == path_of(each.label, path) }
  }

  spec before = self
  familiar = was.get(path) else panic("the folder had a division")
  var division = familiar
  for at, range in full {
    invariant if at == 0 {
      division == familiar
    } else {
      keeps_ranges(familiar, division, path, @replaced.keys())
    }

    invariant at == 0
      or any label in familiar.all_labels() { is_replaced(label, path, @replaced.keys()) }

    @replaced[path_of(range.label, path)] = Place { above: path, range: range.label }
    division = division.replacing(range.label, range.successors)
  }

  if groups is some(wider) {
    @regrouped.add(path)
    division = division.merged_into(wider)
  }

  @divisions[path] = division
  proof still_spares_neighbors(before, self, was, path)
}

// Merges neighbors into a few wide ranges, each of which leaves room for more.
fn group(labels: [Label], limit: Limit) -> List<Label> {
  ranges = labels.filter(label => not label.is_vague())
  count = ranges.size.ceil_div(comfortable_size(limit))
  List.filled_by(count, at => {
    ranges[at * ranges.size / count].through(ranges[(at + 1) * ranges.size / count - 1])
  })
}

fn path_of(label: Label, above: Str) -> Text { join_path(above, label.folder_name()) }

// A replaced range's division is forgotten, and so are those inside it or a regrouped folder. They
// would otherwise come back with any later range of the same name.
pub spec fn Splits.forgets(self, path: Str) -> Bool {
  @replaced.has(path) or is_inside(path, @replaced.keys()) or is_inside(path, @regrouped.keys())
}

// Returns the divisions to arrange the tree by.
pub fn Splits.revise(self, was: Divisions) -> Divisions {
  claim every path, _ in result { was.has(path) and not @forgets(path) }
  claim every path, familiar in was {
    @forgets(path) or result.get(path) == (@divisions.get(path) else familiar)
  }

  var revised = Divisions()
  for path, _ in was {
    if @revised_at(path, was) is some(division) { revised[path] = division }
  }

  revised
}

// Returns one of those divisions, or none if it's forgotten.
pub fn Splits.revised_at(self, path: Str, was: Divisions) -> read Division? {
  if @replaced.has(path) or @has_change_above(path) { return none }
  @divisions.get(path) else was.get(path)
}

// A folder above this one is replaced or regrouped.
pub fn Splits.has_change_above(self, path: Str) -> Bool {
  claim result == (is_inside(path, @replaced.keys()) or is_inside(path, @regrouped.keys()))

  for at, byte in path.bytes {
    if byte == '/' and @has_change_at(path[..at]) { return true }
  }

  path != "" and @has_change_at("")
}

fn Splits.has_change_at(self, path: Str) -> Bool { @replaced.has(path) or @regrouped.has(path) }

spec fn is_inside(path: Str, folders: [Text]) -> Bool {
  any folder in folders { folder != path and is_within_folder(path, folder) }
}
