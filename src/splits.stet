// Splits a full range into neighbors, so that a branch doesn't get deeper as stock lands in it.
//
// This reads a draft of the tree, in which every full folder is divided inside itself. Where that
// gave a range more ranges of its own kind, they take its place, and the tree is arranged again.
// As in a B-tree, a folder that has no room for them is regrouped, and may give way in its turn.
import ./divisions { Division, Limit, comfortable_size }
import ./labels { Label }
import ./revision
import ./tree { Contents, Divisions, Folder }

pub data Splits {
  split: List<Text> = [],        // the paths of the ranges that give way
  regrouped: List<Text> = [],    // the paths of the folders that had no room for the new ones
  divisions: Divisions = Map(),  // the new divisions of the folders above them
}

// The divisions before and after the draft was arranged.
pub data Draft { was: read Divisions, now: read Divisions, limit: Limit }

pub fn find(contents: Contents, draft: Draft) -> Splits {
  var splits = Splits {}
  _ = splits.visit(contents, "", 0, draft)
  splits
}

// A large delivery needs ranges inside its new ranges, and a run of those would make a chain. So
// from this many ranges down, it's the innermost that take the full one's place.
const max_depth = 4

// Returns the labels that the folder is to be divided into, or none if it isn't too full. `depth`
// counts the ranges in a row that end with this folder.
fn Splits.visit(
  edit self,
  contents: Contents,
  path: Str,
  depth: Int,
  draft: Draft,
) -> List<Label>? {
  :folders(folders) = contents else return none
  var labels = List<Label>(), giving_way = List<(Label, List<Label>)>()
  for folder in folders {
    inner_depth = if folder.label.condition is :between(_, _) { depth + 1 } else { 0 }
    inside = @visit(folder.contents, path_of(folder.label, path), inner_depth, draft)
    if inside is some(ranges) and ranges.all(range => range.is_range_like(folder.label)) {
      labels.extend(ranges)
      giving_way.push((folder.label, ranges))
    } else {
      labels.push(folder.label)
    }
  }

  var division = draft.kept_division(path) else {
    return if depth < max_depth { folders.map(folder => folder.label) } else { labels }
  }

  if giving_way.is_empty() { return none }
  for (range, ranges) in giving_way {
    @split.push(path_of(range, path))
    division.replace_range(range, ranges)
  }

  groups = if labels.size > draft.limit { some(group(labels, draft.limit)) } else { none }
  if groups is some(merged) {
    @regrouped.push(path)
    division.merge_into(merged)
  }

  @divisions[path] = division
  groups
}

// Merges neighbors into a few wide ranges, each of which leaves room for more.
fn group(labels: [Label], limit: Limit) -> List<Label> {
  ranges = labels.filter(label => not label.is_vague())
  count = ranges.size.ceil_div(comfortable_size(limit))
  List.filled_by(count, at => {
    ranges[at * ranges.size / count].through(ranges[(at + 1) * ranges.size / count - 1])
  })
}

fn path_of(label: Label, above: Str) -> Text {
  if above == "" { label.folder_name() } else { "{above}/{label.folder_name()}" }
}

// Returns none if the draft gave the folder its first division, or a different one.
fn Draft.kept_division(self, path: Str) -> Division? {
  familiar = try @was.get(path)
  if revision.preserves(familiar, try @now.get(path)) { familiar } else { none }
}

// Returns the divisions to arrange the tree by. What was inside a split or regrouped folder is
// forgotten, or it would come back with any later range of the same name.
pub fn Splits.revise(self, was: Divisions) -> Divisions {
  split = Set.of(@split)
  cleared = Set.of(@split + @regrouped)
  var revised = Divisions()
  for path, familiar in was {
    if split.has(path) or is_inside_any(path, cleared) { continue }
    revised[path] = @divisions.get(path) else familiar
  }

  revised
}

fn is_inside_any(path: Str, folders: Set<Text>) -> Bool {
  for at, byte in path.bytes {
    if byte == '/' and folders.has(path[..at]) { return true }
  }

  path != "" and folders.has("")
}
