// Splits a full range into neighbors, so that a branch doesn't get deeper as stock lands in it.
//
// This reads a draft of the tree, in which every full folder is divided inside itself. Where that
// gave a range more ranges of its own kind, they take its place, and the tree is arranged again.
import ./divisions { Division, Limit }
import ./labels { Label }
import ./revision
import ./tree { Contents, Divisions, Folder }

pub data Splits {
  split: List<Text> = [],        // the paths of the ranges that give way
  divisions: Divisions = Map(),  // the new divisions of the folders above them
}

// The divisions before and after the draft was arranged.
pub data Draft { was: read Divisions, now: read Divisions, limit: Limit }

pub fn find(contents: Contents, draft: Draft) -> Splits {
  var splits = Splits {}
  _ = splits.visit(contents, "", draft)
  splits
}

// Returns the labels that the folder is to be divided into, or none if it isn't too full.
fn Splits.visit(edit self, contents: Contents, path: Str, draft: Draft) -> List<Label>? {
  :folders(folders) = contents else return none
  var labels = List<Label>(), giving_way = List<(Label, List<Label>)>()
  for folder in folders {
    inside = @visit(folder.contents, path_of(folder.label, path), draft)
    if inside is some(ranges) and ranges.all(range => range.is_range_like(folder.label)) {
      labels.extend(ranges)
      giving_way.push((folder.label, ranges))
    } else {
      labels.push(folder.label)
    }
  }

  var division = draft.kept_division(path) else return folders.map(folder => folder.label)
  if giving_way.is_empty() or labels.size > draft.limit { return none }
  for (range, ranges) in giving_way {
    @split.push(path_of(range, path))
    division.replace_range(range, ranges)
  }

  @divisions[path] = division
  none
}

fn path_of(label: Label, above: Str) -> Text {
  if above == "" { label.folder_name() } else { "{above}/{label.folder_name()}" }
}

// Returns none if the draft gave the folder its first division, or a different one.
fn Draft.kept_division(self, path: Str) -> Division? {
  familiar = try @was.get(path)
  if revision.preserves(familiar, try @now.get(path)) { familiar } else { none }
}

// Returns the divisions to arrange the tree by. What was inside a split range is forgotten, or it
// would come back with any later range of the same name.
pub fn Splits.revise(self, was: Divisions) -> Divisions {
  split = Set.of(@split)
  var revised = Divisions()
  for path, familiar in was {
    if split.has(path) or is_inside_any(path, split) { continue }
    revised[path] = @divisions.get(path) else familiar
  }

  revised
}

fn is_inside_any(path: Str, folders: Set<Text>) -> Bool {
  for at, byte in path.bytes {
    if byte == '/' and folders.has(path[..at]) { return true }
  }

  path != "" and folders.has("")
}
