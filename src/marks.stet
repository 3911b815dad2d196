// The folders that the report marks with `!`.
import ./shelf_paths { join_path }

// A folder may move in the run that marks it. One that's divided anew goes by its new path, and a
// range that's split goes by its old one, since it has no other.
pub data Marks {
  redivided: List<Text> = [],
  split: List<Text> = [],
  rejoined: List<Text> = [],  // the split ranges that a folder above put together again
}

// Adds the marks of a tree that was in the folder `from`, and is now in `to`.
pub fn Marks.add(edit self, inner: Marks, from: Str, to: Str) {
  claim if to == "" { @redivided == old @redivided + inner.redivided }
  claim if from == "" { @split == old @split + inner.split }
  claim if from == "" { @rejoined == old @rejoined + inner.rejoined }

  @redivided.append(paths_below(to, inner.redivided))
  @split.append(paths_below(from, inner.split))
  @rejoined.append(paths_below(from, inner.rejoined))
}

// The path "" stands for the folder itself.
fn paths_below(folder: Str, paths: [Text]) -> List<Text> {
  paths.map(path => if path == "" { copy folder } else { join_path(folder, path) })
}
