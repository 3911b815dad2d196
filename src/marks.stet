// The folders that the report marks with `!`.

// A folder may move in the run that marks it. One that's divided anew goes by its new path, and a
// range that's split goes by its old one, since it has no other.
pub data Marks {
  redivided: List<Text> = [],
  split: List<Text> = [],
  rejoined: List<Text> = [],  // the split ranges that a folder above put together again
}

// Adds the marks of a tree that was in the folder `from`, and is now in `to`.
pub fn Marks.add(edit self, inner: Marks, from: Str, to: Str) {
  claim if to == "" { @redivided == old @redivided + inner.redivided }
  claim if from == "" { @split == old @split + inner.split }
  claim if from == "" { @rejoined == old @rejoined + inner.rejoined }

  @redivided.append(inner.redivided.map(path => path_below(to, path)))
  @split.append(inner.split.map(path => path_below(from, path)))
  @rejoined.append(inner.rejoined.map(path => path_below(from, path)))
}

pub fn path_below(folder: Str, path: Str) -> Text {
  if folder == "" or path == "" { folder + path } else { "{folder}/{path}" }
}
