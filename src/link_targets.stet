// Links are relative, so that they still work when a shared disk is mounted somewhere else.

// The absolute paths of the two folders, with no links in them.
pub data Places { scores: Text, shelf: Text }

fn steps(path: Str) -> List<Text> {
  path.split('/').filter(step => step != "").map(step => copy step)
}

// Returns what the link at `link_path` has to hold, to lead to this score file.
pub fn Places.target(self, link_path: Str, file: Str) -> Text {
  from = steps("{@shelf}/{link_path}")
  to = steps("{@scores}/{file}")
  var common = 0
  while common < min(from.size, to.size) - 1 and from[common] == to[common] { common += 1 }
  "../".repeat(from.size - 1 - common) + to[common..].join("/")
}

// Returns the score file that a link leads to, or an absolute path if it leads somewhere else.
pub fn Places.file(self, link_path: Str, target: Str) -> Text {
  var start = steps("{@shelf}/{link_path}"), rest = target
  _ = start.pop()
  if target.starts_with("/") { start.clear() }
  while rest.strip_prefix("../") is some(after) {
    _ = start.pop()
    rest = after
  }

  path = start + steps(rest)
  scores = steps(@scores)
  if not is_below(path, scores) { return "/{path.join("/")}" }

  // A slash at the end is kept, since such a link can't open the file.
  path[scores.size..].join("/") + if target.ends_with("/") { "/" } else { "" }
}

// Returns where a score file is on the shelf, as it can be if the shelf is among the scores.
pub fn Places.path_on_shelf(self, file: Str) -> Text? {
  copy try "{@scores.trim_suffix("/")}/{file}".strip_prefix("{@shelf}/")
}

fn is_below(path: [Text], folder: [Text]) -> Bool {
  path.size > folder.size and path[..folder.size] == folder
}
