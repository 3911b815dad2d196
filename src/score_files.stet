// Checks the catalog against the folder of score files. This only ever reads.
import io
import ./catalog { Score }
import ./refusals { Refusal }

pub fn check_folder(folder: Path, shelf: Path) {
  _ = io.Folder.open_to_read(folder)  // If it's missing, say that once and not for each row.
  if io.is_within(folder, shelf) {
    fail Refusal { reasons: ["the folder of scores can't be the shelf, or be inside it"] }
  }
}

// Returns the scores with each file's path in its plain form, relative to the folder. Fails with
// every row whose link would lead nowhere, now or after the shelf has changed.
pub fn locate(scores: [Score], folder: Path, shelf: Path) -> List<Score> {
  holds_shelf = io.is_within(shelf, folder)
  var located = List<Score>(), reasons = List<Text>(), lines = Map<Text, Int>()
  for score in scores {
    file = find(score.file, folder) catch problem {
      reasons.push("line {score.line}: {score.file}: {problem.text}")
      continue
    }

    if holds_shelf and is_behind_link(file, folder) {
      reasons.push("line {score.line}: {score.file}: it's behind a link. Name the file itself")
    } else if lines.get(file) is some(line) {
      reasons.push("line {score.line}: {score.file}: already listed on line {line}")
    } else {
      lines[file] = score.line
      located.push(Score { ..score, file })
    }
  }

  if not reasons.is_empty() { fail Refusal { reasons } }
  located
}

data Problem { text: Text }

fn find(written: Str, folder: Path) -> Text {
  file = folder.relative_path_of(written) catch e { fail Problem { text: "{e}" } }
  path = folder.inside(file) else fail Problem { text: "not a file" }
  found = io.stat(path) catch e { fail Problem { text: "{e.reason}" } }
  stat = found else fail Problem { text: "no such file" }
  if stat.kind is not :file { fail Problem { text: "not a file" } }
  file
}

// A link among the scores can only lead to the shelf if the shelf is among them too. Then it could
// be, or lead through, one of the links that come and go there.
fn is_behind_link(file: Str, folder: Path) -> Bool {
  path = folder.inside(file) else panic("the file was found by this path")
  io.real_path(path) != "{io.real_path(folder).trim_suffix("/")}/{file}"
}
