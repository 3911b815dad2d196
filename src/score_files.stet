// Checks the catalog against the folder of score files. This only ever reads.
import io
import ./catalog { Refusal, Score }

// Returns the scores with each file's path in its plain form, relative to the folder. Fails with
// every row whose link would lead nowhere.
pub fn locate(scores: [Score], folder: Path) -> List<Score> {
  var located = List<Score>(), reasons = List<Text>(), lines = Map<Text, Int>()
  for score in scores {
    file = find(score.file, folder) catch problem {
      reasons.push("line {score.line}: {score.file}: {problem.text}")
      continue
    }

    if lines.get(file) is some(line) {
      reasons.push("line {score.line}: {score.file}: already listed on line {line}")
    } else {
      lines[file] = score.line
      located.push(Score { ..score, file })
    }
  }

  if not reasons.is_empty() { fail Refusal { reasons } }
  located
}

data Problem { text: Text }

fn find(written: Str, folder: Path) -> Text {
  file = folder.relative_path_of(written) catch e { fail Problem { text: "{e}" } }
  path = folder.inside(file) else fail Problem { text: "not a file" }
  found = io.stat(path) catch e { fail Problem { text: "{e.reason}" } }
  stat = found else fail Problem { text: "no such file" }
  if stat.kind is not :file { fail Problem { text: "not a file" } }
  file
}
