// Judges the `!` lines as they're printed, while stock arrives and sells out in waves.
import random
import ./changes
import ./model { Row, marked_folders, parent_of }
import ./plan { Memory }
import ./report
import ./sample_plans { plan_for }
import ./shelf_paths { Entry }

// Several of these sort before A, where different ranges can have the same name.
const words: List<Text> = ["?", "-", "#", "#1", "#2", "3", "Air", "Bo", "Easy", "Hard", "Zoo", "Я"]
const instruments: List<Text> = ["Cello", "Flute", "Harp", "Oboe", "Viola", "Violin"]

fn pick(edit rng: random.Rng, choices: [Text]) -> Text { choices[rng.below(choices.size)] }

// The later the week, the more instruments there are to choose from.
fn random_row(edit rng: random.Rng, file: Str, week: Int) -> Row {
  played = instruments.first_items(1 + week / 2)
  Row {
    file,
    title: pick(edit rng, words),
    composer: "Bach",
    instruments: Set.of(List.filled_by(rng.below(4), _ => pick(edit rng, played))).keys(),
    period: "",
    difficulty: pick(edit rng, words),
  }
}

fn check_marks(before: [Entry], after: [Entry], output: Str) {
  (redivided, split) = (marked_folders(output, "divided anew"), marked_folders(output, "split"))
  model.check_nothing_moved(before, after, redivided + split)
  for path in redivided { expect path == "" or after.has(Entry { path, file: none }) }

  // A range that's said to be split has a new neighbor, unless a folder above it changed too.
  for path in split {
    expect before.has(Entry { path, file: none })
    expect after.any(entry => parent_of(entry.path) == parent_of(path) and not before.has(entry))
      or (redivided + split).any(above => above == "" or path.starts_with("{above}/"))
  }
}

fn check_waves(seed: u64, way: Str) {
  var rng = random.new(seed), rows = List<Row>(), memory = Memory {}, before = List<Entry>()
  limit = 2 + rng.below(3)
  for week in 0..12 {
    if week % 3 == 2 { rows.retain(_ => rng.below(2) == 0) }
    for at in 0..rng.below(7) { rows.push(random_row(edit rng, "{week}-{at}.pdf", week)) }
    planned = plan_for(rows, memory, limit, way)
    lines = report.change_list(none, before, planned, changes.between(before, planned.entries))
    check_marks(before, planned.entries, lines.join("\n"))
    memory = planned.memory
    before = planned.entries
  }
}

test "no score leaves a folder of the mixed way without a printed mark" {
  set_time_limit(120s)
  check_waves(u64(each(0..200)), "mixed")
}

test "no score leaves a folder of a way by an attribute without a printed mark" {
  set_time_limit(120s)
  check_waves(u64(each(0..200)), "difficulty")
}
