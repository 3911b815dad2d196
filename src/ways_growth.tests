// Plans shelves with ways by an attribute, over many runs.
import json
import random
import ./catalog { Score }
import ./marks { Marks }
import ./model { Row, SmallLimit }
import ./names
import ./plan { Memory, Settings }
import ./refusals { Refusal }
import ./sample_plans { folders_in, plan_for, ranges_in }
import ./ways_model { Shelved }

fn row(file: Str, title: Str, composer: Str) -> Row {
  Row { file, title, composer, instruments: [], period: "", difficulty: "" }
}

fn word(edit rng: random.Rng, letters: Str, size: Size) -> Text {
  List.filled_by(size, _ => "{letters.char_list()[rng.below(letters.char_count())]}").join("")
}

fn as_titles(paths: [Text]) -> List<Text> {
  paths.filter(path => not path.contains(" - ")).map(path => path.replace("Composers", "Titles"))
}

test "values get the same ranges and marks as titles would" (seed: u64, limits: [SmallLimit; 2]) {
  set_time_limit(120s)
  var rng = random.new(seed), stock = List<Text>(), titles = Memory {}, composers = Memory {}
  for week in 0..12 {
    stock.retain(_ => rng.below(20) > 0)
    for _ in 0..rng.below(3 * week + 1) { _ = stock.push_unique(word(edit rng, "abdhmsz7я", 3)) }
    limit = limits[week / 8]
    by_title = plan_for(stock.map(name => row("{name}.pdf", name, "")), titles, limit, "mixed")

    // A composer with more scores counts for no more.
    rows = stock.map(name => row("{name}.pdf", "Air", name))
      + stock.first_items(5).map(name => row("{name}-2.pdf", "Jig", name))
    by_composer = plan_for(rows, composers, limit, "composer")

    is_first = titles.divisions.size == 0 and by_title.memory.divisions.size > 0
    expect as_titles(folders_in(by_composer.entries)) == folders_in(by_title.entries)
    expect as_titles(by_composer.marks.cut_apart) == by_title.marks.cut_apart
    expect as_titles(by_composer.marks.rejoined) == by_title.marks.rejoined
    expect as_titles(by_composer.marks.redivided)
      == if is_first { [""] } else { by_title.marks.redivided }
    titles = by_title.memory
    composers = by_composer.memory
  }
}

test "500 composers who arrive in order lie at most three ranges deep" {
  set_time_limit(120s)
  delivery = each(2, 25, 240)
  rising = List.filled_by(500, at => {
    row("{at}.pdf", "Air", "{Char(u8(65 + at / 20))}{Char(u8(97 + at % 20))}ini")
  })

  rows = [row("folk.pdf", "Air", "")] + if each(true, false) { rising } else { rising.reversed() }
  var memory = Memory {}
  for count in 21..=rows.size by delivery {
    planned = plan_for(rows[..count], memory, 20, "composer")
    expect planned.entries.all(entry => entry.path.count("Composers ") <= 3)
    memory = planned.memory
  }
}

// At most two values sort alike, so no limit refuses them.
fn random_row(edit rng: random.Rng, file: Str) -> Row {
  Row {
    file,
    title: word(edit rng, "abcdxyz", 2),
    composer: word(edit rng, "bBdms7я", rng.below(3)) + word(edit rng, "eé", rng.below(2)),
    instruments: Set.of(List.filled_by(rng.below(3), _ => word(edit rng, "chov", 2))).keys(),
    period: word(edit rng, "bcrm", rng.below(2)),
    difficulty: word(edit rng, "1239", rng.below(3)) + word(edit rng, "+", rng.below(2)),
  }
}

fn check_long_history(seed: u64) {
  var rng = random.new(seed), rows = List<Row>(), memory = Memory { max_entries: 2 + rng.below(7) }
  var before = Shelved {}, lone_shelves = Map<Text, Memory>()
  for week in 0..12 {
    rows.retain(_ => rng.below(8) > 0)
    for at in 0..rng.below(20) { rows.push(random_row(edit rng, "{week}-{at}.pdf")) }
    limit = if rng.below(5) == 0 { 2 + rng.below(7) } else { memory.max_entries }
    picks = List.filled_by(1 + rng.below(5), _ => u8(rng.below(5)))
    chosen = if week % 3 == 0 {
      ways_model.names_of(picks, limit)
    } else {
      copy before.ways.first_items(limit)
    }

    planned = plan_for(rows, memory, limit, chosen.join(","))
    after = Shelved { ways: chosen, entries: planned.entries }
    ways_model.check_rules(rows, after, limit)
    ways_model.check_nothing_moved(before, after, planned.marks.redivided, ranges_in(planned.marks))

    // Each way is just what it would be on a shelf of its own, begun when the way was added.
    lone_shelves.retain((way, _) => chosen.has(way))
    for way in chosen {
      alone = plan_for(rows, lone_shelves.get(way) else Memory { links: memory.links }, limit, way)
      expect after.inside(way) == alone.entries
      lone_shelves[way] = alone.memory
    }

    memory = json.decode<Memory>(json.encode(planned.memory))
    again = plan_for(rows.reversed(), memory, limit, chosen.join(","))
    expect memory.is_sound() and again.entries == planned.entries and again.memory == planned.memory
    expect again.marks == Marks {}
    before = after
  }
}

test "the rules hold over a long history, and no way affects another" {
  set_time_limit(120s)
  check_long_history(u64(each(0..20)))
}

test "any values are shelved, unless too many sort alike" (cells: List<Text>, limit: SmallLimit) {
  var scores = List<Score>()
  for cell in cells {
    scores.push(Score {
      line: 2,
      file: "{scores.size}.pdf",
      title: "Air",
      period: names.tidy(cell),
    })
  }

  settings = Settings { max_entries: limit, ways: [:period] }
  plan.check_ways(scores, settings) catch Refusal(_) { return }
  planned = plan.make(scores, Memory {}, settings)
  expect planned.entries.count(entry => entry.file is not none) == scores.size
  expect json.decode<Memory>(json.encode(planned.memory)).is_sound()
}
