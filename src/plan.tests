import random
import ./catalog
import ./model { Batch, Row, SmallLimit }
import ./names
import ./sample_plans { folders_in, plan_catalog, plan_for, ranges_in }
import ./samples
import ./shelf_paths { Entry }

// What happens between two runs.
data Week { arrivals: Delivery, sold_out: List<u8>, new_limit: SmallLimit? }

type Delivery = List<Batch> where it.size <= 12

// Runs the weeks, and checks every rule after each.
fn check_history(first_limit: Limit, weeks: [Week]) {
  var rows = List<Row>(), memory = Memory { max_entries: first_limit }, before = List<Entry>()
  for number, week in weeks {
    for pick in week.sold_out {
      if not rows.is_empty() { _ = rows.remove(Int(pick) % rows.size) }
    }

    rows = model.rows_of(week.arrivals, "week{number}-") + rows
    limit = week.new_limit else memory.max_entries
    plan = plan_for(rows, memory, limit)
    after = plan.entries
    model.check_rules(rows, after, limit)
    model.check_nothing_moved(before, after, plan.marks.redivided + ranges_in(plan.marks))
    expect plan.memory.is_sound()

    // A division that was changed had to be: with it put back, its folder is over the limit, or
    // has a range that's split. growth.tests checks that there was no room for that.
    for path in plan.marks.redivided {
      familiar = memory.divisions.get(path) else panic("only a division that existed can change")
      expect familiar.split(cards_below(path, rows, plan)).size > limit
        or ranges_in(plan.marks).any(range => model.parent_of(range) == path)
    }

    // A run that's repeated, as after a crash, reaches the same shelf, whatever the rows' order.
    again = plan_for(rows.reversed(), plan.memory, limit)
    expect again.entries == after and again.memory == plan.memory
    memory = plan.memory
    before = after
  }
}

fn cards_below(path: Str, rows: [Row], plan: Plan) -> List<cards.Card> {
  scores = catalog.parse(model.catalog_of(rows))
  var below = cards.write_cards(scores, link_names.name_links(scores, plan.memory.links))
  var contents = plan.contents
  for name in path.split('/').filter(step => step != "") {
    :folders(folders) = contents else panic("the path leads through folders")
    folder = folders.first_where(each => each.label.folder_name() == name) else panic("it's there")
    below.retain(card => folder.label.admits(card))
    contents = folder.contents
  }

  below
}

test "the rules hold as stock comes and goes" (limit: SmallLimit, first: Week, later: [Week; 3]) {
  check_history(limit, [first, later[0], later[1], later[2]])
}

// The last week regroups a folder that's inside another which has no room.
test "a folder that goes isn't marked as divided anew" {
  airs = Batch { size: 0, title: 2, composer: 0, instruments: (0, 0), period: 0, difficulty: 3 }
  deliveries: List<Delivery> = [
    [Batch { ..airs, size: 3 }],
    [Batch { ..airs, title: 0, difficulty: 0 }, Batch { ..airs, title: 0 }],
    [Batch { ..airs, size: 2 }],
  ]

  check_history(2, deliveries.map(arrivals => Week { arrivals, sold_out: [], new_limit: none }))
}

// This builds a larger stock than is usually generated, a little at a time.
test "the rules hold over a long history" {
  set_time_limit(120s)
  limit = each(2, 3, 5, 8)
  var rng = random.new(u64(limit))
  weeks = List.filled_by(15, number => Week {
    arrivals: List.filled_by(3, _ => Batch {
      size: u8(rng.below(256)),
      title: u8(rng.below(256)),
      composer: u8(rng.below(256)),
      instruments: (u8(rng.below(256)), u8(rng.below(256))),
      period: u8(rng.below(256)),
      difficulty: u8(rng.below(256)),
    }),
    sold_out: List.filled_by(3, _ => u8(rng.below(256))),
    new_limit: if number == 7 { 9 } else if number == 12 { 4 } else { none },
  })

  check_history(limit, weeks)
}

// The model's stock has only a few names. These can be anything.
test "any names give a memory that can be read back" (
  rows: List<(Text, Text, Text)>,
  limit: SmallLimit,
) {
  var scores = List<Score>()
  for (title, composer, period) in rows + rows {
    scores.push(Score {
      line: 2,
      file: "{scores.size}.pdf",
      title: names.tidy(title),
      composer: names.tidy(composer),
      period: names.tidy(period),
    })
  }

  memory = make(scores, Memory {}, Settings { max_entries: limit, ways: [:mixed] }).memory
  expect json.decode<Memory>(json.encode(memory)) == memory
  expect memory.is_sound()
}

test "raising the limit changes nothing" (batches: List<Batch>, limit: SmallLimit) {
  rows = model.rows_of(batches)
  first = plan_for(rows, Memory {}, limit)
  expect plan_for(rows, first.memory, 1000).entries == first.entries
}

test "a way that stays keeps its divisions, and one that's dropped is forgotten" {
  stock = samples.catalog_of([(2, "A,Oboe,,"), (2, "A,Harp,,")])
  both = plan_catalog(stock, Memory {}, 3, "composer,mixed")
  expect both.memory.ways == [:composer, :mixed]
  dwindled = samples.catalog_of([(1, "A,Oboe,,")])

  only_mixed = plan_catalog(dwindled, both.memory, 3, "mixed")
  expect folders_in(only_mixed.entries) == ["Instrument - Oboe"]
  expect folders_in(plan_catalog(dwindled, only_mixed.memory, 3, "composer,mixed").entries)
    == ["By composer", "By composer/Composer - A", "Mixed", "Mixed/Instrument - Oboe"]

  only_composer = plan_catalog(dwindled, both.memory, 3, "composer")
  expect folders_in(plan_catalog(dwindled, only_composer.memory, 3, "composer,mixed").entries) == [
    "By composer",
    "By composer/Composer - A",
    "By composer/Composer - A/Instrument - Oboe",
    "Mixed",
  ]
}

test "each of several ways has a folder, even with no stock" {
  expect folders_in(plan_for([], Memory {}, 3, "composer,mixed").entries)
    == ["By composer", "Mixed"]
}

test "more ways than the limit are refused" {
  settings = Settings { max_entries: 3, ways: [:composer, :mixed, :period] }
  check_ways([], settings)
  expect check_ways([], Settings { ..settings, max_entries: 2 }) fails Refusal {
    reasons: [
      "there are too many ways in: 3, for a folder of 2 entries. Change --by, or raise --max-entries",
    ],
  }
}

test "values that sort alike are refused if they alone are over the limit" {
  groups = [(1, "Dvořák,,,"), (3, "Dvorak,,,"), (1, "DVORAK,,,"), (1, "Dvorák,,,"), (1, "Bach,,,")]
  scores = catalog.parse(samples.catalog_of(groups))
  check_ways(scores, Settings { max_entries: 3, ways: [:composer] })
  check_ways(scores, Settings { max_entries: 2, ways: [:mixed, :period] })
  expect check_ways(scores, Settings { max_entries: 2, ways: [:composer] }) fails Refusal {
    reasons: [
      `the composers "Dvorak", "Dvorák", "Dvořák" sort alike, and are too many for a folder of 2 entries. Change --by, or raise --max-entries`,
    ],
  }
}
