// Delivers a series a little at a time.
import ./model { Row }
import ./plan { Memory }
import ./sample_plans { plan_for, ranges_in }
import ./shelf_paths { Entry }

type Order = rising | falling | outward | inward | scattered

// What else is in stock from the start.
type Company = nothing | other_titles | other_instruments

// What differs from one score of the series to the next.
type Varying = title | composer

type Limit = Int where 2 <= it <= 7
type Delivery = Int where 3 <= it <= 40

data Series { order: Order, company: Company, varying: Varying, limit: Limit, delivery: Delivery }

const length = 200

// The number of the score that arrives in this position.
fn number_at(order: Order, at: Int) -> Int {
  match order {
    :rising => at
    :falling => length - at
    :outward => if at % 2 == 0 { length + at } else { length - at }
    :inward => if at % 2 == 0 { at } else { 2 * length - at }
    :scattered => at * 77 % length
  }
}

fn row(varying: Varying, name: Str, instrument: Str = "Organ") -> Row {
  (title, composer) = if varying is :title { (name, "Bach") } else { ("Air", name) }
  Row { file: "{name}.pdf", title, composer, instruments: [instrument], period: "", difficulty: "" }
}

fn first_stock(series: Series) -> List<Row> {
  if series.company is :nothing { return [] }
  List.filled_by(26, at => {
    is_apart = series.company is :other_instruments and at % 2 == 0
    row(series.varying, "{Char(u8(65 + at))}ria", if is_apart { "Harp" } else { "Organ" })
  })
}

// Only ranges count, as a series may lie inside a folder such as "Instrument - Organ".
fn depth(entries: [Entry]) -> Int {
  entries.map(entry => entry.path.count("Titles ") + entry.path.count("Composers ")).max() else 0
}

fn check_series(series: Series) {
  var rows = first_stock(series)
  var last = plan_for(rows, Memory {}, series.limit)
  for start in 0..length by series.delivery {
    for at in start..min(start + series.delivery, length) {
      rows.push(row(series.varying, "Hymn {number_at(series.order, at)}"))
    }

    last = plan_for(rows, last.memory, series.limit)
    at_once = plan_for(rows, Memory {}, series.limit)

    // The owner allows four folders for a series that would take two.
    expect depth(last.entries) <= max(depth(at_once.entries), 2) + 2
  }

  model.check_rules(rows, last.entries, series.limit)
}

test "a series stays shallow, however it arrives" (series: Series) {
  set_time_limit(120s)
  check_series(series)
}

// One more score puts at most one more entry in any folder, so only a full one can be over the
// limit.
test "a folder is only marked if it was full, and nothing else moves" (series: Series) {
  set_time_limit(120s)
  var rows = first_stock(series), before = plan_for(rows, Memory {}, series.limit)
  for at in 0..length / 4 {
    rows.push(row(series.varying, "Hymn {number_at(series.order, at)}"))
    after = plan_for(rows, before.memory, series.limit)
    marked = after.marks.redivided + ranges_in(after.marks)
    for path in marked {
      expect before.entries.count(entry => model.parent_of(entry.path) == path) == series.limit
    }

    model.check_nothing_moved(before.entries, after.entries, marked)
    expect plan_for(rows, after.memory, series.limit).memory == after.memory
    before = after
  }
}
