// The ways into a shelf, each of which holds the whole catalog.
import ./cards { Attribute }
import ./labels { Label }

// These are in alphabetical order.
pub table Way | folder_name: Str | attribute: Attribute? {
  composer    | "By composer"    | :composer
  difficulty  | "By difficulty"  | :difficulty
  instrument  | "By instrument"  | :instrument
  mixed       | "Mixed"          | none
  period      | "By period"      | :period
}

pub type Ways = List<Way>
  where it.size > 0 and it == sorted(it), "must be one or more ways, in alphabetical order"

pub fn sorted(ways: [Way]) -> List<Way> { Way.all.filter(way => ways.has(way)) }

pub type Mistake = empty_list | unknown(name: Text) | repeated(name: Text)

// Reads names with commas between them, in any order.
pub fn parse(list: Str) -> Ways {
  if list.is_empty() { fail Mistake.empty_list }
  var named = List<Way>()
  for name in list.split(',') {
    way = Way.from_name(name) else fail Mistake.unknown(name)
    if named.has(way) { fail Mistake.repeated(name) }
    named.push(way)
  }

  sorted(named)
}

pub fn describe(ways: [Way]) -> Text { ways.map(way => way.name).join(",") }

// The label fits any card, so its attribute makes no difference.
pub fn Way.label(self) -> Label {
  Label { attribute: :title, condition: :anything(name: @folder_name) }
}

// With one way, the top folder is that way.
pub fn Way.path_among(self, ways: Ways) -> Str {
  if ways.size == 1 { "" } else { @folder_name }
}
