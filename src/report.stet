// What the command prints.
import printf
import ./alphabet
import ./changes { Changes }
import ./labels { Label }
import ./plan { Plan }
import ./shelf_paths { Entry }
import ./tree { Contents }
import ./ways { Ways }

// Draws the folders, each with the number of scores below it.
pub fn drawing(shelf_name: Str, plan: Plan, shows_links: Bool) -> List<Text> {
  pinned: List<Text> = if shows_links { plan.pinned.map(link => link.path) } else { [] }
  ["{shelf_name} ({plan.score_count})"] + draw_contents(plan.contents, "", shows_links, pinned)
}

// `pinned` has the names of the links to draw after the folders.
fn draw_contents(
  contents: Contents,
  indent: Str,
  shows_links: Bool,
  pinned: [Text] = [],
) -> List<Text> {
  match contents {
    :links(cards) => if shows_links {
      draw_links(cards.map(card => card.link.spelling), indent)
    } else {
      []
    }
    :folders(folders) => {
      var lines = List<Text>()
      for at, folder in folders.sorted_by(each => display_order(each.label)) {
        is_last = at == folders.size - 1 and pinned.is_empty()
        (twig, stem) = if is_last { ("└──", "    ") } else { ("├──", "│   ") }
        lines.push("{indent}{twig} {folder.name} ({folder.score_count})")
        lines.append(draw_contents(folder.contents, indent + stem, shows_links))
      }

      lines + draw_links(pinned, indent)
    }
  }
}

fn draw_links(names: [Text], indent: Str) -> List<Text> {
  var lines = List<Text>()
  for at, name in names {
    lines.push("{indent}{if at == names.size - 1 { "└──" } else { "├──" }} {name}")
  }

  lines
}

// Values and ways are in alphabetical order, as ranges already are, and vague labels come last.
fn display_order(label: Label) -> (Bool, Text) {
  key = match label.condition {
    :equals(heading) => alphabet.sort_key(heading.spelling)
    :anything(name) => name
    :between(_, _) | :none_of(_) | :unknown => ""
  }

  (label.is_vague(), key)
}

// `present` has what was on the shelf before the changes. A new shelf has no `old_ways`.
pub fn change_list(old_ways: Ways?, present: [Entry], plan: Plan, changes: Changes) -> List<Text> {
  removals = changes.removals().sorted_by(entry => entry.path[..])
  limit = plan.memory.max_entries
  ways_notice(old_ways, plan.memory.ways)
    + plan.marks.redivided.map(path => notice(path, "divided anew", limit))
    + plan.marks.split_folders(present, removals).map(entry => notice(entry.path, "split", limit))
    + removals.map(entry => "- {describe(entry)}")
    + changes.additions.sorted_by(entry => entry.path[..]).map(entry => "+ {describe(entry)}")
}

fn ways_notice(was: Ways?, now: Ways) -> List<Text> {
  before = was else return []
  if before == now { return [] }
  ["! the ways in change from {ways.describe(before)} to {ways.describe(now)}"]
}

fn notice(path: Str, outcome: Str, limit: Int) -> Text {
  folder = if path == "" { "the top folder" } else { "{path}/" }
  "! {folder} is {outcome}, as it would have over {limit} entries"
}

fn describe(entry: Entry) -> Text {
  if entry.file is some(file) { "{entry.path} -> {file}" } else { "{entry.path}/" }
}

pub fn summary(changes: Changes, is_applied: Bool) -> Text {
  removals = changes.removals()
  if changes.additions.is_empty() and removals.is_empty() { return "No links need to change." }
  if is_applied {
    return "Added {count(changes.additions)}, and removed {count(removals)}."
  }

  "Would add {count(changes.additions)}, and remove {count(removals)}. To do that, add --apply."
}

fn count(entries: [Entry]) -> Text {
  links = entries.count(entry => entry.file is not none)
  "{links.with_noun("link", "links")} and {(entries.size - links).with_noun("folder", "folders")}"
}

// Puts a blank line between sections. The names of files can hold anything, so they're made safe
// for a terminal.
pub fn join(sections: [List<Text>]) -> Text {
  sections
    .filter(lines => not lines.is_empty())
    .map(lines => lines.map(line => printf.replace_control_chars(line) + "\n").join(""))
    .join("\n")
}
