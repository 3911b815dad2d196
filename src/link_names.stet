// Names each score's links, as in "Air - Bach.pdf".
import ./alphabet
import ./catalog { Score }
import ./names

// `number` tells apart the scores whose links would have the same name. The first is 1.
pub data LinkName { text: Text, number: Int }

// The extension only breaks ties, so that "Air.pdf" comes before "Air on G.pdf".
pub fn sort_key(name: Str) -> Text {
  (stem, extension) = names.stem_and_extension(name)
  alphabet.sort_key("{stem} - {extension}")
}

pub fn LinkName.sort_key(self) -> Text { sort_key(@text) }

// With a number and an extension, these keep a name within the 255 bytes that disks allow.
const max_title_bytes = 130
const max_composer_bytes = 70

fn link_name(score: Score, number: Int) -> LinkName {
  // A leading dot would hide the link.
  title = names.shorten(score.title.trim_start_chars(ascii_set(". ")), max_title_bytes)
  var text: Text = if title.is_empty() { "Untitled" } else { title }
  if not score.composer.is_empty() {
    text.add(" - {names.shorten(score.composer, max_composer_bytes)}")
  }

  LinkName { text: text + ending(score.file, number), number }
}

// What follows the title and the composer, as in " (2).pdf".
fn ending(file: Str, number: Int) -> Text {
  var text: Text = if number == 1 { "" } else { " ({number})" }
  extension = names.stem_and_extension(file).1
  if not extension.is_empty() { text.add(".{extension}") }
  text
}

fn LinkName.without_number(self, file: Str) -> Text {
  @text.trim_suffix(ending(file, @number)) + ending(file, 1)
}

// Gives each score a name with a sort key of its own, so that a range of titles can part any two.
// `familiar` has the names from last time, by file. A score keeps its number, so that its link
// doesn't come to mean another edition. No link gets one of the `reserved` names.
pub fn name_links(
  scores: [Score],
  familiar: Map<Text, LinkName> = Map(),
  reserved: [Text] = [],
) -> List<LinkName> {
  var kept = Map<Text, LinkName>(), taken = Set.of(reserved.map(name => sort_key(name)))
  var renamings = List<Renaming>()
  for score in scores {
    link = familiar.get(score.file) else continue
    if link != link_name(score, link.number) {
      renamings.push(Renaming.of(score, link))
    } else if taken.add(link.sort_key()) {
      kept[score.file] = link
    }
  }

  for renaming in owed_their_numbers(renamings) {
    if taken.add(renaming.wanted.sort_key()) { kept[renaming.file] = renaming.wanted }
  }

  var last_numbers = Map<Text, Int>()
  scores.map(score => {
    if kept.get(score.file) is some(link) { return link }
    edit number = last_numbers.get_or_insert(link_name(score, 1).sort_key(), 0)
    number += 1
    while not taken.add(link_name(score, number).sort_key()) { number += 1 }
    link_name(score, number)
  })
}

// A score whose title or composer has changed.
data Renaming {
  file: Text,
  wanted: LinkName,    // its new name, with its old number
  keys: (Text, Text),  // the sort keys of its old and new names, with no number
  sorts_as_before: Bool,
}

fn Renaming.of(score: Score, was: LinkName) -> Renaming {
  wanted = link_name(score, was.number)
  keys = (sort_key(was.without_number(score.file)), link_name(score, 1).sort_key())

  // With no extension, "J.S.Bach" only sorts like "J. S. Bach" while a number follows it.
  sorts_as_before = keys.0 == keys.1 or was.sort_key() == wanted.sort_key()
  Renaming { file: score.file, wanted, keys, sorts_as_before }
}

// Returns those that sort as before, and then those that were renamed along with a namesake. If two
// want the same name, it goes to the first.
fn owed_their_numbers(renamings: [Renaming]) -> List<Renaming> {
  var counts = Map<(Text, Text), Int>()
  for each in renamings { counts.increment(each.keys) }
  renamings.filter(each => each.sorts_as_before)
    + renamings.filter(each => not each.sorts_as_before and counts.get(each.keys) != 1)
}
