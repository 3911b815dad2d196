// Names each score's links, as in "Air - Bach.pdf".
import ./alphabet
import ./catalog { Score }
import ./names

// `number` tells apart the scores whose links would have the same name. The first is 1.
pub data LinkName { text: Text, number: Int }

// The extension only breaks ties, so that "Air.pdf" comes before "Air on G.pdf".
pub fn sort_key(name: Str) -> Text {
  (stem, extension) = names.stem_and_extension(name)
  alphabet.sort_key("{stem} - {extension}")
}

pub fn LinkName.sort_key(self) -> Text { sort_key(@text) }

// With a number and an extension, these keep a name within the 255 bytes that disks allow.
const max_title_bytes = 130
const max_composer_bytes = 70

fn link_name(score: Score, number: Int) -> LinkName {
  // A leading dot would hide the link.
  title = names.shorten(score.title.trim_start_chars(ascii_set(". ")), max_title_bytes)
  var text: Text = if title.is_empty() { "Untitled" } else { title }
  if not score.composer.is_empty() {
    text.add(" - {names.shorten(score.composer, max_composer_bytes)}")
  }

  if number != 1 { text.add(" ({number})") }
  extension = names.stem_and_extension(score.file).1
  if not extension.is_empty() { text.add(".{extension}") }
  LinkName { text, number }
}

// Gives each score a name with a sort key of its own, so that a range of titles can part any two.
// `familiar` has the names from last time, by file. A score keeps its number, so that its link
// doesn't come to mean another edition. No link gets one of the `reserved` names.
pub fn name_links(
  scores: [Score],
  familiar: Map<Text, LinkName> = Map(),
  reserved: [Text] = [],
) -> List<LinkName> {
  var kept = Map<Text, LinkName>(), taken = Set.of(reserved.map(name => sort_key(name)))
  for score in scores {
    link = familiar.get(score.file) else continue
    if link == link_name(score, link.number) and taken.add(link.sort_key()) {
      kept[score.file] = link
    }
  }

  var last_numbers = Map<Text, Int>()
  scores.map(score => {
    if kept.get(score.file) is some(link) { return link }
    edit number = last_numbers.get_or_insert(link_name(score, 1).sort_key(), 0)
    number += 1
    while not taken.add(link_name(score, number).sort_key()) { number += 1 }
    link_name(score, number)
  })
}
