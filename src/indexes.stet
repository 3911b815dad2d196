// An index is a way in by one attribute. It has a section for each value, and one for the blanks.
//
// Each section is a branch of its own, which is remembered by its value and not by its path. So it
// keeps its divisions wherever it moves. The ranges above the sections come from one more branch,
// the outline, which has a stand-in card for each section.
part proofs/sections

import ./branches { Branch }
import ./cards { Attribute, Card, Details, Value, one_per_score, value_of }
import ./catalog { Score }
import ./divisions { Limit }
import ./labels { Condition, Heading, Label }
import ./shelf_paths { check_names, join_path }
import ./tree { Contents, Divisions, Folder, has_link, leads_to }

// Sections go by their values' ids, and the one for the blanks by "". One that's out of stock is
// remembered, for when the stock comes back.
pub data IndexMemory { ranges: Divisions = Map(), sections: Map<Text, SectionMemory> = Map() }

pub data SectionMemory { spelling: Text, divisions: Divisions = Map() }

// True of every memory that the command saves, though not of all that are edited by hand.
pub fn IndexMemory.is_sound(self, attribute: Attribute) -> Bool {
  tree.are_sound(@ranges)
    and @ranges.all((_, each) => each.attribute == attribute and each.scheme is :ranges(_))
    and @sections.all((id, section) => {
      heading = Heading { id, spelling: section.spelling }
      is_blank = id == "" and section.spelling == ""
      (is_blank or heading.is_sound()) and tree.are_sound(section.divisions)
    })
}

pub data Index { contents: Contents, memory: IndexMemory, outline: Branch, sections: Sections }

pub type Sections = Map<Text, Section>

pub data Section { label: Label, stand_in: Card, score_count: Size, branch: Branch }

// Returns the spellings in each group of values that sort alike, and are too many for one folder.
pub fn inseparable_values(attribute: Attribute, scores: [Score], limit: Limit) -> List<List<Text>> {
  spellings = Set.of(scores.flat_map(score => cells_of(score, attribute)))
  var values = spellings.filter_map(spelling => Value.of(spelling))
  values.sort_by(value => value.id[..])
  values.dedup_by(value => value.id[..])
  values
    .group_by(value => value.sort_key)
    .values()
    .filter(alike => alike.size > limit)
    .map(alike => alike.map(value => value.spelling))
}

fn cells_of(score: Score, attribute: Attribute) -> List<Text> {
  match attribute {
    :instrument => score.instruments
    :composer => [score.composer]
    :period => [score.period]
    :difficulty => [score.difficulty]
    :title => [score.title]
  }
}

// The stock mustn't have `inseparable_values`, since no range could part them.
pub fn make(attribute: Attribute, stock: [Card], was: IndexMemory, limit: Limit) -> Index {
  claim tree.shelves(result.contents, stock, limit)

  // Each value in stock has a folder, directly in the index or its ranges, with all of its scores
  // and no others.
  claim is_made_of(result.contents, attribute, result.sections)
  claim every card in stock {
    result.sections.get(id_of(card, attribute)) is some(section)
      and section.label.admits(card)
      and has_section(result.contents, section)
  }

  claim every id, section in result.sections { section.is_for(id, attribute, stock, limit) }

  // A value's divisions depend only on its own stock and on those that it had, whatever the ranges
  // do. They're remembered, even when it's out of stock.
  claim every id, section in result.sections {
    identical(
      section.branch,
      branches.make(stock_of(id, attribute, stock), was.divisions_of(id), limit),
    ) and identical(result.memory.divisions_of(id), section.branch.divisions)
  }

  claim every id: Text {
    result.sections.has(id) or identical(result.memory.sections.get(id), was.sections.get(id))
  }

  // The ranges are a branch too, in which each value counts as one score.
  claim is_permutation(
    result.outline.stock,
    result.sections.values().map(section => section.stand_in),
  )
  claim identical(
    result.outline,
    branches.make(result.outline.stock, was.ranges, limit, :ranges_of(attribute)),
  )
  claim identical(result.memory.ranges, result.outline.divisions)

  var memory = was, sections = Sections()
  groups = stock.group_by(card => id_of(card, attribute))
  for id, cards in groups {
    invariant every key, _ in groups { _rest.has(key) or sections.has(key) }
    invariant every key, done in sections { done.is_for(key, attribute, stock, limit) }
    invariant every key, done in sections {
      identical(
        done.branch,
        branches.make(stock_of(key, attribute, stock), was.divisions_of(key), limit),
      ) and identical(memory.divisions_of(key), done.branch.divisions)
    }

    invariant every key: Text {
      sections.has(key) or identical(memory.sections.get(key), was.sections.get(key))
    }

    prove cards == stock_of(id, attribute, stock)
    familiar = was.sections.get(id)
      else SectionMemory { spelling: value_of(cards[0], attribute)?.spelling else "" }
    section = make_section(attribute, cards, familiar, limit)
    memory.sections[id] = SectionMemory { ..familiar, divisions: section.branch.divisions }
    sections[id] = section
  }

  stand_ins = sections.values().map(section => section.stand_in).sorted_by(card => card.file[..])
  outline = branches.make(stand_ins, was.ranges, limit, :ranges_of(attribute))
  memory.ranges = outline.divisions

  contents = fill_in(outline.contents, attribute, sections, proof_only(limit))
  prove every _, section in sections {
    every card in section.branch.stock { leads_to(contents, card) }
  } by {
    section_is_reached(contents, section, limit, card)
  }

  prove every card in stock {
    sections.get(id_of(card, attribute)) is some(section) and section.branch.stock.has(card)
  }

  Index { contents, memory, outline, sections }
}

fn id_of(card: Card, attribute: Attribute) -> Text { value_of(card, attribute)?.id else "" }

fn make_section(attribute: Attribute, cards: [Card], was: SectionMemory, limit: Limit) -> Section {
  require attribute is not :title
  claim result.is_sound(attribute, limit) and result.branch.stock == cards
  claim identical(result.branch, branches.make(cards, was.divisions, limit))
  claim every card: Card {
    if result.label.admits(card) { id_of(card, attribute) == result.stand_in.file }
  }

  value = Value.of(was.spelling)
  label = label_for(attribute, value)
  stand_in = stand_in_for(value, label.folder_name())
  if not cards.all(card => are_alike(card, stand_in, attribute)) {
    panic("two spellings of one value sort differently")
  }

  Section {
    label,
    stand_in,
    score_count: one_per_score(cards).size,
    branch: branches.make(cards, was.divisions, limit),
  }
}

fn are_alike(card: Card, other: Card, attribute: Attribute) -> Bool {
  value = value_of(card, attribute) else return value_of(other, attribute) is none
  value_of(other, attribute) is some(same)
    and same.id == value.id
    and same.sort_key == value.sort_key
}

fn label_for(attribute: Attribute, value: Value?) -> Label {
  given = value else return Label { attribute, condition: :unknown }
  Label { attribute, condition: :equals(Heading { id: given.id, spelling: given.spelling }) }
}

// A stand-in's file is its section's id, and it has the value for whichever attribute is asked.
fn stand_in_for(value: Value?, name: Str) -> Card {
  Frozen.of(Details {
    file: value?.id else "",
    link: Value { spelling: name, id: name, sort_key: name },
    instrument: value,
    composer: value,
    period: value,
    difficulty: value,
  })
}

// Puts each section in the place of its stand-in.
fn fill_in(
  outline: Contents,
  attribute: Attribute,
  sections: Sections,
  limit: ProofOnly<Int>,
) -> Contents {
  proved require is_outline(outline, attribute, sections, limit)
  claim tree.keeps_rules(result, limit)
  claim is_made_of(result, attribute, sections)
  claim follows(result, outline, sections)
  claim every _, section in sections {
    if leads_to(outline, section.stand_in) { has_section(result, section) }
  }

  match outline {
    :links(stand_ins) => tree.gather(stand_ins.map(card => section_folder(card.file, sections)))
    :folders(folders) => {
      prove every folder in folders { folder.keeps_rules(limit) } by {
        tree.only_links_matter(folder.contents, [folder.label])
      }

      tree.gather(folders.map(folder => fill_in_folder(folder, attribute, sections, limit)))
    }
  }
}

fn fill_in_folder(
  folder: Folder,
  attribute: Attribute,
  sections: Sections,
  limit: ProofOnly<Int>,
) -> Folder {
  proved require folder.keeps_rules(limit)
    and is_outline(folder.contents, attribute, sections, limit)
  claim result.keeps_rules(limit)
  claim (any _, section in sections { section.fills(result) })
    or (result.label.is_range_of(attribute) and is_made_of(result.contents, attribute, sections))
  claim follows(result.contents, folder.contents, sections)
  claim every _, section in sections {
    if folder.label.admits(section.stand_in) and leads_to(folder.contents, section.stand_in) {
      section.fills(result)
        or (section.is_in(result.label) and has_section(result.contents, section))
    }
  }

  contents = fill_in(folder.contents, attribute, sections, limit)
  if folder.label.is_range_of(attribute) {
    return Folder { ..folder, score_count: files_in(contents).size, contents }
  }

  // The outline has a folder for the blanks beside its ranges, and their section takes its place.
  :folders([blanks]) = contents else panic("there's one section for the blanks")
  proof tree.only_links_matter(blanks.contents, [blanks.label])
  blanks
}

fn section_folder(id: Str, sections: Sections) -> Folder {
  claim sections.get(id) is some(found)
    and found.fills(result)
    and result.name == result.label.folder_name()

  section = sections.get(id) else panic("a stand-in has a section")
  tree.top_folder(section.label, section.score_count, section.branch.contents)
}

// A duet may be in two of a range's sections, so their counts can't just be added.
fn files_in(contents: Contents) -> Set<Text> {
  var files = Set<Text>()
  match contents {
    :links(cards) => for card in cards { files.add(card.file) }
    :folders(folders) => for folder in folders { files.add_all(files_in(folder.contents)) }
  }

  files
}

// Returns the path of the section's folder, in an index that has these ranges.
pub fn Section.path_among(self, ranges: Divisions) -> Text {
  var path = ""
  while not @label.is_vague() and ranges.get(path) is some(division) {
    labels = division.labels()
    range = labels.first_where(label => label.admits(@stand_in)) else panic("ranges leave no gap")
    path = join_path(path, range.folder_name())
  }

  join_path(path, @label.folder_name())
}
