// An index is a way in by one attribute. It has a section for each value, and one for the blanks.
//
// Each section is a branch of its own, which is remembered by its value and not by its path. So it
// keeps its divisions wherever it moves. The ranges above the sections come from one more branch,
// the outline, which has a stand-in card for each section.
import ./branches { Branch }
import ./cards { Attribute, Card, Details, Value, one_per_score, value_of }
import ./catalog { Score }
import ./divisions { Limit }
import ./labels { Condition, Heading, Label }
import ./shelf_paths { check_names }
import ./marks { Marks, path_below }
import ./tree { Contents, Divisions, Folder }

// Sections go by their values' ids, and the one for the blanks by "". One that's out of stock is
// remembered, for when the stock comes back.
pub data IndexMemory { ranges: Divisions = Map(), sections: Map<Text, SectionMemory> = Map() }

pub data SectionMemory { spelling: Text, divisions: Divisions = Map() }

// True of every memory that the command saves, though not of all that are edited by hand.
pub fn IndexMemory.is_sound(self, attribute: Attribute) -> Bool {
  tree.are_sound(@ranges)
    and @ranges.all((_, each) => each.attribute == attribute and each.scheme is :ranges(_))
    and @sections.all((id, section) => {
      heading = Heading { id, spelling: section.spelling }
      is_blank = id == "" and section.spelling == ""
      (is_blank or heading.is_sound()) and tree.are_sound(section.divisions)
    })
}

pub data Index {
  contents: Contents,
  memory: IndexMemory,
  outline: Branch,
  sections: Map<Text, Section>,
}

pub data Section { label: Label, stand_in: Card, score_count: Size, branch: Branch }

// Returns the spellings in each group of values that sort alike, and are too many for one folder.
pub fn inseparable_values(attribute: Attribute, scores: [Score], limit: Limit) -> List<List<Text>> {
  spellings = Set.of(scores.flat_map(score => cells_of(score, attribute)))
  var values = spellings.filter_map(spelling => Value.of(spelling))
  values.sort_by(value => value.id[..])
  values.dedup_by(value => value.id[..])
  values
    .group_by(value => value.sort_key)
    .values()
    .filter(alike => alike.size > limit)
    .map(alike => alike.map(value => value.spelling))
}

fn cells_of(score: Score, attribute: Attribute) -> List<Text> {
  match attribute {
    :instrument => score.instruments
    :composer => [score.composer]
    :period => [score.period]
    :difficulty => [score.difficulty]
    :title => [score.title]
  }
}

// The stock mustn't have `inseparable_values`, since no range could part them.
pub fn make(attribute: Attribute, stock: [Card], was: IndexMemory, limit: Limit) -> Index {
  var memory = was, sections = Map<Text, Section>()
  for id, cards in stock.group_by(card => id_of(card, attribute)) {
    familiar = was.sections.get(id)
      else SectionMemory { spelling: value_of(cards[0], attribute)?.spelling else "" }
    section = make_section(attribute, cards, familiar, limit)
    memory.sections[id] = SectionMemory { ..familiar, divisions: section.branch.divisions }
    sections[id] = section
  }

  stand_ins = sections.map((_, section) => section.stand_in).sorted_by(card => card.file[..])
  outline = branches.make(stand_ins, was.ranges, limit, :ranges_of(attribute))
  memory.ranges = outline.divisions
  Index { contents: fill_in(outline.contents, sections), memory, outline, sections }
}

fn id_of(card: Card, attribute: Attribute) -> Text { value_of(card, attribute)?.id else "" }

fn make_section(attribute: Attribute, cards: [Card], was: SectionMemory, limit: Limit) -> Section {
  value = Value.of(was.spelling)
  label = label_for(attribute, value)
  Section {
    label,
    stand_in: stand_in_for(value, label.folder_name()),
    score_count: one_per_score(cards).size,
    branch: branches.make(cards, was.divisions, limit),
  }
}

fn label_for(attribute: Attribute, value: Value?) -> Label {
  given = value else return Label { attribute, condition: :unknown }
  Label { attribute, condition: :equals(Heading { id: given.id, spelling: given.spelling }) }
}

// A stand-in's file is its section's id, and it has the value for whichever attribute is asked.
fn stand_in_for(value: Value?, name: Str) -> Card {
  Frozen.of(Details {
    file: value?.id else "",
    link: Value { spelling: name, id: name, sort_key: name },
    instrument: value,
    composer: value,
    period: value,
    difficulty: value,
  })
}

// Puts each section in the place of its stand-in.
fn fill_in(outline: Contents, sections: Map<Text, Section>) -> Contents {
  match outline {
    :links(stand_ins) => :folders(stand_ins.map(card => section_folder(card.file, sections)))
    :folders(folders) => :folders(folders.map(folder => {
      // The outline has a folder for the blanks beside its ranges, and that's their section.
      if folder.label.condition is :unknown { return section_folder("", sections) }
      contents = fill_in(folder.contents, sections)
      Folder { ..folder, score_count: files_in(contents).size, contents }
    }))
  }
}

fn section_folder(id: Str, sections: Map<Text, Section>) -> Folder {
  section = sections.get(id) else panic("a stand-in has a section")
  tree.top_folder(section.label, section.score_count, section.branch.contents)
}

// A duet may be in two of a range's sections, so their counts can't just be added.
fn files_in(contents: Contents) -> Set<Text> {
  var files = Set<Text>()
  match contents {
    :links(cards) => for card in cards { files.add(card.file) }
    :folders(folders) => for folder in folders { files.add_all(files_in(folder.contents)) }
  }

  files
}

// `was` is the memory that the index was made from.
pub fn Index.marks(self, was: IndexMemory) -> Marks {
  var found = @outline.marks()
  if @memory.ranges.has("") and not was.ranges.has("") { found.redivided.push("") }
  for _, section in @sections {
    inner = section.branch.marks()
    if inner == Marks {} { continue }
    found.add(inner, from: section.path_among(was.ranges), to: section.path_among(@memory.ranges))
  }

  found
}

fn Section.path_among(self, ranges: Divisions) -> Text {
  var path = ""
  while not @label.is_vague() and ranges.get(path) is some(division) {
    labels = division.labels()
    range = labels.first_where(label => label.admits(@stand_in)) else panic("ranges leave no gap")
    path = path_below(path, range.folder_name())
  }

  path_below(path, @label.folder_name())
}
