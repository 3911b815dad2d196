// Works out what a shelf should hold, from the catalog and what the shelf remembers.
part layouts

import json { Json }
import ./branches
import ./cards { Attribute, Card }
import ./catalog { Score }
import ./divisions { Limit }
import ./indexes { IndexMemory }
import ./link_names { LinkName }
import ./marks { Marks }
import ./pins
import ./refusals { Refusal }
import ./shelf_paths { Entry, has_folders_first, is_directly_in, is_prefix }
import ./tree { Contents, Divisions, Folder }
import ./ways { Way, Ways }

// What a shelf remembers from one run to the next.
pub data Memory {
  max_entries: Limit = 20,
  ways: Ways = [:mixed],
  divisions: Divisions = Map(),                  // those of the mixed way
  indexes: Map<Attribute, IndexMemory> = Map(),  // the other ways
  links: Map<Text, LinkName> = Map(),            // by file
}

pub Memory is Json { is_saved = true }

pub fn Memory.is_sound(self) -> Bool {
  tree.are_sound(@divisions) and @indexes.all((attribute, index) => index.is_sound(attribute))
}

// What a run goes by, whether it was given or remembered.
pub data Settings { max_entries: Limit, ways: Ways }

pub fn Memory.settings(self) -> Settings { Settings { max_entries: @max_entries, ways: @ways } }

pub data Plan {
  stock: ProofOnly<List<Card>>,
  contents: Contents,
  pinned: List<Entry>,   // the links that are added to the top folder
  entries: List<Entry>,  // those of the tree, and then the pinned links
  score_count: Size,
  memory: Memory,
  marks: Marks,
}

// Refuses ways that no tree could fit within the limit.
pub fn check_ways(scores: [Score], settings: Settings) {
  (chosen, limit) = (settings.ways, settings.max_entries)
  var problems = List<Text>()
  if chosen.size > limit {
    problems.push("there are too many ways in: {chosen.size}, for a folder of {limit} entries")
  }

  for attribute in chosen.filter_map(way => way.attribute) {
    for alike in indexes.inseparable_values(attribute, scores, limit) {
      values = "the {attribute.plural.lower_ascii()} {alike.map(name => "\"{name}\"").join(", ")}"
      problems.push("{values} sort alike, and are too many for a folder of {limit} entries")
    }
  }

  if not problems.is_empty() {
    fail Refusal {
      reasons: problems.map(problem => "{problem}. Change --by, or raise --max-entries"),
    }
  }
}

// The settings have to pass `check_ways`. No link gets one of the `reserved` names. Fails if the
// pinned links don't fit in the top folder.
pub fn make(scores: [Score], was: Memory, settings: Settings, reserved: [Text] = []) -> Plan {
  require settings.ways.size <= settings.max_entries

  // A score is found by what its row says, under each of its instruments.
  claim if succeeds {
    every score in scores {
      every instrument in cards.instruments_or_blank(score) {
        any card in result.stock {
          cards.is_card_of(card, score, instrument) and tree.leads_to(result.contents, card)
        }
      }
    }
  }

  // Every link is to a score in the catalog, and it's that score's row that fits the labels.
  claim if succeeds {
    (every card in result.stock { cards.is_from(card, scores) }) and every link: Card {
      if tree.has_link(result.contents, link) { result.stock.has(link) }
    }
  }

  claim if succeeds { tree.is_truthful(result.contents, []) }
  claim if succeeds { tree.is_within(result.contents, settings.max_entries) }
  claim if succeeds { tree.is_well_named(result.contents) }

  // The entries are that tree and the pinned links, and the rules hold of their paths too.
  claim if succeeds {
    every entry: Entry {
      result.entries.has(entry)
        == (tree.lists(result.contents, "", entry) or result.pinned.has(entry))
    }
  }

  claim if succeeds {
    result.entries.all_distinct(entry => entry.path) and has_folders_first(result.entries, "")
  }

  claim if succeeds {
    every file: Text {
      result.entries.any(entry => entry.file == file) == scores.any(score => score.file == file)
    }
  }

  claim every prefix: Text {
    if succeeds and is_prefix(prefix) {
      result.entries.count(entry => is_directly_in(entry.path, prefix)) <= settings.max_entries
    }
  }

  // A pinned score has a link in the top folder, and no other score gets an extra one. The claims
  // on `pins.links_for` say just when they're refused.
  claim if fails {
    any score in scores { score.is_pinned }
  }

  claim if succeeds {
    every score in scores {
      if score.is_pinned {
        any entry in result.entries { entry.file == score.file and is_directly_in(entry.path, "") }
      }
    }
  }

  claim if succeeds {
    every link in result.pinned {
      is_directly_in(link.path, "")
        and any score in scores { score.is_pinned and link.file == score.file }
    }
  }

  // Each way is laid out from its own memory, whatever the others are. The claims on
  // `branches.make` and `indexes.make` say which divisions stay, and those on `marks.of_branch` say
  // which are marked.
  claim if succeeds {
    result.memory.max_entries == settings.max_entries and result.memory.ways == settings.ways
  }

  claim if succeeds {
    has_its_ways(result.contents, result.marks, result.stock, was, result.memory)
  }

  max_entries = settings.max_entries
  names = link_names.name_links(scores, was.links, reserved)
  var memory = Memory { max_entries, ways: settings.ways }
  for at, score in scores { memory.links[score.file] = names[at] }
  stock = cards.write_cards(scores, names)
  (contents, marked) = lay_out_ways(stock, scores.size, was, edit memory)
  entries = contents.entries()
  prove every entry in entries {
    if entry.file is some(file) {
      any score in scores { score.file == file }
    }
  } by {
    tree.links_are_listed(contents, "", entry)
  }

  prove every prefix: Text {
    if is_prefix(prefix) {
      entries.count(entry => is_directly_in(entry.path, prefix)) <= max_entries
    }
  } by {
    tree.few_are_together(
      contents,
      "",
      max_entries,
      entries.filter(entry => is_directly_in(entry.path, prefix)),
      prefix,
    )
  }

  pinned = pins.links_for(contents, scores, names, max_entries)
  proof pins.pinning_keeps_rules(contents, entries, pinned, max_entries)
  prove every score in scores {
    any entry in entries { entry.file == score.file }
  }

  prove if contents is :links(_) {
    every entry in entries { is_directly_in(entry.path, "") }
  }

  Plan {
    stock: proof_only(stock),
    contents,
    pinned,
    entries: entries + pinned,
    score_count: scores.size,
    memory,
    marks: marked,
  }
}
