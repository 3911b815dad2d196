// Works out what a shelf should hold, from the catalog and what the shelf remembers.
import json { Json }
import ./branches
import ./cards { Card }
import ./catalog { Score }
import ./divisions { Limit }
import ./link_names { LinkName }
import ./shelf_paths { Entry, has_folders_first, is_directly_in, is_prefix }
import ./tree { Contents, Divisions }

// What a shelf remembers from one run to the next.
pub data Memory {
  max_entries: Limit = 20,
  divisions: Divisions = Map(),
  links: Map<Text, LinkName> = Map(),  // by file
}

pub Memory is Json { is_saved = true }

pub data Plan {
  stock: ProofOnly<List<Card>>,
  contents: Contents,
  entries: List<Entry>,
  score_count: Size,
  memory: Memory,
  redivided: List<Text>,  // the paths of the folders whose divisions had too many entries
  split: List<Text>,      // the paths of the ranges that give way
}

// No link gets one of the `reserved` names.
pub fn make(scores: [Score], was: Memory, max_entries: Limit, reserved: [Text] = []) -> Plan {
  // A score is found by what its row says, under each of its instruments.
  claim every score in scores {
    every instrument in cards.ways_to(score) {
      any card in result.stock {
        cards.is_card_of(card, score, instrument) and tree.leads_to(result.contents, card)
      }
    }
  }

  // Every link is to a score in the catalog, and it's that score's row that fits the labels.
  claim every card in result.stock { cards.is_from(card, scores) }
  claim every link: Card {
    if tree.has_link(result.contents, link) { result.stock.has(link) }
  }

  claim tree.is_truthful(result.contents, [])
  claim tree.is_within(result.contents, max_entries)
  claim tree.is_well_named(result.contents)

  // The entries are that tree, and the rules hold of their paths too.
  claim every entry: Entry {
    result.entries.has(entry) == tree.lists(result.contents, "", entry)
  }

  claim result.entries.all_distinct(entry => entry.path) and has_folders_first(result.entries, "")
  claim every file: Text {
    result.entries.any(entry => entry.file == file) == scores.any(score => score.file == file)
  }

  claim every prefix: Text {
    if is_prefix(prefix) {
      result.entries.count(entry => is_directly_in(entry.path, prefix)) <= max_entries
    }
  }

  // The claims on `branches.make` say which divisions stay, and which are marked.
  claim result.memory.max_entries == max_entries
  claim if branches.make(result.stock, was.divisions, max_entries) returns branch {
    result.contents == branch.contents
      and identical(result.memory.divisions, branch.divisions)
      and result.redivided == branch.redivided
      and result.split == branch.splits.split.keys()
  }

  names = link_names.name_links(scores, was.links, reserved)
  var memory = Memory { max_entries }
  for at, score in scores { memory.links[score.file] = names[at] }
  stock = cards.write_cards(scores, names)
  branch = branches.make(stock, was.divisions, max_entries)
  memory.divisions = take branch.divisions
  contents = take branch.contents
  entries = contents.entries()
  prove every entry in entries {
    if entry.file is some(file) {
      any score in scores { score.file == file }
    }
  } by {
    tree.links_are_listed(contents, "", entry)
  }

  prove every prefix: Text {
    if is_prefix(prefix) {
      entries.count(entry => is_directly_in(entry.path, prefix)) <= max_entries
    }
  } by {
    tree.few_are_together(
      contents,
      "",
      max_entries,
      entries.filter(entry => is_directly_in(entry.path, prefix)),
      prefix,
    )
  }

  Plan {
    stock: proof_only(stock),
    contents,
    entries,
    score_count: scores.size,
    memory,
    redivided: branch.redivided,
    split: branch.splits.split.keys(),
  }
}
