// Works out what a shelf should hold, from the catalog and what the shelf remembers.
import json { Json }
import ./cards { Card }
import ./catalog { Score }
import ./divisions { Limit }
import ./link_names { LinkName }
import ./revision
import ./shelf_paths { Entry, has_folders_first, is_directly_in, is_prefix, is_within_folder }
import ./splits { Draft }
import ./tree { Contents, Divisions }

// What a shelf remembers from one run to the next.
pub data Memory {
  max_entries: Limit = 20,
  divisions: Divisions = Map(),
  links: Map<Text, LinkName> = Map(),  // by file
}

pub Memory is Json { is_saved = true }

pub data Plan {
  stock: ProofOnly<List<Card>>,
  contents: Contents,
  entries: List<Entry>,
  score_count: Size,
  memory: Memory,
  redivided: List<Text>,  // the paths of the folders whose divisions had too many entries
  split: List<Text>,      // the paths of the ranges that had, and gave way to smaller ones
}

// No link gets one of the `reserved` names.
pub fn make(scores: [Score], was: Memory, max_entries: Limit, reserved: [Text] = []) -> Plan {
  // A score is found by what its row says, under each of its instruments.
  claim every score in scores {
    every instrument in cards.ways_to(score) {
      any card in result.stock {
        cards.is_card_of(card, score, instrument) and tree.leads_to(result.contents, card)
      }
    }
  }

  // Every link is to a score in the catalog, and it's that score's row that fits the labels.
  claim every card in result.stock { cards.is_from(card, scores) }
  claim every link: Card {
    if tree.has_link(result.contents, link) { result.stock.has(link) }
  }

  claim tree.is_truthful(result.contents, [])
  claim tree.is_within(result.contents, max_entries)
  claim tree.is_well_named(result.contents)

  // The entries are that tree, and the rules hold of their paths too.
  claim every entry: Entry {
    result.entries.has(entry) == tree.lists(result.contents, "", entry)
  }

  claim result.entries.all_distinct(entry => entry.path) and has_folders_first(result.entries, "")
  claim every file: Text {
    result.entries.any(entry => entry.file == file) == scores.any(score => score.file == file)
  }

  claim every prefix: Text {
    if is_prefix(prefix) {
      result.entries.count(entry => is_directly_in(entry.path, prefix)) <= max_entries
    }
  }

  // The divisions that the tree uses are remembered. An old one stays, unless it would have too
  // many entries, and the report marks just those that don't stay.
  claim result.memory.max_entries == max_entries
  claim tree.is_filed_by(result.contents, result.stock, "", result.memory.divisions)
  claim every path in result.redivided { was.divisions.has(path) }
  claim every path, familiar in was.divisions {
    result.memory.divisions.get(path) is some(now)
      and result.redivided.has(path) == not revision.stays(familiar, now)
      and (revision.stays(familiar, now)
        or tree.outgrows(result.contents, result.stock, "", path, familiar, max_entries))
  }

  names = link_names.name_links(scores, was.links, reserved)
  var memory = Memory { max_entries, divisions: was.divisions }
  for at, score in scores { memory.links[score.file] = names[at] }
  stock = cards.write_cards(scores, names)
  var contents = tree.arrange(stock, max_entries, edit memory.divisions)
  found =
    splits.find(contents, Draft { was: was.divisions, now: memory.divisions, limit: max_entries })
  revised = found.revise(was.divisions)
  if not found.split.is_empty() {
    memory.divisions = revised
    contents = tree.arrange(stock, max_entries, edit memory.divisions)
  }

  redivided = memory.divisions.filter_map((path, now) => {
    is_kept = revision.preserves(try revised.get(path), now) and not found.regrouped.has(path)
    if is_kept { none } else { copy path }
  })

  entries = contents.entries()
  prove every entry in entries {
    if entry.file is some(file) {
      any score in scores { score.file == file }
    }
  } by {
    tree.links_are_listed(contents, "", entry)
  }

  prove every prefix: Text {
    if is_prefix(prefix) {
      entries.count(entry => is_directly_in(entry.path, prefix)) <= max_entries
    }
  } by {
    tree.few_are_together(
      contents,
      "",
      max_entries,
      entries.filter(entry => is_directly_in(entry.path, prefix)),
      prefix,
    )
  }

  Plan {
    stock: proof_only(stock),
    contents,
    entries,
    score_count: scores.size,
    memory,
    redivided,
    split: found.split,
  }
}

// Staff find a score in the folder where they found it before, whatever else has come or gone,
// unless the report marks a folder above that one. Its card has to be the same in both runs.
pub proof fn scores_stay_put(
  before: [Score],
  after: [Score],
  memory: Memory,
  limits: (Limit, Limit),
  card: Card,
  folder: Str,
) {
  claim if make(before, memory, limits.0) returns first
      and make(after, first.memory, limits.1) returns second {
    if should_stay(first, second, card, folder) {
      tree.is_found_in(second.contents, "", card, folder)
    }
  }

  if make(before, memory, limits.0) returns first
      and make(after, first.memory, limits.1) returns second
      and should_stay(first, second, card, folder) {
    tree.card_stays_put(first.filing(), second.filing(), "", card, folder)
  }
}

spec fn should_stay(first: Plan, second: Plan, card: Card, folder: Str) -> Bool {
  first.stock.has(card)
    and second.stock.has(card)
    and tree.is_found_in(first.contents, "", card, folder)
    and not any marked in second.redivided { marked != folder and is_within_folder(folder, marked) }
}

spec fn Plan.filing(self) -> tree.Filing {
  tree.Filing { contents: @contents, stock: @stock, divisions: @memory.divisions }
}
