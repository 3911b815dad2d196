// Works out what a shelf should hold, from the catalog and what the shelf remembers.
import json { Json }
import ./cards { Card }
import ./catalog { Score }
import ./divisions { Limit }
import ./link_names { LinkName }
import ./revision
import ./shelf_paths { Entry, has_folders_first, is_directly_in, is_prefix, is_within_folder }
import ./splits { Draft, Splits }
import ./tree { Contents, Divisions }

// What a shelf remembers from one run to the next.
pub data Memory {
  max_entries: Limit = 20,
  divisions: Divisions = Map(),
  links: Map<Text, LinkName> = Map(),  // by file
}

pub Memory is Json { is_saved = true }

pub data Plan {
  stock: ProofOnly<List<Card>>,
  draft: ProofOnly<Contents>,  // the tree as it would be if no range were split
  contents: Contents,
  entries: List<Entry>,
  score_count: Size,
  memory: Memory,
  redivided: List<Text>,  // the paths of the folders whose divisions had too many entries
  splits: Splits,
}

// No link gets one of the `reserved` names.
pub fn make(scores: [Score], was: Memory, max_entries: Limit, reserved: [Text] = []) -> Plan {
  // A score is found by what its row says, under each of its instruments.
  claim every score in scores {
    every instrument in cards.ways_to(score) {
      any card in result.stock {
        cards.is_card_of(card, score, instrument) and tree.leads_to(result.contents, card)
      }
    }
  }

  // Every link is to a score in the catalog, and it's that score's row that fits the labels.
  claim every card in result.stock { cards.is_from(card, scores) }
  claim every link: Card {
    if tree.has_link(result.contents, link) { result.stock.has(link) }
  }

  claim tree.is_truthful(result.contents, [])
  claim tree.is_within(result.contents, max_entries)
  claim tree.is_well_named(result.contents)

  // The entries are that tree, and the rules hold of their paths too.
  claim every entry: Entry {
    result.entries.has(entry) == tree.lists(result.contents, "", entry)
  }

  claim result.entries.all_distinct(entry => entry.path) and has_folders_first(result.entries, "")
  claim every file: Text {
    result.entries.any(entry => entry.file == file) == scores.any(score => score.file == file)
  }

  claim every prefix: Text {
    if is_prefix(prefix) {
      result.entries.count(entry => is_directly_in(entry.path, prefix)) <= max_entries
    }
  }

  // The divisions that the tree uses are remembered. Away from a split, an old one stays, unless it
  // would have too many entries, and the report marks just those that don't stay.
  claim result.memory.max_entries == max_entries
  claim tree.is_filed_by(result.contents, result.stock, "", result.memory.divisions)
  claim every path in result.redivided { was.divisions.has(path) }
  claim every path, familiar in was.divisions {
    if not result.splits.forgets(path) and not result.splits.divisions.has(path) {
      result.memory.divisions.get(path) is some(now)
        and result.redivided.has(path) == not revision.stays(familiar, now)
        and (revision.stays(familiar, now)
          or tree.outgrows(result.contents, result.stock, "", path, familiar, max_entries))
    }
  }

  // A range is only split if it or a folder inside it would have too many entries.
  claim every range in result.splits.split {
    any path: Text {
      is_within_folder(path, range)
        and tree.outgrows(
          result.draft,
          result.stock,
          "",
          path,
          was.divisions.get(path),
          max_entries,
        )
    }
  }

  // The folder that it was in keeps its other ranges, or is marked too.
  claim result.splits.spares_neighbors(was.divisions)
  claim every path in result.splits.regrouped {
    result.redivided.has(path) or result.splits.forgets(path)
  }

  claim every path, widened in result.splits.divisions {
    result.splits.forgets(path)
      or result.redivided.has(path)
      or (result.memory.divisions.get(path) is some(now) and revision.stays(widened, now))
  }

  names = link_names.name_links(scores, was.links, reserved)
  var memory = Memory { max_entries, divisions: was.divisions }
  for at, score in scores { memory.links[score.file] = names[at] }
  stock = cards.write_cards(scores, names)
  var contents = tree.arrange(stock, max_entries, edit memory.divisions)
  spec draft = contents
  found =
    splits.find(contents, Draft { was: was.divisions, now: memory.divisions, limit: max_entries })
  revised = found.revise(was.divisions)
  if not found.split.is_empty() {
    memory.divisions = revised
    contents = tree.arrange(stock, max_entries, edit memory.divisions)
  }

  redivided =
    was.divisions.keys().filter(path => is_redivided(path, found, revised, memory.divisions))
  prove every path, _ in was.divisions {
    redivided.has(path) == is_redivided(path, found, revised, memory.divisions)
  }

  prove every path, _ in found.divisions { was.divisions.has(path) }
  prove every path in found.regrouped { was.divisions.has(path) }
  prove every path in found.regrouped { redivided.has(path) or found.forgets(path) }
  prove every path, widened in found.divisions {
    found.forgets(path) or revised.get(path) == widened
  }

  entries = contents.entries()
  prove every entry in entries {
    if entry.file is some(file) {
      any score in scores { score.file == file }
    }
  } by {
    tree.links_are_listed(contents, "", entry)
  }

  prove every prefix: Text {
    if is_prefix(prefix) {
      entries.count(entry => is_directly_in(entry.path, prefix)) <= max_entries
    }
  } by {
    tree.few_are_together(
      contents,
      "",
      max_entries,
      entries.filter(entry => is_directly_in(entry.path, prefix)),
      prefix,
    )
  }

  Plan {
    stock: proof_only(stock),
    draft: proof_only(draft),
    contents,
    entries,
    score_count: scores.size,
    memory,
    redivided,
    splits: found,
  }
}

// `revised` has the divisions that the tree was arranged by, and `now` those that it ended up with.
fn is_redivided(path: Str, found: Splits, revised: Divisions, now: Divisions) -> Bool {
  familiar = revised.get(path) else return false
  found.regrouped.has(path)
    or (now.get(path) is some(division) and not revision.preserves(familiar, division))
}

// Staff find a score in the folder where they found it before, whatever else has come or gone,
// unless it's split or the report marks a folder above it. Its card has to be the same in both
// runs.
pub proof fn scores_stay_put(
  before: [Score],
  after: [Score],
  memory: Memory,
  limits: (Limit, Limit),
  card: Card,
  folder: Str,
) {
  claim if make(before, memory, limits.0) returns first
      and make(after, first.memory, limits.1) returns second {
    if should_stay(first, second, card, folder) {
      tree.is_found_in(second.contents, "", card, folder)
    }
  }

  if make(before, memory, limits.0) returns first
      and make(after, first.memory, limits.1) returns second
      and should_stay(first, second, card, folder) {
    prove every above, _ in first.memory.divisions {
      if above != folder and is_within_folder(folder, above) { not second.splits.forgets(above) }
    } by {
      splits.forgets_for_a_reason(second.splits, above)
    }

    prove every above, widened in second.splits.divisions {
      if above != folder and is_within_folder(folder, above) {
        not second.splits.regrouped.has(above)
          and second.memory.divisions.get(above) is some(now)
          and revision.stays(widened, now)
          and first.memory.divisions.get(above) is some(familiar)
          and revision.keeps_ranges(familiar, now, above, second.splits.split)
      }
    } by {
      if above != folder
          and is_within_folder(folder, above)
          and second.memory.divisions.get(above) is some(now)
          and first.memory.divisions.get(above) is some(familiar) {
        prove revision.stays(widened, now)
      }
    }

    tree.card_stays_put(first.filing(), second.filing(), second.splits.split, "", card, folder)
  }
}

spec fn should_stay(first: Plan, second: Plan, card: Card, folder: Str) -> Bool {
  first.stock.has(card)
    and second.stock.has(card)
    and tree.is_found_in(first.contents, "", card, folder)
    and not any marked in second.redivided { marked != folder and is_within_folder(folder, marked) }
    and not any range in second.splits.split { is_within_folder(folder, range) }
}

spec fn Plan.filing(self) -> tree.Filing {
  tree.Filing { contents: @contents, stock: @stock, divisions: @memory.divisions }
}
