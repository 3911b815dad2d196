// Works out what a shelf should hold, from the catalog and what the shelf remembers.
import json { Json }
import ./cards { Card }
import ./catalog { Score }
import ./divisions { Limit }
import ./link_names { LinkName }
import ./revision
import ./tree { Contents, Divisions }

// What a shelf remembers from one run to the next.
pub data Memory {
  max_entries: Limit = 20,
  divisions: Divisions = Map(),
  links: Map<Text, LinkName> = Map(),  // by file
}

pub Memory is Json { is_saved = true }

pub data Plan {
  contents: Contents,
  score_count: Size,
  memory: Memory,
  redivided: List<Text>,  // the paths of the folders whose divisions had too many entries
}

pub fn make(scores: [Score], was: Memory, max_entries: Limit) -> Plan {
  // A score is found by what its row says, under each of its instruments.
  claim every score in scores {
    every instrument in cards.ways_to(score) {
      any card: Card {
        cards.is_card_of(card, score, instrument) and tree.leads_to(result.contents, card)
      }
    }
  }

  // Every link is to a score in the catalog, and it's that score's row that fits the labels.
  claim every link: Card {
    if tree.has_link(result.contents, link) { cards.is_from(link, scores) }
  }

  claim tree.is_truthful(result.contents, [])
  claim tree.is_within(result.contents, max_entries)
  claim tree.is_well_named(result.contents)

  names = link_names.name_links(scores, was.links)
  var memory = Memory { max_entries, divisions: was.divisions }
  for at, score in scores { memory.links[score.file] = names[at] }
  contents = tree.arrange(cards.write_cards(scores, names), max_entries, edit memory.divisions)
  redivided = memory.divisions.filter_map((path, now) => {
    if revision.preserves(try was.divisions.get(path), now) { none } else { copy path }
  })

  Plan { contents, score_count: scores.size, memory, redivided }
}
