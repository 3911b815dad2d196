// Works out what a run would do to a shelf, and changes nothing. `existing` is the shelf as it was
// found, or none if it has no folder yet.
import ./browser_files
import ./catalog { Score }
import ./changes { Changes }
import ./divisions { Limit }
import ./pins { NoRoom }
import ./plan { Memory, Plan, Settings }
import ./shelf { Shelf }
import ./shelf_paths { can_be_opened }
import ./ways { Ways }

// What the command line asks for. Whatever it leaves out stays as it was.
pub data Request { max_entries: Limit?, ways: Ways? }

// A plan, with its scores. It goes by what the shelf remembers and not by what's on it, so it's the
// same for any new shelf.
pub data Proposal { scores: List<Score>, plan: Plan }

const no_memory = Memory {}

pub fn propose(existing: read Shelf?, take scores: List<Score>, request: Request) -> Proposal {
  claim if succeeds and request.max_entries is some(chosen) {
    result.plan.memory.max_entries == chosen
  }

  claim if succeeds and request.ways is some(chosen) { result.plan.memory.ways == chosen }

  was = existing?.memory else no_memory
  settings = Settings {
    max_entries: request.max_entries else was.max_entries,
    ways: request.ways else was.ways,
  }

  plan.check_ways(scores, settings)
  Proposal { plan: make_plan(existing, scores, settings), scores }
}

// Fits a proposal to what's on the shelf, and lists the changes that it needs.
pub fn work_out(existing: read Shelf?, take proposal: Proposal) -> (Plan, Changes) {
  claim if succeeds {
    result.0.memory.settings() == (old proposal).plan.memory.settings()
  }

  claim if succeeds {
    every entry in result.0.entries { can_be_opened(entry) }
  }

  planned = avoid_browser_files(existing, proposal.scores, take proposal.plan)
  shelf.check_depth(planned.entries)
  needed = changes.between(existing?.entries else [], planned.entries)
  if existing is some(found) { found.check(needed, proposal.scores) }
  (planned, needed)
}

// A score can be called Thumbs.db too, and it's the link that gives way, in a second plan. But
// pinning mustn't rename a score's links, so `Shelf.check` refuses a pinned link that's blocked.
fn avoid_browser_files(existing: read Shelf?, scores: [Score], take planned: Plan) -> Plan {
  found = existing else return planned
  blocked = planned.entries.filter(entry => found.has_browser_file_in_way(entry))
  if blocked.all(link => planned.pinned.has(link)) { return planned }
  make_plan(existing, scores, planned.memory.settings(), reserved: browser_files.names)
}

fn make_plan(
  existing: read Shelf?,
  scores: [Score],
  settings: Settings,
  reserved: [Text] = [],
) -> Plan {
  plan.make(scores, existing?.memory else no_memory, settings, reserved) catch NoRoom(problem) {
    fail problem.refusal(is_new_shelf: existing?.is_new else true)
  }
}
