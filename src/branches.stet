// Carries a folder and all that's inside it over to new stock. Paths start from that folder, so a
// branch can be anywhere on the shelf.
import ./cards { Card }
import ./choice { Menu }
import ./divisions { Limit }
import ./marks { Marks }
import ./revision
import ./shelf_paths { is_within_folder }
import ./splits { Draft, Splits }
import ./tree { Contents, Divisions }

pub data Branch {
  stock: ProofOnly<List<Card>>,
  draft: ProofOnly<Contents>,  // the tree as it would be if no range were split
  contents: Contents,
  divisions: Divisions,
  redivided: List<Text>,  // the paths of the folders whose divisions had too many entries
  splits: Splits,
  rejoined: List<Text>,  // the split ranges that a folder above put together again
}

pub fn make(stock: [Card], was: Divisions, limit: Limit, menu: Menu = :any_division) -> Branch {
  claim result.stock == stock
  claim tree.shelves(result.contents, stock, limit)

  // The divisions that the tree uses are remembered. Away from a split, an old one stays, unless it
  // would have too many entries, and the report marks just those that don't stay.
  claim tree.is_filed_by(result.contents, stock, "", result.divisions)
  claim every path in result.redivided { was.has(path) }
  claim every path, familiar in was {
    if not result.splits.forgets(path) and not result.splits.divisions.has(path) {
      result.divisions.get(path) is some(now)
        and result.redivided.has(path) == not revision.stays(familiar, now)
        and (revision.stays(familiar, now)
          or tree.outgrows(result.contents, stock, "", path, familiar, limit))
    }
  }

  // A range is only split if it or a folder inside it would have too many entries.
  claim every range, _ in result.splits.replaced {
    any path: Text {
      is_within_folder(path, range)
        and tree.outgrows(result.draft, stock, "", path, was.get(path), limit)
    }
  }

  // The folder that it was in keeps its other ranges, or is marked too.
  claim result.splits.spares_neighbors(was)
  claim every path in result.splits.regrouped {
    result.redivided.has(path) or result.splits.forgets(path)
  }

  claim every path, widened in result.splits.divisions {
    result.splits.forgets(path)
      or result.redivided.has(path)
      or (result.divisions.get(path) is some(now) and revision.stays(widened, now))
  }

  // The report may leave a rejoined range unmarked, so a folder above it has to account for it.
  claim every range in result.rejoined { result.splits.has_change_above(range) }

  var divisions = was
  var contents = tree.arrange(stock, limit, edit divisions, menu)
  spec draft = contents
  found = splits.find(contents, Draft { was: was, now: divisions, limit: limit })
  revised = found.revise(was)
  if not found.replaced.is_empty() {
    divisions = revised
    contents = tree.arrange(stock, limit, edit divisions, menu)
  }

  // A range can come out of a split whole. Either a folder above merged its parts again, or it had
  // too few scores to cut and only lost its division.
  whole = found.left_whole_by(divisions)
  rejoined = whole.filter(path => found.has_change_above(path))
  uncut = Set.of(whole.filter(path => not found.has_change_above(path)))
  redivided =
    was.keys().filter(path => uncut.has(path) or is_redivided(path, found, revised, divisions))
  prove every path in uncut { found.replaced.has(path) }
  prove every path, _ in was {
    found.replaced.has(path) or redivided.has(path) == is_redivided(path, found, revised, divisions)
  }

  prove every path, _ in found.divisions { was.has(path) }
  prove every path in found.regrouped { was.has(path) }
  prove every path in found.regrouped { redivided.has(path) or found.forgets(path) }
  prove every path, widened in found.divisions {
    found.forgets(path) or revised.get(path) == widened
  }

  Branch {
    stock: proof_only(stock),
    draft: proof_only(draft),
    contents,
    divisions,
    redivided,
    splits: found,
    rejoined,
  }
}

pub fn Branch.marks(self) -> Marks {
  claim result.redivided == @redivided and result.rejoined == @rejoined
  claim every range, _ in @splits.replaced { result.split.has(range) != @redivided.has(range) }

  redivided = Set.of(@redivided)
  split = @splits.replaced.keys().filter(path => not redivided.has(path))
  Marks { redivided: @redivided, split, rejoined: @rejoined }
}

// `revised` has the divisions that the tree was arranged by, and `now` those that it ended up with.
fn is_redivided(path: Str, found: Splits, revised: Divisions, now: Divisions) -> Bool {
  familiar = revised.get(path) else return false
  found.regrouped.has(path)
    or (now.get(path) is some(division) and not revision.preserves(familiar, division))
}

// Staff find a score in the folder where they found it before, whatever else has come or gone,
// unless it's split or the report marks a folder above it. Its card has to be the same in both
// runs.
pub proof fn scores_stay_put(
  before: [Card],
  after: [Card],
  was: Divisions,
  limits: (Limit, Limit),
  menu: Menu,
  card: Card,
  folder: Str,
) {
  claim if make(before, was, limits.0, menu) returns first
      and make(after, first.divisions, limits.1, menu) returns second {
    if should_stay(first, second, card, folder) {
      tree.is_found_in(second.contents, "", card, folder)
    }
  }

  if make(before, was, limits.0, menu) returns first
      and make(after, first.divisions, limits.1, menu) returns second
      and should_stay(first, second, card, folder) {
    prove every above, _ in first.divisions {
      if above != folder and is_within_folder(folder, above) { not second.splits.forgets(above) }
    } by {
      splits.forgets_for_a_reason(second.splits, above)
    }

    prove every above, widened in second.splits.divisions {
      if above != folder and is_within_folder(folder, above) {
        not second.splits.regrouped.has(above)
          and second.divisions.get(above) is some(now)
          and revision.stays(widened, now)
          and first.divisions.get(above) is some(familiar)
          and revision.keeps_ranges(familiar, now, above, second.splits.replaced.keys())
      }
    } by {
      if above != folder
          and is_within_folder(folder, above)
          and second.divisions.get(above) is some(now)
          and first.divisions.get(above) is some(familiar) {
        prove revision.stays(widened, now)
      }
    }

    tree.card_stays_put(
      first.filing(),
      second.filing(),
      second.splits.replaced.keys(),
      "",
      card,
      folder,
    )
  }
}

spec fn should_stay(first: Branch, second: Branch, card: Card, folder: Str) -> Bool {
  first.stock.has(card)
    and second.stock.has(card)
    and tree.is_found_in(first.contents, "", card, folder)
    and not any marked in second.redivided { marked != folder and is_within_folder(folder, marked) }
    and not any range, _ in second.splits.replaced { is_within_folder(folder, range) }
}

spec fn Branch.filing(self) -> tree.Filing {
  tree.Filing { contents: @contents, stock: @stock, divisions: @divisions }
}
