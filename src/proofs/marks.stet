// What the marks tell staff about a branch, from one run to the next.
part of marks

// Away from a split, a folder is marked just if its division changes, and then that would have had
// too many entries. The folder of a replaced range keeps its other ranges, or is marked too.
pub proof fn changes_are_marked(stock: [Card], was: Divisions, limit: Limit, menu: Menu) {
  claim if branches.make(stock, was, limit, menu) returns branch
      and of_branch(branch, was) returns marked {
    every path, familiar in was {
      if not branch.splits.forgets(path) and not branch.splits.divisions.has(path) {
        branch.divisions.get(path) is some(now)
          and marked.redivided.has(path) == not stays(familiar, now)
          and (stays(familiar, now)
            or tree.outgrows(branch.contents, stock, "", path, familiar, limit))
      }
    }
  }

  claim if branches.make(stock, was, limit, menu) returns branch
      and of_branch(branch, was) returns marked {
    every path in branch.splits.regrouped {
      marked.redivided.has(path) or branch.splits.forgets(path)
    }
  }

  claim if branches.make(stock, was, limit, menu) returns branch
      and of_branch(branch, was) returns marked {
    every path, widened in branch.splits.divisions {
      branch.splits.forgets(path)
        or marked.redivided.has(path)
        or (branch.divisions.get(path) is some(now) and stays(widened, now))
    }
  }
}

// Staff find a score in the folder where they found it before, whatever else has come or gone,
// unless it's split or the report marks a folder above it. Its card has to be the same in both
// runs.
pub proof fn scores_stay_put(
  before: [Card],
  after: [Card],
  was: Divisions,
  limits: (Limit, Limit),
  menu: Menu,
  card: Card,
  folder: Str,
) {
  claim if branches.make(before, was, limits.0, menu) returns first
      and branches.make(after, first.divisions, limits.1, menu) returns second
      and of_branch(second, first.divisions) returns marked {
    if should_stay(first, second, marked, card, folder) {
      tree.is_found_in(second.contents, "", card, folder)
    }
  }

  if branches.make(before, was, limits.0, menu) returns first
      and branches.make(after, first.divisions, limits.1, menu) returns second
      and of_branch(second, first.divisions) returns marked
      and should_stay(first, second, marked, card, folder) {
    prove every above, _ in first.divisions {
      if above != folder and is_within_folder(folder, above) { not second.splits.forgets(above) }
    } by {
      splits.forgets_for_a_reason(second.splits, above)
    }

    prove every above, widened in second.splits.divisions {
      if above != folder and is_within_folder(folder, above) {
        not second.splits.regrouped.has(above)
          and second.divisions.get(above) is some(now)
          and stays(widened, now)
          and first.divisions.get(above) is some(familiar)
          and revision.keeps_ranges(familiar, now, above, second.splits.replaced.keys())
      }
    } by {
      if above != folder
          and is_within_folder(folder, above)
          and second.divisions.get(above) is some(now)
          and first.divisions.get(above) is some(familiar) {
        prove stays(widened, now)
      }
    }

    tree.card_stays_put(
      filing(first),
      filing(second),
      second.splits.replaced.keys(),
      "",
      card,
      folder,
    )
  }
}

spec fn should_stay(first: Branch, second: Branch, marked: Marks, card: Card, folder: Str) -> Bool {
  first.stock.has(card)
    and second.stock.has(card)
    and tree.is_found_in(first.contents, "", card, folder)
    and not any above in marked.redivided { above != folder and is_within_folder(folder, above) }
    and not any range, _ in second.splits.replaced { is_within_folder(folder, range) }
}

spec fn filing(branch: Branch) -> tree.Filing {
  tree.Filing { contents: branch.contents, stock: branch.stock, divisions: branch.divisions }
}
