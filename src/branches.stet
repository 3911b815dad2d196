// Carries a folder and all that's inside it over to new stock. Paths start from that folder, so a
// branch can be anywhere on the shelf.
import ./cards { Card }
import ./choice { Menu }
import ./divisions { Limit }
import ./revision
import ./shelf_paths { is_within_folder }
import ./splits { Draft, Splits }
import ./tree { Contents, Divisions }

pub data Branch {
  stock: ProofOnly<List<Card>>,
  draft: ProofOnly<Contents>,  // the tree as it would be if no range were split
  contents: Contents,
  divisions: Divisions,
  splits: Splits,
}

pub fn make(stock: [Card], was: Divisions, limit: Limit, menu: Menu = :any_division) -> Branch {
  claim result.stock == stock
  claim tree.shelves(result.contents, stock, limit)

  // The divisions that the tree uses are remembered. Away from a split, an old one stays, unless it
  // would have too many entries.
  claim tree.is_filed_by(result.contents, stock, "", result.divisions)
  claim every path, familiar in was {
    if not result.splits.forgets(path) and not result.splits.divisions.has(path) {
      result.divisions.get(path) is some(now)
        and (revision.stays(familiar, now)
          or tree.outgrows(result.contents, stock, "", path, familiar, limit))
    }
  }

  // A range is only split if it or a folder inside it would have too many entries.
  claim every range, _ in result.splits.replaced {
    any path: Text {
      is_within_folder(path, range)
        and tree.outgrows(result.draft, stock, "", path, was.get(path), limit)
    }
  }

  // The folder that it was in keeps its other ranges, unless it's regrouped, and is still divided.
  claim result.splits.spares_neighbors(was)
  claim every path, _ in result.splits.divisions {
    result.splits.forgets(path) or result.divisions.has(path)
  }

  var divisions = was
  var contents = tree.arrange(stock, limit, edit divisions, menu)
  spec draft = contents
  found = splits.find(contents, Draft { was: was, now: divisions, limit: limit })
  if not found.replaced.is_empty() {
    divisions = found.revise(was)
    contents = tree.arrange(stock, limit, edit divisions, menu)
  }

  Branch { stock: proof_only(stock), draft: proof_only(draft), contents, divisions, splits: found }
}
