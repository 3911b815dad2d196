// Lemmas about the divisions that a tree leaves for the next run.
part of tree

// A branch only depends on the divisions at its own paths.
proof fn stays_remembered(
  contents: Contents,
  stock: [Card],
  path: Str,
  was: Divisions,
  now: Divisions,
) {
  require is_filed_by(contents, stock, path, was)
  require every place: Text {
    if is_within_folder(place, path) { now.get(place) == was.get(place) }
  }

  claim is_filed_by(contents, stock, path, now)

  if contents is :folders(folders) {
    prove every folder in folders {
      is_filed_by(folder.contents, stock_in(folder, stock), folder.path, now)
    } by {
      stays_remembered(folder.contents, stock_in(folder, stock), folder.path, was, now)
    }
  }
}

proof fn is_found_below(
  contents: Contents,
  stock: [Card],
  path: Str,
  divisions: Divisions,
  card: Card,
  place: Str,
) {
  require is_filed_by(contents, stock, path, divisions), is_well_named(contents)
  claim if is_found_in(contents, path, card, place) { is_within_folder(place, path) }

  if contents is :folders(folders) {
    prove every folder in folders {
      if is_found_in(folder.contents, folder.path, card, place) {
        is_within_folder(place, folder.path)
      }
    } by {
      is_found_below(folder.contents, stock_in(folder, stock), folder.path, divisions, card, place)
    }
  }
}

// A folder as one run left it.
pub spec data Filing { contents: Contents, stock: [Card], divisions: Divisions }

// A card is still found in a folder, if the divisions above that folder have stayed, but for the
// splitting of other ranges.
pub proof fn card_stays_put(
  was: Filing,
  now: Filing,
  replaced: [Text],
  path: Str,
  card: Card,
  place: Str,
) {
  require is_filed_by(was.contents, was.stock, path, was.divisions), is_well_named(was.contents)
  require is_filed_by(now.contents, now.stock, path, now.divisions), is_well_named(now.contents)
  require was.stock.has(card), now.stock.has(card), is_found_in(was.contents, path, card, place)
  require every above, familiar in was.divisions {
    if above != place and is_within_folder(place, above) {
      now.divisions.get(above) is some(division)
        and (stays(familiar, division) or keeps_ranges(familiar, division, above, replaced))
    }
  }

  require not any range in replaced { is_within_folder(place, range) }
  claim is_found_in(now.contents, path, card, place)
  decreases place.size - path.size

  if place == path { return }
  is_found_below(was.contents, was.stock, path, was.divisions, card, place)
  :folders(old_folders) = was.contents else return
  :folders(new_folders) = now.contents else return
  familiar = was.divisions.get(path) else return
  division = now.divisions.get(path) else return
  folder = old_folders.first_where(
    each => each.label.admits(card) and is_found_in(each.contents, each.path, card, place)
  ) else return
  prove familiar.labels_for(was.stock).has(folder.label)
  is_found_below(
    folder.contents,
    stock_in(folder, was.stock),
    folder.path,
    was.divisions,
    card,
    place,
  )
  if stays(familiar, division) {
    revision.card_keeps_its_folder(familiar, division, card, folder.label)
  } else {
    prove not is_replaced(folder.label, path, replaced)
    prove division.all_labels().has(folder.label)
  }

  label = division.all_labels()
      .first_where(each => each.admits(card) and each.is_named_like(folder.label))
    else return
  prove division.labels_for(now.stock).has(label)
  successor = new_folders.first_where(each => each.label == label) else return
  prove successor.name == folder.name
  card_stays_put(
    Filing { ..was, contents: folder.contents, stock: stock_in(folder, was.stock) },
    Filing { ..now, contents: successor.contents, stock: stock_in(successor, now.stock) },
    replaced,
    folder.path,
    card,
    place,
  )
}
