// Arranges the cards in a tree of folders.
part listing, proofs/listing, proofs/memory, proofs/nesting

import ./cards { Card, count_scores, one_per_score }
import ./choice { Menu }
import ./divisions { Division, Limit, Part }
import ./labels { Label }
import ./revision { is_replaced, keeps_ranges, stays }
import ./shelf_paths {
  Entry, check_names, has_folders_first, is_directly_in, is_at_or_below, is_name, is_prefix,
  is_within_folder, join_path, names_part_paths, neighbors_are_apart, path_in,
}

pub type Contents = links(List<Card>) | folders(List<Folder>)

pub data Folder {
  label: Label,
  name: Text,
  path: ProofOnly<Text>,  // its key among the divisions
  score_count: Size,
  contents: Contents,
}

// Returns a folder for a whole tree, to go inside another.
pub fn top_folder(label: Label, score_count: Size, take contents: Contents) -> Folder {
  Folder { label, name: label.folder_name(), path: proof_only(""), score_count, contents }
}

// Puts folders that were made separately side by side.
pub fn gather(take folders: List<Folder>) -> Contents {
  claim result is :folders(gathered) and gathered == old folders
  claim every limit: Int {
    if (old folders).size <= limit and every folder in old folders { folder.keeps_rules(limit) } {
      keeps_rules(result, limit)
    }
  }

  check_names(folders.map(folder => folder.name))
  prove every folder in folders {
    if is_truthful(folder.contents, []) and links_fit(folder.contents, [folder.label]) {
      is_truthful(folder.contents, [folder.label])
    }
  } by {
    only_links_matter(folder.contents, [folder.label])
  }

  :folders(folders)
}

pub spec fn Folder.keeps_rules(self, limit: Int) -> Bool {
  @name == @label.folder_name() and keeps_rules(@contents, limit) and links_fit(@contents, [@label])
}

// Each divided folder's division, by the folder's path. The top folder's is "". A folder that's out
// of stock keeps its division, for when the stock comes back.
pub type Divisions = Map<Text, Division>

pub fn are_sound(divisions: Divisions) -> Bool {
  divisions.all((_, division) => division.is_sound())
}

// Following labels that fit the card leads to a link to its score.
pub spec fn leads_to(contents: Contents, card: Card) -> Bool {
  match contents {
    :links(links) => any link in links { link.file == card.file }
    :folders(folders) => any folder in folders {
      folder.label.admits(card) and leads_to(folder.contents, card)
    }
  }
}

pub spec fn has_link(contents: Contents, card: Card) -> Bool {
  match contents {
    :links(links) => links.has(card)
    :folders(folders) => any folder in folders { has_link(folder.contents, card) }
  }
}

// Every link fits every label on the way to it.
pub spec fn is_truthful(contents: Contents, trail: [Label]) -> Bool {
  match contents {
    :links(links) => every link in links {
      every label in trail { label.admits(link) }
    }
    :folders(folders) => every folder in folders {
      is_truthful(folder.contents, trail + [folder.label])
    }
  }
}

pub spec fn is_within(contents: Contents, limit: Int) -> Bool {
  match contents {
    :links(links) => links.size <= limit
    :folders(folders) => folders.size <= limit
      and every folder in folders { is_within(folder.contents, limit) }
  }
}

// Each folder is named for its label, and no two entries of a folder have the same name.
pub spec fn is_well_named(contents: Contents) -> Bool {
  match contents {
    :links(links) => links.all_distinct(link => link.link.spelling)
      and every link in links { is_name(link.link.spelling) }
    :folders(folders) => folders.all_distinct(folder => folder.name) and every folder in folders {
      folder.name == folder.label.folder_name()
        and is_name(folder.name)
        and is_well_named(folder.contents)
    }
  }
}

pub spec fn keeps_rules(contents: Contents, limit: Int) -> Bool {
  is_truthful(contents, []) and is_within(contents, limit) and is_well_named(contents)
}

// The tree keeps the rules, and has just this stock.
pub spec fn shelves(contents: Contents, stock: [Card], limit: Int) -> Bool {
  keeps_rules(contents, limit)
    and (every card in stock { leads_to(contents, card) })
    and every card: Card {
      if has_link(contents, card) { stock.has(card) }
    }
}

// Every folder leads to all of its stock, and is divided by the division that's kept under its
// path, which has that stock on record. `stock` and `path` are those of the folder with these
// contents.
pub spec fn is_filed_by(
  contents: Contents,
  stock: [Card],
  path: Str,
  divisions: Divisions,
) -> Bool {
  if any card in stock { not leads_to(contents, card) } { return false }
  :folders(folders) = contents else return not divisions.has(path)
  division = divisions.get(path) else return false
  folders.map(folder => folder.label) == division.labels_for(stock)
    and (every card in stock { division.knows(card) })
    and every folder in folders {
      folder.path == path_in(path, folder.name)
        and is_filed_by(folder.contents, stock_in(folder, stock), folder.path, divisions)
    }
}

pub spec fn stock_in(folder: Folder, stock: [Card]) -> [Card] {
  stock.filter(card => folder.label.admits(card))
}

// The tree has a folder at `place`, whose stock the division would put in too many folders. With
// no division, it's the scores that are too many.
pub spec fn outgrows(
  contents: Contents,
  stock: [Card],
  path: Str,
  place: Str,
  division: Division?,
  limit: Int,
) -> Bool {
  if place == path {
    dividing = division else return count_scores(stock) > limit
    return dividing.labels_for(stock).size > limit
  }

  :folders(folders) = contents else return false
  any folder in folders {
    outgrows(folder.contents, stock_in(folder, stock), folder.path, place, division, limit)
  }
}

// Labels that fit the card lead to the folder at `place`, and on to a link to its score.
pub spec fn is_found_in(contents: Contents, path: Str, card: Card, place: Str) -> Bool {
  if place == path { return leads_to(contents, card) }
  :folders(folders) = contents else return false
  any folder in folders {
    folder.label.admits(card) and is_found_in(folder.contents, folder.path, card, place)
  }
}

pub fn arrange(
  cards: [Card],
  limit: Limit,
  edit divisions: Divisions,
  menu: Menu = :any_division,
) -> Contents {
  claim every card in cards { leads_to(result, card) }
  claim every card: Card {
    if has_link(result, card) { cards.has(card) }
  }

  claim is_truthful(result, [])
  claim is_within(result, limit)
  claim is_well_named(result)
  claim is_filed_by(result, cards, "", divisions)
  claim every place, familiar in old divisions {
    divisions.get(place) is some(now)
      and (stays(familiar, now) or outgrows(result, cards, "", place, familiar, limit))
  }

  claim every place, _ in divisions {
    (old divisions).has(place) or outgrows(result, cards, "", place, none, limit)
  }

  fill(cards, [], "", limit, menu, edit divisions)
}

// `trail` has the labels of the folder and those above it.
fn fill(
  cards: [Card],
  trail: [Label],
  path: Str,
  limit: Limit,
  menu: Menu,
  edit divisions: Divisions,
) -> Contents {
  proved require every card in cards {
    every label in trail { label.admits(card) }
  }

  claim every card in cards { leads_to(result, card) }
  claim every card: Card {
    if has_link(result, card) { cards.has(card) }
  }

  claim is_truthful(result, trail)
  claim is_within(result, limit)
  claim is_well_named(result)
  claim is_filed_by(result, cards, path, divisions)
  claim every place, familiar in old divisions {
    divisions.get(place) is some(now)
      and (stays(familiar, now) or outgrows(result, cards, path, place, familiar, limit))
  }

  claim every place, _ in divisions {
    (old divisions).has(place) or outgrows(result, cards, path, place, none, limit)
  }

  claim agree_outside(old divisions, divisions, path)

  scores = one_per_score(cards)
  if scores.size <= limit and not divisions.has(path) {
    check_names(scores.map(card => card.link.spelling))
    return :links(scores)
  }

  division = revision.settle(divisions.get(path), cards, trail, limit, menu)
  divisions[path] = division
  :folders(fill_parts(division.split(cards), trail, path, limit, menu, edit divisions))
}

fn fill_parts(
  parts: [Part],
  trail: [Label],
  path: Str,
  limit: Limit,
  menu: Menu,
  edit divisions: Divisions,
) -> List<Folder> {
  proved require every part in parts {
    every card in part.cards {
      every label in trail + [part.label] { label.admits(card) }
    }
  }

  claim result.size == parts.size and result.all_distinct(folder => folder.name)
  claim every at, folder in result { is_filled(folder, parts[at], trail, path, limit) }
  claim every at, folder in result {
    is_filed_by(folder.contents, parts[at].cards, folder.path, divisions)
  }

  claim every place, familiar in old divisions {
    divisions.get(place) is some(now)
      and (stays(familiar, now) or any at, folder in result {
        outgrows(folder.contents, parts[at].cards, folder.path, place, familiar, limit)
      })
  }

  claim every place, _ in divisions {
    (old divisions).has(place) or any at, folder in result {
      outgrows(folder.contents, parts[at].cards, folder.path, place, none, limit)
    }
  }

  claim agree_outside(old divisions, divisions, path)
    and divisions.get(path) == (old divisions).get(path)

  names = parts.map(part => part.label.folder_name())
  check_names(names)
  var folders = List<Folder>()
  for at, part in parts {
    invariant folders.size == at
    invariant every done, folder in folders {
      folder.name == names[done] and is_filled(folder, parts[done], trail, path, limit)
    }

    invariant every done, folder in folders {
      is_filed_by(folder.contents, parts[done].cards, folder.path, divisions)
    }

    invariant every place: Text {
      divisions.get(place) == (old divisions).get(place)
        or any name in names[..at] { is_within_folder(place, path_in(path, name)) }
    }

    name = names[at]
    spec before = divisions
    inner_path = join_path(path, name)
    contents = fill(part.cards, trail + [part.label], inner_path, limit, menu, edit divisions)

    // Neighbors have no path in common, so filling this folder left the earlier ones as they were.
    prove every other in names[..at] {
      every place: Text {
        not (is_within_folder(place, path_in(path, other)) and is_within_folder(place, inner_path))
      }
    } by {
      neighbors_are_apart(path, other, name, place)
    }

    prove every done, folder in folders {
      is_filed_by(folder.contents, parts[done].cards, folder.path, divisions)
    } by {
      stays_remembered(folder.contents, parts[done].cards, folder.path, before, divisions)
    }

    folders.push(Folder {
      label: part.label,
      name,
      path: proof_only(inner_path),
      score_count: part.score_count(),
      contents,
    })
  }

  folders
}

// What `fill` claims, of the folder that was made for this part.
spec fn is_filled(folder: Folder, part: Part, trail: [Label], path: Str, limit: Int) -> Bool {
  folder.label == part.label
    and folder.name == part.label.folder_name()
    and is_name(folder.name)
    and folder.path == path_in(path, folder.name)
    and is_well_named(folder.contents)
    and is_truthful(folder.contents, trail + [part.label])
    and is_within(folder.contents, limit)
    and (every card in part.cards { leads_to(folder.contents, card) })
    and every card: Card {
      if has_link(folder.contents, card) { part.cards.has(card) }
    }
}

// No division has changed, other than at this path and below it.
spec fn agree_outside(was: Divisions, now: Divisions, path: Str) -> Bool {
  every place: Text {
    is_within_folder(place, path) or now.get(place) == was.get(place)
  }
}
