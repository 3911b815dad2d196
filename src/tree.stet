// Arranges the cards in a tree of folders.
part listing, proofs/listing

import ./cards { Card, one_per_score }
import ./divisions { Division, Limit }
import ./labels { Label }
import ./revision
import ./shelf_paths {
  Entry, check_names, has_folders_first, is_directly_in, is_from, is_name, is_prefix,
  names_part_paths,
}

pub type Contents = links(List<Card>) | folders(List<Folder>)
pub data Folder { label: Label, name: Text, score_count: Size, contents: Contents }

// Each divided folder's division, by the folder's path. The top folder's is "". A folder that's out
// of stock keeps its division, for when the stock comes back.
pub type Divisions = Map<Text, Division>

// Following labels that fit the card leads to a link to its score.
pub spec fn leads_to(contents: Contents, card: Card) -> Bool {
  match contents {
    :links(links) => any link in links { link.file == card.file }
    :folders(folders) => any folder in folders {
      folder.label.admits(card) and leads_to(folder.contents, card)
    }
  }
}

pub spec fn has_link(contents: Contents, card: Card) -> Bool {
  match contents {
    :links(links) => links.has(card)
    :folders(folders) => any folder in folders { has_link(folder.contents, card) }
  }
}

// Every link fits every label on the way to it.
pub spec fn is_truthful(contents: Contents, trail: [Label]) -> Bool {
  match contents {
    :links(links) => every link in links {
      every label in trail { label.admits(link) }
    }
    :folders(folders) => every folder in folders {
      is_truthful(folder.contents, trail + [folder.label])
    }
  }
}

pub spec fn is_within(contents: Contents, limit: Int) -> Bool {
  match contents {
    :links(links) => links.size <= limit
    :folders(folders) => folders.size <= limit
      and every folder in folders { is_within(folder.contents, limit) }
  }
}

// Each folder is named for its label, and no two entries of a folder have the same name.
pub spec fn is_well_named(contents: Contents) -> Bool {
  match contents {
    :links(links) => links.all_distinct(link => link.link.spelling)
      and every link in links { is_name(link.link.spelling) }
    :folders(folders) => folders.all_distinct(folder => folder.name) and every folder in folders {
      folder.name == folder.label.folder_name()
        and is_name(folder.name)
        and is_well_named(folder.contents)
    }
  }
}

pub fn arrange(cards: [Card], limit: Limit, edit divisions: Divisions) -> Contents {
  claim every card in cards { leads_to(result, card) }
  claim every card: Card {
    if has_link(result, card) { cards.has(card) }
  }

  claim is_truthful(result, [])
  claim is_within(result, limit)
  claim is_well_named(result)

  fill(cards, [], limit, edit divisions)
}

// `trail` has the labels of the folder and those above it.
fn fill(cards: [Card], trail: [Label], limit: Limit, edit divisions: Divisions) -> Contents {
  proved require every card in cards {
    every label in trail { label.admits(card) }
  }

  claim every card in cards { leads_to(result, card) }
  claim every card: Card {
    if has_link(result, card) { cards.has(card) }
  }

  claim is_truthful(result, trail)
  claim is_within(result, limit)
  claim is_well_named(result)

  path = trail.map(label => label.folder_name()).join("/")
  scores = one_per_score(cards)
  if scores.size <= limit and not divisions.has(path) {
    check_names(scores.map(card => card.link.spelling))
    prove scores.all_distinct(link => link.link.spelling)
    prove every link in scores { is_name(link.link.spelling) }
    return :links(scores)
  }

  division = revision.settle(divisions.get(path), cards, trail, limit)
  divisions[path] = division
  var folders = List<Folder>()
  parts = division.split(cards)
  for at, part in parts {
    invariant folders.size == at
    invariant every done in 0..at {
      folders[done].label == parts[done].label
        and every card in parts[done].cards { leads_to(folders[done].contents, card) }
    }

    invariant every folder in folders {
      folder.name == folder.label.folder_name() and is_well_named(folder.contents)
    }

    contents = fill(part.cards, trail + [part.label], limit, edit divisions)
    name = part.label.folder_name()
    folders.push(Folder { label: part.label, name, score_count: part.score_count(), contents })
  }

  check_names(folders.map(folder => folder.name))
  prove folders.all_distinct(folder => folder.name)
  prove every folder in folders { is_name(folder.name) }
  :folders(folders)
}
