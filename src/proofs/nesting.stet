// Lemmas for putting one tree inside another.
part of tree

// The labels above a tree only have to fit its links.
pub proof fn only_links_matter(contents: Contents, trail: [Label]) {
  claim is_truthful(contents, trail) == (is_truthful(contents, []) and links_fit(contents, trail))

  if contents is :folders(folders) {
    prove every folder in folders {
      is_truthful(folder.contents, trail + [folder.label])
        == (is_truthful(folder.contents, [folder.label]) and links_fit(folder.contents, trail))
    } by {
      only_links_matter(folder.contents, trail + [folder.label])
      only_links_matter(folder.contents, [folder.label])
    }
  }
}

pub spec fn links_fit(contents: Contents, trail: [Label]) -> Bool {
  every card: Card {
    if has_link(contents, card) {
      every label in trail { label.admits(card) }
    }
  }
}
