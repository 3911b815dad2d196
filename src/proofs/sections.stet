// The terms for an index's claims, and lemmas about them.
part of indexes

// The section's folder is directly in this one, or in ranges that its value fits.
pub spec fn has_section(contents: Contents, section: Section) -> Bool {
  contents is :folders(folders) and any folder in folders {
    section.fills(folder) or (section.is_in(folder.label) and has_section(folder.contents, section))
  }
}

// There's nothing else above the sections but ranges of the attribute.
pub spec fn is_made_of(contents: Contents, attribute: Attribute, sections: Sections) -> Bool {
  contents is :folders(folders) and every folder in folders {
    (any _, section in sections { section.fills(folder) })
      or (folder.label.is_range_of(attribute) and is_made_of(folder.contents, attribute, sections))
  }
}

spec fn Section.fills(self, folder: Folder) -> Bool {
  folder.label == @label and folder.contents == @branch.contents
}

spec fn Section.is_in(self, range: Label) -> Bool {
  range.is_range_of(@label.attribute) and range.admits(@stand_in)
}

// Its cards fit its label, and any range of the attribute that its stand-in fits.
spec fn Section.is_sound(self, attribute: Attribute, limit: Int) -> Bool {
  @label.attribute == attribute
    and @label.condition is :equals(_) | :unknown
    and tree.shelves(@branch.contents, @branch.stock, limit)
    and every card in @branch.stock {
      @label.admits(card) and are_alike(card, @stand_in, attribute)
    }
}

// It has all of the stock that its label fits, which is all that has this id.
spec fn Section.is_for(self, id: Str, attribute: Attribute, stock: [Card], limit: Int) -> Bool {
  @stand_in.file == id
    and @is_sound(attribute, limit)
    and (every card in @branch.stock { stock.has(card) })
    and every card in stock {
      if @label.admits(card) or id_of(card, attribute) == id { @branch.stock.has(card) }
    }
}

spec fn stock_of(id: Str, attribute: Attribute, stock: [Card]) -> [Card] {
  stock.filter(card => id_of(card, attribute) == id)
}

spec fn IndexMemory.divisions_of(self, id: Text) -> Divisions {
  @sections.get(id)?.divisions else Map()
}

spec fn is_outline(
  outline: Contents,
  attribute: Attribute,
  sections: Sections,
  limit: Int,
) -> Bool {
  tree.keeps_rules(outline, limit)
    and (every id, section in sections {
      section.stand_in.file == id and section.is_sound(attribute, limit)
    })
    and every card: Card {
      if has_link(outline, card) {
        sections.get(card.file) is some(section) and section.stand_in == card
      }
    }
}

// Every link comes from a section whose stand-in is in the outline.
spec fn follows(contents: Contents, outline: Contents, sections: Sections) -> Bool {
  every card: Card {
    if has_link(contents, card) {
      any _, section in sections {
        section.branch.stock.has(card) and has_link(outline, section.stand_in)
      }
    }
  }
}

proof fn section_is_reached(contents: Contents, section: Section, limit: Int, card: Card) {
  require section.is_sound(section.label.attribute, limit), section.branch.stock.has(card)
  claim if has_section(contents, section) { leads_to(contents, card) }

  if contents is :folders(folders) {
    prove every folder in folders {
      if has_section(folder.contents, section) { leads_to(folder.contents, card) }
    } by {
      section_is_reached(folder.contents, section, limit, card)
    }
  }
}
