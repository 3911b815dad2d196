// Lays out each way in, and puts them together as one tree.
part of plan

// One way, with paths that start from its folder.
data Layout { contents: Contents, marks: Marks, memory: WayMemory }

type WayMemory = mixed(Divisions) | index(Attribute, IndexMemory)

// Returns the whole tree and its marks, and puts each way's divisions in the new memory.
fn lay_out_ways(
  stock: [Card],
  score_count: Size,
  was: Memory,
  edit memory: Memory,
) -> (Contents, Marks) {
  proved require memory.ways.size <= memory.max_entries
  claim memory.ways == (old memory).ways and memory.max_entries == (old memory).max_entries
  claim tree.shelves(result.0, stock, memory.max_entries)
  claim has_its_ways(result.0, result.1, stock, was, memory)

  chosen = memory.ways
  limit = memory.max_entries
  var folders = List<Folder>(), marked = Marks {}
  spec var layouts: List<Layout> = []
  for at, way in chosen {
    invariant folders.size == at and memory.ways == chosen and memory.max_entries == limit
    invariant every folder in folders {
      folder.label.condition is :anything(_)
        and folder.keeps_rules(limit)
        and tree.shelves(folder.contents, stock, limit)
    }

    invariant layouts.size == at
    invariant every done, made in layouts {
      identical(made, lay_out(chosen[done], stock, was, limit))
    }

    invariant every done, made in layouts {
      folders[done].label == chosen[done].label()
        and folders[done].contents == made.contents
        and made.memory.attribute() == chosen[done].attribute
    }

    invariant every made in layouts { memory.keeps(made.memory) }
    invariant if at == 0 {
      marked == Marks {}
    } else {
      chosen.size > 1 or was.ways.size > 1 or marked == lay_out(chosen[0], stock, was, limit).marks
    }

    layout = lay_out(way, stock, was, limit)
    spec layouts = layouts + [layout]
    marked.add(layout.marks, from: way.path_among(was.ways), to: way.path_among(chosen))
    folders.push(tree.top_folder(way.label(), score_count, take layout.contents))
    memory.keep(take layout.memory)
  }

  if chosen.size == 1 { return (folders.remove(0).contents, marked) }

  top = tree.gather(folders)
  (top, marked)
}

// The tree is the only way, or has just a folder for each. `now` remembers them all.
spec fn has_its_ways(
  contents: Contents,
  marked: Marks,
  stock: [Card],
  was: Memory,
  now: Memory,
) -> Bool {
  if stock.size > Size.max_items() { return false }
  if now.ways is [only] {
    layout = lay_out(only, stock, was, now.max_entries)
    return contents == layout.contents
      and (was.ways.size > 1 or marked == layout.marks)
      and now.keeps(layout.memory)
  }

  contents is :folders(folders) and folders.size == now.ways.size and every at, way in now.ways {
    layout = lay_out(way, stock, was, now.max_entries)
    folders[at].label == way.label()
      and folders[at].contents == layout.contents
      and now.keeps(layout.memory)
  }
}

fn Memory.keep(edit self, take way: WayMemory) {
  claim @keeps(old way) and @ways == old @ways and @max_entries == old @max_entries
  claim every other: WayMemory {
    if other.attribute() != (old way).attribute() and (old self).keeps(other) { @keeps(other) }
  }

  match take way {
    :mixed(divisions) => @divisions = divisions
    :index(attribute, index) => @indexes[attribute] = index
  }
}

spec fn WayMemory.attribute(self) -> Attribute? {
  if self is :index(attribute, _) { attribute } else { none }
}

spec fn Memory.keeps(self, way: WayMemory) -> Bool {
  match way {
    :mixed(divisions) => identical(@divisions, divisions)
    :index(attribute, index) => @indexes.get(attribute) is some(kept) and identical(kept, index)
  }
}

fn lay_out(way: Way, stock: [Card], was: Memory, limit: Limit) -> Layout {
  claim tree.shelves(result.contents, stock, limit)
  claim if way.attribute is some(attribute) {
    index = indexes.make(attribute, stock, was.indexes.get(attribute) else IndexMemory {}, limit)
    result.contents == index.contents and identical(result.memory, :index(attribute, index.memory))
  } else {
    branch = branches.make(stock, was.divisions, limit)
    result.contents == branch.contents
      and result.marks == marks.of_branch(branch, was.divisions)
      and identical(result.memory, :mixed(branch.divisions))
  }

  attribute = way.attribute else {
    branch = branches.make(stock, was.divisions, limit)
    return Layout {
      marks: marks.of_branch(branch, was.divisions),
      contents: take branch.contents,
      memory: :mixed(take branch.divisions),
    }
  }

  familiar = was.indexes.get(attribute)
  index = indexes.make(attribute, stock, familiar else IndexMemory {}, limit)
  Layout {
    marks: marks.of_index(index, familiar),
    contents: take index.contents,
    memory: :index(attribute, take index.memory),
  }
}
