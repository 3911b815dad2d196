// Names and paths on the shelf.

// It's one step of a path, and staff can see it.
pub spec fn is_name(name: [u8]) -> Bool { name.size > 0 and name[0] != '.' and not name.has('/') }

// Names are made from what people typed, and nothing proves that they're fit for one folder. So
// they're checked on every run, before anything is written.
pub fn check_names(names: [Text]) {
  claim every name in names { is_name(name) }
  claim names.all_distinct(name => name)

  if names.any(name => name.is_empty() or name[0] == '.' or name.has('/')) {
    panic("a name has a slash, or would be hidden")
  }

  if Set.of(names).size != names.size { panic("two names in a folder are the same") }
}
