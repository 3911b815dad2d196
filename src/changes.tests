fn folder(path: Str) -> Entry { Entry { path, file: none } }
fn link(path: Str, file: Str) -> Entry { Entry { path, file } }

test "what's already right is left alone, and a folder is emptied before it goes" {
  expect between(
    [folder("A"), link("A/x", "1"), folder("B"), link("B/y", "2")],
    [folder("A"), link("A/x", "1"), link("A/y", "2")],
  )
    == Changes {
      obstacles: [],
      additions: [link("A/y", "2")],
      leftovers: [link("B/y", "2"), folder("B")],
    }
}

test "what holds a name that's needed goes first" {
  expect between([link("x", "1")], [link("x", "2")]).obstacles == [link("x", "1")]
  expect between([link("air", "1")], [link("Air", "1")]).obstacles == [link("air", "1")]
  expect between([folder("A"), link("A/x", "1")], [link("A", "1")]).obstacles
    == [link("A/x", "1"), folder("A")]
}
