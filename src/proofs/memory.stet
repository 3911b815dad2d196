// Lemmas about the divisions that a tree leaves for the next run.
part of tree

// A branch only depends on the divisions at its own paths.
proof fn stays_remembered(
  contents: Contents,
  stock: [Card],
  path: Str,
  was: Divisions,
  now: Divisions,
) {
  require is_remembered(contents, stock, path, was)
  require every place: Text {
    if is_within_folder(place, path) { now.get(place) == was.get(place) }
  }

  claim is_remembered(contents, stock, path, now)

  if contents is :folders(folders) {
    prove every folder in folders {
      is_remembered(folder.contents, stock_in(folder, stock), folder.path, now)
    } by {
      stays_remembered(folder.contents, stock_in(folder, stock), folder.path, was, now)
    }
  }
}
