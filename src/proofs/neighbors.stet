// Lemmas about what a split leaves alone.
part of splits

// Recording one folder's splits doesn't undo what was true of the others.
proof fn still_spares_neighbors(before: Splits, after: Splits, was: Divisions, path: Str) {
  require before.spares_neighbors(was)
  require every range, _ in before.replaced { after.replaced.has(range) }
  require every folder in before.regrouped { after.regrouped.has(folder) }
  require every folder in after.regrouped { before.regrouped.has(folder) or folder == path }
  require every other: Text {
    other == path or after.divisions.get(other) == before.divisions.get(other)
  }

  require was.get(path) is some(had)
    and after.divisions.get(path) is some(new)
    and after.spares(path, had, new)
  claim after.spares_neighbors(was)

  prove every other, now in after.divisions {
    was.get(other) is some(familiar) and after.spares(other, familiar, now)
  } by {
    if other != path and was.get(other) is some(familiar) {
      still_spares(before, after, other, familiar, now)
    }
  }
}

proof fn still_spares(before: Splits, after: Splits, path: Str, familiar: Division, now: Division) {
  require every range, _ in before.replaced { after.replaced.has(range) }
  require every folder in before.regrouped { after.regrouped.has(folder) }
  claim if before.spares(path, familiar, now) { after.spares(path, familiar, now) }
}

// What's forgotten is in a replaced range, or in a regrouped folder that isn't forgotten itself.
pub proof fn forgets_for_a_reason(splits: Splits, path: Str) {
  claim if splits.forgets(path) {
    (any range, _ in splits.replaced { is_within_folder(path, range) })
      or any top in splits.regrouped {
        top != path and is_within_folder(path, top) and not splits.forgets(top)
      }
  }

  decreases path.size

  prove every above in splits.regrouped {
    if above != path and is_within_folder(path, above) {
      (any range, _ in splits.replaced { is_within_folder(path, range) })
        or any top in splits.regrouped {
          top != path and is_within_folder(path, top) and not splits.forgets(top)
        }
    }
  } by {
    if above != path and is_within_folder(path, above) { forgets_for_a_reason(splits, above) }
  }
}
