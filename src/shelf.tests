import system { FakeDisk }
import ./sample_plans { plan_catalog }
import ./samples

const stock: Text = samples.catalog_of([(2, "Bach,Oboe,,"), (1, "Bach,Harp,,")])

fn disk_with_scores() -> FakeDisk {
  var disk = FakeDisk.new()
  for number in 1..=3 {
    disk.files["scores/{number}.pdf"] = copy "music {number}".bytes
  }

  disk
}

with Fs, Disk, FileInfo, FileControl = disk_with_scores()

fn shelve(limit: Int) -> Changes {
  opened = open_to_change("shelf", "scores")
  planned = plan_catalog(stock, opened.memory, limit)
  needed = changes.between(opened.entries, planned.entries)
  opened.apply(planned.memory, needed)
  needed
}

fn links() -> List<Entry> {
  opened = open_to_preview("shelf", "scores") else panic("the shelf was made")
  opened.entries.filter(entry => entry.file is not none)
}

fn check_scores_are_reachable() {
  present = links()
  for number in 1..=3 {
    expect present.any(link => link.file == "{number}.pdf")
    expect io.read_text("scores/{number}.pdf") == "music {number}"
  }
}

fn check_next_run_finishes() {
  _ = shelve(2)
  Disk.restart(0)
  expect links().map(link => link.path) == [
    "Instrument - Harp/Piece 3 - Bach.pdf",
    "Instrument - Oboe/Piece 1 - Bach.pdf",
    "Instrument - Oboe/Piece 2 - Bach.pdf",
  ]
}

test "scores stay reachable if the power fails as they move, and the next run finishes" {
  _ = shelve(3)
  Disk.power_loss_after = each(0..25)
  _ = shelve(2) catch _ {}
  Disk.restart(each(0..10))
  check_scores_are_reachable()
  check_next_run_finishes()
}

test "scores stay reachable if the disk fails as they move, and the next run finishes" {
  _ = shelve(3)
  Fs.failing_changes = [each(0..25)]
  _ = shelve(2) catch _ {}
  Fs.failing_changes = []
  check_scores_are_reachable()
  check_next_run_finishes()
}

test "a file that's saved over a link during the run is kept" {
  _ = shelve(3)
  opened = open_to_change("shelf", "scores")
  io.remove("shelf/Piece 1 - Bach.pdf")
  io.save("shelf/Piece 1 - Bach.pdf", "fingerings")
  expect opened.apply(opened.memory, changes.between(opened.entries, [])) fails io.Error {
    reason: :changed,
    ..,
  }

  expect io.read_text("shelf/Piece 1 - Bach.pdf") == "fingerings"
}

test "a browser's file that's left during the run goes with its folder, and no other does" {
  _ = shelve(2)
  opened = open_to_change("shelf", "scores")
  io.save("shelf/Instrument - Oboe/.DS_Store", "view")
  io.save("shelf/Instrument - Harp/notes.txt", "pedals")
  expect opened.apply(opened.memory, changes.between(opened.entries, [])) fails io.Error {
    reason: :not_empty,
    ..,
  }

  expect not io.exists("shelf/Instrument - Oboe")
  expect io.read_text("shelf/Instrument - Harp/notes.txt") == "pedals"
}

test "a path may have 3,800 bytes, and no more" {
  check_depth([Entry { path: "é/".repeat(1266) + "ab", file: "1.pdf" }])
  expect check_depth([Entry { path: "é/".repeat(1266) + "abc", file: "1.pdf" }]) fails Refusal {
    ..,
  }
}
