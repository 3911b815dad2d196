// The shelf on disk. This is the only module that writes, and it follows no link.
import file_details
import io
import json
import system
import unix { FileControl }
import ./browser_files
import ./catalog { Score }
import ./changes { Changes }
import ./link_targets { Places }
import ./plan { Memory }
import ./refusals { Refusal }
import ./shelf_paths { Entry, can_be_opened, is_at_or_below }
import ./ways { Ways }

// This file also marks a folder as a shelf, whose links and folders the command may remove.
const memory_file = ".shelves.json"

pub type Shelf {
  folder: io.Folder,
  places: Places,
  _lock: io.Lock,
  hidden: List<Text>,            // the paths of what begins with a dot, which is left alone
  left_by_browsers: List<Text>,  // their paths
  pub readonly entries: List<Entry>,
  pub readonly memory: Memory,
  pub readonly is_new: Bool,  // no run has been applied to it yet
}
  claim if @is_new { identical(@memory, Memory {}) }

pub fn Shelf.ways(self) -> Ways? {
  if @is_new { none } else { @memory.ways }
}

// Returns none if there's no such folder yet.
pub fn open_to_preview(path: Path, scores: Path) -> Shelf? {
  folder = io.Folder.open_to_read(path) catch io.Error { reason: :missing, .. } { return none }
  lock = folder.lock(shared: true)
  survey(folder, lock, places_of(path, scores))
}

pub fn open_to_change(path: Path, scores: Path) -> Shelf {
  folder = io.Folder.open_or_create(path)
  lock = folder.lock()
  survey(folder, lock, places_of(path, scores))
}

fn places_of(shelf: Path, scores: Path) -> Places {
  Places { scores: io.real_path(scores), shelf: io.real_path(shelf) }
}

fn survey(take folder: io.Folder, take lock: io.Lock, take places: Places) -> Shelf {
  saved = read_memory(folder)
  var entries = List<Entry>(), reasons = List<Text>()
  var hidden = List<Text>(), left_by_browsers = List<Text>()
  for found in folder.walk(enter: path => not is_hidden(path)) {
    if browser_files.is_one(found.name, found.stat) {
      left_by_browsers.push(found.name)
    } else if is_hidden(found.name) {
      hidden.push(found.name)
    } else if found.stat.kind is :folder {
      entries.push(Entry { path: found.name, file: none })
    } else if found.stat.kind is :link {
      target = system.decode_file_name(file_details.link_target_in(folder, found.name))
      entries.push(Entry { path: found.name, file: places.file(found.name, target) })
    } else {
      reasons.push("{folder.name_of(found.name)} isn't a link. Move it off the shelf")
    }
  }

  if not reasons.is_empty() { fail Refusal { reasons } }
  Shelf {
    folder,
    places,
    _lock: lock,
    hidden,
    left_by_browsers,
    entries,
    memory: saved else Memory {},
    is_new: saved is none,
  }
}

fn is_hidden(path: Str) -> Bool { path.starts_with(".") or path.contains("/.") }

fn is_overlooked(found: io.Entry) -> Bool {
  is_hidden(found.name) or browser_files.is_one(found.name, found.stat)
}

fn read_memory(folder: io.Folder) -> Memory? {
  saved = folder.read(memory_file) catch io.Error { reason: :missing, .. } {
    if folder.list().all(found => is_overlooked(found)) { return none }
    fail Refusal { reasons: ["{folder.name} isn't a shelf, and isn't empty. Choose a new folder"] }
  }

  damaged = "{folder.name_of(memory_file)} is damaged"
  memory = json.decode<Memory>(saved) catch e { fail Refusal { reasons: ["{damaged}: {e}"] } }
  if not memory.is_sound() {
    fail Refusal { reasons: ["{damaged}: a division's names or ranges have been altered"] }
  }

  memory
}

// This counts from the shelf, which may be moved or mounted elsewhere, and leaves room for its
// path.
const max_path_bytes = 3800

// The command could make longer paths, a folder at a time, but other programs couldn't open them.
pub fn check_depth(entries: [Entry]) {
  claim if succeeds {
    every entry in entries { can_be_opened(entry) }
  }

  if entries.any(entry => entry.path.size > max_path_bytes) {
    problem = "a branch would be too deep for its scores to be opened"
    fail Refusal { reasons: ["{problem}. Build a shelf in a new folder, or raise --max-entries"] }
  }
}

// This ignores case, as some disks do.
pub fn Shelf.has_browser_file_in_way(self, wanted: Entry) -> Bool {
  browser_files.is_named(wanted.path)
    and not @entries.has(wanted)
    and @left_by_browsers.any(path => path.equals_no_case_ascii(wanted.path))
}

// Refuses changes that couldn't be finished, or that would take a score for a browser's file.
pub fn Shelf.check(self, changes: Changes, scores: [Score]) {
  var reasons = changes.additions
    .filter(entry => @has_browser_file_in_way(entry))
    .map(link => "{@folder.name_of(link.path)} is in a pinned link's way. Move it off the shelf")
  going = Set.of(changes.removals().map(entry => entry.path))
  on_shelf = scores.filter_map(score => @places.path_on_shelf(score.file))
  for path in Set.of(@hidden + on_shelf) {
    if going.has(path.cut_last('/').0) {
      reasons.push("{@folder.name_of(path)} is in a folder that has to go. Move it off the shelf")
    }
  }

  if not reasons.is_empty() { fail Refusal { reasons } }
}

// The memory is saved first. So if this is cut short, the next run plans the same tree, and
// finishes it.
pub fn Shelf.apply(self, memory: Memory, changes: Changes) {
  // No file is moved, none is written but the shelf's own memory, and none is removed but a
  // browser's.
  claim before io.Folder.save(_, path, saved, _, _) {
    path == memory_file and saved == json.encode(memory)
  }

  claim before io.Folder.remove(_, path, _) {
    last io.Folder.stat(_, looked_at) returned some(stat)
      and looked_at == path
      and (stat.kind is :link | :folder or browser_files.is_one(path, stat))
  }

  claim never uses files except [
    files.read,
    io.Folder.save,
    io.Folder.remove,
    io.Folder.make_folders,
    io.Folder.sync_tree,
    FileControl.any_link_in,
  ]

  // It makes only the changes that it's given, and only once the memory is safe.
  claim never uses FileControl.any_link_in except [make_link]
  claim before make_link(_, path, target) {
    io.Folder.save returned _ and any entry in changes.additions {
      entry.path == path and entry.file is some(file) and target == @places.target(path, file)
    }
  }

  claim before io.Folder.remove(_, path, _) {
    io.Folder.save returned _
      and any entry in changes.obstacles + changes.leftovers { goes_with(path, entry) }
  }

  claim before io.Folder.make_folders(_, path, _, _) {
    io.Folder.save returned _
      and any entry in changes.additions { entry.path == path and entry.file is none }
  }

  // If it succeeds, it has made them all.
  claim if succeeds { io.Folder.save returned _ }
  claim if succeeds {
    every entry in changes.obstacles + changes.leftovers { remove(_, entry.path) returned _ }
  }

  claim if succeeds {
    every entry in changes.additions {
      if entry.file is none {
        io.Folder.make_folders(_, entry.path, _, _) returned _
      } else {
        make_link(_, entry.path, _) returned _
      }
    }
  }

  @folder.save(memory_file, json.encode(memory))
  for entry in changes.obstacles { take_away(@folder, entry) }
  for entry in changes.additions {
    if entry.file is some(file) {
      make_link(@folder, entry.path, @places.target(entry.path, file))
    } else {
      @folder.make_folders(entry.path, durable: false)
    }
  }

  // A score's new link has to survive a power cut before its old one goes.
  @folder.sync_tree()
  if changes.leftovers.is_empty() { return }
  for entry in changes.leftovers { take_away(@folder, entry) }
  @folder.sync_tree()
}

// The path is the entry's own, or that of a browser's file inside it.
spec fn goes_with(path: Str, entry: Entry) -> Bool {
  path == entry.path
    or (entry.file is none and is_at_or_below(path, entry.path) and browser_files.is_named(path))
}

// The usual calls only link to what the program may change, and it mustn't change the scores.
fn make_link(folder: io.Folder, path: Str, target: Str) {
  folder.with_parent(path, (parent, name) => {
    made = FileControl.any_link_in(
      system.raw_name_bytes(target),
      parent.handle,
      system.raw_name_bytes(name),
    )
    if made is :failed(reason) { fail reason }
  })
}

fn take_away(folder: io.Folder, entry: Entry) {
  if entry.file is none { remove_browser_files(folder, entry.path) }
  remove(folder, entry.path)
}

// This looks again, since staff don't take the lock, and may have saved a file over a link. A
// folder is only removed if it's empty.
fn remove(folder: io.Folder, path: Str) {
  stat = folder.stat(path) else return
  if stat.kind is not :link | :folder { fail folder.error(path, :changed) }
  folder.remove(path, durable: false)
}

// These are looked for at the last moment, since staff may be browsing the folder during the run.
fn remove_browser_files(folder: io.Folder, path: Str) {
  if folder.stat(path)?.kind is not some(:folder) { return }
  for name in folder.list_names(path) {
    inner = "{path}/{name}"
    if folder.stat(inner) is some(stat) and browser_files.is_one(inner, stat) {
      folder.remove(inner, durable: false)
    }
  }
}
