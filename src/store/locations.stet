// Where a store may be, and which folders may be published in one.
//
// A new store's path is a system.Setting, the text that the operator typed, because it has to be
// taken apart and climbed. A Path doesn't allow that, and plain text can't become a path again. The
// constants that are joined to it are Literals, since any other text would count as data.
part of store

// Judges where a store is, or would be, before any folder is made for it.
fn require_safe_location(path: system.Setting, drop_path: Path) {
  // A mistyped folder mustn't leave a new store behind.
  drop = open_drop(drop_path)
  shelf_path: system.Setting = "{path}/{shelf}"
  if io.is_within("{shelf_path}", drop_path) {
    fail Refused { reason: "the store can't be inside the folder that's published" }
  }

  (existing, missing) = split_at_missing(path)
  real_path = io.real_path("{existing}") + missing
  if shelved_names(real_path).any(name => is_generation(name) or is_working(name)) {
    fail Refused { reason: "the store can't be inside a published timetable" }
  }

  // A drop that's turned away, as when the two were swapped, mustn't leave a store in a timetable.
  if not io.exists("{shelf_path}") and is_in_timetable(existing) {
    _ = folders.check_without_clutter(drop)
  }
}

// Opens a folder that's to be published. What a killed run has left may pass the check, though
// some of its files are missing.
pub fn open_drop(path: Path) -> io.Folder {
  drop = io.Folder.open_to_read(path)
  if shelved_names(io.real_path(path)).any(name => is_working(name)) {
    fail Refused { reason: "that folder is ferry's own, and may have only part of a timetable" }
  }

  drop
}

// Returns the deepest folder along a path that's already there, and the rest, such as "/x/y".
fn split_at_missing(path: system.Setting) -> (system.Setting, Text) {
  var existing: system.Setting = if path.starts_with("/") { "/" } else { "." }
  var missing = ""
  for name in path.split_settings("/") {
    if name == "" or name == "." { continue }
    below = existing.join_path(name)
    if missing == "" and io.stat("{below}")?.kind == :folder {
      existing = below
    } else {
      missing.add("/{name}")
    }
  }

  (existing, missing)
}

// Whether this folder, or one above it, has a fleet. It climbs by `..`, which leads to the real
// parent even where the path came through a link. The real path is only text, and can't be opened,
// but it has one part for each folder from here to the root, so it says when to stop.
fn is_in_timetable(folder: system.Setting) -> Bool {
  var above = folder
  for _ in io.real_path("{folder}").split('/') {
    fleet = above.join_path("{timetable.fleet_file}")
    if io.exists("{fleet}") { return true }
    above = above.join_path("..")
  }

  false
}

// Returns the names by which a real path passes through the shelf of this store, or of any other.
fn shelved_names(real_path: Str) -> List<Text> {
  names = real_path.split('/').list()
  var found = List<Text>()
  for at in 1..names.size {
    if names[at - 1] == shelf { found.push(names[at]) }
  }

  found
}
