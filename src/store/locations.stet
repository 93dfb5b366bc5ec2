// Where a store may be, and which folders may be published in one.
part of store

// Opens a folder that's to be published. What a killed run has left may pass the check, though
// some of its files are missing.
pub fn open_drop(path: Path) -> io.Folder {
  drop = io.Folder.open_to_read(path)
  if shelved_names(io.real_path(path)).any(name => is_working(name)) {
    fail Refused { reason: "that folder is ferry's own, and may have only part of a timetable" }
  }

  drop
}

// Returns the deepest folder along a path that's already there, and the rest, such as "/x/y".
fn split_at_missing(path: system.Setting) -> (system.Setting, Text) {
  var existing: system.Setting = if path.starts_with("/") { "/" } else { "." }
  var missing = ""
  for name in path.split_settings("/") {
    if name == "" or name == "." { continue }
    below = existing.join_path(name)
    if missing == "" and io.stat("{below}")?.kind == :folder {
      existing = below
    } else {
      missing.add("/{name}")
    }
  }

  (existing, missing)
}

// Whether this folder, or one above it, has a fleet.
fn is_in_timetable(folder: system.Setting) -> Bool {
  var above = folder
  for _ in io.real_path("{folder}").split('/') {
    if io.exists("{above.join_path("fleet.csv")}") { return true }
    above = above.join_path("..")
  }

  false
}

// Returns the names by which a real path passes through the shelf of this store, or of any other.
fn shelved_names(real_path: Str) -> List<Text> {
  names = real_path.split('/').list()
  var found = List<Text>()
  for at in 1..names.size {
    if names[at - 1] == shelf { found.push(names[at]) }
  }

  found
}
