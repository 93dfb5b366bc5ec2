// What editors and other tools leave in the scheduler's folder, such as locks, backups and .git.
import io

// The path is one below the scheduler's folder, so the names that lead to that folder don't count.
pub fn is_clutter(path: Str) -> Bool {
  path.split('/')
    .any(name => name.starts_with(".") or name.starts_with("~$") or name.ends_with("~"))
}

// Lists all that's below a folder but its clutter, in order of path. Folder.walk won't do, since it
// looks up every name that it finds, and fails if it can't.
pub fn list_without(folder: io.Folder) -> List<io.Entry> {
  var found = entries_in(folder, ""), next: Size = 0
  while next < found.size {
    if found[next].stat.kind is :folder { found.append(entries_in(folder, found[next].name)) }
    next += 1
  }

  found.sort_by(entry => entry.name[..])
  found
}

// Lists one level. Like Folder.walk, it passes over whatever has gone since its name was seen.
fn entries_in(folder: io.Folder, parent: Str) -> List<io.Entry> {
  names = folder.list_names(parent) catch e {
    if e.reason is :missing and parent != "" { return [] }
    fail e
  }

  var found = List<io.Entry>()
  for name in names {
    path = path_of(parent, name)
    if is_clutter(path) { continue }
    if folder.stat(path) is some(stat) { found.push(io.Entry { name: path, stat }) }
  }

  found
}

fn path_of(parent: Str, name: Str) -> Text {
  if parent == "" { name } else { "{parent}/{name}" }
}
