// What editors and other tools leave in the scheduler's folder, such as locks, backups and .git.
import io

// The path is one below the scheduler's folder, so the names that lead to that folder don't count.
pub fn is_clutter(path: Str) -> Bool {
  path.split('/')
    .any(name => name.starts_with(".") or name.starts_with("~$") or name.ends_with("~"))
}

// Lists all that's below a folder but its clutter, in order of path. Folder.walk won't do, since it
// looks up every name that it finds, and fails if it can't.
pub fn list_without(folder: io.Folder) -> List<io.Entry> {
  // Clutter is neither looked up, entered nor listed.
  claim before io.Folder.stat(_, path) { not is_clutter(path) }
  claim before io.Folder.list_names(_, path) { path == "" or not is_clutter(path) }
  claim if succeeds {
    every entry in result { not is_clutter(entry.name) }
  }

  // Nothing else is left out, at the top or in any folder that's found.
  claim if succeeds {
    has_level(result, folder, "") and every entry in result {
      if entry.stat.kind is :folder { has_level(result, folder, entry.name) }
    }
  }

  var found = entries_in(folder, ""), next: Size = 0
  while next < found.size {
    invariant next <= found.size and every entry in found { not is_clutter(entry.name) }
    invariant has_level(found, folder, "") and every entry in found[..next] {
      if entry.stat.kind is :folder { has_level(found, folder, entry.name) }
    }

    if found[next].stat.kind is :folder { found.append(entries_in(folder, found[next].name)) }
    next += 1
  }

  found.sort_by(entry => entry.name[..])
  found
}

spec fn has_level(found: [io.Entry], folder: io.Folder, parent: Str) -> Bool {
  any entries_in(listed, path) returned entries {
    identical(listed, folder) and path == parent and every entry in entries { found.has(entry) }
  }
}

// Lists one level. Like Folder.walk, it passes over whatever has gone since its name was seen.
fn entries_in(folder: io.Folder, parent: Str) -> List<io.Entry> {
  claim if succeeds {
    every entry in result { not is_clutter(entry.name) }
  }

  claim if succeeds {
    io.Folder.list_names(folder, parent) failed io.Error { reason: :missing, .. }
      or any io.Folder.list_names(listed, path) returned names {
        identical(listed, folder)
          and path == parent
          and every name in names { is_accounted_for(path_of(parent, name), folder, result) }
      }
  }

  names = folder.list_names(parent) catch e {
    if e.reason is :missing and parent != "" { return [] }
    fail e
  }

  var found = List<io.Entry>()
  for at, name in names {
    invariant every done in names[..at] { is_accounted_for(path_of(parent, done), folder, found) }

    path = path_of(parent, name)
    if is_clutter(path) { continue }
    if folder.stat(path) is some(stat) { found.push(io.Entry { name: path, stat }) }
  }

  found
}

spec fn is_accounted_for(path: Str, folder: io.Folder, found: [io.Entry]) -> Bool {
  is_clutter(path) or io.Folder.stat(folder, path) returned none or any entry in found {
    entry.name == path and io.Folder.stat(folder, path) returned some(entry.stat)
  }
}

fn path_of(parent: Str, name: Str) -> Text {
  if parent == "" { name } else { "{parent}/{name}" }
}
