import file_details
import io
import system { FakeDisk }

with Fs, Disk, FileInfo, FileControl = FakeDisk.new()

test "clutter goes by how a name begins or ends, and takes in all that's below it" {
  (above, below) = (each("", "sailings/", "a/b/"), each("", "/mull.csv", "/a/b"))
  for name in [
    ".~lock.mull.csv#", "~$mull.csv", ".DS_Store", "mull.csv~", ".git", "..a", "~", "~$",
  ] {
    expect is_clutter("{above}{name}{below}")
  }

  for name in ["~mull.csv", "notes.txt", "cost~$.txt", "cost~$", "$~a", "a.", " .a", "a~ ", "#a#"] {
    expect not is_clutter("{above}{name}{below}")
  }
}

// In order of path, a.b comes between a and what's in a.
table Name | spelling: Str | is_ignored: Bool {
  plain    | "a"           | false
  dotted   | "a.b"         | false
  tilde    | "~a"          | false
  price    | "a~$"         | false
  hidden   | ".a"          | true
  lock     | "~$a"         | true
  backup   | "a~"          | true
}

test "a folder is listed as a walk would list it, once its clutter was deleted" (
  paths: List<(Name, Name, Name, Bool)>,
) {
  folder = io.Folder.open_or_create("d")
  var ignored = List<Text>()
  for (first, second, third, is_link) in paths {
    names = [first, second, third]
    prefixes = [1, 2, 3].map(count => names[..count].map(name => name.spelling).join("/"))
    if folder.exists(prefixes[2]) { continue }
    folder.make_folders(prefixes[1])
    if is_link {
      file_details.make_symlink_below(folder, prefixes[2], "nowhere")
    } else {
      folder.save(prefixes[2], "text")
    }

    if names.find_where(name => name.is_ignored) is some(at) { ignored.push(prefixes[at]) }
  }

  listed = list_without(folder)
  for path in ignored { folder.remove_tree(path) }
  expect listed.map(entry => (entry.name, entry.stat.kind, entry.stat.inode))
    == folder.walk(enter: _ => true).map(entry => (entry.name, entry.stat.kind, entry.stat.inode))
}

test "clutter needn't be readable, and everything else must be" {
  for path in ["d/.git/config", "d/a/.lock", "d/a/b"] { Fs.files[path] = [] }
  folder = io.Folder.open_to_read("d")
  Fs.denied = ["d/.git", "d/a/.lock"]
  expect list_without(folder).map(entry => entry.name) == ["a", "a/b"]

  Fs.denied = [each("d/a", "d/a/b")]
  expect list_without(folder) fails io.Error { reason: :denied, .. }
}
