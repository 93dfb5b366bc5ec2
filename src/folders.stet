// A timetable as a folder of files: fleet.csv, sailings/ and whatever else the scheduler adds.
import codec
import io
import sha256 { Sha256 }
import ./clutter
import ./records { Checksums }
import ./timetable { Rejected, Source, Timetable }

const sailings_folder = "sailings"

// Judges a generation, or a copy that's to become one. Every file below sailings/ is read as
// sailings, even clutter, so that a reader can't find one there that wasn't checked.
pub fn check_with_clutter(folder: io.Folder) -> Timetable {
  // What's judged is this folder's fleet.csv, and every file that it has below sailings/.
  claim before timetable.check(fleet_text, sources) {
    was_read(folder, "fleet.csv", fleet_text)
      and every source in sources { was_read(folder, source.name, source.text) }
      and any contents_with_clutter(listed) returned entries {
        identical(listed, folder) and has_all_sailings(sources, entries)
      }
  }

  claim if succeeds {
    any timetable.check(_, _) returned checked { identical(checked, result) }
  }

  judge(folder, contents_with_clutter(folder))
}

// Judges the scheduler's folder, as though its clutter weren't there.
pub fn check_without_clutter(folder: io.Folder) -> Timetable {
  // What's judged is as above, from a listing that has no clutter, and none is ever read.
  claim before timetable.check(fleet_text, sources) {
    was_read(folder, "fleet.csv", fleet_text)
      and every source in sources { was_read(folder, source.name, source.text) }
      and any contents_without_clutter(listed) returned entries {
        identical(listed, folder) and has_all_sailings(sources, entries)
      }
  }

  claim before io.Folder.read(_, path, _) { not clutter.is_clutter(path) }
  claim if succeeds {
    any timetable.check(_, _) returned checked { identical(checked, result) }
  }

  judge(folder, contents_without_clutter(folder))
}

fn judge(folder: io.Folder, entries: [io.Entry]) -> Timetable {
  claim before timetable.check(fleet_text, sources) {
    was_read(folder, "fleet.csv", fleet_text)
      and every source in sources { was_read(folder, source.name, source.text) }
      and has_all_sailings(sources, entries)
  }

  files = entries.filter(entry => entry.stat.kind is :file).map(entry => entry.name)
  if not files.has(timetable.fleet_file) {
    fail Rejected { problems: ["there is no {timetable.fleet_file}"] }
  }

  sources = files
    .filter(name => name.starts_with("{sailings_folder}/"))
    .map(name => Source { name, text: read_text(folder, name) })
  timetable.check(read_text(folder, timetable.fleet_file), sources)
}

spec fn has_all_sailings(sources: [Source], entries: [io.Entry]) -> Bool {
  every entry in entries {
    if entry.stat.kind is :file and entry.name.starts_with("sailings/") {
      any source in sources { source.name == entry.name }
    }
  }
}

spec fn was_read(folder: io.Folder, name: Str, text: Str) -> Bool {
  any io.Folder.read(parent, path, _) returned bytes {
    identical(parent, folder) and path == name and bytes == text.bytes
  }
}

fn read_text(folder: io.Folder, name: Str) -> Text {
  folder.read(name).into_text() else fail Rejected { problems: ["{name} isn't UTF-8 text"] }
}

// Copies all that's below `from`, apart from its clutter, into the empty folder `to`. It makes the
// files read-only, and syncs nothing. A copy of a folder that's still being written could be part
// of one timetable and part of another.
pub fn copy_all(from: io.Folder, to: io.Folder) {
  // Every file is saved and then compared, and nothing is written anywhere but in `to`.
  claim if succeeds {
    any contents_without_clutter(listed) returned entries {
      identical(listed, from) and every entry in entries {
        entry.stat.kind is :folder
          or (io.Folder.save_with(to, entry.name) returned _
            and has_same_bytes(from, to, entry.name) returned true)
      }
    }
  }

  claim before io.Folder.save_with(folder, _, _, _, _) {
    identical(folder, to) and has_same_bytes never called
  }

  claim before io.Folder.make_folders(folder, _, _, _) { identical(folder, to) }

  // No clutter is opened, or gets into the copy.
  claim before io.Folder.open(_, path) { not clutter.is_clutter(path) }
  claim before io.Folder.save_with(_, path, _, _, _) { not clutter.is_clutter(path) }
  claim before io.Folder.make_folders(_, path, _, _) { not clutter.is_clutter(path) }

  claim never uses files except [files.read, io.Folder.make_folders, io.Folder.save_with]

  before = contents_without_clutter(from)
  copy_entries(before, from, to) catch io.Error(e) {
    // A file that has gone, or been cut short, is no fault of the disk's.
    if is_as_listed(from, before) { fail e }
    fail changed(from)
  }

  if not is_as_listed(from, before) { fail changed(from) }
}

fn is_as_listed(folder: io.Folder, before: [io.Entry]) -> Bool {
  contents_without_clutter(folder).map(entry => stamp(entry)) == before.map(entry => stamp(entry))
}

// A folder's own time and size change whenever clutter comes or goes in it.
fn stamp(entry: io.Entry) -> (Text, io.Stat?) {
  (entry.name, if entry.stat.kind is :folder { none } else { entry.stat })
}

fn copy_entries(entries: [io.Entry], from: io.Folder, to: io.Folder) {
  for at, entry in entries {
    invariant every done in entries[..at] {
      done.stat.kind is :folder or io.Folder.save_with(to, done.name) returned _
    }

    if entry.stat.kind is :folder {
      to.make_folders(entry.name, durable: false)
    } else {
      original = from.open(entry.name)
      to.save_with(
        entry.name,
        mode: 0o444,
        durable: false,
        add => original.read_with(chunk => add(chunk)),
      )
    }
  }

  // A file can be rewritten and keep its size and its time, so a listing isn't enough.
  for at, entry in entries {
    invariant every done in entries[..at] {
      done.stat.kind is :folder or has_same_bytes(from, to, done.name) returned true
    }

    if entry.stat.kind is not :folder and not has_same_bytes(from, to, entry.name) {
      fail changed(from)
    }
  }
}

fn has_same_bytes(from: io.Folder, to: io.Folder, name: Str) -> Bool {
  (original, copied) = (from.open(name), to.open(name))
  var end: Size = 0
  while original.next_at(edit end) is some(chunk) {
    if copied.read_exact(end - chunk.size, chunk.size) != chunk { return false }
  }

  end == copied.size()
}

fn changed(folder: io.Folder) -> Rejected {
  Rejected { problems: ["{folder.name} changed while it was being copied"] }
}

// Takes in all that's below a folder, even clutter, apart from the folders themselves.
pub fn checksums(folder: io.Folder) -> Checksums {
  claim if succeeds {
    any io.Folder.walk(listed, below) returned entries {
      identical(listed, folder)
        and below == ""
        and every entry in entries { entry.stat.kind is :folder or result.has(entry.name) }
    }
  }

  var found = Checksums()
  entries = folder.walk(enter: _ => true)
  for at, entry in entries {
    invariant every done in entries[..at] { done.stat.kind is :folder or found.has(done.name) }

    if entry.stat.kind is :folder { continue }
    found[entry.name] = if entry.stat.kind is :file {
      checksum(folder.open(entry.name))
    } else {
      none
    }
  }

  found
}

fn checksum(file: io.File) -> Text {
  var hash = Sha256.new()
  file.read_with(chunk => hash.add(chunk))
  codec.hex(hash.digest())
}

// Lists all that's below a folder, even clutter.
fn contents_with_clutter(folder: io.Folder) -> List<io.Entry> {
  claim if succeeds {
    io.Folder.walk(folder, "") returned result
      and every entry in result { entry.stat.kind is :file | :folder }
  }

  only_plain(folder.walk(enter: _ => true))
}

// Lists all that's below the scheduler's folder, apart from its clutter.
fn contents_without_clutter(folder: io.Folder) -> List<io.Entry> {
  claim if succeeds {
    clutter.list_without(folder) returned result
      and every entry in result { entry.stat.kind is :file | :folder }
  }

  only_plain(clutter.list_without(folder))
}

// A link is refused, as what it leads to could change under a reader.
fn only_plain(take entries: List<io.Entry>) -> List<io.Entry> {
  problems = entries
    .filter(entry => entry.stat.kind is not :file | :folder)
    .map(entry => "{entry.name} is neither a plain file nor a folder")
  if not problems.is_empty() { fail Rejected { problems } }
  entries
}
