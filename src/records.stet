// What's kept beside a generation, to show that this program made it, and with which files.
import json { Json }

// The SHA-256 of each file in a timetable, by its path. A link, a pipe or a device has none.
pub type Checksums = Map<Text, Text?>

pub type Record =
  | files(Checksums)
  // The generation is this program's, but its files aren't known, so it's judged by the timetable
  // rules alone. A publish saves this for each of an older store's generations that has no record.
  // It also stands in for a killed publish's record whose name an earlier ferry has taken, until
  // the next publish or cleanup saves it in that one's place.
  | no_checksums

pub Record is Json {
  is_saved = true
  no_checksums as "older"
}

pub fn Record.checksums(take self) -> Checksums? {
  match take self {
    :files(published) => published
    :no_checksums => none
  }
}

// Returns a line for each file that's missing, changed or added.
pub fn differences(published: Checksums, found: Checksums) -> List<Text> {
  claim result.is_empty() == (found == published)

  var lines = List<Text>()
  for name, checksum in published {
    invariant lines.is_empty() == every done, expected in published {
      _rest.has(done) or (found.has(done) and found[done] == expected)
    }

    if not found.has(name) {
      lines.push("{name} is missing")
    } else if found[name] != checksum {
      lines.push("{name} has changed")
    }
  }

  spec is_all_there = lines.is_empty()
  for name, _ in found {
    invariant lines.is_empty()
      == (is_all_there and every done, _ in found { _rest.has(done) or published.has(done) })

    if not published.has(name) { lines.push("{name} was added") }
  }

  lines
}
