// A timetable as a folder of files: fleet.csv, sailings/ and whatever else the scheduler adds.
import io
import ./timetable { Rejected, Source, Timetable }

const sailings_folder = "sailings"

// Judges the timetable in a folder. Every file below sailings/ is read as sailings, whatever its
// name, so that a reader can't find one there that wasn't checked.
pub fn check(folder: io.Folder) -> Timetable {
  files = contents(folder).filter(entry => entry.stat.kind is :file).map(entry => entry.name)
  if not files.has(timetable.fleet_file) {
    fail Rejected { problems: ["there is no {timetable.fleet_file}"] }
  }

  sources = files
    .filter(name => name.starts_with("{sailings_folder}/"))
    .map(name => Source { name, text: read_text(folder, name) })
  timetable.check(read_text(folder, timetable.fleet_file), sources)
}

fn read_text(folder: io.Folder, name: Str) -> Text {
  folder.read(name).into_text() else fail Rejected { problems: ["{name} isn't UTF-8 text"] }
}

// Lists all that's below a folder. A link is refused, as what it leads to could change under a
// reader.
fn contents(folder: io.Folder) -> List<io.Entry> {
  entries = folder.walk(enter: _ => true)
  problems = entries
    .filter(entry => entry.stat.kind is not :file | :folder)
    .map(entry => "{entry.name} is neither a plain file nor a folder")
  if not problems.is_empty() { fail Rejected { problems } }
  entries
}
