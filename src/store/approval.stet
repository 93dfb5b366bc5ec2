// Which changes to the live timetable a publish may make.
part of store

// Which of the live sailings a publish may cancel or change.
pub type Approval =
  | all
  // Those whose lines are in the file, and those that arrive before the first day.
  | listed(file: List<u8>, first_day: time.Date?)

// The failure for a publish that would cancel or change sailings, with the line for each.
pub data Unapproved { lines: List<Text> }

fn Store.require_approval(
  self,
  live: Generation,
  next: Timetable,
  files: Checksums,
  approval: Approval,
) {
  // Unless it's approved outright, or has just the live one's recorded files, no line lacks
  // approval.
  claim if succeeds and approval is :listed(file, day) {
    any live_checksums(top, generation) returned some(published) {
      identical(top, @top) and generation == live and published == files
    }
      or any read_intact(top, generation) returned found {
        identical(top, @top)
          and generation == live
          and reports.unapproved(changes.between(found, next, day), file).is_empty()
      }
  }

  :listed(approved, first_day) = approval else return

  // Its own files change nothing if the live timetable is intact, and repair it if it isn't.
  if live_checksums(@top, live) == files { return }

  replaced = read_intact(@top, live)
  lines = reports.unapproved(changes.between(replaced, next, first_day), approved)
  if not lines.is_empty() { fail Unapproved { lines } }
}
