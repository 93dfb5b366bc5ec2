// Judging a generation by its record, before it's compared with or rolled back to. Either way, its
// checksums are looked up, and `confirm_files` holds its folder to them.
part of store

// The failure for a live timetable that can't be compared, with a line for each thing that's wrong.
pub data Damaged { live: Generation, problems: List<Text> }

// Returns the checksums that the live generation was published with, if they're on record.
fn live_checksums(top: io.Folder, live: Generation) -> Checksums? {
  claim if succeeds {
    any record_to_judge_by(parent, generation) returned found {
      identical(parent, top)
        and generation == live
        and if found is some(:files(published)) { result == published } else { result is none }
    }
  }

  record = record_to_judge_by(top, live) catch Refused(e) {
    fail Damaged { live, problems: [e.reason] }
  }

  (try record).checksums()
}

// Returns the checksums that a rollback's target was published with, if they're on record. Only in
// an older store may it have no record at all.
fn spare_checksums(top: io.Folder, spare: Generation, history: History) -> Checksums? {
  if history.before_records.has(spare) { return none }
  record = record_to_judge_by(top, spare) else fail cannot_check(top, spare, "missing")
  record.checksums()
}

// Turns a generation away unless it has just the files that were published, if those are known.
fn confirm_files(folder: io.Folder, published: Checksums?) {
  problems = records.differences(published else return, folders.checksums(folder))
  if not problems.is_empty() { fail Rejected { problems } }
}

// Reads the live timetable, to compare another with it. The caller has to keep cleanup away.
fn read_intact(top: io.Folder, live: Generation) -> Timetable {
  // It's that generation's own folder that has passed, with just the files that are on record.
  claim if succeeds {
    any folders.check_with_clutter(opened) returned passed {
      was_opened_at(opened, top, folder_of(live))
        and identical(passed, result)
        and any live_checksums(parent, generation) returned recorded {
          identical(parent, top)
            and generation == live
            and if recorded is some(expected) {
              any folders.checksums(summed) returned found {
                identical(summed, opened) and found == expected
              }
            }
        }
    }
  }

  published = live_checksums(top, live)
  folder = unless_gone(top, live, () => top.subfolder(folder_of(live)))
  check_then_confirm(folder, published) catch Rejected(e) {
    fail Damaged { live, problems: e.problems }
  }
}

// The checksums come last, or a file that's lost just after they're taken would go unnoticed. If
// both fail, it's the files that are reported.
fn check_then_confirm(folder: io.Folder, published: Checksums?) -> Timetable {
  checked = folders.check_with_clutter(folder) catch Rejected(e) {
    confirm_files(folder, published)
    fail e
  }

  confirm_files(folder, published)
  checked
}

// A live generation that has lost its whole folder is damaged, like one that has lost a file.
fn unless_gone<T, E>(top: io.Folder, live: Generation, open: fn() -> T fails E | io.Error) -> T {
  open() catch io.Error { reason: :missing | :not_folder, .. } {
    fail Damaged { live, problems: ["the folder {top.name_of(folder_of(live))} is missing"] }
  }
}
