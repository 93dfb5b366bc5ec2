// Judging a generation by its record, before it's compared with or rolled back to.
part of store

// The failure for a live timetable that can't be compared, with a line for each thing that's wrong.
pub data Damaged { live: Generation, problems: List<Text> }

// Returns the checksums that the live generation was published with, if they're on record.
fn recorded_files(top: io.Folder, live: Generation) -> Checksums? {
  claim if succeeds {
    any record_to_judge_by(parent, generation) returned found {
      identical(parent, top)
        and generation == live
        and if found is some(:files(published)) { result == published } else { result is none }
    }
  }

  record = record_to_judge_by(top, live) catch Refused(e) {
    fail Damaged { live, problems: [e.reason] }
  }

  if record is some(:files(published)) { published } else { none }
}

// Reads the live timetable, to compare another with it. The caller has to keep cleanup away.
fn read_intact(top: io.Folder, live: Generation) -> Timetable {
  // It's that generation's own folder that has passed, with just the files that are on record.
  claim if succeeds {
    any folders.check_with_clutter(opened) returned passed {
      was_opened_at(opened, top, folder_of(live))
        and identical(passed, result)
        and any recorded_files(parent, generation) returned recorded {
          identical(parent, top)
            and generation == live
            and if recorded is some(expected) {
              any folders.checksums(summed) returned found {
                identical(summed, opened) and found == expected
              }
            }
        }
    }
  }

  published = recorded_files(top, live)
  folder = unless_gone(top, live, () => top.subfolder(folder_of(live)))

  // The checksums come last, or a file that's lost just after they're taken would go unnoticed.
  checked = folders.check_with_clutter(folder) catch Rejected(e) {
    confirm_files(folder, live, published)
    fail Damaged { live, problems: e.problems }
  }

  confirm_files(folder, live, published)
  checked
}

fn confirm_files(folder: io.Folder, live: Generation, published: Checksums?) {
  problems = records.differences(published else return, folders.checksums(folder))
  if not problems.is_empty() { fail Damaged { live, problems } }
}

// A live generation that has lost its whole folder is damaged, like one that has lost a file.
fn unless_gone<T, E>(top: io.Folder, live: Generation, open: fn() -> T fails E | io.Error) -> T {
  open() catch io.Error { reason: :missing | :not_folder, .. } {
    fail Damaged { live, problems: ["the folder {top.name_of(folder_of(live))} is missing"] }
  }
}
