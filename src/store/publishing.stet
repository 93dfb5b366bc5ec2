// Making a copy of the scheduler's folder the live timetable, and undoing a publish that stopped.
part of store

// Makes a copy of `drop`, without its clutter, the live timetable.
pub fn Store.publish(self, drop: io.Folder, approval: Approval) -> (Generation, Timetable) {
  // The copy starts from nothing, and is complete before it's checked or flushed.
  claim before folders.copy_all(_, to) {
    was_opened_at(to, @top, incoming)
      and Store.discard(self, incoming) returned _
      and folders.copy_all never called
      and folders.check_with_clutter never called
      and io.Folder.sync_tree never called
  }

  // Until then, checksums are only taken of what killed runs have left.
  claim before folders.checksums(folder) {
    folders.copy_all returned _
      or any other: Generation { was_opened_at(folder, @top, aside_of(other)) }
  }

  // Only that copy is renamed, and only once it has passed and is on the disk.
  claim before io.Folder.rename_new(top, from, to, durable, into) {
    identical(top, @top)
      and (from == incoming and is_working_folder(to)
        or io.Folder.rename_new(@top, incoming, from) returned _)
      and durable
      and into is none
      and any folders.copy_all(original, staged) returned _ {
        identical(original, drop)
          and folders.check_with_clutter(staged) returned _
          and io.Folder.sync_tree(staged, "") returned _
      }
      and after folders.copy_all returned _ { Store.discard never called }
  }

  // It only gets a generation's name once that name has a record of the copy's files.
  claim before io.Folder.rename_new(_, from, to, _, _) {
    from == incoming
      or any Store.save_record(_, generation, record) returned _ {
        to == folder_of(generation) and any folders.checksums(staged) returned found {
          folders.copy_all(drop, staged) returned _ and record == :files(found)
        }
      }
  }

  // No record is replaced or removed but that of the name which is about to be used, or one that
  // says nothing of its generation's files.
  claim before Store.save_record(_, target, record) {
    any Store.history(_) returned history {
      if record is :no_checksums {
        history.before_records.has(target)
          or record_to_judge_by(@top, target) returned some(:no_checksums)
      } else {
        is_unused(target, history)
      }
    }
  }

  claim before io.Folder.remove(top, path, _) {
    identical(top, @top)
      and (path == new_link
        or path == new_record
        or any Store.history(_) returned history {
          any target: Generation {
            path == record_file_of(target) and is_unused(target, history)
          }
        })
  }

  // That name is the one that goes live, and it says which generation was live until now.
  claim before Store.make_live(_, target) {
    io.Folder.rename_new(to: folder_of(target)) returned _
      and any Store.history(_) returned history {
        target.previous == history.live?.number
          and every other in history.all { other.number < target.number }
      }
  }

  claim if succeeds { Store.make_live(self, result.0) returned _ }

  // The copy gets no name unless it has approval to replace what's live during this run's turn.
  claim before io.Folder.rename_new(_, _, _, _, _) {
    any Store.history(_) returned history {
      if history.live is some(live) {
        any Store.require_approval(opened, replaced, next, files, given) returned _ {
          identical(opened, self)
            and replaced == live
            and given == approval
            and any folders.copy_all(_, staged) returned _ {
              any folders.check_with_clutter(folder) returned checked {
                identical(folder, staged) and identical(checked, next)
              } and folders.checksums(staged) returned files
            }
        }
      }
    }
  }

  // Nothing else writes.
  claim never uses files except [
    files.read,
    Store.discard,
    io.Folder.remove,
    io.Folder.make_folders,
    folders.copy_all,
    io.Folder.sync_tree,
    Store.save_record,
    io.Folder.rename_new,
    Store.make_live,
  ]

  history = @history()
  generation = history.next() catch generations.NoNumberLeft(e) {
    fail Refused { reason: "there is no number after that of {shelf}/{e.highest}" }
  }

  for other in all_named_after(retired_prefix, @top.list_names(shelf)) {
    if history.all.has(other) { @discard_overtaken_publish(other) }
  }

  @discard_unfinished_publish(generation)
  checked = {
    copied = @copy_and_check(drop)
    if history.live is some(live) {
      @require_approval(live, copied.timetable, copied.files, approval)
    }

    copied.folder.sync_tree()
    @upgrade_older_store(history)
    @top.rename_new(incoming, aside_of(generation))
    @save_record(generation, :files(take copied.files))
    take copied.timetable
  } catch e {
    // The first failure is the one to report. If this fails too, the next publish tries again.
    @discard_unfinished_publish(generation) catch _ {}
    fail e
  }

  @top.rename_new(aside_of(generation), folder_of(generation))
  @make_live(generation)
  (generation, checked)
}

spec fn is_unused(generation: Generation, history: History) -> Bool {
  not history.all.has(generation) and not history.foreign.has(generation)
}

// The scheduler's folder as it is in .incoming, where it has passed the check.
data CheckedCopy { folder: io.Folder, timetable: Timetable, files: Checksums }

// It's the copy that's checked and compared, since the scheduler can still change the original.
fn Store.copy_and_check(self, drop: io.Folder) -> CheckedCopy {
  @top.make_folders(incoming, durable: false)
  folder = @top.subfolder(incoming)
  folders.copy_all(drop, folder)
  checked = folders.check_with_clutter(folder)
  files = folders.checksums(folder)
  CheckedCopy { folder, timetable: checked, files }
}

// The store stops being an older one when the live generation has a record. They're in order, so by
// then all those that only have a number have theirs.
fn Store.upgrade_older_store(self, history: History) {
  for earlier in history.before_records { @save_record(earlier, :no_checksums) }
}

// Removes all that's left of a publish of this generation that failed or was killed.
fn Store.discard_unfinished_publish(self, generation: Generation) {
  @discard(incoming)
  @top.remove(record_file_of(generation))
  @discard(aside_of(generation))
}

// Removes a killed publish's copy and checksums, if an earlier ferry has since taken their name.
fn Store.discard_overtaken_publish(self, generation: Generation) {
  // The copy goes last, since nothing else shows whose checksums they were.
  claim before Store.discard(_, _) {
    Store.save_record(self, generation, :no_checksums) returned _
  }

  if not @top.exists(record_file_of(generation)) { return }

  // A damaged one stays so.
  record = record_to_judge_by(@top, generation) catch Refused(_) { return }
  if record is not some(:no_checksums) { return }
  @save_record(generation, :no_checksums)
  @discard(aside_of(generation))
}
