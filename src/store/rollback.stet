// Making an earlier generation live again.
part of store

// Goes back to the generation that the live one replaced, and returns it.
pub fn Store.roll_back(self) -> Generation {
  // What goes live is the live generation's predecessor, and it's that folder that has passed.
  claim before Store.make_live(_, target) {
    any Store.history(_) returned history { history.live?.previous == target.number }
      and any folders.check_with_clutter(folder) returned _ {
        was_opened_at(folder, @top, folder_of(target))
      }
  }

  // Unless it's from before there were records, it has just the files that its record lists.
  claim before Store.make_live(_, target) {
    any Store.history(_) returned history { history.before_records.has(target) }
      or any record_to_judge_by(top, generation) returned some(record) {
        identical(top, @top)
          and generation == target
          and if record is :files(published) {
            any folders.checksums(folder) returned found {
              was_opened_at(folder, @top, folder_of(target)) and found == published
            }
          }
      }
  }

  claim if succeeds { Store.make_live(self, result) returned _ }
  claim never uses files except [files.read, Store.make_live]

  history = @history()
  live = history.live else fail nothing_published(@top)
  earlier = history.before(live)
    else fail Refused { reason: "there is nothing to go back to from {live.name()}" }

  // It passed once, but somebody may have meddled with it since.
  folder = @top.subfolder(folder_of(earlier))
  confirm_files(folder, spare_checksums(@top, earlier, history))
  _ = folders.check_with_clutter(folder)
  @make_live(earlier)
  earlier
}
