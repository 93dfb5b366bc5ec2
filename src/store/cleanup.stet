// Removing the old generations that nobody holds, and what killed runs have left.
part of store

pub type Outcome = removed | held | failed(io.Error)

// Removes the old generations that nobody holds, and whatever killed runs have left. Returns what
// came of each, by its name. One that can't be removed doesn't keep the rest from being tried.
pub fn Store.clean_up(self) -> List<(Text, Outcome)> {
  // The old generations are tried, all of them and no others.
  claim before Store.remove_unless_held(_, target) {
    any Store.history(_) returned history {
      history.live is not none and history.role(target) is :old
    }
  }

  claim if succeeds {
    any Store.history(_) returned history {
      every generation in history.all {
        if history.role(generation) is :old { Store.remove_unless_held(self, generation) called }
      }
    }
  }

  // A killed run may have swapped the link without syncing it. A power cut must not swap it back to
  // a generation that's about to be removed.
  claim before Store.remove_unless_held(_, _) { io.Folder.sync(@top, "") returned _ }

  claim before Store.clear_stray_records(_, history) {
    any Store.history(_) returned found { identical(found, history) }
  }

  claim never uses files except [
    files.read,
    io.Folder.sync,
    Store.clear_stray_records,
    Store.clear_leftovers,
    Store.remove_unless_held,
  ]

  history = @history()
  if history.live is none { fail nothing_published(@top) }
  @top.sync()

  @clear_stray_records(history)
  var outcomes = @clear_leftovers()
  for at, generation in history.all {
    invariant every earlier in history.all[..at] {
      if history.role(earlier) is :old { Store.remove_unless_held(self, earlier) called }
    }

    if history.role(generation) is not :old { continue }
    outcome = @remove_unless_held(generation) catch e { :failed(e) }
    outcomes.push((generation.name(), outcome))
  }

  outcomes
}

// Removes each record whose generation has gone, or never came.
fn Store.clear_stray_records(self, history: History) {
  // The live one keeps its record even with no folder, or the store would pass for an older one.
  claim before io.Folder.remove(top, path, _) {
    identical(top, @top)
      and io.Folder.sync(@top, shelf) returned _
      and (path == new_record or any generation: Generation {
        path == record_file_of(generation)
          and not history.all.has(generation)
          and generation != history.live
      })
  }

  claim never uses files except [files.read, io.Folder.sync, io.Folder.remove]

  // A killed run may not have synced, and a power cut must not bring a folder back with no record.
  @top.sync(shelf)
  for name in @top.list_names(shelf) {
    if "{shelf}/{name}" == new_record { @top.remove(new_record) }
    generation = named_after(record_prefix, name) else continue
    if generation == history.live or history.all.has(generation) { continue }
    @top.remove(record_file_of(generation))
  }
}

// Removes the link and the folders that killed runs have left.
fn Store.clear_leftovers(self) -> List<(Text, Outcome)> {
  claim before io.Folder.remove(top, path, _) {
    identical(top, @top) and (path == new_link or path == new_record)
  }

  // A record is only replaced by the one that its generation was already judged by.
  claim before Store.save_record(_, generation, record) {
    record is :no_checksums and record_to_judge_by(@top, generation) returned some(:no_checksums)
  }

  claim never uses files except [files.read, io.Folder.remove, Store.save_record, Store.discard]

  var outcomes = List<(Text, Outcome)>()
  if @top.stat(new_link)?.kind == :link {
    outcomes.push((new_link, outcome_of(() => @top.remove(new_link))))
  }

  for name in @top.list_names(shelf) {
    if not is_working(name) { continue }
    outcome = outcome_of(() => {
      if named_after(retired_prefix, name) is some(named) { @discard_overtaken_publish(named) }
      @discard("{shelf}/{name}")
    })

    outcomes.push((name, outcome))
  }

  outcomes
}

fn outcome_of(removal: fn() fails io.Error) -> Outcome {
  removal() catch e { return :failed(e) }
  :removed
}

fn Store.remove_unless_held(self, generation: Generation) -> Outcome {
  // It's only touched once the exclusive lock on that same folder has been won.
  claim before io.Folder.rename_new(top, from, _, durable, into) {
    identical(top, @top)
      and from == folder_of(generation)
      and durable
      and into is none
      and any io.Folder.lock(folder, _, shared) returned _ {
        not shared and was_opened_at(folder, @top, from)
      }
  }

  claim before io.Folder.remove_tree(top, path, _) {
    identical(top, @top) and is_working_folder(path) and io.Folder.rename_new(to: path) returned _
  }

  // Its record goes too, but not before it has lost its name.
  claim before io.Folder.remove(top, path, _) {
    identical(top, @top) and path == record_file_of(generation) and io.Folder.rename_new returned _
  }

  // It's only kept if somebody has a lock on it.
  claim if succeeds {
    if result is :held {
      io.Folder.lock failed io.Error { reason: :busy, .. }
    } else {
      result is :removed and io.Folder.remove returned _ and io.Folder.remove_tree returned _
    }
  }

  claim never uses files except [
    files.read,
    io.Folder.lock,
    io.Folder.rename_new,
    io.Folder.remove,
    io.Folder.remove_tree,
  ]

  folder = @top.subfolder(folder_of(generation))
  _lock = folder.lock(wait: 0s) catch io.Error { reason: :busy, .. } { return :held }

  // It loses its name in one step. So a crash can't leave part of a timetable under that name, and
  // a reader that gets the lock next can tell that it came too late.
  @top.rename_new(folder_of(generation), aside_of(generation))
  @top.remove(record_file_of(generation))
  @top.remove_tree(aside_of(generation))
  :removed
}
