// Holding the live generation with a shared lock, so that cleanup leaves it to its reader.
part of store

// A generation that stays at `path`, whole, for as long as this value lives.
//
// Unlocking a descriptor unlocks every copy of it. So there are two separate locks: `lent` may be
// copied to a child, and `kept` is private so that it can't be.
pub type Pin { pub readonly path: Text, kept: io.Lock, pub readonly lent: io.Lock }

// Pins the live generation. It needs no right to write in the store.
pub fn pin(path: Path) -> Pin {
  // The path is that of a generation that the link led to, and both locks are on that generation.
  claim if succeeds {
    any live_in(top) returned some(generation) {
      any io.Folder.open_to_read(asked) returned opened {
        identical(asked, path) and identical(opened, top)
      }
        and any io.real_path(asked) returned real_top {
          identical(asked, path) and result.path == "{real_top}/{folder_of(generation)}"
        }
        and is_held_by(top, generation, result.kept)
        and is_held_by(top, generation, result.lent)
    }
  }

  top = io.Folder.open_to_read(path)
  real_top = io.real_path(path)
  loop {
    generation = live_in(top) else fail nothing_published(top)
    kept = try_to_hold(top, generation) else continue
    lent = try_to_hold(top, generation) else continue
    return Pin { path: "{real_top}/{folder_of(generation)}", kept, lent }
  }
}

// Reads the live timetable as a reader would, with no turn to wait for and no right to write.
pub fn live_timetable(path: Path) -> Timetable {
  claim before read_intact(opened, generation) {
    live_in(opened) returned some(generation) and try_to_hold(opened, generation) returned some(_)
  }

  top = io.Folder.open_to_read(path)
  loop {
    live = live_in(top) else fail nothing_published(top)
    _lock = unless_gone(top, live, () => try_to_hold(top, live)) else continue
    return read_intact(top, live)
  }
}

spec fn is_held_by(top: io.Folder, generation: Generation, lock: io.Lock) -> Bool {
  any try_to_hold(parent, held) returned some(won) {
    identical(parent, top) and held == generation and identical(won, lock)
  }
}

// The generation was live a moment ago, but may have been replaced and cleaned up at any point
// since. Returns none if the link has to be read again.
fn try_to_hold(top: io.Folder, generation: Generation) -> io.Lock? {
  // The lock is a shared one, on a folder that still had the generation's name once it was locked.
  claim before io.Folder.stat(_, _) { io.Folder.lock returned _ }
  claim if succeeds and result is some(lock) {
    any io.Folder.lock(folder, _, shared) returned won {
      shared and identical(won, lock) and any io.Folder.stat(parent, name) returned some(named) {
        identical(parent, top)
          and name == folder_of(generation)
          and any io.Folder.stat(opened, below) returned some(locked) {
            identical(opened, folder)
              and below == ""
              and (named.device, named.inode) == (locked.device, locked.inode)
          }
      }
    }
  }

  folder = top.subfolder(folder_of(generation)) catch e {
    if e.reason is :missing and live_in(top) != generation { return none }
    fail e
  }

  // The wait is short, so that a cleanup that has stalled can't hold up a reader.
  lock = folder.lock(wait: 50ms, shared: true) catch io.Error { reason: :busy, .. } { return none }

  // Cleanup takes the name away before it deletes anything, and can't now that the lock is held.
  named = try top.stat(folder_of(generation))
  if named.is_same_file(folder.stat() else panic("an open folder exists")) { lock } else { none }
}
