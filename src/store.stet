// The folder that timetables are published in. This file has the steps that the commands share:
// taking turns, seeing what's there, swapping the link and removing a working folder. Each job has
// a part of its own, and store/layout.stet says what's in the folder.
//
// Whoever changes a store holds an exclusive lock on its top folder. Readers never wait for that.
part store/approval, store/cleanup, store/judging, store/layout, store/locations
part store/pinning, store/publishing, store/recording, store/rollback

import file_details
import io
import json
import system
import time
import ./changes
import ./folders
import ./generations { Generation, History, Shelf }
import ./holders { Holder }
import ./records { Checksums, Record }
import ./reports
import ./timetable { Rejected, Timetable }

// The failure for a request that can't be met with the store as it is.
pub data Refused { reason: Text }

// The failure of a swap that readers may have seen, and that a power cut may still undo.
pub data Unconfirmed { generation: Generation, cause: io.Error }

// A store that nobody else can change for as long as this value lives.
pub type Store { top: io.Folder, turn: io.Lock }

spec fn Store.has_sole_use(self) -> Bool {
  any io.Folder.lock(folder, _, shared) returned lock {
    not shared and identical(folder, @top) and identical(lock, @turn)
  }
}

// Opens a store to publish `drop` in, or makes a new one, and waits for any other writer to finish.
pub fn Store.create(path: system.Setting, drop: Path) -> Store {
  claim if succeeds { result.has_sole_use() }

  require_safe_location(path, drop)
  top = io.Folder.open_or_create("{path}")
  turn = top.lock()
  _ = live_in(top)  // A folder with a `current` of its own is refused before it gains a shelf.
  top.make_folders(shelf)
  Store { top, turn }
}

// Opens a store that exists, and waits for any other writer to finish.
pub fn Store.open_to_edit(path: Path) -> Store {
  claim if succeeds { result.has_sole_use() }

  top = io.Folder.open_to_edit(path)
  turn = top.lock()
  Store { top, turn }
}

// Opens a store only to look at it, at a time when nobody is changing it.
pub fn Store.open_to_read(path: Path) -> Store {
  top = io.Folder.open_to_read(path)
  turn = top.lock(shared: true)
  Store { top, turn }
}

pub fn Store.history(self) -> History {
  claim if succeeds {
    any Store.survey(_) returned found { result == found.history() }
  }

  @survey().history()
}

fn Store.survey(self) -> Shelf {
  // It has what the link leads to, and just the names and the records that are on the shelf.
  claim if succeeds {
    live_in(@top) returned result.live and any io.Folder.list_names(top, path) returned names {
      identical(top, @top) and path == shelf and every generation: Generation {
        result.named.has(generation) == names.has(generation.name())
          and result.recorded.has(generation) == names.has("{record_prefix}{generation.name()}")
          and result.set_aside.has(generation) == names.has("{retired_prefix}{generation.name()}")
      }
    }
  }

  names = @top.list_names(shelf)
  Shelf {
    live: live_in(@top),
    named: all_named_after("", names).sorted_by(generation => generation.number),
    recorded: Set.of(all_named_after(record_prefix, names)),
    set_aside: Set.of(all_named_after(retired_prefix, names)),
  }
}

spec fn was_opened_at(folder: io.Folder, top: io.Folder, path: Str) -> Bool {
  any io.Folder.subfolder(parent, name) returned opened {
    identical(parent, top) and name == path and identical(opened, folder)
  }
}

// Returns none if nothing has been published yet.
fn live_in(top: io.Folder) -> Generation? {
  claim if succeeds {
    if result is some(generation) {
      any file_details.link_target_in(parent, path) returned target {
        identical(parent, top) and path == link and target == folder_of(generation)
      }
    } else {
      file_details.link_target_in(top, link) failed io.Error { reason: :missing, .. }
    }
  }

  target = file_details.link_target_in(top, link) catch e {
    if e.reason is :missing { return none }
    if e.reason is :invalid { fail foreign_link(top) }
    fail e
  }

  name = target.utf8()?.strip_prefix("{shelf}/") else fail foreign_link(top)
  generations.parse(name) else fail foreign_link(top)
}

fn foreign_link(top: io.Folder) -> Refused {
  Refused { reason: "{top.name_of(link)} isn't a link to a generation" }
}

fn Store.make_live(self, generation: Generation) {
  // The link is never missing. One rename replaces it with a link to this generation.
  claim before io.Folder.remove(top, path, _) {
    identical(top, @top) and path == new_link and io.Folder.rename never called
  }

  claim before io.Folder.rename(top, from, to, durable, into) {
    identical(top, @top)
      and from == new_link
      and to == link
      and durable
      and into is none
      and last file_details.make_symlink_below(@top, new_link, folder_of(generation)) returned _
  }

  claim succeeds == io.Folder.rename returned _
  claim never uses files except [
    io.Folder.remove,
    file_details.make_symlink_below,
    io.Folder.rename,
  ]

  @top.remove(new_link, durable: false)
  file_details.make_symlink_below(@top, new_link, folder_of(generation))
  @top.rename(new_link, link) catch cause { fail Unconfirmed { generation, cause } }
}

// Returns the processes that can be seen to hold each generation, by its name.
pub fn Store.readers(self) -> Map<Text, List<Holder>> {
  by_inode = holders.on_disk_of(file_details.metadata_of(@top).inode)
  var by_name = Map<Text, List<Holder>>()
  for entry in @top.list(shelf) {
    if by_inode.get(entry.stat.inode) is some(found) { by_name[entry.name] = found }
  }

  by_name
}

// Removes a working folder. A killed run may have renamed it without syncing, and a power cut must
// not bring it back under its other name with files missing.
fn Store.discard(self, working_folder: Str) {
  proved require is_working_folder(working_folder)
  claim before io.Folder.remove_tree(top, path, _) {
    identical(top, @top) and path == working_folder and io.Folder.sync(@top, shelf) returned _
  }

  claim if succeeds {
    io.Folder.exists(@top, working_folder) returned false
      or io.Folder.remove_tree(@top, working_folder) returned _
  }

  claim never uses files except [files.read, io.Folder.sync, io.Folder.remove_tree]

  if not @top.exists(working_folder) { return }
  @top.sync(shelf)
  @top.remove_tree(working_folder)
}

fn nothing_published(top: io.Folder) -> Refused {
  Refused { reason: "nothing has been published in {top.name}" }
}
