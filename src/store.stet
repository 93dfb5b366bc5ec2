// The folder that timetables are published in:
//
//     current                   a link to the live generation
//     .current.new              a link that's about to replace it
//     generations/NAME/         one whole timetable, which never changes while it has that name
//     generations/.incoming/    one that's being copied and checked
//     generations/.old-NAME/    one that's being deleted, or is waiting for its record
//     generations/.record-NAME  shows that this program made NAME, and with which files
//     generations/.record.new   a record that's being written
//
// A record comes and goes while its folder is set aside as .old-NAME. So no crash parts a
// generation from its record, or leaves one that vouches for whichever folder takes the name next.
// An earlier ferry may take that name for a generation, which `own_record` allows for.
//
// Whoever changes a store holds an exclusive lock on its top folder. Readers never wait for that.
part store/pinning
part store/cleanup
part store/publishing
part store/approval

import file_details
import io
import json
import system
import time
import ./changes
import ./folders
import ./generations { Generation, History, Shelf }
import ./holders { Holder }
import ./records { Checksums, Record }
import ./reports
import ./timetable { Rejected, Timetable }

const link = "current"
const new_link = ".current.new"
const shelf = "generations"
const incoming = "generations/.incoming"
const retired_prefix = ".old-"
const record_prefix = ".record-"
const new_record = "generations/.record.new"

// The failure for a request that can't be met with the store as it is.
pub data Refused { reason: Text }

// The failure of a swap that readers may have seen, and that a power cut may still undo.
pub data Unconfirmed { generation: Generation, cause: io.Error }

// The failure for a live timetable that can't be compared, with a line for each thing that's wrong.
pub data Damaged { live: Generation, problems: List<Text> }

// A store that nobody else can change for as long as this value lives.
pub type Store { top: io.Folder, turn: io.Lock }

spec fn Store.has_sole_use(self) -> Bool {
  any io.Folder.lock(folder, _, shared) returned lock {
    not shared and identical(folder, @top) and identical(lock, @turn)
  }
}

// Opens a store to publish `drop` in, or makes a new one, and waits for any other writer to finish.
pub fn Store.create(path: system.Setting, drop: io.Folder) -> Store {
  claim if succeeds { result.has_sole_use() }

  (existing, missing) = split_at_missing(path)
  real_path = io.real_path("{existing}") + missing
  if shelved_names(real_path).any(name => is_generation(name) or is_working(name)) {
    fail Refused { reason: "the store can't be inside a published timetable" }
  }

  // A drop that's turned away, as when the two were swapped, mustn't leave a store in a timetable.
  if not io.exists("{path}/generations") and is_in_timetable(existing) {
    _ = folders.check_without_clutter(drop)
  }

  top = io.Folder.open_or_create("{path}")
  turn = top.lock()
  _ = live_in(top)  // A folder with a `current` of its own is refused before it gains a shelf.
  top.make_folders(shelf)
  Store { top, turn }
}

// Returns the deepest folder along a path that's already there, and the rest, such as "/x/y".
fn split_at_missing(path: system.Setting) -> (system.Setting, Text) {
  var existing: system.Setting = if path.starts_with("/") { "/" } else { "." }
  var missing = ""
  for name in path.split_settings("/") {
    if name == "" or name == "." { continue }
    below = existing.join_path(name)
    if missing == "" and io.stat("{below}")?.kind == :folder {
      existing = below
    } else {
      missing.add("/{name}")
    }
  }

  (existing, missing)
}

// Whether this folder, or one above it, has a fleet.
fn is_in_timetable(folder: system.Setting) -> Bool {
  var above = folder
  for _ in io.real_path("{folder}").split('/') {
    if io.exists("{above.join_path("fleet.csv")}") { return true }
    above = above.join_path("..")
  }

  false
}

// Opens a store that exists, and waits for any other writer to finish.
pub fn Store.open_to_edit(path: Path) -> Store {
  claim if succeeds { result.has_sole_use() }

  top = io.Folder.open_to_edit(path)
  turn = top.lock()
  Store { top, turn }
}

// Opens a store only to look at it, at a time when nobody is changing it.
pub fn Store.open_to_read(path: Path) -> Store {
  top = io.Folder.open_to_read(path)
  turn = top.lock(shared: true)
  Store { top, turn }
}

pub fn Store.history(self) -> History {
  claim if succeeds {
    any Store.survey(_) returned found { result == found.history() }
  }

  @survey().history()
}

fn Store.survey(self) -> Shelf {
  // It has what the link leads to, and just the names and the records that are on the shelf.
  claim if succeeds {
    live_in(@top) returned result.live and any io.Folder.list_names(top, path) returned names {
      identical(top, @top) and path == shelf and every generation: Generation {
        result.named.has(generation) == names.has(generation.name())
          and result.recorded.has(generation) == names.has("{record_prefix}{generation.name()}")
          and result.set_aside.has(generation) == names.has("{retired_prefix}{generation.name()}")
      }
    }
  }

  names = @top.list_names(shelf)
  Shelf {
    live: live_in(@top),
    named: all_named_after("", names).sorted_by(generation => generation.number),
    recorded: Set.of(all_named_after(record_prefix, names)),
    set_aside: Set.of(all_named_after(retired_prefix, names)),
  }
}

fn all_named_after(prefix: Str, names: [Text]) -> List<Generation> {
  claim every generation: Generation {
    result.has(generation) == names.has("{prefix}{generation.name()}")
  } by {
    generations.name_reads_back(generation)
  }

  names.filter_map(name => named_after(prefix, name))
}

fn folder_of(generation: Generation) -> Text { "{shelf}/{generation.name()}" }

fn aside_of(generation: Generation) -> Text { "{shelf}/{retired_prefix}{generation.name()}" }

fn record_file_of(generation: Generation) -> Text { "{shelf}/{record_prefix}{generation.name()}" }

// Returns the generation that a name on the shelf is about, if the name has this prefix.
fn named_after(prefix: Str, name: Str) -> Generation? {
  generations.parse(try name.strip_prefix(prefix))
}

spec fn was_opened_at(folder: io.Folder, top: io.Folder, path: Str) -> Bool {
  any io.Folder.subfolder(parent, name) returned opened {
    identical(parent, top) and name == path and identical(opened, folder)
  }
}

// The only folders that are ever deleted. No reader is given one, and only this program makes them.
spec fn is_working_folder(path: Str) -> Bool {
  path == "generations/.incoming"
    or any generation: Generation { path == "generations/.old-{generation.name()}" }
}

// So a generation isn't deleted, or written to, while it has its name.
pub proof fn no_generation_is_a_working_folder(generation: Generation) {
  claim not is_working_folder(folder_of(generation))
}

fn is_generation(name: Str) -> Bool { generations.parse(name) is not none }

// Whether a name on the shelf is that of a folder that's being filled or emptied.
fn is_working(name: Str) -> Bool {
  "{shelf}/{name}" == incoming or named_after(retired_prefix, name) is not none
}

// Returns the names by which a real path passes through the shelf of this store, or of any other.
fn shelved_names(real_path: Str) -> List<Text> {
  names = real_path.split('/').list()
  var found = List<Text>()
  for at in 1..names.size {
    if names[at - 1] == shelf { found.push(names[at]) }
  }

  found
}

// Returns none if nothing has been published yet.
fn live_in(top: io.Folder) -> Generation? {
  claim if succeeds {
    if result is some(generation) {
      any file_details.link_target_in(parent, path) returned target {
        identical(parent, top) and path == link and target == folder_of(generation)
      }
    } else {
      file_details.link_target_in(top, link) failed io.Error { reason: :missing, .. }
    }
  }

  target = file_details.link_target_in(top, link) catch e {
    if e.reason is :missing { return none }
    if e.reason is :invalid { fail foreign_link(top) }
    fail e
  }

  name = target.utf8()?.strip_prefix("{shelf}/") else fail foreign_link(top)
  generations.parse(name) else fail foreign_link(top)
}

fn foreign_link(top: io.Folder) -> Refused {
  Refused { reason: "{top.name_of(link)} isn't a link to a generation" }
}

// Opens a folder that's to be published. What a killed run has left may pass the check, though
// some of its files are missing.
pub fn open_drop(path: Path) -> io.Folder {
  drop = io.Folder.open_to_read(path)
  if shelved_names(io.real_path(path)).any(name => is_working(name)) {
    fail Refused { reason: "that folder is ferry's own, and may have only part of a timetable" }
  }

  drop
}

// A plain `save` would choose its own name for the draft, and cleanup has to know it.
fn Store.save_record(self, generation: Generation, record: Record) {
  // It's written and flushed as a draft, and takes its name in one step.
  claim before io.Folder.remove(top, path, _) { identical(top, @top) and path == new_record }
  claim before io.Folder.stage(top, _, bytes, at, _, durable, drafts) {
    identical(top, @top)
      and bytes == json.encode(record).bytes
      and at == new_record
      and durable
      and drafts is none
  }

  claim before io.Folder.rename(top, from, to, durable, into) {
    identical(top, @top)
      and from == new_record
      and to == record_file_of(generation)
      and durable
      and into is none
      and io.Folder.stage returned _
  }

  claim succeeds == io.Folder.rename returned _
  claim never uses files except [io.Folder.remove, io.Folder.stage, io.Folder.rename]

  @top.remove(new_record, durable: false)
  @top.stage(record_file_of(generation), json.encode(record), at: new_record, mode: 0o444)
  @top.rename(new_record, record_file_of(generation))
}

// Returns none if it has no record, and is refused if that's damaged.
fn record_in(top: io.Folder, generation: Generation) -> Record? {
  claim if succeeds {
    if result is some(found) {
      any io.Folder.read(parent, path, _) returned saved {
        identical(parent, top)
          and path == record_file_of(generation)
          and any json.decode_saved<Record>(source) returned record {
            source == saved and identical(record, found)
          }
      }
    } else {
      io.Folder.read(top, record_file_of(generation)) failed io.Error { reason: :missing, .. }
    }
  }

  saved = top.read(record_file_of(generation)) catch io.Error { reason: :missing, .. } {
    return none
  }

  json.decode_saved<Record>(saved) catch _ { fail cannot_check(top, generation, "damaged") }
}

// Returns the record to judge a generation by. One that lists exactly the files of .old-NAME is
// from a publish that was killed, so NAME itself was made by an earlier ferry, which kept none.
fn own_record(top: io.Folder, generation: Generation) -> Record? {
  // No other saved record is ignored.
  claim if succeeds {
    any record_in(parent, named) returned saved {
      identical(parent, top)
        and named == generation
        and (identical(result, saved)
          or (result is some(:older)
            and saved is some(:files(published))
            and any folders.checksums(folder) returned found {
              was_opened_at(folder, top, aside_of(generation)) and found == published
            }))
    }
  }

  // A writer replaces such a record before it deletes the folder, so the folder is read first.
  set_aside = files_set_aside(top, generation)
  record = record_in(top, generation)
  if record is some(:files(published)) and set_aside == published { return :older }
  record
}

// Returns none if there's no such folder, or it's being deleted.
fn files_set_aside(top: io.Folder, generation: Generation) -> Checksums? {
  if top.stat(aside_of(generation))?.kind != :folder { return none }
  folders.checksums(top.subfolder(aside_of(generation))) catch io.Error { reason: :missing, .. } {
    return none
  }
}

fn cannot_check(top: io.Folder, generation: Generation, state: Str) -> Refused {
  file = top.name_of(record_file_of(generation))
  Refused { reason: "{file} is {state}, so {generation.name()} can't be checked" }
}

// Returns the checksums that the live generation was published with, if they're on record.
fn recorded_files(top: io.Folder, live: Generation) -> Checksums? {
  claim if succeeds {
    any own_record(parent, generation) returned found {
      identical(parent, top)
        and generation == live
        and if found is some(:files(published)) { result == published } else { result is none }
    }
  }

  record = own_record(top, live) catch Refused(e) { fail Damaged { live, problems: [e.reason] } }
  if record is some(:files(published)) { published } else { none }
}

// Reads the live timetable, to compare another with it. The caller has to keep cleanup away.
fn read_intact(top: io.Folder, live: Generation) -> Timetable {
  // It's that generation's own folder that has passed, with just the files that are on record.
  claim if succeeds {
    any folders.check_with_clutter(opened) returned passed {
      was_opened_at(opened, top, folder_of(live))
        and identical(passed, result)
        and any recorded_files(parent, generation) returned recorded {
          identical(parent, top)
            and generation == live
            and if recorded is some(expected) {
              any folders.checksums(summed) returned found {
                identical(summed, opened) and found == expected
              }
            }
        }
    }
  }

  published = recorded_files(top, live)
  folder = unless_gone(top, live, () => top.subfolder(folder_of(live)))

  // The checksums come last, or a file that's lost just after they're taken would go unnoticed.
  checked = folders.check_with_clutter(folder) catch Rejected(e) {
    confirm_files(folder, live, published)
    fail Damaged { live, problems: e.problems }
  }

  confirm_files(folder, live, published)
  checked
}

fn confirm_files(folder: io.Folder, live: Generation, published: Checksums?) {
  problems = records.differences(published else return, folders.checksums(folder))
  if not problems.is_empty() { fail Damaged { live, problems } }
}

// A live generation that has lost its whole folder is damaged, like one that has lost a file.
fn unless_gone<T, E>(top: io.Folder, live: Generation, open: fn() -> T fails E | io.Error) -> T {
  open() catch io.Error { reason: :missing | :not_folder, .. } {
    fail Damaged { live, problems: ["the folder {top.name_of(folder_of(live))} is missing"] }
  }
}

// Goes back to the generation that the live one replaced, and returns it.
pub fn Store.roll_back(self) -> Generation {
  // What goes live is the live generation's predecessor, and it's that folder that has passed.
  claim before Store.make_live(_, target) {
    any Store.history(_) returned history { history.live?.previous == target.number }
      and any folders.check_with_clutter(folder) returned _ {
        was_opened_at(folder, @top, folder_of(target))
      }
  }

  // Unless it's from before there were records, it has just the files that its record lists.
  claim before Store.make_live(_, target) {
    any Store.history(_) returned history { history.older.has(target) }
      or any own_record(top, generation) returned some(record) {
        identical(top, @top)
          and generation == target
          and if record is :files(published) {
            any folders.checksums(folder) returned found {
              was_opened_at(folder, @top, folder_of(target)) and found == published
            }
          }
      }
  }

  claim if succeeds { Store.make_live(self, result) returned _ }
  claim never uses files except [files.read, Store.make_live]

  history = @history()
  live = history.live else fail nothing_published(@top)
  earlier = history.before(live)
    else fail Refused { reason: "there is nothing to go back to from {live.name()}" }

  // It passed once, but somebody may have meddled with it since.
  folder = @top.subfolder(folder_of(earlier))
  if not history.older.has(earlier) {
    record = own_record(@top, earlier) else fail cannot_check(@top, earlier, "missing")
    if record is :files(published) {
      problems = records.differences(published, folders.checksums(folder))
      if not problems.is_empty() { fail Rejected { problems } }
    }
  }

  _ = folders.check_with_clutter(folder)
  @make_live(earlier)
  earlier
}

fn Store.make_live(self, generation: Generation) {
  // The link is never missing. One rename replaces it with a link to this generation.
  claim before io.Folder.remove(top, path, _) {
    identical(top, @top) and path == new_link and io.Folder.rename never called
  }

  claim before io.Folder.rename(top, from, to, durable, into) {
    identical(top, @top)
      and from == new_link
      and to == link
      and durable
      and into is none
      and last file_details.make_symlink_below(@top, new_link, folder_of(generation)) returned _
  }

  claim succeeds == io.Folder.rename returned _
  claim never uses files except [
    io.Folder.remove,
    file_details.make_symlink_below,
    io.Folder.rename,
  ]

  @top.remove(new_link, durable: false)
  file_details.make_symlink_below(@top, new_link, folder_of(generation))
  @top.rename(new_link, link) catch cause { fail Unconfirmed { generation, cause } }
}

// Returns the processes that can be seen to hold each generation, by its name.
pub fn Store.readers(self) -> Map<Text, List<Holder>> {
  by_inode = holders.on_disk_of(file_details.metadata_of(@top).inode)
  var by_name = Map<Text, List<Holder>>()
  for entry in @top.list(shelf) {
    if by_inode.get(entry.stat.inode) is some(found) { by_name[entry.name] = found }
  }

  by_name
}

// Removes a working folder. A killed run may have renamed it without syncing, and a power cut must
// not bring it back under its other name with files missing.
fn Store.discard(self, working_folder: Str) {
  proved require is_working_folder(working_folder)
  claim before io.Folder.remove_tree(top, path, _) {
    identical(top, @top) and path == working_folder and io.Folder.sync(@top, shelf) returned _
  }

  claim if succeeds {
    io.Folder.exists(@top, working_folder) returned false
      or io.Folder.remove_tree(@top, working_folder) returned _
  }

  claim never uses files except [files.read, io.Folder.sync, io.Folder.remove_tree]

  if not @top.exists(working_folder) { return }
  @top.sync(shelf)
  @top.remove_tree(working_folder)
}

fn nothing_published(top: io.Folder) -> Refused {
  Refused { reason: "nothing has been published in {top.name}" }
}
