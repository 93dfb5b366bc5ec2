// Setting up the store, as this ferry or an earlier one would leave it, and seeing what's in it.
import file_details
import io
import server/scenarios { main_host, remove_file, run_command }
import ../../generations
import ../../main { write_drop }
import ./disk { copy_drop, delete, exists, make_folders, move, names_in }

pub fn publish_each(names: [Str]) {
  for name in names {
    expect run_command("publish store {name} --approve-all").exit_code == 0
  }
}

pub fn replace_and_clean_up() {
  publish_each(["b", "c", "d"])
  expect run_command("cleanup store").exit_code == 0
}

// The names on the shelf of a store that has these generations, and nothing that's left over.
pub fn with_records(names: [Text]) -> List<Text> { names.map(name => ".record-{name}") + names }

pub fn timetable_in(folder: Path) -> Text {
  main_host().run_function(() => {
    files: List<Path> = [
      "{folder}/fleet.csv",
      "{folder}/sailings/out.csv",
      "{folder}/sailings/back.csv",
    ]
    files.map(file => io.read_text(file)).join("")
  })
}

// Whether the link leads to the whole of this timetable.
pub fn is_live(drop: Path) -> Bool { timetable_in("store/current") == timetable_in(drop) }

pub fn live_name(top: Path) -> Text? {
  if not exists("{top}/current") { return none }
  target = main_host().run_function(() => file_details.link_target("{top}/current"))
  target.utf8_lossy().trim_prefix("generations/")
}

// Makes a generation live by hand.
pub fn relink(top: Path, name: Str) {
  main_host().run_function(() => {
    io.remove("{top}/current")
    file_details.make_symlink_below(io.Folder.open_to_edit(top), "current", "generations/{name}")
    io.sync_tree(top)
  })
}

// Leaves what a publish of b does if it's killed between saving its record and naming its copy.
pub fn kill_before_naming() {
  was_live = live_name("store")
  publish_each(["b"])
  name = live_name("store") else panic("something is live")
  move("store/generations/{name}", "store/generations/.old-{name}")
  if was_live is some(live) { relink("store", live) } else { delete("store/current") }
}

// Leaves a store as it would be if it had been written before there were records.
pub fn remove_records() {
  for name in names_in("store/generations") {
    if name.starts_with(".record") { remove_file("store/generations/{name}") }
  }
}

// Makes a store as it was before there were records. The last of these folders is the live one.
pub fn write_older_store(names: [Str]) {
  for name in names { write_drop("store/generations/{name}") }
  relink("store", names[names.size - 1])
  main_host().run_function(() => io.sync_tree("."))
}

// Publishes as ferry did before there were records. It took every number for a generation's, and
// published nothing if there was none left.
pub fn publish_as_earlier(top: Path, drop: Path) {
  make_folders("{top}/generations")
  previous = generations.parse(live_name(top) else "")?.number
  var highest: Int = previous else 0
  for taken in names_in("{top}/generations") {
    highest = max(highest, generations.parse(taken)?.number else 0)
  }

  own = (highest.checked_add(1) else return).zero_pad(6)
  name = if previous is some(number) { "{own}-after-{number.zero_pad(6)}" } else { own }
  copy_drop(drop, "{top}/generations/{name}")
  relink(top, name)
}
