// What may happen to a running command, to a file, to a generation and to a whole store.
import file_details
import io
import sim
import server/scenarios { CommandResult, main_host, run_command, write_file }
import ./disk { names_in }
import ./stores { kill_before_naming, live_name, publish_as_earlier }

const most_operations = 360

// Runs a command, and pauses it before one of its file operations to do something else. A test
// that calls this is run for each operation in turn.
pub fn interrupt(
  arguments: Str,
  at_most: Duration = 1m,
  meanwhile: concurrent fn(),
) -> CommandResult {
  operation = each(1..=most_operations)
  (outcome, pause) =
    sim.pause_at_file_operation(operation, at_most, () => run_command(arguments), _ => meanwhile())
  if operation == most_operations { expect pause is none }  // So no operation was left out.
  outcome
}

// Writes over a file and puts its time back, as `cp -p` does from an archive with fixed times.
pub fn rewrite_with_same_time(path: Path, text: Str) {
  modified = io.stat(path)?.modified else panic("it exists")
  io.open_to_write(path).write_at(0, text)
  file_details.set_times(path, modified, modified)
}

// What may happen to one file. The first three keep its time, and its size unless it's empty.
pub type Mishap =
  | alter_a_byte
  | overwrite
  | replace
  | lengthen
  | shorten
  | empty
  | remove
  | rename
  | duplicate
  | make_a_link
  | make_a_folder
  | save_again
  | touch
  | chmod
  | add_empty_folder

pub fn Mishap.befall(self, file: Path) {
  text = io.read_text(file)
  match self {
    :alter_a_byte => rewrite_with_same_time(file, "?")
    :overwrite => rewrite_with_same_time(file, text.upper_ascii())
    :replace => {
      file_details.copy_with_times(file, "{file}.new")
      rewrite_with_same_time("{file}.new", text.upper_ascii())
      io.rename("{file}.new", file)
    }
    :lengthen => io.open_to_write(file).add("\n")
    :shorten => io.open_to_write(file).resize(3)
    :empty => io.open_to_write(file).resize(0)
    :remove => io.remove(file)
    :rename => io.rename(file, "{file}.old")
    :duplicate => io.save("{file}~", text)
    :make_a_link => {
      io.rename(file, "store/generations/000001/moved")
      file_details.make_symlink("/here/store/generations/000001/moved", file)
    }
    :make_a_folder => {
      io.remove(file)
      io.make_folders(file)
    }
    :save_again => io.save(file, text)
    :touch => {
      other = io.stat("b/fleet.csv")?.modified else panic("it exists")
      file_details.set_times(file, other, other)
    }
    :chmod => file_details.chmod(file, 0o400)
    :add_empty_folder => io.make_folders("{file}.d/empty")
  }
}

// A generation's files are read-only, which doesn't stop their owner.
pub fn Mishap.befall_published(self, file: Path) {
  file_details.chmod(file, 0o644)
  @befall(file)
}

// What may happen to a generation, and what's said of it if that's 000001.
pub table Damage | problem: Str {
  lose_a_route   | "sailings/back.csv is missing"
  lose_the_fleet | "fleet.csv is missing"
  alter_a_route  | "sailings/back.csv has changed"
  add_a_link     | "link was added"
  lose_it_all    | "the folder store/generations/000001 is missing"
}

pub fn Damage.befall_live(self) {
  live: Path = "store/generations/{live_name("store") else panic("something is live")}"
  main_host().run_function(() => match self {
    :lose_a_route => io.remove("{live}/sailings/back.csv")
    :lose_the_fleet => io.remove("{live}/fleet.csv")
    :alter_a_route => Mishap.lengthen.befall_published("{live}/sailings/back.csv")
    :add_a_link => file_details.make_symlink("fleet.csv", "{live}/link")
    :lose_it_all => io.remove_tree(live)
  })
}

// Damage that can happen again, or to a folder that has gone.
pub type Loss = Damage where it is :lose_a_route | :lose_it_all

pub table Step | arguments: Str {
  publish      | "publish STORE a --approve-all"
  publish_b    | "publish STORE b --approve-all"
  rollback     | "rollback STORE"
  cleanup      | "cleanup STORE"
}

// Some of these are the numbers of generations, past, present or to come.
pub const own_names: List<Text> = [
  "000001", "000002", "000003", "000005", "060127", "20270106", "9223372036854775807",
]

// What may happen to a store.
pub type Event = run(Step) | killed_publish | earlier_publish | take_a_name | damage(Loss)

pub fn Event.befall_store(self) {
  match self {
    :run(step) => _ = run_command(step.arguments.replace("STORE", "store"))
    :killed_publish => kill_before_naming()
    :earlier_publish => publish_as_earlier("store", "c")
    :take_a_name => {
      taken = names_in("store/generations")
      name = own_names.first_where(name => not taken.has(name)) else return
      write_file("store/generations/{name}/notes.txt", "mine")
    }
    :damage(loss) => loss.befall_live()
  }
}
