// The command line: what each command prints, and its exit code.
import cli
import io
import printf
import ./folders
import ./timetable { Rejected }

// Publishes ferry timetables while other programs are reading them.
type Command =
  | check(folder: cli.File)  // judge a timetable without publishing it

Command is cli.Cli

const exit_refused: u8 = 1
const exit_trouble: u8 = 2

fn main() -> u8 {
  command = cli.read<Command>("ferry") catch e { return cli.report(e) }
  run(command) catch e {
    match e {
      Rejected(rejected) => {
        for problem in rejected.problems { complain(problem) }
        complain("the timetable was turned away")
        exit_refused
      }
      io.Error(failure) => {
        complain(failure.unquoted())
        exit_trouble
      }
    }
  }
}

fn run(command: Command) -> u8 {
  match command {
    :check(folder) => check(folder.path())
  }

  0
}

fn check(folder: Path) {
  checked = folders.check(io.Folder.open_to_read(folder))
  say("the timetable is sound: {checked.summary()}")
}

// Other people choose the names in these lines, and mustn't be able to forge a line with one.
fn say(line: Str) { Console.print(printf.replace_control_chars(line)) }

fn complain(line: Str) {
  io.print_error("ferry: {printf.replace_control_chars(line)}")
}
