// The command line: what each command prints, and its exit code.
import cli
import exec
import io
import printf
import sockets
import system
import tasks
import time
import unix
import ./changes
import ./folders
import ./holders { Holder }
import ./reader
import ./reports
import ./store { Approval, Damaged, Refused, Store, Unapproved, Unconfirmed }
import ./timetable { Rejected }

// Publishes ferry timetables while other programs are reading them.
type Command =
  | check(folder: cli.File)  // judge a timetable without publishing it
  // list how a timetable differs from the live one
  | changes(store: cli.File, folder: cli.File, Changes)
  // check a timetable, and make it the live one
  | publish(store: cli.File, folder: cli.File, Publish)
  // run a command on the live timetable
  | read(store: cli.File, command: cli.Rest)
  | rollback(store: cli.File)          // go back to the timetable that the live one replaced
  | cleanup(store: cli.File, Cleanup)  // remove the old generations that nobody is reading
  | status(store: cli.File)            // list the generations and their readers

data Changes {
  from: time.Date?,  // leave out the sailings that arrive before this day
}

data Publish {
  approved: cli.File?,  // approve the cancelled and changed lines that this file has
  approve_all: Bool,    // don't compare it with the live timetable
  from: time.Date?,     // don't compare the sailings that arrive before this day
} where approved is none or not approve_all, "--approved can't be used with --approve-all"

data Cleanup {
  wait: Bool,  // stay until the last reader of an old generation has finished, and remove that too
}

Command is cli.Cli
Changes is cli.Cli { from as "--from DATE" }
Publish is cli.Cli { approved as "--approved FILE", from as "--from DATE" }
Cleanup is cli.Cli

const exit_refused: u8 = 1
const exit_trouble: u8 = 2
const exit_not_started: u8 = 125

// Apart from making a store, only publish, rollback and cleanup write, and their claims say what.
claim never uses files except [
  files.read,
  io.Folder.lock,
  io.Folder.open_or_create,
  io.Folder.open_to_edit,
  io.Folder.make_folders,
  exec.start,
  Store.publish,
  Store.roll_back,
  Store.clean_up,
]

// A store is only changed by the run whose turn it is.
claim before Store.publish(opened, _, _) { has_turn(opened) }
claim before Store.roll_back(opened) { has_turn(opened) }
claim before Store.clean_up(opened) { has_turn(opened) }

spec fn has_turn(opened: Store) -> Bool {
  any Store.create(_, _) returned created { identical(created, opened) }
    or any Store.open_to_edit(_) returned found { identical(found, opened) }
}

fn main() -> u8 {
  // A swap that has succeeded is reported so. The runtime changes the code if buffered output is
  // lost, so there mustn't be any.
  claim if Store.publish returned _ or Store.roll_back returned _ {
    result == 0
      and Console.print never called
      and Console.line never called
      and Stdout.write never called
  }

  command = cli.read<Command>("ferry") catch e { return cli.report(e) }
  run(command) catch e {
    match e {
      Rejected(rejected) => {
        for problem in rejected.problems { complain(problem) }
        complain("the timetable was turned away")
        exit_refused
      }
      Refused(refused) => {
        complain(refused.reason)
        exit_refused
      }
      Unapproved(unapproved) => {
        // These have no prefix, so that they can be handed back as they are.
        for line in unapproved.lines { io.print_error(line) }
        complain("nothing was published, since each line above needs approval")
        complain("add them to a file and give it with --approved FILE, or use --approve-all")
        exit_refused
      }
      Damaged(damaged) => {
        for problem in damaged.problems { complain("in the live timetable, {problem}") }
        complain("the live timetable, {damaged.live.name()}, is damaged and can't be compared")
        complain("to replace it without a comparison, publish with --approve-all")
        exit_refused
      }
      Unconfirmed(swap) => {
        complain(swap.cause.unquoted())
        complain("{swap.generation.name()} may be live, but isn't known to be on the disk")
        exit_trouble
      }
      io.Error(failure) => {
        complain(failure.unquoted())
        exit_trouble
      }
    }
  }
}

// Each command finishes its own output, and returns its exit code.
fn run(command: Command) -> u8 {
  match command {
    :check(folder) => check(folder.path())
    :changes(top, folder, options) => show_changes(top.path(), folder.path(), options)
    :publish(top, folder, options) => publish(top.setting(), folder.path(), options.approval())
    :read(top, words) => read(top.path(), words.texts())
    :rollback(top) => roll_back(top.path())
    :cleanup(top, options) => clean_up(top.path(), options)
    :status(top) => status(top.path())
  }
}

fn check(folder: Path) -> u8 {
  checked = folders.check_without_clutter(io.Folder.open_to_read(folder))
  say("the timetable is sound: {checked.summary()}")
  finish_output()
}

fn show_changes(top: Path, folder: Path, options: Changes) -> u8 {
  claim never uses files except [files.read, io.Folder.lock]
  claim before changes.between(was, now, first_day) {
    first_day == options.from
      and any store.live_timetable(_) returned found { identical(found, was) }
      and any folders.check_without_clutter(opened) returned found {
        identical(found, now) and any io.Folder.open_to_read(path) returned drop {
          identical(path, folder) and identical(drop, opened)
        }
      }
  }

  next = folders.check_without_clutter(io.Folder.open_to_read(folder))
  live = store.live_timetable(top)
  print_list(reports.lines(changes.between(live, next, options.from)))
  finish_output()
}

fn print_list(lines: [Text]) {
  claim io.printed() == reports.as_printed(lines)

  for line in lines { Console.print(line) }
}

fn Publish.approval(self) -> Approval {
  if @approve_all { return :all }
  :listed(if @approved is some(file) { io.read(file.path()) } else { [] }, @from)
}

fn publish(top: system.Setting, folder: Path, approval: Approval) -> u8 {
  // The folder may be an old generation, which a cleanup can take apart until it's this run's turn.
  (generation, checked) = {
    opened = Store.create(top, folder)
    opened.publish(store.open_drop(folder), approval)
  }

  report_swap("published {generation.name()}: {checked.summary()}")
}

// Returns the command's own exit code. Those for a command that didn't start are env(1)'s.
fn read(top: Path, words: [Text]) -> u8 {
  command = if words.first() == "--" { words[1..] } else { words }
  program = command.first() else {
    complain("read needs a command to run")
    return exit_not_started
  }

  pin = store.pin(top) catch e {
    complain(match e {
      Refused(refused) => refused.reason
      io.Error(failure) => failure.unquoted()
    })

    return exit_not_started
  }

  ending = reader.run(pin, program, command[1..]) catch e {
    match e {
      :not_a_program => complain("can't run {program}: it isn't a program, or has no #! line")
      :failed(reason) => complain("can't run {program}: {reason}")
    }

    return if e is :failed(:missing) { 127 } else { 126 }
  }

  match ending {
    :exited(code) => code
    :killed(signal) => {
      // A shell only gives up its script or its loop if it sees that Ctrl-C killed this process.
      if Int(signal) == unix.SignalKind.int.number { Signals.exit_with_signal(:int) }
      128 + signal
    }
  }
}

fn roll_back(top: Path) -> u8 {
  generation = Store.open_to_edit(top).roll_back()
  report_swap("rolled back to {generation.name()}")
}

fn clean_up(top: Path, options: Cleanup) -> u8 {
  var already_named = Set<Text>()
  loop {
    outcomes = sweep(top, edit already_named)
    if outcomes.any(outcome => outcome is :failed(_)) { return exit_trouble }
    if not options.wait or not outcomes.any(outcome => outcome is :held) { return finish_output() }
    _ = tasks.sleep(1s)
  }
}

// Cleans up once, and reports all but the generations that an earlier sweep has reported as held.
fn sweep(top: Path, edit already_named: Set<Text>) -> List<store.Outcome> {
  // Whoever takes the output may be slow, so the store is let go before anything is printed.
  (outcomes, readers) = {
    opened = Store.open_to_edit(top)
    done = opened.clean_up()
    has_news = done.any(((name, outcome)) => outcome is :held and not already_named.has(name))
    (done, if has_news { opened.readers() } else { Map<Text, List<Holder>>() })
  }

  for (name, outcome) in outcomes {
    match outcome {
      :removed => say("removed {name}")
      :held => if not already_named.has(name) {
        say("kept {name}, {held_by(readers.get(name) else [])}")
        already_named.add(name)
      }
      :failed(e) => complain("can't remove {name}: {e.unquoted()}")
    }
  }

  outcomes.map(((_, outcome)) => outcome)
}

fn status(top: Path) -> u8 {
  (history, readers) = {
    opened = Store.open_to_read(top)
    (opened.history(), opened.readers())
  }

  for generation in history.all {
    line = "{generation.name()} {history.role(generation).name}"
    say(
      if readers.get(generation.name()) is some(found) { "{line}, {held_by(found)}" } else { line }
    )
  }

  finish_output()
}

fn held_by(processes: [Holder]) -> Text {
  if processes.is_empty() {
    return "held by a process that has just ended or can't be seen from here"
  }

  "held by {processes.map(holder => holder.text()).join(", ")}"
}

// Other people choose the names in these lines, and mustn't be able to forge a line with one.
fn say(line: Str) { Console.print(printf.replace_control_chars(line)) }

// Returns the exit code of a command whose output is part of its job.
fn finish_output() -> u8 {
  :failed(reason) = Stdout.flush() else return 0
  complain("the output was lost: {reason}")
  exit_trouble
}

// The swap has been made, whatever becomes of its line. Any code but 0 would invite a second one.
fn report_swap(line: Str) -> u8 {
  io.write_stdout("{line}\n") catch _ { complain("this line of output was lost: {line}") }
  0
}

fn complain(line: Str) {
  io.print_error("ferry: {printf.replace_control_chars(line)}")
}
