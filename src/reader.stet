// Runs a reader's command on a pinned generation.
import exec
import sockets
import system
import tasks
import unix
import ./store { Pin }

const placeholder = `{timetable}`

// This is out of the way of the descriptors 3 to 9, which shell scripts reuse as they like. The
// command inherits none of those, so a higher number would also cost it a shell's <(…).
const lock_descriptor = 10

pub type CannotRun = not_a_program | failed(system.FsError)

pub type Ending = exited(u8) | killed(signal: u8)

// Runs the command to its end. This process keeps one of the pin's locks, in case the command
// closes or unlocks its descriptors. The command inherits the other, which also covers any process
// that it leaves running, and its last moments if the wrapper is killed.
pub fn run(pin: Pin, program: Str, arguments: [Text]) -> Ending {
  // The command is given the pinned path, and the lock that's meant for it.
  claim before exec.start(_, options) {
    options.env.map(variable => variable.value) == [pin.path]
      and any Exec.from_file(file, _) returned :ok(lock) {
        identical(file, pin.lent.file) and options.extra_fds == [lock.id()]
      }
  }

  // The pin is borrowed until this returns, which is only once the command has ended.
  claim if succeeds {
    any exec.start(_, _) returned :started(child) {
      exec.wait_for_end(child) returned :exited(_) | :killed(_)
    }
  }

  claim if fails { exec.start never returned :started(_) }

  lock = match Exec.from_file(pin.lent.file, 0) {
    :ok(descriptor) => descriptor
    :failed(reason) => fail CannotRun.failed(reason)
  }

  options = exec.Start {
    input: :inherit,
    output: :inherit,
    error: :inherit,
    group: :inherit,
    env: [exec.Variable { name: "FERRY_TIMETABLE", value: pin.path }],
    extra_fds: [lock.id()],
    first_extra_fd: lock_descriptor,
    passes_inherited_fds: true,
  }

  command = exec.any_program(
    program.replace(placeholder, pin.path),
    arguments.map(argument => argument.replace(placeholder, pin.path)),
  )

  sockets.receive_signals([:term, :hup, :int, :quit, :usr1, :usr2], signals => {
    match exec.start(command, options) {
      :started(child) => wait_for(child, signals)
      :not_runnable => fail CannotRun.not_a_program
      :failed(reason) => fail CannotRun.failed(reason)
    }
  })
}

// Passes signals on, so that the command decides when to stop, and is pinned until it has.
fn wait_for(child: exec.Child, signals: sockets.SignalQueue) -> Ending {
  loop {
    (ending, received) = tasks.race(() => exec.wait_for_end(child), () => signals.next())
    match ending {
      :exited(code) => return :exited(u8(code))
      :killed(signal) => return :killed(u8(signal))
      :gone => panic("nothing else waits for the command")
      :timed_out => {}
    }

    if received is some(signal) and not came_from_keyboard(signal) {
      // This fails only if the command has just ended or has become another user.
      _ = Exec.signal(child, signal, false)
    }
  }
}

// A terminal sends Ctrl-C to the command as well, and many programs take a second one as an order
// to stop without cleaning up.
fn came_from_keyboard(signal: unix.SignalKind) -> Bool {
  signal is :int | :quit and (Terminal.is_terminal(:input) or Terminal.is_terminal(:error))
}
