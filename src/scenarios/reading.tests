// A reader beside the commands that change the store.
import exec { Script }
import io
import sim
import tasks
import server/scenarios { main_host, run_command, start_command, wait }
import ../generations
import ../main { with_drops }
import ./helpers/mishaps { interrupt }
import ./helpers/stores { publish_each, replace_and_clean_up, timetable_in }

const hour_long = Script { steps: [:sleep(1h)] }

// Starts a reader, and gives it time to get going.
fn start_reader() -> scenarios.HostProcess {
  running = start_command(`read store sign {timetable}`)
  wait(10m)
  running
}

// The reader's timetable is whole, and another cleanup leaves it so.
fn expect_pinned(running: scenarios.HostProcess, path: Str) {
  expect running.exit_code() is none
  name = path.strip_prefix("/here/store/generations/") else panic("it's a real path")
  publish_each(["e", "e", "e"])
  expect run_command("cleanup store").stdout.contains("kept {name}")

  drops: List<Path> = ["a", "b", "c", "d"]
  number = generations.parse(name)?.number else panic("it's a generation")
  expect timetable_in("store/generations/{name}") == timetable_in(drops[number - 1])
  expect running.wait_for_exit(1h) == 0
}

test "a reader that's overtaken at any step still gets a whole timetable" with scenarios {
  with_drops(() => {
    Exec.register("sign", hour_long)
    publish_each(["a"])
    operation = each(1..=20)
    (running, pause) =
      sim.pause_at_file_operation(operation, 1m, start_reader, _ => replace_and_clean_up())
    if operation == 20 { expect pause is none }  // So no operation was left out.
    expect_pinned(running, Exec.calls[0][1])
  })
}

test "a reader that starts at any step of a cleanup or a swap needn't wait for it" with scenarios {
  with_drops(() => {
    Exec.register("sign", Script {})
    publish_each(["a", "b", "c", "d"])
    outcome = interrupt(
      each("cleanup store", "rollback store", "publish store e --approved ok"),
      () => {
        expect start_command("read store sign").wait_for_exit(1s) == 0
      },
    )

    expect outcome.exit_code == 0
  })
}

test "a reader and a cleanup may both be halfway" with scenarios {
  with_drops(() => {
    Exec.register("sign", hour_long)
    publish_each(["a"])
    (running, _) = simulate(only: [], () => tasks.all(start_reader, replace_and_clean_up))
    expect_pinned(running, Exec.calls[0][1])
  })
}

test "a reader that finds its generation locked for removal moves on" with scenarios {
  set_time_limit(120s)
  with_drops(() => {
    Exec.register("sign", hour_long)
    publish_each(["a"])
    running = main_host().run_function(() => {
      _lock = io.lock("store/generations/000001/")
      waiting = start_reader()
      expect Exec.calls == []
      publish_each(["b"])
      wait(1s)
      expect Exec.calls == [["sign", "/here/store/generations/000002-after-000001"]]
      waiting
    })

    expect running.wait_for_exit(2h) == 0
  })
}
