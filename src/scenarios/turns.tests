// Commands that run at the same time, and take turns.
import io
import server/scenarios { check_concurrent, main_host, start_command, wait }
import ../main { with_drops }
import ./helpers/disk { move }
import ./helpers/stores { is_live, publish_each }

table Concurrent | arguments: Str {
  publish_d      | "publish store d --approved ok"
  publish_bad    | "publish store bad"
  publish_e      | "publish store e --approved ok"
  rollback       | "rollback store"
  cleanup        | "cleanup store"
  status         | "status store"
}

test "two commands at once act as if one ran after the other" (
  first: Concurrent,
  second: Concurrent,
) with scenarios {
  set_time_limit(120s)
  with_drops(() => {
    publish_each(["a", "b", "c", "d"])
    check_concurrent(first.arguments, second.arguments)
  })
}

test "a publish that has waited its turn doesn't copy what's half removed by then" with scenarios {
  with_drops(() => {
    publish_each(["a", "b", "c", "d"])

    // This plays a cleanup that's killed after one file. The timetable is still sound without it.
    publisher = main_host().run_function(() => {
      _turn = io.lock("store/")
      waiting = start_command("publish store store/generations/000001")
      wait(1s)
      move("store/generations/000001", "store/generations/.old-000001")
      io.remove("store/generations/.old-000001/sailings/back.csv")
      waiting
    })

    expect publisher.wait_for_exit(1m) == 2
    expect publisher.stderr() == "ferry: store/generations/000001: no such file or folder\n"
    expect is_live("d")
  })
}
