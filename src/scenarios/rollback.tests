// Where a rollback goes. Those that are refused for damage are in damage.tests.
import server/scenarios { CommandResult, power_loss, run_command }
import ../main { with_drops }
import ./helpers/answers { refusal }
import ./helpers/stores { is_live, publish_each, timetable_in }

test "rollback steps back, past any timetable that was withdrawn" with scenarios {
  with_drops(() => {
    publish_each(["a", "b"])
    expect run_command("rollback store") == CommandResult { stdout: "rolled back to 000001\n" }
    expect is_live("a")

    publish_each(["c", "d"])
    for expected in ["c", "a"] {
      expect run_command("rollback store").exit_code == 0
      expect is_live("./{expected}")
    }

    expect run_command("rollback store") == refusal("there is nothing to go back to from 000001")
    expect is_live("a")
  })
}

test "rollback never goes to a timetable whose publisher didn't get it live" with scenarios {
  with_drops(() => {
    publish_each(["a"])
    _ = simulate(() => run_command("publish store b --approved ok"))
    was_live = timetable_in("store/current")
    publish_each(["c"])
    expect run_command("rollback store").exit_code == 0
    expect timetable_in("store/current") == was_live
  })
}

test "whatever interrupts a rollback, a whole timetable is live" with scenarios {
  with_drops(() => {
    publish_each(["a", "b"])
    outcome = simulate(() => run_command("rollback store"))
    power_loss()
    expect is_live("a") or (outcome.exit_code != 0 and is_live("b"))
  })
}
