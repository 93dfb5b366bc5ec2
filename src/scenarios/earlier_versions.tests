// Stores that an earlier ferry, which kept no records, has published in, even after a killed
// publish.
import server/scenarios { CommandResult, power_loss, remove_file, run_command }
import ../main { with_drops }
import ./helpers/answers { boat_change, damage_report, lacks_approval, rejection, two_changed }
import ./helpers/disk { names_in }
import ./helpers/mishaps { Damage, interrupt }
import ./helpers/stores {
  is_live, kill_before_naming, publish_as_earlier, publish_each, remove_records, write_older_store,
}

test "an older store keeps its generations and the scheduler's folders, whatever interrupts it"
    with scenarios {
  with_drops(() => {
    // Its first publish was killed, so the second has only a number too.
    write_older_store(["060127", "20270106", "000001", "000002", "000003-after-000002"])
    listed = "000001 old\n000002 spare\n000003-after-000002 live\n"
    expect run_command("status store").stdout == listed

    _ = simulate(() => run_command("publish store a --approve-all"))
    power_loss()
    expect run_command("status store").stdout.starts_with("000001 old\n000002 spare\n")
    publish_each(["b", "c", "d"])
    expect run_command("cleanup store").exit_code == 0
    expect names_in("store/generations").filter(name => not name.contains("-after-"))
      == ["060127", "20270106"]
  })
}

test "an older store that a backup has renumbered carries on from its live generation"
    with scenarios {
  with_drops(() => {
    write_older_store([
      "20270106", "20270107", "20270108", "20270108-after-20270107", "20270109-after-20270108",
    ])
    expect run_command("cleanup store") == CommandResult {}
    expect run_command("publish store a --approve-all").stdout
      .starts_with("published 20270110-after-20270109")
    for name in ["20270109-after-20270108", "20270108-after-20270107", "20270107"] {
      expect run_command("rollback store").stdout == "rolled back to {name}\n"
    }
  })
}

test "a generation from before there were records is judged by the rules alone" with scenarios {
  with_drops(() => {
    publish_each(["a", "b", "c"])
    remove_records()
    remove_file("store/generations/000001/fleet.csv")
    remove_file("store/generations/000002-after-000001/sailings/back.csv")
    if each(false, true) {
      publish_each(["d"])
      expect run_command("rollback store").exit_code == 0
    }

    expect run_command("rollback store").stdout == "rolled back to 000002-after-000001\n"
    expect run_command("rollback store") == rejection("there is no fleet.csv")
  })
}

test "a live timetable with no checksums is compared as it stands, if it's sound" with scenarios {
  with_drops(() => {
    publish_each(["a"])
    remove_records()
    if each(false, true) {
      publish_each(["b"])
      expect run_command("rollback store").exit_code == 0
    }

    Damage.lose_a_route.befall_live()
    expect run_command("changes store a").stdout.lines() == [
      "added M1, Brae to Aith: 2027-03-02 07:00-08:00, a",
      "0 cancelled, 0 changed, 1 added, 1 unchanged",
    ]

    Damage.lose_the_fleet.befall_live()
    expect run_command(each("changes store a", "publish store a"))
      == damage_report("there is no fleet.csv")
  })
}

test "a killed publish's record isn't taken for that of an earlier ferry's generation"
    with scenarios {
  with_drops(() => {
    if each(true, false) { publish_each(["b"]) }
    kill_before_naming()
    publish_as_earlier("store", "a")
    if each(false, true) { expect run_command("cleanup store").exit_code == 0 }

    expect run_command("changes store b")
      == CommandResult { stdout: boat_change("a", "b") + two_changed }
    expect run_command("publish store b") == lacks_approval(boat_change("a", "b"))
    expect run_command("publish store b --approved ok").exit_code == 0
    expect run_command("rollback store").exit_code == 0
    expect is_live("a")
  })
}

test "a publish that's interrupted before it goes live changes nothing about later approval"
    with scenarios {
  set_time_limit(120s)
  with_drops(() => {
    if each(false, true) { publish_each(["c"]) }
    _ = simulate(() => run_command("publish store b --approve-all"))
    if each(true, false) { publish_as_earlier("store", "a") } else { publish_each(["a"]) }

    // The timetable a is compared as it is, and again once it's been replaced and rolled back to.
    listed = CommandResult { stdout: boat_change("a", "b") + two_changed }
    expect run_command("changes store b") == listed
    publish_as_earlier("store", "d")
    expect run_command("rollback store").exit_code == 0
    expect run_command("publish store b") == lacks_approval(boat_change("a", "b"))
  })
}

test "whatever interrupts the clearing of a killed publish, the other generation stays intact"
    with scenarios {
  set_time_limit(120s)
  with_drops(() => {
    kill_before_naming()
    publish_as_earlier("store", "a")
    command = each("cleanup store", "publish store bad")
    _ = simulate(() => run_command(command))
    power_loss()
    expect run_command("changes store b")
      == CommandResult { stdout: boat_change("a", "b") + two_changed }
  })
}

test "changes isn't misled by a killed publish that's cleared away at any of its steps"
    with scenarios {
  with_drops(() => {
    kill_before_naming()
    publish_as_earlier("store", "a")
    outcome = interrupt("changes store b", () => {
      expect run_command("cleanup store") == CommandResult { stdout: "removed .old-000001\n" }
    })

    expect outcome == CommandResult { stdout: boat_change("a", "b") + two_changed }
  })
}

test "an earlier ferry's 000001 is cleaned up in its turn, even after a killed publish"
    with scenarios {
  with_drops(() => {
    kill_before_naming()
    publish_as_earlier("store", "a")
    publish_each(["b", "c", "d"])
    expect run_command("cleanup store") == CommandResult { stdout: "removed 000001\n" }
  })
}
