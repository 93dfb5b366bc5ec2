// What cleanup removes and keeps, with readers, with faults and with the live folder missing.
import exec { Script }
import file_details
import io
import server/scenarios {
  CommandResult, main_host, power_loss, read_file, run_command, start_command, wait, write_file,
}
import ../generations
import ../main { with_drops }
import ./helpers/answers { damage_report, refusal, rejection }
import ./helpers/disk { delete, make_link, move, names_in }
import ./helpers/mishaps { Damage, Event, interrupt }
import ./helpers/stores { is_live, live_name, publish_each, relink, timetable_in, with_records }

test "cleanup keeps the live timetable, two spares and what isn't its own" with scenarios {
  with_drops(() => {
    publish_each(["a", "b", "c", "d", "e"])
    write_file("store/generations/backup/fleet.csv", "mine")
    expect run_command("cleanup store")
      == CommandResult { stdout: "removed 000001\nremoved 000002-after-000001\n" }
    expect run_command("cleanup store") == CommandResult {}
    expect read_file("store/generations/backup/fleet.csv") == "mine"

    for _ in 0..2 { expect run_command("rollback store").exit_code == 0 }
    expect is_live("c")
    expect run_command("rollback store").exit_code == 1
    expect run_command("cleanup store").stdout == "removed 000004-after-000003\n"
    expect run_command("status store").stdout
      == "000003-after-000002 live\n000005-after-000004 newest\n"
  })
}

test "cleanup leaves a folder whose name is only like one of its own" with scenarios {
  with_drops(() => {
    publish_each(["a", "b", "c"])
    name = each(
      ".old-notes",
      ".old-",
      ".old-1",
      ".old-000001.bak",
      ".old-.old-000001",
      ".incoming-notes",
      "000001.bak",
      "000001-after-000002",
    )
    write_file("store/generations/{name}/fleet.csv", "mine")
    expect run_command("cleanup store") == CommandResult {}
    expect read_file("store/generations/{name}/fleet.csv") == "mine"
  })
}

test "cleanup alone clears away all that an interrupted swap has left" with scenarios {
  with_drops(() => {
    publish_each(["a", "b"])
    command = each("publish store c --approved ok", "rollback store")
    _ = simulate(() => run_command(command))
    expect run_command("cleanup store").exit_code == 0
    expect names_in("store") == ["current", "generations"]
    names = names_in("store/generations")
    expect names == with_records(names.filter(name => generations.parse(name) is not none))
  })
}

test "cleanup removes a link that was never swapped in, and no file of that name" with scenarios {
  with_drops(() => {
    publish_each(["a"])
    make_link("generations/000001", "store/.current.new")
    expect run_command("cleanup store") == CommandResult { stdout: "removed .current.new\n" }
    expect is_live("a")

    write_file("store/.current.new", "mine")
    expect run_command("cleanup store") == CommandResult {}
    expect read_file("store/.current.new") == "mine"
  })
}

test "cleanup removes nothing if the link has gone" with scenarios {
  with_drops(() => {
    publish_each(["a", "b"])
    delete("store/current")
    expect run_command("cleanup store") == refusal("nothing has been published in store")
    expect names_in("store/generations") == with_records(["000001", "000002-after-000001"])
  })
}

test "cleanup leaves a generation until its last reader has finished" with scenarios {
  with_drops(() => {
    Exec.register("sign", Script { steps: [:sleep(1h)] })
    Exec.register("printer", Script { steps: [:sleep(2h)] })
    publish_each(["a"])
    readers = [start_command("read store sign"), start_command("read store printer")]
    wait(1s)
    publish_each(["b", "c", "d"])
    for running in readers {
      expect run_command("cleanup store").stdout.starts_with("kept 000001")
      expect timetable_in("store/generations/000001") == timetable_in("a")
      expect running.wait_for_exit(2h) == 0
    }

    expect run_command("cleanup store").stdout == "removed 000001\n"
  })
}

test "cleanup --wait removes a generation after its reader, and holds nobody up" with scenarios {
  with_drops(() => {
    Exec.register("sign", Script { steps: [:sleep(1m)] })
    publish_each(["a"])
    running = start_command("read store sign")
    wait(1s)
    publish_each(["b", "c", "d"])
    cleaner = start_command("cleanup store --wait")
    wait(10s)
    publish_each(["e"])
    expect running.exit_code() is none and cleaner.exit_code() is none
    expect timetable_in("store/generations/000001") == timetable_in("a")

    expect cleaner.wait_for_exit(1m) == 0
    expect cleaner.stdout().lines() == [
      "kept 000001, held by a process that has just ended or can't be seen from here",
      "removed 000002-after-000001",
      "removed 000001",
    ]
  })
}

test "a lock that's won at any step of a cleanup keeps its generation whole" with scenarios {
  with_drops(() => {
    publish_each(["a", "b", "c", "d"])

    // This plays a reader that read the link long ago.
    outcome = interrupt("cleanup store", at_most: 1s, () => {
      main_host().run_function(() => {
        _lock = io.lock("store/generations/000001/", wait: 0s, shared: true) catch e {
          expect e.reason is :busy | :missing
          return
        }

        wait(10s)  // The cleanup carries on meanwhile.
        expect timetable_in("store/generations/000001") == timetable_in("a")
      })
    })

    expect outcome.exit_code == 0
  })
}

test "a generation that can't be removed is reported, and the others still go" with scenarios {
  with_drops(() => {
    publish_each(["a", "b", "c", "d", "e"])
    main_host().run_function(() => file_details.chmod("store/generations/000001/sailings", 0o555))
    outcome = run_command("cleanup store --wait")
    expect outcome.exit_code == 2 and outcome.stdout == "removed 000002-after-000001\n"
    expect outcome.stderr.starts_with("ferry: can't remove 000001: ")
    expect not names_in("store/generations").has("000001")
  })
}

test "whatever interrupts a cleanup, each generation is whole or gone" with scenarios {
  with_drops(() => {
    publish_each(["a", "b", "c", "d"])
    _ = simulate(() => run_command("cleanup store"))
    if each(false, true) { expect run_command("cleanup store").exit_code == 0 }
    power_loss()
    if names_in("store/generations").has("000001") {
      expect timetable_in("store/generations/000001") == timetable_in("a")
      expect names_in("store/generations").has(".record-000001")
    }

    expect is_live("d")
    expect run_command("cleanup store").exit_code == 0
    expect names_in("store/generations")
      == with_records(["000002-after-000001", "000003-after-000002", "000004-after-000003"])
  })
}

test "a power cut can't bring back a link to what cleanup has removed" with scenarios {
  with_drops(() => {
    publish_each(["a", "b", "c"])
    expect run_command("rollback store").exit_code == 0
    _ = simulate(() => run_command("rollback store"))
    expect run_command("cleanup store").exit_code == 0
    power_loss()
    expect is_live("a") or is_live("b")
  })
}

test "a cleanup while the live folder is missing spares the scheduler's 000001" with scenarios {
  with_drops(() => {
    write_file("store/generations/000001/notes.txt", "mine")
    publish_each(["a", "a"])
    delete("store/generations/000003-after-000002")
    for _ in 0..2 { expect run_command("cleanup store") == CommandResult {} }
    expect read_file("store/generations/000001/notes.txt") == "mine"
  })
}

test "damage is still noticed in a live folder that was away during a cleanup" with scenarios {
  with_drops(() => {
    publish_each(["a"])
    move("store/generations/000001", "away")
    expect run_command("cleanup store") == CommandResult {}
    move("away", "store/generations/000001")
    Damage.lose_a_route.befall_live()

    problem = Damage.lose_a_route.problem
    expect run_command("publish store store/current") == damage_report(problem)
    expect run_command("publish store a").exit_code == 0
    expect run_command("rollback store") == rejection(problem)
  })
}

test "a live folder that has gone can still be repaired after a cleanup" with scenarios {
  with_drops(() => {
    publish_each(["a"])
    delete("store/generations/000001")
    expect run_command("cleanup store") == CommandResult {}
    expect run_command("publish store a")
      == CommandResult { stdout: "published 000002-after-000001: 2 sailings, 1 boat\n" }

    // Now that it isn't live, a cleanup frees its name.
    expect run_command("cleanup store") == CommandResult {}
    expect names_in("store/generations") == with_records(["000002-after-000001"])
  })
}

// The numbered folders that status doesn't list.
fn schedulers_folders() -> List<Text> {
  listed = run_command("status store").stdout
  names_in("store/generations")
    .filter(name => generations.parse(name) is not none and not listed.words().has(name))
}

// What's said of the live timetable and of its two spares. It leaves the store as it was.
fn verdicts(top: Path) -> List<CommandResult> {
  live = live_name(top) else panic("something is live")
  answers = ["changes {top} b", "rollback {top}", "rollback {top}"].map(line => run_command(line))
  relink(top, live)
  answers
}

fn expect_cleanup_changes_no_verdict(events: [Event]) {
  with_drops(() => {
    if each(false, true) { write_file("store/generations/000001/notes.txt", "mine") }
    publish_each(["a"])
    for event in events { event.befall_store() }
    before = (schedulers_folders(), verdicts("store"))

    live = live_name("store") else panic("something is live")
    is_away = each(false, true) and names_in("store/generations").has(live)
    if is_away { move("store/generations/{live}", "away") }
    expect run_command("cleanup store").exit_code == 0
    if is_away { move("away", "store/generations/{live}") }
    expect (schedulers_folders(), verdicts("store")) == before
  })
}

test "cleanup changes neither whose folders are whose, nor what's damaged" (events: List<Event>)
    with scenarios {
  set_time_limit(120s)
  expect_cleanup_changes_no_verdict(events.first_items(8))
}

test "cleanup changes no verdict after an earlier ferry has met the scheduler's highest numbers"
    with scenarios {
  taking = List.filled(each(4, 5, 6), Event.take_a_name)
  expect_cleanup_changes_no_verdict(taking + [:earlier_publish, :earlier_publish])
}
