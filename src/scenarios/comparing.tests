// Listing how a folder differs from the live timetable, and which sailings `--from` leaves out.
import io
import server/scenarios { CommandResult, main_host, run_command, start_command, write_file }
import ../main { header, with_drops }
import ./helpers/answers { boat_change, clash, refusal, rejection, two_changed }
import ./helpers/disk { tree_in }
import ./helpers/mishaps { interrupt }
import ./helpers/stores { publish_each, replace_and_clean_up }

test "changes lists the differences and their counts, and writes nothing" with scenarios {
  with_drops(() => {
    publish_each(["a"])
    before = tree_in(".")
    expect run_command("changes store b")
      == CommandResult { stdout: boat_change("a", "b") + two_changed }
    expect run_command("changes store store/current")
      == CommandResult { stdout: "0 cancelled, 0 changed, 0 added, 2 unchanged\n" }
    expect run_command("changes store bad") == rejection(clash)
    expect run_command("changes c b") == refusal("nothing has been published in c")
    for command in ["changes nowhere b", "changes store nowhere"] {
      expect run_command(command)
        == CommandResult { exit_code: 2, stderr: "ferry: nowhere: no such file or folder\n" }
    }

    expect tree_in(".") == before
  })
}

test "changes sees one whole timetable, at whichever step it's overtaken" with scenarios {
  with_drops(() => {
    publish_each(["a"])
    outcome = interrupt("changes store b", replace_and_clean_up)
    lists = [boat_change("a", "b"), boat_change("d", "b")]
    expect lists.any(list => outcome == CommandResult { stdout: list + two_changed })
  })
}

test "changes doesn't wait for the run whose turn it is" with scenarios {
  with_drops(() => {
    publish_each(["a"])
    main_host().run_function(() => {
      _turn = io.lock("store/")
      expect start_command("changes store b").wait_for_exit(1s) == 0
    })
  })
}

// Leaves the drop a with only its night crossing, which arrives at this time.
fn write_night_crossing(arrives: Str) {
  write_file("a/sailings/back.csv", header)
  write_file("a/sailings/out.csv", "{header}N1,a,2027-03-01,Aith,23:30,Brae,{arrives}\n")
}

test "--from leaves out of each side the sailings that arrive before that day" with scenarios {
  with_drops(() => {
    (was, now, counts) = each(
      ("23:58", "23:59", "0 cancelled, 0 changed, 0 added, 0 unchanged"),
      ("00:00+1", "23:59", "1 cancelled, 0 changed, 0 added, 0 unchanged"),
      ("00:00+1", "00:01+1", "0 cancelled, 1 changed, 0 added, 0 unchanged"),
      ("23:59", "00:00+1", "0 cancelled, 0 changed, 1 added, 0 unchanged"),
      ("00:00+1", "00:00+1", "0 cancelled, 0 changed, 0 added, 1 unchanged"),
    )
    write_night_crossing(was)
    publish_each(["a"])
    write_night_crossing(now)
    expect run_command("changes store a --from 2027-03-02").stdout.lines().last() == counts
  })
}

test "--from needs a real date, and the whole folder is still judged" with scenarios {
  with_drops(() => {
    publish_each(["a"])
    command = each("changes store", "publish store", "publish store --approve-all")
    expect run_command("{command} bad --from 2028-01-01") == rejection(clash)
    for date in ["", "today", "2027-02-29", "2027-3-1", "20270301", "2027-03-01T00:00"] {
      outcome = run_command("{command} a --from={date}")
      expect outcome.exit_code == 2 and outcome.stdout == "" and outcome.stderr.contains("--from")
    }
  })
}
