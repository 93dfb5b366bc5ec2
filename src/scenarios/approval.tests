// Which publishes need approval, and what gives it.
import tasks
import server/scenarios { CommandResult, power_loss, remove_file, run_command, write_file }
import ../main { header, with_drops }
import ./helpers/answers { boat_change, clash, lacks_approval, rejection }
import ./helpers/disk { copy_drop, names_in, tree_in }
import ./helpers/mishaps { interrupt }
import ./helpers/stores { publish_each, remove_records, with_records }

test "a publish gives just the lines that lack approval, and leaves no trace" with scenarios {
  with_drops(() => {
    publish_each(["a"])
    if each(false, true) { remove_records() }
    before = tree_in("store")
    refused = run_command("publish store b")
    expect refused == lacks_approval(boat_change("a", "b"))

    lines = refused.stderr.lines()
    write_file("list", lines[0])
    expect run_command("publish store b --approved list") == lacks_approval("{lines[1]}\n")
    expect tree_in("store") == before

    write_file("list", refused.stderr)
    expect run_command("publish store b --approved list")
      == CommandResult { stdout: "published 000002-after-000001: 2 sailings, 1 boat\n" }
  })
}

test "a list that can't be read, or comes with --approve-all, leaves no store" with scenarios {
  with_drops(() => {
    options = each("--approved nowhere", "--approved b", "--approved ok --approve-all")
    expect run_command("publish store a {options}").exit_code == 2
    expect not names_in(".").has("store")
  })
}

test "no approval lets an unsound timetable through" with scenarios {
  with_drops(() => {
    publish_each(["a"])
    expect run_command("publish store bad {each("--approved ok", "--approve-all")}")
      == rejection(clash)
  })
}

test "past sailings count without --from, and are still published with it" with scenarios {
  with_drops(() => {
    write_file("a/sailings/past.csv", "{header}P1,a,1999-01-01,Aith,08:00,Aith,09:00\n")
    publish_each(["a"])
    write_file("a/sailings/past.csv", "{header}P2,a,1999-01-01,Aith,08:00,Aith,09:00\n")
    expect run_command("publish store a")
      == lacks_approval("cancelled P1, Aith to Aith: 1999-01-01 08:00-09:00, a\n")
    expect run_command("publish store a --from 1999-01-02").exit_code == 0
    expect tree_in("store/current") == tree_in("a")
  })
}

test "a list is no good once a publish or a rollback has overtaken it" with scenarios {
  with_drops(() => {
    publish_each(["c", "a"])
    write_file("list", run_command("changes store b").stdout)
    expect run_command(each("publish store c --approve-all", "rollback store")).exit_code == 0
    expect run_command("publish store b --approved list") == lacks_approval(boat_change("c", "b"))
  })
}

// Writes a drop that's the timetable a with one more sailing.
fn write_addition(name: Str) {
  copy_drop("a", name)
  write_file("{name}/sailings/more.csv", "{header}{name},a,2027-03-03,Aith,08:00,Brae,09:00\n")
}

test "of several publishes at once, none cancels what another has just added" with scenarios {
  with_drops(() => {
    publish_each(["a"])
    names: List<Text> = ["x", "y", "z"]
    for name in names { write_addition(name) }
    outcomes =
      simulate(only: [], () => tasks.map(names, name => run_command("publish store {name}")))
    first = outcomes.find_where(outcome => outcome.exit_code == 0) else panic("one came first")
    expect tree_in("store/current") == tree_in("./{names[first]}")
    refused = lacks_approval("cancelled {names[first]}, Aith to Brae: 2027-03-03 08:00-09:00, a\n")
    expect outcomes.count(outcome => outcome == refused) == 2
  })
}

test "a route that's lost during a publish, from either side, isn't cancelled unseen"
    with scenarios {
  with_drops(() => {
    publish_each(["a"])
    side = each("a", "store/generations/000001")
    if side != "a" { remove_file("a/sailings/back.csv") }
    outcome = interrupt("publish store a", () => remove_file("{side}/sailings/back.csv"))
    if outcome.exit_code == 0 {
      expect names_in("store/current/sailings") == ["back.csv", "out.csv"]
    } else {
      expect names_in("store/generations") == with_records(["000001"])
    }
  })
}

test "a change that lacks approval never goes live, whatever fails" with scenarios {
  with_drops(() => {
    publish_each(["a"])
    expect simulate(() => run_command("publish store b")).exit_code != 0
    power_loss()
    expect run_command("status store").stdout == "000001 live\n"
  })
}
