// These tests run the real main on a simulated machine.
import file_details
import io
import json
import tasks
import server/scenarios {
  CommandResult, main_host, power_loss, remove_file, run_command, start_command, wait, write_file,
}
import ./records
import ./scenarios/helpers/answers {
  boat_change, clash, damage_report, lacks_approval, refusal, rejection, two_changed,
}
import ./scenarios/helpers/disk { copy_drop, make_folders, move, names_in, tree_in }
import ./scenarios/helpers/mishaps { Mishap, interrupt }
import ./scenarios/helpers/stores {
  is_live, publish_each, remove_records, replace_and_clean_up, with_records,
}

pub const header = "sailing,boat,date,from,departs,to,arrives\n"

// Writes a sound timetable whose files all differ from those of any other name.
pub fn write_drop(name: Str) {
  write_file("{name}/fleet.csv", "boat,starts_at\n{name},Aith\n")
  write_file("{name}/sailings/out.csv", "{header}N1,{name},2027-03-01,Aith,23:30,Brae,00:40+1\n")
  write_file("{name}/sailings/back.csv", "{header}M1,{name},2027-03-02,Brae,07:00,Aith,08:00\n")
}

// Runs a test's commands on a machine that has the timetables a to e, and one called bad. The file
// ok approves a change from any of a to e to any other.
pub fn with_drops(scene: fn()) {
  scenarios.run(main, autostart: false, () => {
    names = ["a", "b", "c", "d", "e", "bad"]
    for name in names { write_drop(name) }
    write_file("ok", names.flat_map(was => names.map(now => boat_change(was, now))).join(""))
    write_file("bad/sailings/back.csv", "{header}M1,bad,2027-03-02,Brae,00:30,Aith,01:30\n")
    scene()
  })
}

test "changes lists the differences and their counts, and writes nothing" with scenarios {
  with_drops(() => {
    publish_each(["a"])
    before = tree_in(".")
    expect run_command("changes store b")
      == CommandResult { stdout: boat_change("a", "b") + two_changed }
    expect run_command("changes store store/current")
      == CommandResult { stdout: "0 cancelled, 0 changed, 0 added, 2 unchanged\n" }
    expect run_command("changes store bad") == rejection(clash)
    expect run_command("changes c b") == refusal("nothing has been published in c")
    for command in ["changes nowhere b", "changes store nowhere"] {
      expect run_command(command)
        == CommandResult { exit_code: 2, stderr: "ferry: nowhere: no such file or folder\n" }
    }

    expect tree_in(".") == before
  })
}

test "changes sees one whole timetable, at whichever step it's overtaken" with scenarios {
  with_drops(() => {
    publish_each(["a"])
    outcome = interrupt("changes store b", replace_and_clean_up)
    lists = [boat_change("a", "b"), boat_change("d", "b")]
    expect lists.any(list => outcome == CommandResult { stdout: list + two_changed })
  })
}

test "changes doesn't wait for the run whose turn it is" with scenarios {
  with_drops(() => {
    publish_each(["a"])
    main_host().run_function(() => {
      _turn = io.lock("store/")
      expect start_command("changes store b").wait_for_exit(1s) == 0
    })
  })
}

// Leaves the drop a with only its night crossing, which arrives at this time.
fn write_night_crossing(arrives: Str) {
  write_file("a/sailings/back.csv", header)
  write_file("a/sailings/out.csv", "{header}N1,a,2027-03-01,Aith,23:30,Brae,{arrives}\n")
}

test "--from leaves out of each side the sailings that arrive before that day" with scenarios {
  with_drops(() => {
    (was, now, counts) = each(
      ("23:58", "23:59", "0 cancelled, 0 changed, 0 added, 0 unchanged"),
      ("00:00+1", "23:59", "1 cancelled, 0 changed, 0 added, 0 unchanged"),
      ("00:00+1", "00:01+1", "0 cancelled, 1 changed, 0 added, 0 unchanged"),
      ("23:59", "00:00+1", "0 cancelled, 0 changed, 1 added, 0 unchanged"),
      ("00:00+1", "00:00+1", "0 cancelled, 0 changed, 0 added, 1 unchanged"),
    )
    write_night_crossing(was)
    publish_each(["a"])
    write_night_crossing(now)
    expect run_command("changes store a --from 2027-03-02").stdout.lines().last() == counts
  })
}

test "--from needs a real date, and the whole folder is still judged" with scenarios {
  with_drops(() => {
    publish_each(["a"])
    command = each("changes store", "publish store", "publish store --approve-all")
    expect run_command("{command} bad --from 2028-01-01") == rejection(clash)
    for date in ["", "today", "2027-02-29", "2027-3-1", "20270301", "2027-03-01T00:00"] {
      outcome = run_command("{command} a --from={date}")
      expect outcome.exit_code == 2 and outcome.stdout == "" and outcome.stderr.contains("--from")
    }
  })
}

test "a publish gives just the lines that lack approval, and leaves no trace" with scenarios {
  with_drops(() => {
    publish_each(["a"])
    if each(false, true) { remove_records() }
    before = tree_in("store")
    refused = run_command("publish store b")
    expect refused == lacks_approval(boat_change("a", "b"))

    lines = refused.stderr.lines()
    write_file("list", lines[0])
    expect run_command("publish store b --approved list") == lacks_approval("{lines[1]}\n")
    expect tree_in("store") == before

    write_file("list", refused.stderr)
    expect run_command("publish store b --approved list")
      == CommandResult { stdout: "published 000002-after-000001: 2 sailings, 1 boat\n" }
  })
}

test "a list that can't be read, or comes with --approve-all, leaves no store" with scenarios {
  with_drops(() => {
    options = each("--approved nowhere", "--approved b", "--approved ok --approve-all")
    expect run_command("publish store a {options}").exit_code == 2
    expect not names_in(".").has("store")
  })
}

test "no approval lets an unsound timetable through" with scenarios {
  with_drops(() => {
    publish_each(["a"])
    expect run_command("publish store bad {each("--approved ok", "--approve-all")}")
      == rejection(clash)
  })
}

test "past sailings count without --from, and are still published with it" with scenarios {
  with_drops(() => {
    write_file("a/sailings/past.csv", "{header}P1,a,1999-01-01,Aith,08:00,Aith,09:00\n")
    publish_each(["a"])
    write_file("a/sailings/past.csv", "{header}P2,a,1999-01-01,Aith,08:00,Aith,09:00\n")
    expect run_command("publish store a")
      == lacks_approval("cancelled P1, Aith to Aith: 1999-01-01 08:00-09:00, a\n")
    expect run_command("publish store a --from 1999-01-02").exit_code == 0
    expect tree_in("store/current") == tree_in("a")
  })
}

test "a list is no good once a publish or a rollback has overtaken it" with scenarios {
  with_drops(() => {
    publish_each(["c", "a"])
    write_file("list", run_command("changes store b").stdout)
    expect run_command(each("publish store c --approve-all", "rollback store")).exit_code == 0
    expect run_command("publish store b --approved list") == lacks_approval(boat_change("c", "b"))
  })
}

// Writes a drop that's the timetable a with one more sailing.
fn write_addition(name: Str) {
  copy_drop("a", name)
  write_file("{name}/sailings/more.csv", "{header}{name},a,2027-03-03,Aith,08:00,Brae,09:00\n")
}

test "of several publishes at once, none cancels what another has just added" with scenarios {
  with_drops(() => {
    publish_each(["a"])
    names: List<Text> = ["x", "y", "z"]
    for name in names { write_addition(name) }
    outcomes =
      simulate(only: [], () => tasks.map(names, name => run_command("publish store {name}")))
    first = outcomes.find_where(outcome => outcome.exit_code == 0) else panic("one came first")
    expect tree_in("store/current") == tree_in("./{names[first]}")
    refused = lacks_approval("cancelled {names[first]}, Aith to Brae: 2027-03-03 08:00-09:00, a\n")
    expect outcomes.count(outcome => outcome == refused) == 2
  })
}

test "a route that's lost during a publish, from either side, isn't cancelled unseen"
    with scenarios {
  with_drops(() => {
    publish_each(["a"])
    side = each("a", "store/generations/000001")
    if side != "a" { remove_file("a/sailings/back.csv") }
    outcome = interrupt("publish store a", () => remove_file("{side}/sailings/back.csv"))
    if outcome.exit_code == 0 {
      expect names_in("store/current/sailings") == ["back.csv", "out.csv"]
    } else {
      expect names_in("store/generations") == with_records(["000001"])
    }
  })
}

test "a change that lacks approval never goes live, whatever fails" with scenarios {
  with_drops(() => {
    publish_each(["a"])
    expect simulate(() => run_command("publish store b")).exit_code != 0
    power_loss()
    expect run_command("status store").stdout == "000001 live\n"
  })
}

// Fills a drop with clutter of every kind, most of which would get it turned away.
fn add_clutter(drop: Path) {
  clashing = "{header}X1,{drop},2027-03-02,Brae,07:30,Aith,08:30\n"
  for name in ["back.csv~", ".hidden", "winter~/out.csv", "~$old/north/out.csv"] {
    write_file("{drop}/sailings/{name}", clashing)
  }

  for name in [".git/config", "fleet.csv~", "sailings/.~lock.out.csv#", "sailings/~$out.csv"] {
    write_file("{drop}/{name}", [0xff])
  }

  main_host().run_function(() => {
    file_details.make_symlink("nowhere", "{drop}/sailings/.#out.csv")
    file_details.make_symlink("config", "{drop}/.git/link")
  })
}

// A command on a store where the timetable a is live.
table Request | arguments: Str {
  check       | "check DROP"
  changes     | "changes STORE DROP"
  publish     | "publish STORE DROP"
  approved    | "publish STORE DROP --approved ok"
  approve_all | "publish STORE DROP --approve-all"
}

test "a folder with clutter gets the same answer as without it, and keeps it" with scenarios {
  with_drops(() => {
    for top in ["store", "twin"] { expect run_command("publish {top} a").exit_code == 0 }
    drop: Path = each("a", "b", "bad")
    command = each(Request.all).arguments.replace("DROP", drop.display())
    expected = run_command(command.replace("STORE", "twin"))

    add_clutter(drop)
    before = tree_in(drop)
    main_host().edit_disk(disk => {
      disk.denied = each([], ["{drop}/.git", "{drop}/sailings/~$out.csv"])
    })

    expect run_command(command.replace("STORE", "store")) == expected
    main_host().edit_disk(disk => disk.denied.clear())
    expect tree_in("store") == tree_in("twin") and tree_in(drop) == before
  })
}

test "a folder whose only sailings are in clutter has none" with scenarios {
  with_drops(() => {
    publish_each(["a"])
    move("b/sailings", "b/.old")
    make_folders("b/sailings")
    move("b/.old/out.csv", "b/sailings/out.csv~")
    move("b/.old", "b/sailings/.old")

    command = each(Request.all).arguments.replace("STORE", "store").replace("DROP", "b")
    expect run_command(command) == rejection("there are no sailings")
  })
}

test "the folder's own name, and the path to it, aren't clutter" with scenarios {
  with_drops(() => {
    for top in ["store", "twin"] { expect run_command("publish {top} a").exit_code == 0 }
    request = each(Request.all).arguments
    expected = run_command(request.replace("STORE", "twin").replace("DROP", "b"))

    drop: Path = each(".march", "march~", "~$march", ".drafts/march")
    make_folders(".drafts")
    move("b", drop)

    given = drop.display() + each("", "/.", "/sailings/..")
    expect run_command(request.replace("STORE", "store").replace("DROP", given)) == expected
    expect tree_in("store") == tree_in("twin")
  })
}

test "a folder that has only clutter in it is published empty" with scenarios {
  with_drops(() => {
    write_file("a/notices/.keep", "")
    publish_each(["a"])
    expect names_in("store/current/notices") == []
  })
}

test "clutter may come, go or change at any step of a publish" with scenarios {
  set_time_limit(120s)
  with_drops(() => {
    expected = tree_in("b")
    littered: List<Path> = ["b/.DS_Store", "b/sailings/out.csv~", "b/sailings/.old/out.csv"]
    for file in littered { write_file(file.display(), "Expect delays.") }
    mishap: Mishap = each(:lengthen, :replace, :remove)
    outcome = interrupt("publish store b", () => {
      wait(1s)  // So the folder's time moves.
      main_host().run_function(() => {
        for file in littered { mishap.befall(file) }
        io.remove_tree("b/sailings/.old")
        io.save("b/sailings/~$out.csv", "scheduler")
      })
    })

    expect outcome == CommandResult { stdout: "published 000001: 2 sailings, 1 boat\n" }
    expect tree_in("store/current") == expected
  })
}

test "a file or a folder that becomes clutter during a publish, or stops being it, is a change"
    with scenarios {
  set_time_limit(120s)
  with_drops(() => {
    write_file("b/notices/fog.txt", "Expect delays.")
    name: Path = each("b/notices", "b/notices/fog.txt")
    backup: Path = "{name}~"
    with_it = tree_in("b")
    move(name, backup)
    without_it = tree_in("b").filter(found => not found.name.contains("~"))

    is_restored = each(false, true)
    if not is_restored { move(backup, name) }
    (from, to) = if is_restored { (backup, name) } else { (name, backup) }
    outcome = interrupt("publish store b", () => move(from, to))
    if outcome.exit_code == 0 {
      expect [with_it, without_it].has(tree_in("store/current"))
    } else {
      expect outcome == rejection("b changed while it was being copied")
    }
  })
}

const hidden_sailing = "{header}H1,a,2027-03-03,Aith,08:00,Brae,09:00\n"

test "clutter that's added to a generation is damage" with scenarios {
  with_drops(() => {
    publish_each(["a"])
    name = each("sailings/.hidden", ".git/config", "fleet.csv~")
    write_file("store/generations/000001/{name}", hidden_sailing)
    expect run_command("changes store a") == damage_report("{name} was added")
    expect run_command("publish store b --approved ok") == damage_report("{name} was added")

    // As the folder that's given, it's like any other. So it repairs itself.
    expect run_command("publish store store/current").exit_code == 0
    expect tree_in("store/current") == tree_in("a")
    expect run_command("rollback store") == rejection("{name} was added")
  })
}

// Publishes the timetable a as an earlier ferry did, with its clutter, and with that on record.
fn publish_with_clutter() {
  publish_each(["a"])
  for top in ["a", "store/generations/000001"] {
    write_file("{top}/sailings/.hidden", hidden_sailing)
    write_file("{top}/.git/config", "[core]\n")
  }

  main_host().run_function(() => {
    files = folders.checksums(io.Folder.open_to_read("store/generations/000001"))
    io.remove("store/generations/.record-000001")
    io.save("store/generations/.record-000001", json.encode(records.Record.files(files)))
  })
}

test "a sailing that went live in clutter isn't cancelled without approval" with scenarios {
  with_drops(() => {
    publish_with_clutter()
    if each(false, true) { remove_records() }
    drop = each("a", "store/current")
    line = "cancelled H1, Aith to Brae: 2027-03-03 08:00-09:00, a\n"
    list = run_command("changes store {drop}").stdout
    expect list == "{line}1 cancelled, 0 changed, 0 added, 2 unchanged\n"
    expect run_command("publish store {drop}") == lacks_approval(line)

    write_file("list", list)
    expect run_command("publish store {drop} --approved list").exit_code == 0
    expect names_in("store/current/sailings") == ["back.csv", "out.csv"]

    expect run_command("rollback store").exit_code == 0
    expect tree_in("store/current") == tree_in("a")
  })
}

test "a generation that has lost its clutter is damaged, and can't be repaired" with scenarios {
  with_drops(() => {
    publish_with_clutter()
    name = each("sailings/.hidden", ".git/config")
    remove_file("store/generations/000001/{name}")
    expect run_command("publish store a") == damage_report("{name} is missing")
    publish_each(["a"])
    expect run_command("rollback store") == rejection("{name} is missing")
  })
}

test "nothing below a generation's sailings/ escapes the check, even clutter" with scenarios {
  with_drops(() => {
    publish_each(["a", "b"])
    remove_records()
    name = each(".hidden", "back.csv~", ".old/extra.csv")
    write_file(
      "store/generations/000001/sailings/{name}",
      "{header}X1,a,2027-03-02,Brae,07:30,Aith,08:30\n",
    )
    expect run_command("rollback store").stderr.contains("X1 (Brae to Aith")
    expect is_live("b")
  })
}
