// Clutter is ignored in the scheduler's folder, and counts in a generation.
import file_details
import io
import json
import server/scenarios { CommandResult, main_host, remove_file, run_command, wait, write_file }
import ../folders
import ../main { header, with_drops }
import ../records
import ./helpers/answers { damage_report, lacks_approval, rejection }
import ./helpers/disk { make_folders, move, names_in, tree_in }
import ./helpers/mishaps { Mishap, interrupt }
import ./helpers/stores { is_live, publish_each, remove_records }

// Fills a drop with clutter of every kind, most of which would get it turned away.
fn add_clutter(drop: Path) {
  clashing = "{header}X1,{drop},2027-03-02,Brae,07:30,Aith,08:30\n"
  for name in ["back.csv~", ".hidden", "winter~/out.csv", "~$old/north/out.csv"] {
    write_file("{drop}/sailings/{name}", clashing)
  }

  for name in [".git/config", "fleet.csv~", "sailings/.~lock.out.csv#", "sailings/~$out.csv"] {
    write_file("{drop}/{name}", [0xff])
  }

  main_host().run_function(() => {
    file_details.make_symlink("nowhere", "{drop}/sailings/.#out.csv")
    file_details.make_symlink("config", "{drop}/.git/link")
  })
}

// A command on a store where the timetable a is live.
table Request | arguments: Str {
  check       | "check DROP"
  changes     | "changes STORE DROP"
  publish     | "publish STORE DROP"
  approved    | "publish STORE DROP --approved ok"
  approve_all | "publish STORE DROP --approve-all"
}

test "a folder with clutter gets the same answer as without it, and keeps it" with scenarios {
  with_drops(() => {
    for top in ["store", "twin"] { expect run_command("publish {top} a").exit_code == 0 }
    drop: Path = each("a", "b", "bad")
    command = each(Request.all).arguments.replace("DROP", drop.display())
    expected = run_command(command.replace("STORE", "twin"))

    add_clutter(drop)
    before = tree_in(drop)
    main_host().edit_disk(disk => {
      disk.denied = each([], ["{drop}/.git", "{drop}/sailings/~$out.csv"])
    })

    expect run_command(command.replace("STORE", "store")) == expected
    main_host().edit_disk(disk => disk.denied.clear())
    expect tree_in("store") == tree_in("twin") and tree_in(drop) == before
  })
}

test "a folder whose only sailings are in clutter has none" with scenarios {
  with_drops(() => {
    publish_each(["a"])
    move("b/sailings", "b/.old")
    make_folders("b/sailings")
    move("b/.old/out.csv", "b/sailings/out.csv~")
    move("b/.old", "b/sailings/.old")

    command = each(Request.all).arguments.replace("STORE", "store").replace("DROP", "b")
    expect run_command(command) == rejection("there are no sailings")
  })
}

test "the folder's own name, and the path to it, aren't clutter" with scenarios {
  with_drops(() => {
    for top in ["store", "twin"] { expect run_command("publish {top} a").exit_code == 0 }
    request = each(Request.all).arguments
    expected = run_command(request.replace("STORE", "twin").replace("DROP", "b"))

    drop: Path = each(".march", "march~", "~$march", ".drafts/march")
    make_folders(".drafts")
    move("b", drop)

    given = drop.display() + each("", "/.", "/sailings/..")
    expect run_command(request.replace("STORE", "store").replace("DROP", given)) == expected
    expect tree_in("store") == tree_in("twin")
  })
}

test "a folder that has only clutter in it is published empty" with scenarios {
  with_drops(() => {
    write_file("a/notices/.keep", "")
    publish_each(["a"])
    expect names_in("store/current/notices") == []
  })
}

test "clutter may come, go or change at any step of a publish" with scenarios {
  set_time_limit(120s)
  with_drops(() => {
    expected = tree_in("b")
    littered: List<Path> = ["b/.DS_Store", "b/sailings/out.csv~", "b/sailings/.old/out.csv"]
    for file in littered { write_file(file.display(), "Expect delays.") }
    mishap: Mishap = each(:lengthen, :replace, :remove)
    outcome = interrupt("publish store b", () => {
      wait(1s)  // So the folder's time moves.
      main_host().run_function(() => {
        for file in littered { mishap.befall(file) }
        io.remove_tree("b/sailings/.old")
        io.save("b/sailings/~$out.csv", "scheduler")
      })
    })

    expect outcome == CommandResult { stdout: "published 000001: 2 sailings, 1 boat\n" }
    expect tree_in("store/current") == expected
  })
}

test "a file or a folder that becomes clutter during a publish, or stops being it, is a change"
    with scenarios {
  set_time_limit(120s)
  with_drops(() => {
    write_file("b/notices/fog.txt", "Expect delays.")
    name: Path = each("b/notices", "b/notices/fog.txt")
    backup: Path = "{name}~"
    with_it = tree_in("b")
    move(name, backup)
    without_it = tree_in("b").filter(found => not found.name.contains("~"))

    is_restored = each(false, true)
    if not is_restored { move(backup, name) }
    (from, to) = if is_restored { (backup, name) } else { (name, backup) }
    outcome = interrupt("publish store b", () => move(from, to))
    if outcome.exit_code == 0 {
      expect [with_it, without_it].has(tree_in("store/current"))
    } else {
      expect outcome == rejection("b changed while it was being copied")
    }
  })
}

const hidden_sailing = "{header}H1,a,2027-03-03,Aith,08:00,Brae,09:00\n"

test "clutter that's added to a generation is damage" with scenarios {
  with_drops(() => {
    publish_each(["a"])
    name = each("sailings/.hidden", ".git/config", "fleet.csv~")
    write_file("store/generations/000001/{name}", hidden_sailing)
    expect run_command("changes store a") == damage_report("{name} was added")
    expect run_command("publish store b --approved ok") == damage_report("{name} was added")

    // As the folder that's given, it's like any other. So it repairs itself.
    expect run_command("publish store store/current").exit_code == 0
    expect tree_in("store/current") == tree_in("a")
    expect run_command("rollback store") == rejection("{name} was added")
  })
}

// Publishes the timetable a as an earlier ferry did, with its clutter, and with that on record.
fn publish_with_clutter() {
  publish_each(["a"])
  for top in ["a", "store/generations/000001"] {
    write_file("{top}/sailings/.hidden", hidden_sailing)
    write_file("{top}/.git/config", "[core]\n")
  }

  main_host().run_function(() => {
    files = folders.checksums(io.Folder.open_to_read("store/generations/000001"))
    io.remove("store/generations/.record-000001")
    io.save("store/generations/.record-000001", json.encode(records.Record.files(files)))
  })
}

test "a sailing that went live in clutter isn't cancelled without approval" with scenarios {
  with_drops(() => {
    publish_with_clutter()
    if each(false, true) { remove_records() }
    drop = each("a", "store/current")
    line = "cancelled H1, Aith to Brae: 2027-03-03 08:00-09:00, a\n"
    list = run_command("changes store {drop}").stdout
    expect list == "{line}1 cancelled, 0 changed, 0 added, 2 unchanged\n"
    expect run_command("publish store {drop}") == lacks_approval(line)

    write_file("list", list)
    expect run_command("publish store {drop} --approved list").exit_code == 0
    expect names_in("store/current/sailings") == ["back.csv", "out.csv"]

    expect run_command("rollback store").exit_code == 0
    expect tree_in("store/current") == tree_in("a")
  })
}

test "a generation that has lost its clutter is damaged, and can't be repaired" with scenarios {
  with_drops(() => {
    publish_with_clutter()
    name = each("sailings/.hidden", ".git/config")
    remove_file("store/generations/000001/{name}")
    expect run_command("publish store a") == damage_report("{name} is missing")
    publish_each(["a"])
    expect run_command("rollback store") == rejection("{name} is missing")
  })
}

test "nothing below a generation's sailings/ escapes the check, even clutter" with scenarios {
  with_drops(() => {
    publish_each(["a", "b"])
    remove_records()
    name = each(".hidden", "back.csv~", ".old/extra.csv")
    write_file(
      "store/generations/000001/sailings/{name}",
      "{header}X1,a,2027-03-02,Brae,07:30,Aith,08:30\n",
    )
    expect run_command("rollback store").stderr.contains("X1 (Brae to Aith")
    expect is_live("b")
  })
}
