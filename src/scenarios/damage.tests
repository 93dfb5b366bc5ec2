// Judging a generation by its record: first a rollback's target, and then the live timetable.
import exec { Script }
import io
import server/scenarios {
  CommandResult, main_host, power_loss, read_file, remove_file, run_command, write_file,
}
import ../main { with_drops }
import ./helpers/answers { damage_report, refusal, rejection }
import ./helpers/disk { exists, files_in, make_folders, make_link, move, tree_in }
import ./helpers/mishaps { Damage, Mishap }
import ./helpers/stores { is_live, publish_each }

test "rollback refuses a generation that has been damaged" with scenarios {
  with_drops(() => {
    publish_each(["a", "b"])
    remove_file("store/generations/000001/fleet.csv")
    expect run_command("rollback store") == rejection("fleet.csv is missing")
    expect is_live("b")
  })
}

test "rollback refuses a generation that has lost a whole route" with scenarios {
  with_drops(() => {
    publish_each(["a", "b"])
    remove_file("store/generations/000001/sailings/back.csv")
    expect run_command("rollback store") == rejection("sailings/back.csv is missing")
    expect is_live("b")

    // It keeps its role, and can still be published by hand.
    expect run_command("cleanup store") == CommandResult {}
    expect run_command("status store").stdout == "000001 spare\n000002-after-000001 live\n"
    expect run_command("publish store store/generations/000001 --approve-all").stdout
      == "published 000003-after-000002: 1 sailing, 1 boat\n"
  })
}

test "a rollback gives readers the files that were published, or names each that differs"
    with scenarios {
  with_drops(() => {
    write_file("a/notices/fog, \"thick\"", "Expect delays.")
    write_file("a/blank", "")
    publish_each(["a", "b"])
    target: Path = "store/generations/000001"
    (first, second) = each(("fleet.csv", "blank"), ("sailings/back.csv", "notices/fog, \"thick\""))
    mishaps = [(first, each(Mishap.all)), (second, each(Mishap.all))]
    main_host().run_function(() => {
      for (name, mishap) in mishaps {
        mishap.befall_published(target.inside(name) else panic("it's inside"))
      }
    })

    (published, found) = (files_in("a"), files_in(target))
    var expected = List<Text>()
    for name, bytes in published {
      if not found.has(name) {
        expected.push("{name} is missing")
      } else if found[name] != bytes {
        expected.push("{name} has changed")
      }
    }

    for name, _ in found {
      if not published.has(name) { expected.push("{name} was added") }
    }

    outcome = run_command("rollback store")
    if expected.is_empty() {
      expect outcome == CommandResult { stdout: "rolled back to 000001\n" }
      expect files_in("store/current") == published
    } else {
      expect outcome == rejection(expected.join("\nferry: "))
      expect is_live("b")
    }
  })
}

test "a record that's damaged stops a rollback, and nothing else" with scenarios {
  with_drops(() => {
    Exec.register("sign", Script {})
    publish_each(["a", "b"])
    record: Path = "store/generations/.record-000001"
    whole = read_file(record.display()) else panic("it exists")
    remove_file(record.display())
    write_file(record.display(), each("", "\{}", "null", whole[..whole.size - 1]))
    expect run_command("rollback store")
      == refusal("{record} is damaged, so 000001 can't be checked")
    expect is_live("b")
    for command in [
      "read store sign",
      "status store",
      "cleanup store",
      "publish store c --approved ok",
    ] {
      expect run_command(command).exit_code == 0
    }
  })
}

test "a generation that has lost its record doesn't pass for an older one" with scenarios {
  with_drops(() => {
    publish_each(["a", "b", "c"])
    record = "store/generations/.record-000002-after-000001"
    remove_file(record)
    if each(false, true) {
      publish_each(["d"])
      expect run_command("rollback store").exit_code == 0
    }

    expect run_command("rollback store")
      == refusal("{record} is missing, so 000002-after-000001 can't be checked")
    expect is_live("c")
  })
}

test "whatever interrupts a publish, later damage to what went live is noticed" with scenarios {
  with_drops(() => {
    if each(false, true) { publish_each(["a"]) }
    _ = simulate(() => run_command("publish store b --approved ok"))
    power_loss()
    if not exists("store/current") { return }
    target = main_host().run_function(() => io.real_path("store/current"))
    publish_each(["c"])
    remove_file("{target}/sailings/back.csv")
    expect run_command("rollback store") == rejection("sailings/back.csv is missing")
  })
}

test "a live timetable whose files differ from its record is only repaired or replaced"
    with scenarios {
  with_drops(() => {
    publish_each(["a"])
    damage = each(Damage.all)
    damage.befall_live()
    expect run_command("changes store {each("a", "b")}") == damage_report(damage.problem)
    before = tree_in("store")
    expect run_command("publish store b --approved ok") == damage_report(damage.problem)

    // The same sailings aren't enough for a repair.
    write_file("a/notice.txt", "")
    expect run_command("publish store a") == damage_report(damage.problem)
    expect tree_in("store") == before

    remove_file("a/notice.txt")
    expect run_command(each("publish store a", "publish store b --approve-all"))
      == CommandResult { stdout: "published 000002-after-000001: 2 sailings, 1 boat\n" }
  })
}

test "a live timetable whose record is damaged can't be compared" with scenarios {
  with_drops(() => {
    publish_each(["a"])
    record = "store/generations/.record-000001"
    remove_file(record)
    write_file(record, each("", "\{}", "null"))
    expect run_command(each("changes store a", "publish store a"))
      == damage_report("{record} is damaged, so 000001 can't be checked")
  })
}

test "a stray .old- name doesn't hide damage, before a cleanup or after it" with scenarios {
  with_drops(() => {
    publish_each(["a"])
    Damage.lose_a_route.befall_live()
    make_folders("empty")
    make_link("/here/a", "link")

    stray: Path = each("empty", "c", "ok", "link")
    move(stray, "store/generations/.old-000001")
    for command in ["changes store b", "publish store b"] {
      expect run_command(command) == damage_report(Damage.lose_a_route.problem)
    }

    expect run_command("cleanup store") == CommandResult { stdout: "removed .old-000001\n" }
    expect run_command("changes store b") == damage_report(Damage.lose_a_route.problem)
  })
}
