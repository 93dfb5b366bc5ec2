// Publishing: as it should go, when it's interrupted, and when the folder changes meanwhile.
import io
import server/scenarios {
  CommandResult, main_host, power_loss, read_file, read_file_bytes, run_command, write_file,
}
import ../main { with_drops }
import ./helpers/answers { clash, refusal, rejection }
import ./helpers/disk { exists, make_folders, names_in, tree_in }
import ./helpers/mishaps { Mishap, interrupt, rewrite_with_same_time }
import ./helpers/stores { is_live, publish_each, timetable_in, with_records }

test "publish makes a copy live, and leaves the last generation as it was" with scenarios {
  with_drops(() => {
    write_file("a/notices/fog.txt", "Expect delays.")
    expect run_command("publish store a")
      == CommandResult { stdout: "published 000001: 2 sailings, 1 boat\n" }
    expect is_live("a")

    publish_each(["b"])
    expect is_live("b")
    expect timetable_in("store/generations/000001") == timetable_in("a")
    expect read_file("store/generations/000001/notices/fog.txt") == "Expect delays."
    expect run_command("status store").stdout == "000001 spare\n000002-after-000001 live\n"
  })
}

test "files of any size are copied exactly, and so are empty folders" with scenarios {
  with_drops(() => {
    bytes = List.filled_by(each(0, 1, 300_001), at => u8(at % 251))
    write_file("a/maps/sound.png", bytes)
    make_folders("a/notices")
    publish_each(["a"])
    power_loss()
    expect read_file_bytes("store/generations/000001/maps/sound.png") == bytes
    expect names_in("store/current") == ["fleet.csv", "maps", "notices", "sailings"]
  })
}

test "a timetable that's turned away leaves no trace" with scenarios {
  with_drops(() => {
    publish_each(["a"])
    expect run_command("publish store bad") == rejection(clash)
    expect is_live("a")
    expect names_in("store/generations") == with_records(["000001"])

    expect run_command("publish other nowhere").exit_code == 2
    expect not names_in(".").has("other")
  })
}

test "a folder that has taken the last number is named, and nothing is published" with scenarios {
  with_drops(() => {
    publish_each(["a"])
    write_file("store/generations/9223372036854775807-after-000001/keep", "")
    expect run_command("publish store b")
      == refusal("there is no number after that of generations/9223372036854775807")
    expect is_live("a")
  })
}

test "a swap replaces a file that has the new link's name" with scenarios {
  with_drops(() => {
    publish_each(["a", "b"])
    write_file("store/.current.new", "mine")
    expect run_command(each("publish store a --approved ok", "rollback store")).exit_code == 0
    expect is_live("a") and names_in("store") == ["current", "generations"]
  })
}

test "whatever interrupts a publish, a whole timetable is live" with scenarios {
  with_drops(() => {
    publish_each(["a"])
    outcome = simulate(() => run_command("publish store b --approved ok"))
    expect is_live("a") or is_live("b")
    if outcome.stderr.starts_with("ferry: this line of output was lost: published") {
      expect is_live("b")
    } else if outcome.stderr.contains("ferry: ") and not outcome.stderr.contains("may be live") {
      expect is_live("a")
    }

    power_loss()
    expect is_live("b") or (outcome.exit_code != 0 and is_live("a"))

    // The next publish needs no repair first, and takes up nothing that the last one left.
    publish_each(["c"])
    power_loss()
    expect is_live("c")
    expect names_in("store") == ["current", "generations"]
    expect not names_in("store/generations").has(".incoming")
  })
}

test "whatever interrupts the first publish, nothing is live or all of it is" with scenarios {
  with_drops(() => {
    outcome = simulate(() => run_command("publish store a"))
    power_loss()
    has_link = exists("store/current")
    expect if has_link { is_live("a") } else { outcome.exit_code != 0 }
    publish_each(["b"])
    expect is_live("b")
  })
}

test "a publish survives a power cut, whatever an interrupted first one left" with scenarios {
  with_drops(() => {
    _ = simulate(() => run_command("publish store a"))
    publish_each(["b"])
    power_loss()
    expect is_live("b")
  })
}

test "a bad timetable never goes live, whatever fails" with scenarios {
  with_drops(() => {
    publish_each(["a"])
    expect simulate(() => run_command("publish store bad --approve-all")).exit_code != 0
    expect is_live("a")
  })
}

test "a drop that's rewritten during a publish never goes live as a mixture" with scenarios {
  with_drops(() => {
    publish_each(["a"])
    rewrite =
      ["out", "back"].map(name => read_file("b/sailings/{name}.csv") else panic("it exists"))
    before = timetable_in("b")
    outcome = interrupt("publish store b --approve-all", () => {
      write_file("b/sailings/out.csv", rewrite[0].replace("N1", "Night"))
      write_file("b/sailings/back.csv", rewrite[1].replace("M1", "Morning"))
    })

    if outcome.exit_code == 0 {
      expect is_live("b") or timetable_in("store/current") == before
    } else {
      expect outcome == rejection("b changed while it was being copied")
      expect is_live("a")
    }
  })
}

test "a rewrite that keeps each file's size and time doesn't go live in part" with scenarios {
  with_drops(() => {
    publish_each(["a"])
    before = timetable_in("b")
    outcome = interrupt("publish store b --approve-all", () => {
      main_host().run_function(() => {
        files: List<Path> = ["b/sailings/out.csv", "b/sailings/back.csv"]
        for file in files {
          rewrite_with_same_time(file, io.read_text(file).replace("1,b", "2,b"))
        }
      })
    })

    if outcome.exit_code == 0 {
      expect is_live("b") or timetable_in("store/current") == before
    } else {
      expect outcome == rejection("b changed while it was being copied")
      expect is_live("a")
    }
  })
}

test "however a drop changes, what goes live is all that it had at one moment" with scenarios {
  set_time_limit(120s)
  with_drops(() => {
    notices: List<Path> = ["b/fog.txt", "b/tides.txt"]
    for file in notices { write_file(file.display(), "Expect delays.") }
    before = tree_in("b")
    mishap: Mishap = each(:overwrite, :replace, :lengthen, :shorten, :rename, :remove)
    outcome = interrupt("publish store b", () => {
      main_host().run_function(() => {
        for file in notices { mishap.befall(file) }
      })
    })

    if outcome.exit_code == 0 {
      expect [before, tree_in("b")].has(tree_in("store/current"))
    } else {
      expect outcome == rejection("b changed while it was being copied")
      expect names_in("store") == ["generations"] and names_in("store/generations") == []
    }
  })
}
