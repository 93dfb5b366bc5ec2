// Judging a folder with `check`.
import server/scenarios { CommandResult, remove_file, run_command, write_file }
import ../main { header, with_drops }
import ./helpers/answers { clash, rejection }
import ./helpers/disk { make_link }

test "check accepts a sound timetable, and names the sailings of a bad one" with scenarios {
  with_drops(() => {
    expect run_command("check a")
      == CommandResult { stdout: "the timetable is sound: 2 sailings, 1 boat\n" }
    expect run_command("check bad") == rejection(clash)
    expect run_command("check nowhere")
      == CommandResult { exit_code: 2, stderr: "ferry: nowhere: no such file or folder\n" }
  })
}

test "nothing below sailings/ but clutter escapes the check" with scenarios {
  with_drops(() => {
    write_file("a/notice.txt", "Mind the gap.")
    expect run_command("check a").exit_code == 0

    name = each("extra.CSV", "~mull.csv", "notes.txt", "north/extra.csv")
    write_file("a/sailings/{name}", "{header}X1,a,2027-03-02,Brae,07:30,Aith,08:30\n")
    expect run_command("check a").stderr.contains("X1 (Brae to Aith")
  })
}

test "a folder with no fleet, a link or text that isn't UTF-8 is turned away" with scenarios {
  with_drops(() => {
    remove_file("a/fleet.csv")
    expect run_command("check a") == rejection("there is no fleet.csv")

    make_link("fleet.csv", "b/link")
    expect run_command("check b") == rejection("link is neither a plain file nor a folder")

    write_file("c/sailings/out.csv", [0xff])
    expect run_command("check c") == rejection("sailings/out.csv isn't UTF-8 text")
  })
}

test "a name can't forge a line of output" with scenarios {
  with_drops(() => {
    write_file("a/fleet.csv", "boat,starts_at\n\"x\ny\",Aith\n\"x\ny\",Aith\n")
    expect run_command("check a") == rejection("fleet.csv:4: x\u{fffd}y is listed twice")
  })
}
