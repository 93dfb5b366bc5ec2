// The simulated machine on which the tests in scenarios/ run the real main.
import server/scenarios { write_file }
import ./scenarios/helpers/answers { boat_change }

pub const header = "sailing,boat,date,from,departs,to,arrives\n"

// Writes a sound timetable whose files all differ from those of any other name.
pub fn write_drop(name: Str) {
  write_file("{name}/fleet.csv", "boat,starts_at\n{name},Aith\n")
  write_file("{name}/sailings/out.csv", "{header}N1,{name},2027-03-01,Aith,23:30,Brae,00:40+1\n")
  write_file("{name}/sailings/back.csv", "{header}M1,{name},2027-03-02,Brae,07:00,Aith,08:00\n")
}

// Runs a test's commands on a machine that has the timetables a to e, and one called bad. The file
// ok approves a change from any of a to e to any other.
pub fn with_drops(scene: fn()) {
  scenarios.run(main, autostart: false, () => {
    names = ["a", "b", "c", "d", "e", "bad"]
    for name in names { write_drop(name) }
    write_file("ok", names.flat_map(was => names.map(now => boat_change(was, now))).join(""))
    write_file("bad/sailings/back.csv", "{header}M1,bad,2027-03-02,Brae,00:30,Aith,01:30\n")
    scene()
  })
}
