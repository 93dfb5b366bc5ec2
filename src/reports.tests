import ./timetable { Source, Timetable }

// Both boats start at Aith.
fn timetable_of(rows: [Str]) -> Timetable {
  text = "sailing,boat,date,from,departs,to,arrives\n{rows.join("\n")}"
  timetable.check("boat,starts_at\nTern,Aith\nSkua,Aith\n", [Source { name: "a.csv", text }])
}

fn report(live: [Str], next: [Str]) -> List<Text> {
  (before, after) = (timetable_of(live), timetable_of(next))
  lines(changes.between(before, after, none))
}

const cruise = "C1,Skua,2027-03-01,Aith,08:00,Aith,09:00"

test "how a moment is written is no difference" {
  expect report([cruise], ["C1, Skua ,2027-02-27,Aith,08:00+2,Aith,09:00+2"])
    == ["0 cancelled, 0 changed, 0 added, 1 unchanged"]
}

test "a line has the real day of departure, and counts the days from it" {
  (written, shown) = each(
    ("2027-03-01,Aith,00:00+0,Brae,23:59+0", "2027-03-01 00:00-23:59"),
    ("2027-03-01,Aith,23:59,Brae,00:00+1", "2027-03-01 23:59-00:00+1"),
    ("2028-02-28,Aith,23:30+1,Brae,00:20+9", "2028-02-29 23:30-00:20+8"),
    ("1969-12-31,Aith,23:30,Brae,00:20+1", "1969-12-31 23:30-00:20+1"),
    ("0000-01-01,Aith,09:05,Brae,10:00", "0000-01-01 09:05-10:00"),
    ("9999-12-31,Aith,23:30+1,Brae,00:20+2", "10000-01-01 23:30-00:20+1"),
  )
  expect report([cruise], [cruise, "N1,Tern,{written}"])
    == ["added N1, Aith to Brae: {shown}, Tern", "0 cancelled, 0 changed, 1 added, 1 unchanged"]
}

test "a day is written as its date is" (day: time.DayNumber) {
  expect date_text(day) == "{time.Date.from_day_number(day)}"
}

test "lines are ordered by the old departure, and then by the bytes that are printed" {
  live = [cruise, "A1,Tern,2027-03-01,Aith,08:00,Aith,09:00"]
  next = [
    "C1,Tern,2027-03-01,Aith,23:00,Aith,01:00+1",
    "\"X\t1\",Tern,2027-03-01,Aith,10:00,Aith,11:00",
    "Xé,Skua,2027-03-01,Aith,10:00,Aith,11:00",
    "a1,Tern,2027-03-01,Aith,08:00,Aith,09:00",
    "Z1,Skua,2027-03-01,Aith,08:00,Aith,09:00",
  ]
  expect report(live, next) == [
    "added Z1, Aith to Aith: 2027-03-01 08:00-09:00, Skua",
    "added a1, Aith to Aith: 2027-03-01 08:00-09:00, Tern",
    "cancelled A1, Aith to Aith: 2027-03-01 08:00-09:00, Tern",
    "changed C1, Aith to Aith: 2027-03-01 08:00-09:00, Skua; now 23:00-01:00+1, Tern",
    "added Xé, Aith to Aith: 2027-03-01 10:00-11:00, Skua",
    "added X\u{fffd}1, Aith to Aith: 2027-03-01 10:00-11:00, Tern",
    "1 cancelled, 1 changed, 4 added, 0 unchanged",
  ]
}

fn lacking(live: [Str], next: [Str], approved: [u8]) -> List<Text> {
  (before, after) = (timetable_of(live), timetable_of(next))
  unapproved(changes.between(before, after, none), approved)
}

const crossing = "N1,Tern,2027-03-01,Aith,23:30,Brae,00:40+1"
const lost = "cancelled N1, Aith to Brae: 2027-03-01 23:30-00:40+1, Tern"

test "an addition needs no approval" { expect lacking([cruise], [cruise, crossing], "") == [] }

test "line ends, a byte order mark and other lines don't matter" {
  start = each(concat([""]), concat(["\u{feff}"]), concat(["Caf", [0xe9, 0], "\r\n\n"]))
  end = each("", "\n", "\r\n", "\r", "\nAgreed.")
  expect lacking([cruise, crossing], [cruise], concat([start, lost, end])) == []
}

test "only a whole line approves" {
  file = each(
    "",
    "\n",
    " {lost}",
    "{lost} ",
    "not {lost}",
    "{lost} II",
    lost[..lost.size - 1],
    lost.upper_ascii(),
  )
  expect lacking([cruise, crossing], [cruise], file) == [lost]
}

test "a list approves its own changes and needs each of them, whatever the names" (name: Text) {
  quoted =
    "\"N{name.replace("\"", "\"\"")}{each("", "\n", "\r\n", "\t", "\u{feff}", "\u{202e}")}1\""
  live = [cruise.replace("C1", quoted), crossing.replace("N1", quoted)]
  next = cruise.replace("09:00", "09:30").replace("C1", quoted)
  printed = report([live[0], live[1]], [next])
  expect lacking([live[0], live[1]], [next], printed.join("\n")) == []
  expect lacking([live[0], live[1]], [next], printed[0]) == [printed[1]]
  expect lacking([live[0], live[1]], [next], printed[1]) == [printed[0]]
}
