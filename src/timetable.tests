import time

const two_boats = "boat,starts_at\nTern,Aith\nSkua,Brae\n"

// Checks a timetable that has a file for each of these texts, named 0.csv, 1.csv and so on.
fn problems_in(files: [Str], fleet: Str = two_boats) -> List<Text> {
  header = "sailing,boat,date,from,departs,to,arrives"
  sources =
    List.filled_by(files.size, i => Source { name: "{i}.csv", text: "{header}\n{files[i]}" })
  _ = check(fleet, sources) catch e { return e.problems }
  []
}

const night = "N1,Tern,2027-12-31,Aith,23:30,Brae,00:40+1"

test "a boat that's still at sea after midnight can't sail from another file" {
  expect problems_in(["M1,Tern,2028-01-01,Brae,00:39,Aith,01:30", night]) == [
    "Tern is in two places at once: N1 (Aith to Brae, 2027-12-31 23:30-00:40+1, at 1.csv:2)"
      + " and M1 (Brae to Aith, 2028-01-01 00:39-01:30, at 0.csv:2)",
  ]
}

test "a night crossing leaves the boat free before it, and once it has arrived" {
  expect problems_in([night, "M1,Tern,2028-01-01,Brae,00:40,Aith,01:30"]) == []
  expect problems_in([night, "M0,Tern,2027-12-31,Aith,00:10,Aith,00:50"]) == []
}

test "a boat wakes up where the night crossing left it" {
  expect problems_in([night, "M1,Tern,2028-01-01,Aith,07:00,Brae,08:00"]) == [
    "Tern hasn't reached Aith for M1 (Aith to Brae, 2028-01-01 07:00-08:00, at 1.csv:2):"
      + " it is at Brae after N1 (Aith to Brae, 2027-12-31 23:30-00:40+1, at 0.csv:2)",
  ]
}

test "each boat is judged alone, from its own port" {
  expect problems_in([night, "N2,Skua,2027-12-31,Brae,23:30,Aith,00:40+1"]) == []
  expect problems_in([night, "N2,Skua,2027-12-31,Aith,23:30,Brae,00:40+1"]) == [
    "Skua hasn't reached Aith for N2 (Aith to Brae, 2027-12-31 23:30-00:40+1, at 1.csv:2):"
      + " it starts at Brae",
  ]
}

test "a misspelled boat can't hide a clash" {
  expect problems_in([night, night.replace("Tern", "tern")]) == [
    "N1 (Aith to Brae, 2027-12-31 23:30-00:40+1, at 1.csv:2) needs tern, which isn't in fleet.csv",
  ]
}

test "a row that can't be read doesn't get the next sailing blamed" {
  expect problems_in([
    "N1,Tern,2027-12-31,Aith,23:30,Brae,x\nM1,Tern,2028-01-01,Brae,07:00,Aith,08:00",
  ]) == [`0.csv:2: N1 needs an arrival such as 23:50 or 00:40+1, not "x"`]
}

test "a timetable needs a sailing, and a sound fleet" {
  expect problems_in([]) == ["there are no sailings"]
  expect problems_in([""]) == ["there are no sailings"]
  expect problems_in([night], "{two_boats}Tern,Voe\nAuk,\n") == [
    "fleet.csv:4: Tern is listed twice",
    "fleet.csv:5: a boat needs a name and a port to start at",
  ]
}

test "a fleet that's cut off is turned away, even if the boats that sail are in it" {
  expect problems_in([night], "{two_boats}Auk")
    == ["fleet.csv: a row has a different number of cells than the header, on line 4"]
}

// Each trip begins some hours after the boat's last one ended, so most of them are nearly right.
data Trip {
  is_tern: Bool,
  rest: Int where -1 <= it <= 12,
  hours: Int where 1 <= it <= 30,
  jumps: Int where 0 <= it <= 9,  // at 9, it leaves from the wrong port
  is_listed_first: Bool,
}

data Planned { boat: Text, from: Text, to: Text, departs: Int, arrives: Int }

fn other_port(name: Str) -> Text {
  if name == "Aith" { "Brae" } else { "Aith" }
}

fn Planned.row(self) -> Text {
  date = time.Date.of(2028, 2, 27)?.plus_days(@departs / 24) else panic("the date is in range")
  days = @arrives / 24 - @departs / 24
  arrival = "{(@arrives % 24).zero_pad(2)}:00{if days > 0 { "+{days}" } else { "" }}"
  "S,{@boat},{date},{@from},{(@departs % 24).zero_pad(2)}:00,{@to},{arrival}"
}

// Follows a boat hour by hour, as a harbor master would.
fn keeps_to(plan: [Planned], boat: Str, start: Str) -> Bool {
  var moored: Text? = start
  for hour in 0..400 {
    for trip in plan.filter(trip => trip.boat == boat and trip.arrives == hour) { moored = trip.to }
    for trip in plan.filter(trip => trip.boat == boat and trip.departs == hour) {
      if moored != trip.from { return false }
      moored = none
    }
  }

  true
}

test "the verdict matches following each boat hour by hour" (trips: List<Trip>) {
  var plan: List<Planned> = [], files = List<Text>()
  for trip in trips.first_items(6) {
    (boat, start) = if trip.is_tern { ("Tern", "Aith") } else { ("Skua", "Brae") }
    last = copy plan.last_where(planned => planned.boat == boat)
    here: Text = last?.to else start
    from = if trip.jumps == 9 { other_port(here) } else { here }
    departs = (last?.arrives else 20) + trip.rest
    planned = Planned { boat, from, to: other_port(from), departs, arrives: departs + trip.hours }
    files.insert(if trip.is_listed_first { 0 } else { files.size }, planned.row())
    plan.push(planned)
  }

  is_sound = plan.size > 0 and keeps_to(plan, "Tern", "Aith") and keeps_to(plan, "Skua", "Brae")
  expect problems_in(files.map(file => file[..])).is_empty() == is_sound
}

test "a spreadsheet's empty rows don't get a sound timetable turned away" {
  fleet = "boat,starts_at\nTern,Aith\n,\nSkua,Brae\n"
  expect problems_in(["{night}\n,,,,,,\n,,,,,,\n", " , , , , , , \n"], fleet) == []
}
