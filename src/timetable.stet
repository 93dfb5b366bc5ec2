// A whole timetable: the fleet, and each boat's sailings from all of the files.
import csv
import ./boats { Fault }
import ./sailings { Place, Sailing }
import ./sheets

pub const fleet_file = "fleet.csv"

pub data Source { name: Text, text: Text }

// The failure for a timetable that can't be published, with a line for each thing that's wrong.
pub data Rejected { problems: List<Text> }

pub data Boat { name: Text, start: Text, sailings: List<Sailing> = [] }

// Only `check` makes one, so holding a Timetable shows that it has passed.
pub type Timetable { pub readonly fleet: List<Boat> }
  claim every boat in @fleet { boats.can_sail(boat.start, boat.sailings) }

pub fn Timetable.summary(self) -> Text {
  count = @fleet.sum(boat => boat.sailings.size)
  "{count.with_noun("sailing", "sailings")}, {@fleet.size.with_noun("boat", "boats")}"
}

// Reads the text of fleet.csv and of the files of sailings, and judges them together.
pub fn check(fleet_text: Str, sources: [Source]) -> Timetable {
  var problems = List<Text>()
  var fleet = parse_fleet(fleet_text, edit problems)
  reject_if_any(problems)

  for source in sources {
    listing = sailings.parse(source.name, source.text)
    problems.append(take listing.problems)
    for sailing in take listing.sailings {
      edit boat = fleet.get(sailing.boat) else {
        problems.push("{sailing.text()} needs {sailing.boat}, which isn't in {fleet_file}")
        continue
      }

      boat.sailings.push(sailing)
    }
  }

  // With rows missing, sound sailings would be blamed for the gaps.
  reject_if_any(problems)

  // This is what a drop looks like before it has arrived, and it would blank every sign.
  if fleet.all((_, boat) => boat.sailings.is_empty()) { reject_if_any(["there are no sailings"]) }
  judge(fleet.values())
}

fn reject_if_any(problems: [Text]) {
  if not problems.is_empty() { fail Rejected { problems: copy problems } }
}

fn judge(take fleet: List<Boat>) -> Timetable {
  claim succeeds == every boat in old fleet { boats.can_sail(boat.start, boat.sailings) }
  claim if succeeds { result.fleet == old fleet }

  var problems = List<Text>()
  for boat in fleet {
    for fault in boats.faults(boat.start, boat.sailings) { problems.push(describe(boat, fault)) }
  }

  reject_if_any(problems)
  Timetable { fleet }
}

fn describe(boat: Boat, fault: Fault) -> Text {
  match fault {
    :in_two_places(first, second) =>
      "{boat.name} is in two places at once: {first.text()} and {second.text()}"
    :never_reached(sailing, previous) => {
      whereabouts = match previous {
        some(inbound) => "is at {inbound.to} after {inbound.text()}"
        none => "starts at {boat.start}"
      }

      "{boat.name} hasn't reached {sailing.from} for {sailing.text()}: it {whereabouts}"
    }
  }
}

data FleetRow { boat: Text, starts_at: Text }

FleetRow is csv.Csv

fn parse_fleet(text: Str, edit problems: List<Text>) -> Map<Text, Boat> {
  var fleet = Map<Text, Boat>()
  sheet = sheets.read<FleetRow>(text)
  for record in sheet.records {
    (row, place) = (record.row, Place { file: fleet_file, line: record.line })
    if row.boat.is_blank() or row.starts_at.is_blank() {
      problems.push("{place.text()}: a boat needs a name and a port to start at")
    } else if fleet.has(row.boat) {
      problems.push("{place.text()}: {row.boat} is listed twice")
    } else {
      fleet[row.boat] = Boat { name: row.boat, start: row.starts_at }
    }
  }

  if sheet.damage is some(reason) { problems.push("{fleet_file}: {reason}") }
  fleet
}
