// A whole timetable: the fleet, and each boat's sailings from all of the files.
import csv
import ./boats { Fault }
import ./sailings { Listing, Place, Row, Sailing }
import ./sheets { NumberedRow, Sheet }

pub const fleet_file: Literal = "fleet.csv"

pub data Source { name: Text, text: Text }

// The failure for a timetable that can't be published, with a line for each thing that's wrong.
pub data Rejected { problems: List<Text> }

pub data Boat { name: Text, start: Text, sailings: List<Sailing> = [] }

// Only `check` makes one, so holding a Timetable shows that it has passed.
pub type Timetable { pub readonly fleet: List<Boat> }
  claim every boat in @fleet { boats.can_sail(boat.start, boat.sailings) }

pub fn Timetable.summary(self) -> Text {
  count = @fleet.sum(boat => boat.sailings.size)
  "{count.with_noun("sailing", "sailings")}, {@fleet.size.with_noun("boat", "boats")}"
}

spec fn sailings_of(boat: Str, all: [Sailing]) -> List<Sailing> {
  all.filter(sailing => sailing.boat == boat)
}

spec fn is_judged(row: Row, fleet: [Boat]) -> Bool {
  any boat in fleet {
    boat.name == row.boat and any sailing in boat.sailings { row.describes(sailing) }
  }
}

// Reads the text of fleet.csv and of the files of sailings, and judges them together.
pub fn check(fleet_text: Str, sources: [Source]) -> Timetable {
  spec fleet_sheet = sheets.read<FleetRow>(fleet_text)
  spec files = sources.map(source => sailings.parse(source.name, source.text))
  spec written = files.flat_map(file => file.sailings)

  // It passes if, and only if, all can be read and each boat can make all that's written for it.
  claim succeeds
    == (is_sound_fleet(fleet_sheet)
      and every file in files { file.problems.is_empty() }
      and written.size > 0
      and every sailing in written {
        any numbered in fleet_sheet.rows { numbered.row.boat == sailing.boat }
      }
      and every numbered in fleet_sheet.rows {
        boats.can_sail(numbered.row.starts_at, sailings_of(numbered.row.boat, written))
      })

  // No row escapes. Each is among the sailings of the boat that it names, as it was written.
  claim if succeeds {
    every source in sources {
      if sheets.read<Row>(source.text) returns sheet {
        sheet.damage is none
          and every numbered in sheet.rows { is_judged(numbered.row, result.fleet) }
      }
    }
  }

  var fleet = parse_fleet(fleet_text)
  spec idle_fleet = fleet
  problems = assign_all(sources.map(source => sailings.parse(source.name, source.text)), edit fleet)

  // With rows missing, sound sailings would be blamed for the gaps.
  reject_if_any(problems)

  proof each_boat_has_its_own(fleet, idle_fleet, fleet_sheet.rows, written)
  proof each_row_is_judged(sources, files, fleet.values())

  // This is what a drop looks like before it has arrived, and it would blank every sign.
  if fleet.all((_, boat) => boat.sailings.is_empty()) { reject_if_any(["there are no sailings"]) }
  judge(into_boats(fleet))
}

// `values` would copy every sailing.
fn into_boats(take fleet: Map<Text, Boat>) -> List<Boat> {
  claim result == (old fleet).values()

  var all = List<Boat>()
  for (_, boat) in take fleet.into_list() { all.push(boat) }
  all
}

// The boats are the same as before, and each has been given those of `added` that name it.
spec fn has_gained(fleet: Map<Text, Boat>, before: Map<Text, Boat>, added: [Sailing]) -> Bool {
  every name: Text { fleet.has(name) == before.has(name) } and every name, boat in fleet {
    before.get(name) is some(earlier)
      and (boat.name, boat.start) == (earlier.name, earlier.start)
      and boat.sailings == earlier.sailings + sailings_of(name, added)
  }
}

// Gives each sailing to its boat. Returns the files' problems, and one for each unknown boat.
fn assign_all(take files: List<Listing>, edit fleet: Map<Text, Boat>) -> List<Text> {
  spec written = (old files).flat_map(file => file.sailings)
  claim has_gained(fleet, old fleet, written)
  claim result.is_empty()
    == (every file in old files { file.problems.is_empty() }
      and every sailing in written { (old fleet).has(sailing.boat) })

  var problems = List<Text>()
  for at, file in take files {
    spec done = (old files)[..at]

    invariant has_gained(fleet, old fleet, done.flat_map(each => each.sailings))
    invariant problems.is_empty()
      == (every each in done { each.problems.is_empty() }
        and every sailing in done.flat_map(each => each.sailings) { (old fleet).has(sailing.boat) })

    problems.append(take file.problems)
    problems.append(assign(take file.sailings, edit fleet))
  }

  problems
}

fn assign(take listed: List<Sailing>, edit fleet: Map<Text, Boat>) -> List<Text> {
  claim has_gained(fleet, old fleet, old listed)
  claim result.is_empty() == every sailing in old listed { (old fleet).has(sailing.boat) }

  var problems = List<Text>()
  for at, sailing in take listed {
    invariant has_gained(fleet, old fleet, (old listed)[..at])
    invariant problems.is_empty() == every i in 0..at { (old fleet).has((old listed)[i].boat) }

    edit boat = fleet.get(sailing.boat) else {
      problems.push("{sailing.text()} needs {sailing.boat}, which isn't in {fleet_file}")
      continue
    }

    boat.sailings.push(sailing)
  }

  problems
}

fn reject_if_any(problems: [Text]) {
  if not problems.is_empty() { fail Rejected { problems: copy problems } }
}

fn judge(take fleet: List<Boat>) -> Timetable {
  claim succeeds == every boat in old fleet { boats.can_sail(boat.start, boat.sailings) }
  claim if succeeds { result.fleet == old fleet }

  var problems = List<Text>()
  for boat in fleet {
    for fault in boats.faults(boat.start, boat.sailings) { problems.push(describe(boat, fault)) }
  }

  reject_if_any(problems)
  Timetable { fleet }
}

fn describe(boat: Boat, fault: Fault) -> Text {
  match fault {
    :in_two_places(first, second) =>
      "{boat.name} is in two places at once: {first.text()} and {second.text()}"
    :never_reached(sailing, previous) => {
      whereabouts = match previous {
        some(inbound) => "is at {inbound.to} after {inbound.text()}"
        none => "starts at {boat.start}"
      }

      "{boat.name} hasn't reached {sailing.from} for {sailing.text()}: it {whereabouts}"
    }
  }
}

data FleetRow { boat: Text, starts_at: Text }

FleetRow is csv.Csv

// Each boat is listed once, with a name and a port.
spec fn are_sound_boats(rows: [NumberedRow<FleetRow>]) -> Bool {
  every j, numbered in rows {
    not numbered.row.boat.is_blank()
      and not numbered.row.starts_at.is_blank()
      and every i in 0..j { rows[i].row.boat != numbered.row.boat }
  }
}

spec fn is_sound_fleet(sheet: Sheet<FleetRow>) -> Bool {
  sheet.damage is none and are_sound_boats(sheet.rows)
}

// The fleet has these boats and no others, at their own ports and with no sailings yet.
spec fn is_fleet_of(fleet: Map<Text, Boat>, rows: [NumberedRow<FleetRow>]) -> Bool {
  every name, _ in fleet {
    any numbered in rows { numbered.row.boat == name }
  }
    and every numbered in rows {
      fleet.get(numbered.row.boat) is some(boat)
        and (boat.name, boat.start) == (numbered.row.boat, numbered.row.starts_at)
        and boat.sailings.is_empty()
    }
}

fn parse_fleet(text: Str) -> Map<Text, Boat> {
  spec written = sheets.read<FleetRow>(text)
  claim succeeds == is_sound_fleet(written)
  claim if succeeds { is_fleet_of(result, written.rows) }

  sheet = sheets.read<FleetRow>(text)
  var fleet = Map<Text, Boat>(), problems = List<Text>()
  for at, numbered in sheet.rows {
    invariant problems.is_empty() == are_sound_boats(sheet.rows[..at])
    invariant if problems.is_empty() { is_fleet_of(fleet, sheet.rows[..at]) }

    (row, place) = (numbered.row, Place { file: fleet_file, line: numbered.line })
    if row.boat.is_blank() or row.starts_at.is_blank() {
      problems.push("{place.text()}: a boat needs a name and a port to start at")
    } else if fleet.has(row.boat) {
      problems.push("{place.text()}: {row.boat} is listed twice")
    } else {
      fleet[row.boat] = Boat { name: row.boat, start: row.starts_at }
    }
  }

  if sheet.damage is some(reason) { problems.push("{fleet_file}: {reason}") }
  reject_if_any(problems)
  fleet
}

// A fleet that began with no sailings, and gained these, has each one under its own boat.
proof fn each_boat_has_its_own(
  fleet: Map<Text, Boat>,
  idle_fleet: Map<Text, Boat>,
  rows: [NumberedRow<FleetRow>],
  written: [Sailing],
) {
  require is_fleet_of(idle_fleet, rows), has_gained(fleet, idle_fleet, written)
  require every sailing in written { idle_fleet.has(sailing.boat) }
  claim every name, boat in fleet {
    boat.name == name and boat.sailings == sailings_of(name, written)
  }

  claim every sailing in written {
    fleet.get(sailing.boat) is some(boat) and boat.sailings.has(sailing)
  }

  claim if written.size > 0 {
    fleet.get(written[0].boat) is some(boat) and boat.sailings.size > 0
  }

  claim every numbered in rows {
    any boat in fleet.values() {
      boat.start == numbered.row.starts_at
        and boat.sailings == sailings_of(numbered.row.boat, written)
    }
  }

  claim every sailing in written { is_in_fleet(sailing, fleet.values()) }
}

spec fn is_in_fleet(sailing: Sailing, fleet: [Boat]) -> Bool {
  any boat in fleet { boat.name == sailing.boat and boat.sailings.has(sailing) }
}

// With no problems, the files' sailings stand for all of their rows.
proof fn each_row_is_judged(sources: [Source], files: [Listing], fleet: [Boat]) {
  require every source in sources { sailings.parse(source.name, source.text) returns _ }
  require files == sources.map(source => sailings.parse(source.name, source.text))
  require every file in files { file.problems.is_empty() }
  require every sailing in files.flat_map(file => file.sailings) { is_in_fleet(sailing, fleet) }
  claim every at, source in sources {
    if sheets.read<Row>(source.text) returns sheet {
      sheet.damage is none and every numbered in sheet.rows { is_judged(numbered.row, fleet) }
    }
  } by {
    prove every sailing in files[at].sailings { files.flat_map(file => file.sailings).has(sailing) }
  }
}
