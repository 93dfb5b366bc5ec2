import ./sailings { Place }

fn sailing(name: Str, from: Str, departs: Int, to: Str, arrives: Int) -> Sailing {
  place = Place { file: "a.csv", line: 1 }
  Sailing { name, boat: "Tern", from, to, departs, arrives, schedule: "", place }
}

test "a boat may leave in the minute that it arrives, or stay in port" {
  out = sailing("out", "Aith", 10, "Brae", 20)
  back = sailing("back", "Brae", 20, "Aith", 30)
  cruise = sailing("cruise", "Aith", 30, "Aith", 40)
  expect faults("Aith", [cruise, out, back]) == []
  expect faults("Aith", []) == []
}

test "a long crossing is named with each sailing that it overlaps" {
  long = sailing("long", "Aith", 0, "Brae", 100)
  first = sailing("first", "Brae", 10, "Voe", 20)
  second = sailing("second", "Voe", 99, "Brae", 100)
  expect faults("Aith", [second, first, long])
    == [:in_two_places(long, first), :in_two_places(long, second)]
}

test "a sailing that's listed twice clashes with itself" {
  out = sailing("out", "Aith", 10, "Aith", 20)
  expect faults("Aith", [out, out]) == [:in_two_places(out, out)]
}

test "a boat can't leave from a port that it has left, or didn't start at" {
  out = sailing("out", "Aith", 10, "Brae", 20)
  again = sailing("again", "Aith", 30, "Brae", 40)
  expect faults("Aith", [out, again]) == [:never_reached(again, out)]
  expect faults("Voe", [out]) == [:never_reached(out, none)]
}

data Leg {
  leaves_aith: Bool,
  reaches_aith: Bool,
  departs: Int where -10 <= it <= 30,
  length: Int where 1 <= it <= 8,
}

fn port_name(is_aith: Bool) -> Str {
  if is_aith { "Aith" } else { "Brae" }
}

test "the sailings that are named as clashing are those that share a minute" (legs: List<Leg>) {
  var all = List<Sailing>()
  for at, leg in legs.first_items(8) {
    (from, to) = (port_name(leg.leaves_aith), port_name(leg.reaches_aith))
    all.push(sailing("{at}", from, leg.departs, to, leg.departs + leg.length))
  }

  var clashing = Set<Text>(), named = Set<Text>()
  for minute in -10..40 {
    at_sea = all.filter(one => one.departs <= minute < one.arrives)
    if at_sea.size > 1 { clashing.extend(at_sea.map(one => one.name)) }
  }

  for fault in faults("Aith", all) {
    if fault is :in_two_places(first, second) { named.extend([first.name, second.name]) }
  }

  expect named == clashing
}
