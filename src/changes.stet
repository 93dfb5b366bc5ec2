// How one timetable's sailings differ from another's.
import time
import ./sailings { Minute, Sailing, minutes_per_day }
import ./timetable { Timetable }

// A sailing as its passengers know it, without where or how it was written.
pub data Trip { name: Str, boat: Str, from: Str, to: Str, departs: Minute, arrives: Minute }

// The day on which it really departs, counted from the start of 1970.
pub fn Trip.day(self) -> Int { @departs.floor_div(minutes_per_day) }

// What a sailing keeps when it's changed, and not cancelled.
data Group { name: Str, from: Str, to: Str, day: Int }

fn Trip.group(self) -> Group { Group { name: @name, from: @from, to: @to, day: @day() } }

pub data Comparison {
  cancelled: List<Trip>,
  changed: List<(Trip, Trip)>,  // as it was, and as it will be
  added: List<Trip>,
  unchanged: Int,
}

// Leaves out of both sides each sailing that arrives before `first_day` begins.
pub fn between(live: Timetable, next: Timetable, first_day: time.Date?) -> Comparison {
  // No passenger loses a sailing, or has it altered, without its being reported.
  claim every trip: Trip {
    (is_offered(trip, live, first_day) and not is_offered(trip, next, first_day))
      == (result.cancelled.has(trip) or any pair in result.changed { pair.0 == trip })
  }

  claim every trip: Trip {
    (is_offered(trip, next, first_day) and not is_offered(trip, live, first_day))
      == (result.added.has(trip) or any pair in result.changed { pair.1 == trip })
  }

  compare(trips_in(live, first_day), trips_in(next, first_day))
}

spec fn is_counted(trip: Trip, first_day: time.Date?) -> Bool {
  if first_day is some(day) { trip.arrives >= 1440 * time.epoch_day(day) } else { true }
}

spec fn makes(all: [Sailing], trip: Trip) -> Bool {
  any sailing in all {
    sailing.name == trip.name
      and sailing.boat == trip.boat
      and sailing.from == trip.from
      and sailing.to == trip.to
      and (sailing.departs, sailing.arrives) == (trip.departs, trip.arrives)
  }
}

spec fn is_offered(trip: Trip, checked: Timetable, first_day: time.Date?) -> Bool {
  opaque
  is_counted(trip, first_day) and any boat in checked.fleet { makes(boat.sailings, trip) }
}

// No two sailings make the same trip, or their boat would be in two places at once.
fn trips_in(checked: Timetable, first_day: time.Date?) -> Set<Trip> {
  claim every trip: Trip { result.has(trip) == is_offered(trip, checked, first_day) }

  var trips = Set<Trip>()
  for at, boat in checked.fleet {
    invariant every trip: Trip {
      trips.has(trip)
        == (is_counted(trip, first_day)
          and any done in checked.fleet[..at] { makes(done.sailings, trip) })
    }

    spec earlier = trips
    for count, sailing in boat.sailings {
      invariant every trip: Trip {
        trips.has(trip)
          == (earlier.has(trip)
            or (is_counted(trip, first_day) and makes(boat.sailings[..count], trip)))
      }

      if first_day is some(day) and sailing.arrives < day.day_number() * minutes_per_day {
        continue
      }

      trips.put(Trip {
        name: sailing.name,
        boat: sailing.boat,
        from: sailing.from,
        to: sailing.to,
        departs: sailing.departs,
        arrives: sailing.arrives,
      })
    }
  }

  trips
}

spec fn share_a_group(a: Trip, b: Trip) -> Bool {
  a.name == b.name
    and a.from == b.from
    and a.to == b.to
    and a.departs.floor_div(1440) == b.departs.floor_div(1440)
}

// Of the sailings that only its own side has, it's the only one in its group.
spec fn is_alone(trip: Trip, own: Set<Trip>, other: Set<Trip>) -> Bool {
  opaque
  own.has(trip) and not other.has(trip) and every rival in own {
    if share_a_group(rival, trip) and not other.has(rival) { rival == trip }
  }
}

fn compare(live: Set<Trip>, next: Set<Trip>) -> Comparison {
  claim result.unchanged == live.keys().count(trip => next.has(trip))
  claim every was: Trip, now: Trip {
    result.changed.has((was, now))
      == (share_a_group(was, now) and is_alone(was, live, next) and is_alone(now, next, live))
  }

  // Every other sailing is cancelled or added, and none is made up.
  claim every trip: Trip {
    result.cancelled.has(trip)
      == (live.has(trip) and not next.has(trip) and every pair in result.changed { pair.0 != trip })
  }

  claim every trip: Trip {
    result.added.has(trip)
      == (next.has(trip) and not live.has(trip) and every pair in result.changed { pair.1 != trip })
  }

  // None is accounted for twice.
  claim result.cancelled.all_distinct(trip => trip) and result.added.all_distinct(trip => trip)
  claim result.changed.all_distinct(pair => pair.0) and result.changed.all_distinct(pair => pair.1)

  lost = only_in(live, next)
  gained = only_in(next, live)
  changed = pair_up(lost, gained)
  Comparison {
    cancelled: all_but(lost, changed.map(pair => pair.0)),
    added: all_but(gained, changed.map(pair => pair.1)),
    changed,
    unchanged: live.size - lost.size,
  }
}

fn only_in(own: Set<Trip>, other: Set<Trip>) -> List<Trip> {
  claim every trip: Trip { result.has(trip) == (own.has(trip) and not other.has(trip)) }
  claim every trip: Trip { is_sole(trip, result) == is_alone(trip, own, other) }
  claim result.all_distinct(trip => trip)
  claim result.size == own.size - own.keys().count(trip => other.has(trip))

  own.keys().filter(trip => not other.has(trip))
}

fn all_but(trips: [Trip], paired: [Trip]) -> List<Trip> {
  claim every trip: Trip {
    result.has(trip) == (trips.has(trip) and not paired.has(trip))
  }

  claim if trips.all_distinct(trip => trip) { result.all_distinct(trip => trip) }

  left_out = Set.of(paired)
  trips.filter(trip => not left_out.has(trip))
}

spec fn is_sole(trip: Trip, trips: [Trip]) -> Bool {
  opaque
  trips.has(trip) and every rival in trips {
    if rival.group() == trip.group() { rival == trip }
  }
}

// Returns the groups that have exactly one sailing on each side.
fn pair_up(lost: [Trip], gained: [Trip]) -> List<(Trip, Trip)> {
  claim every was: Trip, now: Trip {
    result.has((was, now))
      == (was.group() == now.group() and is_sole(was, lost) and is_sole(now, gained))
  }

  claim result.all_distinct(pair => pair.0.group())
  claim every pair in result { pair.0.group() == pair.1.group() } by {
    prove result.has((pair.0, pair.1))
  }

  (before, after) = (sole_members(lost), sole_members(gained))
  var pairs = List<(Trip, Trip)>()
  for group, member in before {
    invariant every was: Trip, now: Trip {
      pairs.has((was, now))
        == (not _rest.has(was.group())
          and before.get(was.group()) == some(some(was))
          and after.get(was.group()) == some(some(now)))
    }

    invariant pairs.all_distinct(pair => pair.0.group())

    if member is some(was) and after.get(group) is some(some(now)) {
      prove was.group() == group
      prove every pair in pairs { pair.0.group() != group } by { prove pairs.has((pair.0, pair.1)) }
      pairs.push((was, now))
    }
  }

  pairs
}

// Returns each group's only sailing, or none for a group that has several.
fn sole_members(trips: [Trip]) -> Map<Group, Trip?> {
  claim has_sole_members(result, trips)

  var members = Map<Group, Trip?>()
  for at, trip in trips {
    invariant has_sole_members(members, trips[..at])
    invariant every group: Group {
      members.has(group) == any done in trips[..at] { done.group() == group }
    }

    edit member = members.get_or_insert(trip.group(), trip)
    if member != trip { member = none }
  }

  members
}

spec fn has_sole_members(members: Map<Group, Trip?>, trips: [Trip]) -> Bool {
  every group: Group, trip: Trip {
    (members.get(group) == some(some(trip))) == (trip.group() == group and is_sole(trip, trips))
  }
}
