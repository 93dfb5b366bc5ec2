// How one timetable's sailings differ from another's.
import time
import ./sailings { Minute, minutes_per_day }
import ./timetable { Timetable }

// A sailing as its passengers know it, without where or how it was written.
pub data Trip { name: Str, boat: Str, from: Str, to: Str, departs: Minute, arrives: Minute }

// The day on which it really departs, counted from the start of 1970.
pub fn Trip.day(self) -> Int { @departs.floor_div(minutes_per_day) }

// What a sailing keeps when it's changed, and not cancelled.
data Group { name: Str, from: Str, to: Str, day: Int }

fn Trip.group(self) -> Group { Group { name: @name, from: @from, to: @to, day: @day() } }

pub data Comparison {
  cancelled: List<Trip>,
  changed: List<(Trip, Trip)>,  // as it was, and as it will be
  added: List<Trip>,
  unchanged: Int,
}

// Leaves out of both sides each sailing that arrives before `first_day` begins.
pub fn between(live: Timetable, next: Timetable, first_day: time.Date?) -> Comparison {
  compare(trips_in(live, first_day), trips_in(next, first_day))
}

// No two sailings make the same trip, or their boat would be in two places at once.
fn trips_in(checked: Timetable, first_day: time.Date?) -> Set<Trip> {
  var trips = Set<Trip>()
  for boat in checked.fleet {
    for sailing in boat.sailings {
      if first_day is some(day) and sailing.arrives < day.day_number() * minutes_per_day {
        continue
      }

      trips.put(Trip {
        name: sailing.name,
        boat: sailing.boat,
        from: sailing.from,
        to: sailing.to,
        departs: sailing.departs,
        arrives: sailing.arrives,
      })
    }
  }

  trips
}

fn compare(live: Set<Trip>, next: Set<Trip>) -> Comparison {
  lost = live.keys().filter(trip => not next.has(trip))
  gained = next.keys().filter(trip => not live.has(trip))
  lost_groups = lost.group_by(trip => trip.group())
  gained_groups = gained.group_by(trip => trip.group())
  Comparison {
    cancelled: lost.filter(trip => not is_pair(trip.group(), lost_groups, gained_groups)),
    changed: lost
      .filter(trip => is_pair(trip.group(), lost_groups, gained_groups))
      .map(trip => (trip, gained_groups[trip.group()][0])),
    added: gained.filter(trip => not is_pair(trip.group(), lost_groups, gained_groups)),
    unchanged: live.size - lost.size,
  }
}

fn is_pair(group: Group, lost: Map<Group, List<Trip>>, gained: Map<Group, List<Trip>>) -> Bool {
  lost.get(group)?.size == 1 and gained.get(group)?.size == 1
}
