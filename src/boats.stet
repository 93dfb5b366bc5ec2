// Whether one boat can make all of the sailings that it's given.
import ./sailings { Sailing }

pub type Fault =
  // The second sailing departs before the first has arrived.
  | in_two_places(first: Sailing, second: Sailing)
  // The boat was left at another port by `previous`, or started at one if that's none.
  | never_reached(sailing: Sailing, previous: Sailing?)

spec fn are_apart(a: Sailing, b: Sailing) -> Bool {
  a.arrives <= b.departs or b.arrives <= a.departs
}

pub spec fn never_overlap(sailings: [Sailing]) -> Bool {
  every j in 0..sailings.size {
    every i in 0..j { are_apart(sailings[i], sailings[j]) }
  }
}

// The boat started at this port and hasn't sailed yet, or has arrived here and hasn't left again.
spec fn is_waiting_for(sailing: Sailing, start: Str, sailings: [Sailing]) -> Bool {
  (sailing.from == start and every other in sailings { other.departs >= sailing.departs })
    or any inbound in sailings { brings_boat(inbound, sailing, sailings) }
}

spec fn brings_boat(inbound: Sailing, sailing: Sailing, sailings: [Sailing]) -> Bool {
  inbound.to == sailing.from
    and inbound.arrives <= sailing.departs
    and every other in sailings { not (inbound.departs < other.departs < sailing.departs) }
}

spec fn is_at_sea(sailing: Sailing, minute: Int) -> Bool {
  sailing.departs <= minute < sailing.arrives
}

// The rule, for sailings that are listed in any order.
pub spec fn can_sail(start: Str, sailings: [Sailing]) -> Bool {
  never_overlap(sailings) and every sailing in sailings { is_waiting_for(sailing, start, sailings) }
}

// The fault is about sailings that are listed, and what it says of them is so.
spec fn is_real(fault: Fault, start: Str, sailings: [Sailing]) -> Bool {
  match fault {
    :in_two_places(first, second) => sailings.has(first)
      and sailings.has(second)
      and is_at_sea(first, second.departs)
      and (first != second or sailings.count(other => other == first) > 1)
    :never_reached(sailing, none) => sailings.has(sailing)
      and sailing.from != start
      and every other in sailings { other.departs >= sailing.departs }
    :never_reached(sailing, some(inbound)) => sailings.has(sailing)
      and sailings.has(inbound)
      and inbound.arrives <= sailing.departs
      and inbound.to != sailing.from
      and every other in sailings {
        other.departs >= sailing.departs or other.arrives <= inbound.arrives
      }
  }
}

// Returns what's wrong with the sailings of a boat that begins at the port `start`.
pub fn faults(start: Str, sailings: [Sailing]) -> List<Fault> {
  claim result.is_empty() == can_sail(start, sailings)

  claim every fault in result { is_real(fault, start, sailings) }

  // Passengers at two piers are never promised the same boat for the same minute.
  claim if result.is_empty() {
    every minute: Int {
      every j in 0..sailings.size {
        every i in 0..j {
          not (is_at_sea(sailings[i], minute) and is_at_sea(sailings[j], minute))
        }
      }
    }
  }

  in_order = sailings.sorted_by(sailing => sailing.departs)
  proof order_is_ignored(start, in_order, sailings)
  proof chain_is_the_rule(start, in_order)
  faults_in_order(start, in_order)
}

spec fn is_in_order(sailings: [Sailing]) -> Bool {
  every j in 0..sailings.size {
    every i in 0..j { sailings[i].departs <= sailings[j].departs }
  }
}

// The sailing at `at` leaves from where the one before it ended, and no sooner.
spec fn follows_on(start: Str, sailings: [Sailing], at: Int) -> Bool {
  require 0 <= at < sailings.size

  if at == 0 { return sailings[0].from == start }
  sailings[at].from == sailings[at - 1].to and sailings[at - 1].arrives <= sailings[at].departs
}

fn faults_in_order(start: Str, sailings: [Sailing]) -> List<Fault> {
  proved require is_in_order(sailings)
  claim result.is_empty() == every at in 0..sailings.size { follows_on(start, sailings, at) }
  claim every fault in result { is_real(fault, start, sailings) }

  var found = List<Fault>()

  // The sailing that arrives last so far. A long crossing can overlap more than the next one.
  var latest: Size? = none
  for at, sailing in sailings {
    // Until there's a fault, the sailings so far are one chain, and `latest` is its last link.
    invariant found.is_empty() == every i in 0..at { follows_on(start, sailings, i) }
    invariant if latest is some(index) {
      index < at and (index == at - 1 or not found.is_empty())
    } else {
      at == 0
    }

    // The sailing that gets the blame with this one is the last to arrive of all before it.
    invariant every fault in found { is_real(fault, start, sailings) }
    invariant if latest is some(index) {
      every i in 0..at { sailings[i].arrives <= sailings[index].arrives }
    }

    if latest is some(index) {
      previous = sailings[index]
      if sailing.departs < previous.arrives {
        found.push(:in_two_places(previous, sailing))
      } else if sailing.from != previous.to {
        found.push(:never_reached(sailing, previous))
      }

      if sailing.arrives >= previous.arrives { latest = at }
    } else {
      if sailing.from != start { found.push(:never_reached(sailing, none)) }
      latest = at
    }
  }

  found
}

proof fn order_is_ignored(start: Str, a: [Sailing], b: [Sailing]) {
  require is_permutation(a, b)
  claim can_sail(start, a) == can_sail(start, b)

  permutation_all_pairs(b, a, (x, y) => are_apart(x, y))
  permutation_has_same_items(a, b)
}

// For sailings in order of departure, it's enough to compare each with the one before it.
proof fn chain_is_the_rule(start: Str, sailings: [Sailing]) {
  require is_in_order(sailings)
  claim can_sail(start, sailings)
    == every at in 0..sailings.size { follows_on(start, sailings, at) }
}
