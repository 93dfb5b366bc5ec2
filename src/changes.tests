fn morning() -> Trip {
  Trip { name: "M1", boat: "Tern", from: "Aith", to: "Brae", departs: 480, arrives: 540 }
}

fn Trip.later(self, minutes: Int) -> Trip {
  Trip { ..self, departs: @departs + minutes, arrives: @arrives + minutes }
}

// Returns how many are cancelled, changed, added and unchanged.
fn counts(live: [Trip], next: [Trip]) -> (Int, Int, Int, Int) {
  found = compare(Set.of(live), Set.of(next))
  (found.cancelled.size, found.changed.size, found.added.size, found.unchanged)
}

test "another boat or time on the same day is a change" {
  trip = morning()
  others = [
    Trip { ..trip, boat: "Skua" },
    Trip { ..trip, arrives: 2000 },
    trip.later(-480),
    trip.later(959),
  ]
  for other in others { expect counts([trip], [other]) == (0, 1, 0, 0) }
}

test "another name, port or day is a cancellation" {
  trip = morning()
  others = [
    Trip { ..trip, name: "m1" },
    Trip { ..trip, from: "Voe" },
    Trip { ..trip, to: "Voe" },
    trip.later(-481),
    trip.later(960),
  ]
  for other in others { expect counts([trip], [other]) == (1, 0, 1, 0) }
}

test "only a group of one old and one new sailing is a change, once the unchanged are left out" {
  (a, b, c, d) = (morning(), morning().later(100), morning().later(200), morning().later(300))
  expect counts([a, b], [c, a]) == (0, 1, 0, 1)
  expect counts([a, b], [c]) == (2, 0, 1, 0)
  expect counts([a], [c, d]) == (1, 0, 2, 0)
  expect counts([a, b], [c, d]) == (2, 0, 2, 0)
  expect counts([a, b], [b, a]) == (0, 0, 0, 2)
  expect counts([], []) == (0, 0, 0, 0)
}

// These days are counted from 1969, so that plain division will do.
fn are_alike(a: Trip, b: Trip) -> Bool {
  (a.name, a.from, a.to) == (b.name, b.from, b.to)
    and (a.departs + 525_600) / 1440 == (b.departs + 525_600) / 1440
}

// The rule as its owner wrote it.
fn plain_comparison(live: [Trip], next: [Trip]) -> Comparison {
  var found = Comparison { cancelled: [], changed: [], added: [], unchanged: 0 }
  for trip in live {
    before = live.filter(other => are_alike(trip, other) and not next.has(other))
    after = next.filter(other => are_alike(trip, other) and not live.has(other))
    if next.has(trip) {
      found.unchanged += 1
    } else if before.size == 1 and after.size == 1 {
      found.changed.push((trip, after[0]))
    } else {
      found.cancelled.push(trip)
    }
  }

  for trip in next {
    if not live.has(trip) and not found.changed.any(pair => pair.1 == trip) {
      found.added.push(trip)
    }
  }

  found
}

test "a comparison agrees with a plain one, for every choice from a few sailings" {
  trip = morning()
  all = [
    trip,
    trip.later(959),
    Trip { ..trip, boat: "Skua" },
    trip.later(-481),
    trip.later(-900),
    Trip { ..trip, to: "Voe" },
  ]
  for choice in 0..(1 << 12) {
    var live = List<Trip>(), next = List<Trip>()
    for at, one in all {
      if ((choice >> at) & 1) == 1 { live.push(one) }
      if ((choice >> (at + 6)) & 1) == 1 { next.insert(0, one) }
    }

    expect compare(Set.of(live), Set.of(next)) == plain_comparison(live, next)
  }
}
