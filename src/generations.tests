expect Generation { number: 1, previous: none }.name() == "000001"
expect Generation { number: 1_000_000, previous: 4 }.name() == "1000000-after-000004"

test "a name reads back" (generation: Generation) { expect parse(generation.name()) == generation }

test "other names aren't generations" {
  name =
    each("", ".incoming", "7", "000000", "+00007", "000007-after-", "000007-after-4", "000007.bak")
  expect parse(name) is none
}

test "no generation comes after itself, or after a later one" {
  expect parse(each("000007-after-000007", "000007-after-000008")) is none
}

test "a number isn't used again after a rollback" {
  first = History { live: none, all: [] }.next()
  second = History { live: first, all: [first] }.next()
  expect History { live: first, all: [second, first] }.next().name() == "000003-after-000001"
}

type Step = publish | killed_publish | roll_back | clean_up

// The model is a stack of the timetables that have gone live and haven't been withdrawn.
test "roles and rollbacks follow a stack of published timetables" (steps: List<Step>) {
  var history = History { live: none, all: [] }, stack = List<Generation>(), count = 0
  for step in steps {
    match step {
      :publish | :killed_publish => {
        next = history.next()
        count += 1
        expect next.number == count
        history.all.push(next)
        if step is :publish {
          history.live = next
          stack.push(next)
        }
      }
      :roll_back => if history.live is some(live) {
        expected = copy stack.get(stack.size - 2)
        is_there = expected is some(earlier) and history.all.has(earlier)
        expect history.before(live) == if is_there { expected } else { none }
        if is_there {
          history.live = expected
          _ = stack.pop()
        }
      }
      :clean_up => {
        kept = history.all.filter(one => stack.last_items(3).has(one) or one.number == count)
        expect history.all.filter(one => history.role(one) is not :old) == kept
        history.all = kept
      }
    }
  }
}
