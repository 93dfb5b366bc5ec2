expect Generation { number: 1, previous: none }.name() == "000001"
expect Generation { number: 1_000_000, previous: 4 }.name() == "1000000-after-000004"

test "a name reads back" (generation: Generation) { expect parse(generation.name()) == generation }

test "other names aren't generations" {
  name =
    each("", ".incoming", "7", "000000", "+00007", "000007-after-", "000007-after-4", "000007.bak")
  expect parse(name) is none
}

test "no generation comes after itself, or after a later one" {
  expect parse(each("000007-after-000007", "000007-after-000008")) is none
}

test "a number isn't used again after a rollback" {
  first = History { live: none, all: [] }.next()
  second = History { live: first, all: [first] }.next()
  expect History { live: first, all: [second, first] }.next().name() == "000003-after-000001"
}

fn all_of(names: Str) -> List<Generation> {
  names.words().map(name => parse(name) else panic("it's a generation's name"))
}

// Returns the generations among some folders, of which the last is live unless there's no link.
fn counted(named: Str, recorded: Str = "", set_aside: Str = "", has_link: Bool = true) -> Text {
  shelf = Shelf {
    live: if has_link { all_of(named).last() } else { none },
    named: all_of(named),
    recorded: Set.of(all_of(recorded)),
    set_aside: Set.of(all_of(set_aside)),
  }

  shelf.history().all.map(one => one.name()).join(" ")
}

test "an older store counts 000001, the live one and its spares, and no other plain number" {
  expect counted("000001 060127 20270106 000007") == "000001 000007"
  expect counted("000002 000003-after-000002 000004-after-000003")
    == "000002 000003-after-000002 000004-after-000003"
  expect counted("000002 000003-after-000002 000004-after-000003 000005-after-000004")
    == "000003-after-000002 000004-after-000003 000005-after-000004"
}

test "with no link, 000001 needs a record or an older generation beside it" {
  expect counted("000001", has_link: false) == ""
  expect counted("000001", recorded: "000001", has_link: false) == "000001"
  expect counted("000001 000002-after-000001", has_link: false) == "000001 000002-after-000001"
}

test "a stray .old- folder doesn't cost a store its spare" {
  both = "000001 000002-after-000001"
  expect counted(both, recorded: both, set_aside: both) == both
}

test "a publish passes over just the names that are taken" {
  expect History { live: none, all: [], foreign: all_of("000001 000002 000004") }.next().name()
    == "000003"
}

type Step = publish | killed_publish | roll_back | clean_up

// The model is a stack of the timetables that have gone live and haven't been withdrawn.
test "roles and rollbacks follow a stack of published timetables" (steps: List<Step>) {
  var history = History { live: none, all: [] }, stack = List<Generation>(), count = 0
  for step in steps {
    match step {
      :publish | :killed_publish => {
        next = history.next()
        count += 1
        expect next.number == count
        history.all.push(next)
        if step is :publish {
          history.live = next
          stack.push(next)
        }
      }
      :roll_back => if history.live is some(live) {
        expected = copy stack.get(stack.size - 2)
        is_there = expected is some(earlier) and history.all.has(earlier)
        expect history.before(live) == if is_there { expected } else { none }
        if is_there {
          history.live = expected
          _ = stack.pop()
        }
      }
      :clean_up => {
        kept = history.all.filter(one => stack.last_items(3).has(one) or one.number == count)
        expect history.all.filter(one => history.role(one) is not :old) == kept
        history.all = kept
      }
    }
  }
}
