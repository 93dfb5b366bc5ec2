expect Generation { number: 1, previous: none }.name() == "000001"
expect Generation { number: 1_000_000, previous: 4 }.name() == "1000000-after-000004"

test "a name reads back" (generation: Generation) { expect parse(generation.name()) == generation }

test "other names aren't generations" {
  name =
    each("", ".incoming", "7", "000000", "+00007", "000007-after-", "000007-after-4", "000007.bak")
  expect parse(name) is none
}

test "a number isn't used again after a rollback" {
  first = History { live: none, all: [] }.next()
  second = History { live: first, all: [first] }.next()
  expect History { live: first, all: [second, first] }.next().name() == "000003-after-000001"
}
