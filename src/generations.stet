// The names of generations, and which of them are still needed.
//
// A generation's name says which one was live when it was published, as in 000007-after-000004. So
// the history is in the names and the link, and there's no record that a crash could leave behind.

pub type Number = Int where it >= 1

pub data Generation { number: Number, previous: Number? } where (previous else 0) < number

pub fn Generation.name(self) -> Text {
  own = @number.zero_pad(6)
  if @previous is some(previous) { "{own}-after-{previous.zero_pad(6)}" } else { own }
}

// Returns none for any name that this program wouldn't have made.
pub fn parse(name: Str) -> Generation? {
  claim if result is some(generation) { generation.name() == name }

  (own, rest) = name.cut_text("-after-")
  number = try parse_number(own)
  previous: Number? = if rest is some(digits) { try parse_number(digits) } else { none }
  if (previous else 0) >= number { return none }
  generation = Generation { number, previous }
  if generation.name() == name { generation } else { none }
}

// No generation can be mistaken for another, or overlooked.
pub proof fn name_reads_back(generation: Generation) {
  claim parse(generation.name()) == generation
}

fn parse_number(digits: Str) -> Number? { Number.of(try digits.to_int()) }

// What a store has in it. `all` may include some that were withdrawn by a rollback, or that never
// went live because their publisher was killed.
pub data History { live: Generation?, all: List<Generation> }

// The failure for a store in which somebody has made a folder with the highest number of all.
pub data NoNumberLeft { highest: Int }

// Returns the generation for the next timetable.
pub fn History.next(self) -> Generation {
  claim if succeeds {
    result.previous == @live?.number and every other in @all { other.number < result.number }
  }

  claim if fails {
    @live?.number == Int.max_value() or any other in @all { other.number == Int.max_value() }
  }

  claim never panics

  var highest: Int = @live?.number else 0
  for other in @all { highest = max(highest, other.number) }
  number = highest.checked_add(1) else fail NoNumberLeft { highest }
  Generation { number, previous: @live?.number }
}

// Returns the generation that was live when this one was published, if it's still there.
pub fn History.before(self, generation: Generation) -> Generation? {
  claim (result is not none) == @all.any(other => generation.previous == other.number)
  claim if result is some(found) { @all.has(found) and generation.previous == found.number }

  @all.first_where(other => generation.previous == other.number)
}

// How many rollbacks in a row are still possible after a cleanup.
const spare_count = 2

pub type Role =
  | live
  | spare  // one of the next few that rollbacks would go to
  // It was withdrawn or never went live, but has the highest number. Keeping it until the next
  // publish means that no number, and so no path, is ever given to two timetables.
  | newest
  | old  // cleanup may remove it

pub fn History.role(self, generation: Generation) -> Role {
  claim (result is :live) == (generation == @live)

  // Cleanup leaves the timetables that the next two rollbacks need.
  claim if @live is some(live) and @before(live) is some(first) {
    if generation == first or generation == @before(first) { result is :live | :spare }
  }

  // It leaves no other spares, so the store doesn't grow forever.
  claim if result is :spare {
    @live is some(live)
      and @before(live) is some(first)
      and (generation == first or generation == @before(first))
  }

  // Cleanup never frees a number for `next` to use again.
  claim if result is :old | :newest {
    (result is :old) == any other in @all { other.number > generation.number }
  }

  if generation == @live { return :live }
  if @spares().has(generation) { return :spare }
  if @all.any(other => other.number > generation.number) { :old } else { :newest }
}

fn History.spares(self) -> List<Generation> {
  var spares = List<Generation>(), latest = @live else return []
  for _ in 0..spare_count {
    latest = @before(latest) else break
    spares.push(latest)
  }

  spares
}
