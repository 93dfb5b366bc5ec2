// The names of generations, and which of them are still needed.
//
// A generation's name says which one was live when it was published, as in 000007-after-000004. So
// the history is in the names and the link. One that came after none has only a number, as somebody
// else's folder may, so it takes a record to show that it's a generation.

pub type Number = Int where it >= 1

pub data Generation { number: Number, previous: Number? } where (previous else 0) < number

pub fn Generation.name(self) -> Text {
  own = @number.zero_pad(6)
  if @previous is some(previous) { "{own}-after-{previous.zero_pad(6)}" } else { own }
}

// Returns none for any name that this program wouldn't have made.
pub fn parse(name: Str) -> Generation? {
  claim if result is some(generation) { generation.name() == name }

  (own, rest) = name.cut_text("-after-")
  number = try parse_number(own)
  previous: Number? = if rest is some(digits) { try parse_number(digits) } else { none }
  if (previous else 0) >= number { return none }
  generation = Generation { number, previous }
  if generation.name() == name { generation } else { none }
}

// No generation can be mistaken for another, or overlooked.
pub proof fn name_reads_back(generation: Generation) {
  claim parse(generation.name()) == generation
}

fn parse_number(digits: Str) -> Number? { Number.of(try digits.to_int()) }

// What a store has in it. `all` may include some that were withdrawn by a rollback, or that never
// went live because their publisher was killed.
pub data History {
  live: Generation?,
  all: List<Generation>,
  before_records: List<Generation> = [],  // in an older store, those of `all` that have no record
  foreign: List<Generation> = [],         // the names that other people's folders have taken
}

// What a store seems to have in it, going by names alone.
pub data Shelf {
  live: Generation?,
  named: List<Generation>,
  recorded: Set<Generation>,
  set_aside: Set<Generation>,  // each one's own folder is elsewhere, so its name is free for anyone
}

// Whether the store was last published in before there were records.
fn Shelf.is_older_store(self) -> Bool {
  if @live is some(live) { return not @recorded.has(live) }
  @named.any(one => one.previous is not none and not @recorded.has(one))
}

fn Shelf.vouches_for(self, one: Generation) -> Bool {
  one.previous is not none or one == @live or (@recorded.has(one) and not @set_aside.has(one))
}

// Tells the generations from other people's folders.
pub fn Shelf.history(self) -> History {
  claim result.live == @live
  claim every one: Generation {
    @named.has(one) == (result.all.has(one) or result.foreign.has(one))
  }

  // With only a number and no record, a folder counts only if it's live, or is an older store's
  // 000001 or spare.
  claim every one in result.all {
    if one.previous is none and not @recorded.has(one) and one != @live {
      @is_older_store() and (one.number == 1 or @is_spare_number(one.number))
    }
  }

  // None of this program's own is disowned.
  claim every one in result.foreign {
    one.previous is none
      and one != @live
      and (@set_aside.has(one) or not @recorded.has(one))
      and not (@is_older_store() and one.number == 1)
  }

  claim every one: Generation {
    result.before_records.has(one)
      == (@is_older_store() and result.all.has(one) and not @recorded.has(one))
  }

  // Where two folders have a spare's number, it's the one that's vouched for.
  is_older_store = @is_older_store()
  certain = @named.filter(one => @vouches_for(one))
  possible = @named.filter(one => is_older_store or @recorded.has(one))
  spares = History { live: @live, all: certain + possible }.spares()

  foreign = @named.filter(
    one => not (@vouches_for(one) or spares.has(one) or (is_older_store and one.number == 1))
  )
  all = @named.filter(one => not foreign.has(one))
  History {
    live: @live,
    all,
    before_records: all.filter(one => is_older_store and not @recorded.has(one)),
    foreign,
  }
}

// Whether the next rollback, or the one after it, would go to this number.
spec fn Shelf.is_spare_number(self, number: Int) -> Bool {
  @live?.previous == number
    or any one in @named { @live?.previous == one.number and one.previous == number }
}

// The failure for a store in which somebody has made a folder with the highest number of all.
pub data NoNumberLeft { highest: Int }

// Returns the generation for the next timetable.
pub fn History.next(self) -> Generation {
  claim if succeeds {
    result.previous == @live?.number and every other in @all { other.number < result.number }
  }

  // Somebody else's folder only matters if it has the very name that's needed.
  claim if succeeds {
    not @foreign.has(result)
      and (result.number == 1
        or @live?.number == result.number - 1
        or any other in @all { other.number == result.number - 1 }
        or any other in @foreign {
          other.number == result.number - 1 and other.previous == result.previous
        })
  }

  claim if fails {
    @live?.number == Int.max_value()
      or any other in @all + @foreign { other.number == Int.max_value() }
  }

  claim never panics

  var highest: Int = @live?.number else 0
  for other in @all { highest = max(highest, other.number) }
  loop {
    number = highest.checked_add(1) else fail NoNumberLeft { highest }
    next = Generation { number, previous: @live?.number }
    if not @foreign.has(next) { return next }
    highest = number
  }
}

// Returns the generation that was live when this one was published, if it's still there.
pub fn History.before(self, generation: Generation) -> Generation? {
  claim (result is not none) == @all.any(other => generation.previous == other.number)
  claim if result is some(found) { @all.has(found) and generation.previous == found.number }

  @all.first_where(other => generation.previous == other.number)
}

// How many rollbacks in a row are still possible after a cleanup.
const spare_count = 2

pub type Role =
  | live
  | spare  // one of the next few that rollbacks would go to
  // It was withdrawn or never went live, but has the highest number. Keeping it until the next
  // publish means that no number, and so no path, is ever given to two timetables.
  | newest
  | old  // cleanup may remove it

pub fn History.role(self, generation: Generation) -> Role {
  claim (result is :live) == (generation == @live)

  // Cleanup leaves the timetables that the next two rollbacks need.
  claim if @live is some(live) and @before(live) is some(first) {
    if generation == first or generation == @before(first) { result is :live | :spare }
  }

  // It leaves no other spares, so the store doesn't grow forever.
  claim if result is :spare {
    @live is some(live)
      and @before(live) is some(first)
      and (generation == first or generation == @before(first))
  }

  // Cleanup never frees a number for `next` to use again.
  claim if result is :old | :newest {
    (result is :old) == any other in @all { other.number > generation.number }
  }

  if generation == @live { return :live }
  if @spares().has(generation) { return :spare }
  if @all.any(other => other.number > generation.number) { :old } else { :newest }
}

fn History.spares(self) -> List<Generation> {
  var spares = List<Generation>(), latest = @live else return []
  for _ in 0..spare_count {
    latest = @before(latest) else break
    spares.push(latest)
  }

  spares
}
