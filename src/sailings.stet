// A sailing, and the CSV files that list them.
import csv
import time
import ./sheets

pub const minutes_per_day = 24 * 60

// A time as a count of minutes from the start of 1970. Sailings are only ever compared by these, so
// midnight is no different from any other minute.
pub type Minute = Int

// Where in a timetable something is written.
pub data Place { file: Text, line: Int }

pub fn Place.text(self) -> Text { "{@file}:{@line}" }

pub data Sailing {
  name: Text,
  boat: Text,
  from: Text,
  to: Text,
  departs: Minute,
  arrives: Minute,
  schedule: Text,  // the date and the times as they were written, for messages
  place: Place,
} where departs < arrives

pub fn Sailing.text(self) -> Text {
  "{@name} ({@from} to {@to}, {@schedule}, at {@place.text()})"
}

// A reading of a clock, some days after the date of a sailing.
data ClockTime {
  hour: Int where 0 <= it < 24,
  minute: Int where 0 <= it < 60,
  days_later: Int where 0 <= it <= 9,
}

// What a time such as 23:30 or 00:40+1 means, in minutes from the start of its row's date.
spec fn written_minutes(text: [u8]) -> Int? {
  has_days = text.size == 7 and text[5] == '+' and text[6].is_digit()
  if not (text.size == 5 or has_days) or text[2] != ':' { return none }
  if not (text[0].is_digit() and text[1].is_digit() and text[3].is_digit() and text[4].is_digit()) {
    return none
  }

  hour = 10 * (text[0] - '0') + (text[1] - '0')
  minute = 10 * (text[3] - '0') + (text[4] - '0')
  days = if has_days { text[6] - '0' } else { 0 }
  if hour < 24 and minute < 60 { 1440 * days + 60 * hour + minute } else { none }
}

// The minute that a date and a time stand for, or none if either isn't written properly.
spec fn written_time(date: [u8], clock: [u8]) -> Int? {
  1440 * time.epoch_day(try time.parsed_date(date)) + try written_minutes(clock)
}

// Reads a time such as 23:30, or 00:40+1 for one on the next day.
fn parse_clock_time(text: Str) -> ClockTime? {
  claim written_minutes(text)
    == if result is some(found) {
      1440 * found.days_later + 60 * found.hour + found.minute
    } else {
      none
    }

  (clock, suffix) = text.cut('+')
  days = suffix else "0"
  if clock.size != 5 or clock[2] != ':' or days.size != 1 { return none }
  hour = try clock.bytes[..2].parse_digits(10)
  minute = try clock.bytes[3..].parse_digits(10)
  days_later = try days.parse_digits(10)
  if hour > 23 or minute > 59 or days_later > 9 { return none }
  ClockTime { hour, minute, days_later }
}

fn ClockTime.on(self, day: time.DayNumber) -> Minute {
  // The result falls on the day that's meant, at the time that the clock shows.
  claim result.floor_div(1440) == day + @days_later
  claim result.floor_mod(1440) == 60 * @hour + @minute

  (day + @days_later) * minutes_per_day + @hour * 60 + @minute
}

pub data Row {
  sailing: Text,
  boat: Text,
  date: Text,
  from: Text,
  departs: Text,
  to: Text,
  arrives: Text,
}

pub Row is csv.Csv

spec fn Row.is_well_formed(self) -> Bool {
  not (@sailing.is_blank() or @boat.is_blank() or @from.is_blank() or @to.is_blank())
    and written_time(@date, @departs) is some(departs)
    and written_time(@date, @arrives) is some(arrives)
    and departs < arrives
}

pub spec fn Row.describes(self, sailing: Sailing) -> Bool {
  (sailing.name, sailing.boat) == (@sailing, @boat)
    and (sailing.from, sailing.to) == (@from, @to)
    and written_time(@date, @departs) == sailing.departs
    and written_time(@date, @arrives) == sailing.arrives
}

data BadRow { reason: Text }

fn Row.to_sailing(self, place: Place) -> Sailing {
  claim succeeds == @is_well_formed()
  claim if succeeds { @describes(result) and result.place == place }

  if @sailing.is_blank() { fail BadRow { reason: "a sailing has no name" } }
  if @boat.is_blank() or @from.is_blank() or @to.is_blank() {
    fail @bad("needs a boat and two ports")
  }

  date = time.Date.parse(@date) else fail @bad("needs a date such as 2027-03-01, not \"{@date}\"")
  leaves =
    parse_clock_time(@departs) else fail @bad("needs a departure such as 23:30, not \"{@departs}\"")
  lands = parse_clock_time(@arrives)
    else fail @bad("needs an arrival such as 23:50 or 00:40+1, not \"{@arrives}\"")

  // An earlier arrival isn't taken to mean the next day, or a slip would make a day-long crossing.
  (departs, arrives) = (leaves.on(date.day_number()), lands.on(date.day_number()))
  if arrives <= departs {
    fail @bad("must arrive after it departs (write a time on the next day as 00:40+1)")
  }

  schedule = "{@date} {@departs}-{@arrives}"
  Sailing { name: @sailing, boat: @boat, from: @from, to: @to, departs, arrives, schedule, place }
}

fn Row.bad(self, reason: Str) -> BadRow { BadRow { reason: "{@sailing} {reason}" } }

// The sailings in a file, and a line for each row that can't be read.
pub data Listing { sailings: List<Sailing> = [], problems: List<Text> = [] }

pub fn parse(file: Str, text: Str) -> Listing {
  spec written = sheets.read<Row>(text)
  claim result.problems.is_empty()
    == (written.damage is none and every numbered in written.rows { numbered.row.is_well_formed() })

  // Unless there's a problem, each row has become one sailing.
  claim if result.problems.is_empty() {
    result.sailings.size == written.rows.size
      and every at, numbered in written.rows { numbered.row.describes(result.sailings[at]) }
  }

  sheet = sheets.read<Row>(text)
  var listing = Listing {}
  for at, numbered in sheet.rows {
    invariant listing.problems.is_empty() == every i in 0..at { sheet.rows[i].row.is_well_formed() }
    invariant if listing.problems.is_empty() {
      listing.sailings.size == at
        and every i in 0..at { sheet.rows[i].row.describes(listing.sailings[i]) }
    }

    place = Place { file, line: numbered.line }
    listing.sailings.push(numbered.row.to_sailing(place)) catch e {
      listing.problems.push("{place.text()}: {e.reason}")
    }
  }

  if sheet.damage is some(reason) { listing.problems.push("{file}: {reason}") }
  listing
}
