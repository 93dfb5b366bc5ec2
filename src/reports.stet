// The list of changes that people read, and hand back to approve them.
import printf
import time
import ./changes { Comparison, Trip }
import ./sailings { Minute, minutes_per_day }

data Line { departs: Minute, text: Text }

// Returns a line for each difference, and then the counts.
pub fn lines(comparison: Comparison) -> List<Text> {
  in_order(losses(comparison) + comparison.added.map(trip => added_line(trip)))
    + [counts(comparison)]
}

// Returns the cancelled and changed lines that the file `approved` doesn't have.
pub fn unapproved(comparison: Comparison, approved: [u8]) -> List<Text> {
  given = Set.of(lines_in(approved))
  in_order(losses(comparison).filter(line => not given.has(line.text.bytes)))
}

// These are bytes, since a remark that somebody has added needn't be UTF-8.
fn lines_in(file: [u8]) -> List<[u8]> {
  body = file.strip_prefix("\u{feff}") else file
  body.split('\n').map(line => line.strip_suffix("\r") else line)
}

// The lines for what passengers would lose.
fn losses(comparison: Comparison) -> List<Line> {
  comparison.cancelled.map(trip => cancelled_line(trip))
    + comparison.changed.map(((was, now)) => changed_line(was, now))
}

fn in_order(take found: List<Line>) -> List<Text> {
  found.sort_by(line => (line.departs, line.text[..]))
  found.map(line => line.text)
}

fn counts(comparison: Comparison) -> Text {
  Comparison { cancelled, changed, added, unchanged } = comparison
  "{cancelled.size} cancelled, {changed.size} changed, {added.size} added, {unchanged} unchanged"
}

fn cancelled_line(trip: Trip) -> Line { line_about(trip, "cancelled {describe(trip)}") }

fn changed_line(was: Trip, now: Trip) -> Line {
  line_about(was, "changed {describe(was)}; now {times_and_boat(now)}")
}

fn added_line(trip: Trip) -> Line { line_about(trip, "added {describe(trip)}") }

// A name may have a line break in it, which mustn't split its line or forge another.
fn line_about(trip: Trip, text: Str) -> Line {
  Line { departs: trip.departs, text: printf.replace_control_chars(text) }
}

fn describe(trip: Trip) -> Text {
  "{trip.name}, {trip.from} to {trip.to}: {date_text(trip.day())} {times_and_boat(trip)}"
}

fn times_and_boat(trip: Trip) -> Text {
  days_later = trip.arrives.floor_div(minutes_per_day) - trip.day()
  suffix = if days_later == 0 { "" } else { "+{days_later}" }
  "{clock_text(trip.departs)}-{clock_text(trip.arrives)}{suffix}, {trip.boat}"
}

fn clock_text(moment: Minute) -> Text {
  minutes = moment.floor_mod(minutes_per_day)
  "{(minutes / 60).zero_pad(2)}:{(minutes % 60).zero_pad(2)}"
}

const days_in_400_years = 146_097

// A Date ends with 9999, but 23:30+1 can depart after that. The calendar repeats every 400 years.
fn date_text(day: Int) -> Text {
  date = time.Date.from_day_number(day.floor_mod(days_in_400_years))
  year = date.year + 400 * day.floor_div(days_in_400_years)
  "{year.zero_pad(4)}-{date.month.zero_pad(2)}-{date.day.zero_pad(2)}"
}
