// The list of changes that people read, and hand back to approve them.
import printf
import time
import ./changes { Comparison, Trip }
import ./sailings { Minute, minutes_per_day }

// A name may have a line break in it, which mustn't split its line or forge another.
type Line { departs: Minute, text: Text }
  claim is_plain(@text)

// It has no line end in it, and doesn't begin as a byte order mark does.
spec fn is_plain(text: [u8]) -> Bool {
  opaque
  text.size > 0 and text[0] < 128 and every byte in text { byte >= ' ' }
}

spec fn is_loss(text: Str, comparison: Comparison) -> Bool {
  any trip in comparison.cancelled { cancelled_line(trip).text == text }
    or any pair in comparison.changed { changed_line(pair.0, pair.1).text == text }
}

spec fn is_addition(text: Str, comparison: Comparison) -> Bool {
  any trip in comparison.added { added_line(trip).text == text }
}

// Returns a line for each difference, and then the counts.
pub fn lines(comparison: Comparison) -> List<Text> {
  claim result.size
    == comparison.cancelled.size + comparison.changed.size + comparison.added.size + 1
  claim every text: Text {
    if is_loss(text, comparison) or is_addition(text, comparison) { result.has(text) }
  }

  claim every text in result { is_plain(text) }

  in_order(losses(comparison) + additions(comparison)) + [counts(comparison)]
}

// Returns the cancelled and changed lines that the file `approved` doesn't have.
pub fn unapproved(comparison: Comparison, approved: [u8]) -> List<Text> {
  claim every text: Text {
    result.has(text) == (is_loss(text, comparison) and not lines_in(approved).has(text.bytes))
  }

  given = Set.of(lines_in(approved))
  in_order(losses(comparison).filter(line => not given.has(line.text.bytes)))
}

// These are bytes, since a remark that somebody has added needn't be UTF-8.
fn lines_in(file: [u8]) -> List<[u8]> {
  // Only a whole line approves.
  spec written = if file.starts_with("\u{feff}") { file[3..] } else { file }
  claim every line in result {
    any part in written.parts('\n') { part == line or part == line + ['\r'] }
  }

  claim if not file.starts_with("\u{feff}") {
    every part in file.parts('\n') {
      if is_plain(part) { result.has(part) }
    }
  }

  body = file.strip_prefix("\u{feff}") else file
  body.split('\n').map(line => line.strip_suffix("\r") else line)
}

// The lines for what passengers would lose.
fn losses(comparison: Comparison) -> List<Line> {
  claim result.size == comparison.cancelled.size + comparison.changed.size
  claim every text: Text {
    is_loss(text, comparison) == any line in result { line.text == text }
  }

  comparison.cancelled.map(trip => cancelled_line(trip))
    + comparison.changed.map(((was, now)) => changed_line(was, now))
}

fn additions(comparison: Comparison) -> List<Line> {
  claim result.size == comparison.added.size
  claim every text: Text {
    is_addition(text, comparison) == any line in result { line.text == text }
  }

  comparison.added.map(trip => added_line(trip))
}

fn in_order(take found: List<Line>) -> List<Text> {
  claim result.size == (old found).size
  claim every text in result { is_plain(text) }
  claim every text: Text {
    result.has(text) == any line in old found { line.text == text }
  }

  found.sort_by(line => (line.departs, line.text[..]))
  found.map(line => line.text)
}

fn counts(comparison: Comparison) -> Text {
  claim is_plain(result)

  Comparison { cancelled, changed, added, unchanged } = comparison
  "{cancelled.size} cancelled, {changed.size} changed, {added.size} added, {unchanged} unchanged"
}

fn cancelled_line(trip: Trip) -> Line { line_about(trip, "cancelled", describe(trip)) }

fn changed_line(was: Trip, now: Trip) -> Line {
  line_about(was, "changed", "{describe(was)}; now {times_and_boat(now)}")
}

fn added_line(trip: Trip) -> Line { line_about(trip, "added", describe(trip)) }

fn line_about(trip: Trip, kind: Str, details: Str) -> Line {
  proved require is_plain(kind)

  Line { departs: trip.departs, text: "{kind} {printf.replace_control_chars(details)}" }
}

fn describe(trip: Trip) -> Text {
  "{trip.name}, {trip.from} to {trip.to}: {date_text(trip.day())} {times_and_boat(trip)}"
}

fn times_and_boat(trip: Trip) -> Text {
  days_later = trip.arrives.floor_div(minutes_per_day) - trip.day()
  suffix = if days_later == 0 { "" } else { "+{days_later}" }
  "{clock_text(trip.departs)}-{clock_text(trip.arrives)}{suffix}, {trip.boat}"
}

fn clock_text(moment: Minute) -> Text {
  minutes = moment.floor_mod(minutes_per_day)
  "{(minutes / 60).zero_pad(2)}:{(minutes % 60).zero_pad(2)}"
}

const days_in_400_years = 146_097

// A Date ends with 9999, but 23:30+1 can depart after that. The calendar repeats every 400 years.
fn date_text(day: Int) -> Text {
  date = time.Date.from_day_number(day.floor_mod(days_in_400_years))
  year = date.year + 400 * day.floor_div(days_in_400_years)
  "{year.zero_pad(4)}-{date.month.zero_pad(2)}-{date.day.zero_pad(2)}"
}

pub spec fn as_printed(texts: [Text]) -> [u8] { texts.flat_map(text => text.bytes + ['\n']) }

// Whatever the names in it, a list approves its own changes.
pub proof fn list_approves_itself(comparison: Comparison, list: [Text], file: [u8]) {
  require lines(comparison) returns _, list == lines(comparison)
  require file == as_printed(list)
  claim unapproved(comparison, file).is_empty()

  lines_read_back(list)
  prove not file.starts_with("\u{feff}")
  prove every text in list { lines_in(file).has(text.bytes) }
}

proof fn lines_read_back(texts: [Text]) {
  require every text in texts { is_plain(text) }
  decreases texts.size
  claim every text in texts { as_printed(texts).parts('\n').has(text.bytes) }
  claim texts.size == 0 or as_printed(texts).first() == texts[0].bytes.first()

  if texts.size > 0 {
    lines_read_back(texts[1..])
    prove as_printed(texts) == texts[0].bytes + ['\n'] + as_printed(texts[1..])
  }
}
