const header = "sailing,boat,date,from,departs,to,arrives\n"

fn read_rows(rows: Str) -> (List<Sailing>, List<Text>) {
  listing = parse("a.csv", "{header}{rows}")
  (listing.sailings, listing.problems)
}

fn one(date: Str, departs: Str, arrives: Str) -> Sailing {
  (sailings, problems) = read_rows("S1,Tern,{date},Aith,{departs},Brae,{arrives}")
  expect problems == []
  sailings[0]
}

test "a row becomes a sailing that knows where it was written" {
  (sailings, problems) = read_rows("\r\nS1, Tern ,1970-01-02,Aith,01:00,Brae,01:30\r\n")
  expect problems == []
  expect sailings.map(sailing => (sailing.boat, sailing.departs, sailing.arrives))
    == [("Tern", 1500, 1530)]
  expect sailings[0].text() == "S1 (Aith to Brae, 1970-01-02 01:00-01:30, at a.csv:3)"
}

test "+1 is the next day, over the end of a month or a year too" {
  (day, next_day) = each(
    ("2027-03-01", "2027-03-02"),
    ("2027-02-28", "2027-03-01"),
    ("2028-02-28", "2028-02-29"),
    ("1969-12-31", "1970-01-01"),
    ("9998-12-31", "9999-01-01"),
  )
  night = one(day, "23:30", "00:40+1")
  expect night.arrives - night.departs == 70
  expect night.arrives == one(next_day, "00:40", "01:00").departs
  expect night.arrives == one(day, "00:40+1", "01:00+1").departs
}

test "a crossing may last for days" {
  crossing = one("9999-12-31", "22:00", "06:00+2")
  expect crossing.arrives - crossing.departs == 32 * 60
}

test "a sailing has to arrive after it departs" {
  arrives = each("00:40", "23:30")
  expect read_rows("S1,Tern,2027-03-01,Aith,23:30,Brae,{arrives}").1
    == ["a.csv:2: S1 must arrive after it departs (write a time on the next day as 00:40+1)"]
}

test "a time has one spelling" {
  text =
    each("", "9:00", "24:00", "12:60", "12.00", "-1:00", "12:00+", "12:00+10", "12:00-1", "é:00")
  expect parse_clock_time(text) is none
}

test "every bad row is named" {
  rows = """
    ,Tern,2027-03-01,Aith,08:00,Brae,09:00
    S2,Tern,2027-03-01,,08:00,Brae,09:00
    S3,Tern,2027-02-29,Aith,08:00,Brae,09:00
    S4,Tern,2027-03-01,Aith,8am,Brae,09:00
    S5,Tern,2027-03-01,Aith,08:00,Brae,9
    """
  expect read_rows(rows).1 == [
    "a.csv:2: a sailing has no name",
    "a.csv:3: S2 needs a boat and two ports",
    `a.csv:4: S3 needs a date such as 2027-03-01, not "2027-02-29"`,
    `a.csv:5: S4 needs a departure such as 23:30, not "8am"`,
    `a.csv:6: S5 needs an arrival such as 23:50 or 00:40+1, not "9"`,
  ]
}

test "a file that's cut off in a row is a problem" {
  expect read_rows("S1,Tern,2027-03-01,Ai").1
    == ["a.csv: a row has a different number of cells than the header, on line 2"]
}

test "a missing column is a problem" {
  expect parse("a.csv", "sailing,boat\nS1,Tern\n").problems
    == ["a.csv: its first line doesn't name these columns: date, from, departs, to, arrives"]
}

test "a file with no header doesn't pass for one with no sailings" {
  expect parse("a.csv", each("", "S1,Tern,2027-03-01,Aith,08:00,Brae,09:00\n")).problems.size == 1
}

test "a damaged row is read or reported, and never skipped" (position: u8, byte: u8) {
  var row = copy "S1,Tern,2027-03-01,Aith,23:30,Brae,00:40+1".bytes
  row[Int(position) % row.size] = byte
  (sailings, problems) = read_rows(row.utf8_lossy())
  expect sailings.size + problems.size >= 1
}
