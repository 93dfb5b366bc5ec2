data Call { harbor: Text, time: Text }

Call is csv.Csv

const oban = Call { harbor: "Oban", time: "09:00" }

test "a cell is found by its column's name, however the file is laid out" {
  text = each(
    "harbor,time\nOban,09:00",
    "time,note,harbor\n09:00,10:00,Oban\n",
    "\u{feff}harbor,time\r\n\"Oban\",\t09:00 \r\n\r\n",
    "note,harbor,time\n\"fog,\nCraignure,10:00\",Oban,09:00\n",
  )
  expect read<Call>(text) == Sheet { records: [Record { row: oban, line: 2 }], damage: none }
}

test "a column that's named twice can't show the check one time and a reader another" {
  sheet = read<Call>("harbor,time,{each("time", " time")}\nOban,09:00,10:00\n")
  expect sheet.records == [] and sheet.damage is not none
}

test "a damaged file keeps the rows before the damage" {
  sheet = read<Call>("harbor,time\nOban,09:00\n{each("Tiree", "\"Tiree,10:00")}\nColl,11:00\n")
  expect sheet.records == [Record { row: oban, line: 2 }] and sheet.damage is not none
}
