data Call { harbor: Text, time: Text }

Call is csv.Csv

const oban = Call { harbor: "Oban", time: "09:00" }

test "a cell is found by its column's name, however the file is laid out" {
  text = each(
    "harbor,time\nOban,09:00",
    "time,note,harbor\n09:00,10:00,Oban\n",
    "\u{feff}harbor,time\r\n\"Oban\",\t09:00 \r\n\r\n",
    "note,harbor,time\n\"fog,\nCraignure,10:00\",Oban,09:00\n",
  )
  expect read<Call>(text) == Sheet { rows: [NumberedRow { row: oban, line: 2 }], damage: none }
}

test "a column that's named twice can't show the check one time and a reader another" {
  sheet = read<Call>("harbor,time,{each("time", " time")}\nOban,09:00,10:00\n")
  expect sheet.rows == [] and sheet.damage is not none
}

test "a damaged file keeps the rows before the damage" {
  sheet = read<Call>("harbor,time\nOban,09:00\n{each("Tiree", "\"Tiree,10:00")}\nColl,11:00\n")
  expect sheet.rows == [NumberedRow { row: oban, line: 2 }] and sheet.damage is not none
}

table Cell      | written: Str | value: Str | is_empty: Bool {
  nothing       | ""           | ""         | true
  spaces        | "  "         | ""         | true
  quoted_spaces | `" "`        | ""         | true
  tab           | "\t"         | ""         | false
  comma         | `","`        | ","        | false
  word          | " Oban "     | "Oban"     | false
}

test "just the rows with something in a cell are read, each with its own line" (
  rows: List<(Cell, Cell, Cell)>,
) {
  var text = "harbor,time,note\n", expected = List<NumberedRow<Call>>()
  for at, (harbor, time, note) in rows {
    text.add("{harbor.written},{time.written},{note.written}\n")
    if not (harbor.is_empty and time.is_empty and note.is_empty) {
      expected.push(NumberedRow {
        row: Call { harbor: harbor.value, time: time.value },
        line: at + 2,
      })
    }
  }

  expect read<Call>(text) == Sheet { rows: expected, damage: none }
}

test "an empty row is damage if it has the wrong number of cells, or is above the header" {
  text = each("harbor,time\n,,\n", "harbor,time\n \n", ",\nharbor,time\nOban,09:00\n")
  expect read<Call>(text).damage is not none
}
