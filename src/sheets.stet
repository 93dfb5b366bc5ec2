// The rows of a CSV file whose first line names the columns.
import csv

pub data NumberedRow<T> { row: T, line: Int }

// If a file is damaged, `damage` says how, and `rows` has those before that point.
pub data Sheet<T> { rows: List<NumberedRow<T>>, damage: Text? }

// The cells of each row, by the csv library's definition of the format. The header comes first.
spec fn table_in(text: Str) -> List<List<List<u8>>> {
  csv.table_of(csv.without_bom(text, true), ',')
}

spec fn has_content(cells: [List<u8>]) -> Bool {
  any cell in cells {
    any byte in cell { byte != ' ' }
  }
}

// The rows below the header that have more than spaces in some cell.
spec fn rows_in(text: Str) -> List<List<List<u8>>> {
  table_in(text)[min(1, table_in(text).size)..].filter(cells => has_content(cells))
}

spec fn has_cells(row: [Text], cells: [List<u8>]) -> Bool {
  row.size == cells.size and every at in 0..row.size { row[at] == cells[at] }
}

// Each row was decoded from its own cells.
spec fn are_rows_of<T: csv.Csv + Owned>(rows: [NumberedRow<T>], text: Str) -> Bool {
  rows.size <= rows_in(text).size and every at, numbered in rows {
    any csv.Reader.decode<T>(reader, _) returned row {
      identical(row, numbered.row) and has_cells(reader.row, rows_in(text)[at])
    }
  }
}

pub fn read<T: csv.Csv + Owned>(text: Str) -> Sheet<T> {
  // Only empty rows are skipped, and no row is read twice.
  claim if result.damage is none {
    are_rows_of(result.rows, text) and result.rows.size == rows_in(text).size
  }

  var rows = List<NumberedRow<T>>()
  read_into(text, edit rows) catch e { return Sheet { rows, damage: "{e}" } }
  Sheet { rows, damage: none }
}

data MissingColumns { names: List<Text> }

MissingColumns is Shown {
  fn text(self) -> Text {
    "its first line doesn't name these columns: {@names.join(", ")}"
  }
}

fn read_into<T: csv.Csv + Owned>(text: Str, edit rows: List<NumberedRow<T>>) {
  require rows.is_empty()
  claim if succeeds { are_rows_of(rows, text) and rows.size == rows_in(text).size }

  var reader = csv.named_reader(text, ',')
  proof csv.table_splits_at_first_record(reader.names, csv.without_bom(text, true), ',')

  // Decoding a row would notice this too, but a lone sailing with no header leaves no row to
  // decode.
  missing = csv.column_names<T>().filter(name => not reader.names.has(name))
  if not missing.is_empty() { fail MissingColumns { names: missing } }

  while reader.next() {
    invariant are_rows_of(rows, text)
    invariant csv.table_of(reader.remaining(), ',').filter(cells => has_content(cells))
      == rows_in(text)[rows.size..]

    if is_empty_row(reader.row) { continue }
    row = reader.decode<T>(csv.RecordOptions { trim_cells: true })
    rows.push(NumberedRow { row, line: reader.line })
  }
}

// A spreadsheet writes a row that has nothing in it as ,,,,,,
fn is_empty_row(row: [Text]) -> Bool { row.all(cell => cell.bytes.all(byte => byte == ' ')) }
