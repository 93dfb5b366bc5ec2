// The rows of a CSV file whose first line names the columns.
import csv

pub data Record<T> { row: T, line: Int }

// If a file is damaged, `damage` says how, and `records` has the rows before that point.
pub data Sheet<T> { records: List<Record<T>>, damage: Text? }

// The cells of each row, by the csv library's definition of the format. The header comes first.
spec fn table_in(text: Str) -> List<List<List<u8>>> {
  csv.table_of(csv.without_bom(text, true), ',')
}

spec fn has_content(cells: [List<u8>]) -> Bool {
  any cell in cells {
    any byte in cell { byte != ' ' }
  }
}

// The rows below the header that have more than spaces in some cell.
spec fn rows_in(text: Str) -> List<List<List<u8>>> {
  table_in(text)[min(1, table_in(text).size)..].filter(cells => has_content(cells))
}

spec fn has_cells(row: [Text], cells: [List<u8>]) -> Bool {
  row.size == cells.size and every at in 0..row.size { row[at] == cells[at] }
}

// Each record was decoded from the cells of its own row.
spec fn are_rows_of<T: csv.Csv + Owned>(records: [Record<T>], text: Str) -> Bool {
  records.size <= rows_in(text).size and every at, record in records {
    any csv.Reader.decode<T>(reader, _) returned row {
      identical(row, record.row) and has_cells(reader.row, rows_in(text)[at])
    }
  }
}

pub fn read<T: csv.Csv + Owned>(text: Str) -> Sheet<T> {
  // Only empty rows are skipped, and no row is read twice.
  claim if result.damage is none {
    are_rows_of(result.records, text) and result.records.size == rows_in(text).size
  }

  var records = List<Record<T>>()
  read_into(text, edit records) catch e { return Sheet { records, damage: "{e}" } }
  Sheet { records, damage: none }
}

data MissingColumns { names: List<Text> }

MissingColumns is Shown {
  fn text(self) -> Text {
    "its first line doesn't name these columns: {@names.join(", ")}"
  }
}

fn read_into<T: csv.Csv + Owned>(text: Str, edit records: List<Record<T>>) {
  require records.is_empty()
  claim if succeeds {
    are_rows_of(records, text) and records.size == rows_in(text).size
  }

  var reader = csv.named_reader(text, ',')
  proof csv.table_splits_at_first_record(reader.names, csv.without_bom(text, true), ',')

  // Decoding a row would notice this too, but a lone sailing with no header leaves no row to
  // decode.
  missing = csv.column_names<T>().filter(name => not reader.names.has(name))
  if not missing.is_empty() { fail MissingColumns { names: missing } }

  while reader.next() {
    invariant are_rows_of(records, text)
    invariant csv.table_of(reader.remaining(), ',').filter(cells => has_content(cells))
      == rows_in(text)[records.size..]

    if is_empty_row(reader.row) { continue }
    row = reader.decode<T>(csv.RecordOptions { trim_cells: true })
    records.push(Record { row, line: reader.line })
  }
}

// A spreadsheet writes a row that has nothing in it as ,,,,,,
fn is_empty_row(row: [Text]) -> Bool { row.all(cell => cell.bytes.all(byte => byte == ' ')) }
