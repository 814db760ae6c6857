// Reads a CSV file's rows, and refuses valid CSV that would lose a column or a row without a word.
import csv

// What's trimmed from around every cell.
pub const blank = ascii_set(" \t")

pub data RepeatedColumn { name: Text }

RepeatedColumn is Shown {
  fn text(self) -> LogLine { "there's more than one column named {@name}" }
}

pub data RunOnCell { line: Int }

RunOnCell is Shown {
  fn text(self) -> Text {
    problem = "a cell on line {@line} runs on into what looks like another row"
    "{problem}, so a stray quote, such as a ditto mark, may be to blame"
  }
}

// Columns that aren't read may share a name.
pub fn rows<T: csv.Csv + Owned>(text: Str) -> List<T> {
  var header = csv.reader(text, ',')
  _ = header.next()
  for name in csv.column_names<T>() {
    if header.row.count(cell => cell.trim() == name) > 1 { fail RepeatedColumn { name } }
  }

  refuse_run_on_cells(text, header.row.size)
  header_rules = csv.HeaderRules { duplicate_names: :first }
  options = csv.Options { header_rules, max_row_bytes: text.size }
  csv.decode_with<T>(text, options, records: csv.RecordOptions { trim_cells: true })
}

// Two stray quotes are valid CSV, for one cell that has all that's between them. So quotes on two
// lines join those rows into one, and the second is then inside one cell or spread over several.
fn refuse_run_on_cells(text: Str, columns: Size) {
  if not text.has('"') { return }

  // Whatever isn't valid CSV is refused when the rows are decoded.
  var reader = csv.reader(text, ',')
  while reader.next() catch _ { false } {
    at = find_row_in_one_cell(reader.row, columns)
      else find_row_across_cells(reader.row, columns)
      else continue
    fail RunOnCell { line: reader.line + reader.row[..at].sum(cell => cell.count("\n")) }
  }
}

// Ditto marks in one column make a cell that has a line break, and all of a row's commas.
fn find_row_in_one_cell(row: [Text], columns: Size) -> Size? {
  row.find_where(cell => has_line_break(cell) and could_be_row(cell, columns))
}

// With ditto marks in three columns or more, several cells share those commas. This returns the
// cell that has the line break.
fn find_row_across_cells(row: [Text], columns: Size) -> Size? {
  at = try row.find_where(cell => has_line_break(cell) and is_between_lone_quotes(cell))
  if row.join(",").lines().count(line => could_be_row(line, columns)) > 1 { at } else { none }
}

fn has_line_break(cell: Str) -> Bool { cell.has('\n') or cell.has('\r') }

fn could_be_row(text: Str, columns: Size) -> Bool { text.count(",") >= columns - 1 }

// Says whether each quote around the cell would look like a cell by itself.
fn is_between_lone_quotes(cell: Str) -> Bool {
  inside = cell.trim_chars(blank).bytes
  inside.first() is some(',' | '\r' | '\n') and inside.last() is some(',' | '\n')
}
