// Reads the rows and cells of the CSV files that hold the stages and the log.
import csv
import unicode
import ./units { Degrees, Temperature }

pub data BadInput { line: Int?, message: Text }

// The cells are trimmed.
pub data Row { line: Int, cells: List<Text> }

// Headings can be in any order and any case. Other columns and empty rows are passed over.
// `check_headings` gets every heading, and `handle` gets a row's cells in the order of `columns`.
pub fn each_row(
  text: Str,
  columns: [Str],
  check_headings: fn(Row) fails BadInput,
  handle: fn(Row) fails BadInput,
) {
  var reader = csv.line_reader(',')
  reader.max_row_bytes = text.size + 1  // No row is too long.
  var lines = text.lines()[..], names = List<Text>()
  while names.is_empty() and lines.first() is some(line) {
    if read_line(edit reader, line) and not is_empty_row(reader.row) {
      names = reader.row.map(name => copy unicode.trim(name))
    }

    lines = lines[1..]
  }

  check_headings(Row { line: reader.line, cells: names })
  positions = find_columns(names, reader.line, columns)
  for line in lines {
    if not read_line(edit reader, line) { continue }
    if reader.row.size != names.size { fail bad_csv(reader.line, :wrong_cell_count) }
    if is_empty_row(reader.row) { continue }
    handle(Row { line: reader.line, cells: positions.map(at => copy unicode.trim(reader.row[at])) })
  }
}

fn is_empty_row(cells: [Text]) -> Bool { cells.all(cell => cell.is_blank()) }

// Returns false for an empty line. A row has to end on the line where it begins, since to CSV two
// stray quotes, such as ditto marks, make one cell of all that's between them.
fn read_line(edit reader: csv.LineReader, line: Str) -> Bool {
  claim if succeeds { not reader.is_mid_row() and not line.has('\r') }

  outcome = reader.add_line(line)
  if reader.is_mid_row() or line.has('\r') {
    detail = if outcome is :invalid(:bare_cr) { ": a CR isn't followed by an LF" } else { "" }
    fail BadInput { line: reader.line, message: "a cell has a line break or a stray quote{detail}" }
  }

  if outcome is :invalid(kind) { fail bad_csv(reader.line, kind) }
  outcome is :row
}

fn find_columns(names: [Text], line: Int, columns: [Str]) -> List<Int> {
  claim if succeeds {
    every at in result { 0 <= at < names.size }
  }

  headings = names.map(name => name.lower_ascii())
  filled = headings.filter(heading => not heading.is_empty())
  if Set.of(filled).size < filled.size { fail bad_csv(line, :duplicate_column) }

  columns.map(column => headings.find_where(heading => heading == column)
    else fail BadInput { line: none, message: "the first row has no heading called {column}" })
}

fn bad_csv(line: Int, kind: csv.ErrorKind) -> BadInput {
  BadInput { line, message: "{kind.message()}" }
}

// Describes what's wrong with one of this row's cells.
pub fn Row.bad_cell(self, cell: Str, problem: Str) -> BadInput {
  BadInput { line: @line, message: "\"{cell}\" {problem}" }
}

pub fn Row.temperature(self, cell: Str) -> Temperature {
  degrees = Degrees.read(cell) else fail @bad_cell(
    cell,
    "isn't a temperature, such as 70 or 21.5, with up to 6 decimal places",
  )
  Temperature.of(degrees) else fail @bad_cell(cell, "isn't a possible temperature")
}
