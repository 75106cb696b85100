// Reads the rows and cells of the CSV files that hold the stages and the log.
import csv
import unicode
import ./units { Degrees, Temperature }

pub data BadInput { line: Int?, message: Text }

// The text is trimmed.
pub data Cell { line: Int, text: Str }

// A file that has been read as far as its headings, which are its first row that isn't empty.
pub unique type Sheet {
  reader: csv.LineReader,
  lines: List<Str>,
  lines_read: Size,
  names: List<Text>,
} where lines_read <= lines.size

pub fn Sheet.new(text: Str) -> Sheet {
  var reader = csv.line_reader(',')
  reader.max_row_bytes = text.size + 1  // No row is too long.
  lines = text.lines()
  for at, line in lines {
    if read_line(edit reader, line) and not is_empty_row(reader.row) {
      names = reader.row.map(name => copy unicode.trim(name))
      return Sheet { reader, lines, lines_read: at + 1, names }
    }
  }

  Sheet { reader, lines: [], lines_read: 0, names: [] }
}

pub fn Sheet.headings(self) -> List<Cell> {
  @names.map(name => Cell { line: @lines_read, text: name })
}

// `handle` gets each row's cells in the order of `columns`, whose headings can be in any order and
// any case. Other columns and empty rows are passed over.
pub fn Sheet.each_row<n>(take self, columns: [Str; n], handle: fn([Cell; n]) fails BadInput) {
  positions = find_columns(@names, @lines_read, columns)
  for line in @lines[@lines_read..] {
    if not read_line(edit @reader, line) { continue }
    if @reader.row.size != @names.size { fail bad_csv(@reader.line, :wrong_cell_count) }
    if is_empty_row(@reader.row) { continue }

    var cells = [Cell { line: @reader.line, text: "" }; n]
    for column, at in positions { cells[column].text = unicode.trim(@reader.row[at]) }
    handle(cells)
  }
}

fn is_empty_row(cells: [Text]) -> Bool { cells.all(cell => cell.is_blank()) }

// Returns false for an empty line. A row has to end on the line where it begins, since to CSV two
// stray quotes, such as ditto marks, make one cell of all that's between them.
fn read_line(edit reader: csv.LineReader, line: Str) -> Bool {
  claim if succeeds { not reader.is_mid_row() and not line.has('\r') }

  outcome = reader.add_line(line)
  if reader.is_mid_row() or line.has('\r') {
    detail = if outcome is :invalid(:bare_cr) { ": a CR isn't followed by an LF" } else { "" }
    fail BadInput { line: reader.line, message: "a cell has a line break or a stray quote{detail}" }
  }

  if outcome is :invalid(kind) { fail bad_csv(reader.line, kind) }
  outcome is :row
}

fn find_columns(names: [Text], line: Int, columns: [Str]) -> List<Int> {
  claim if succeeds {
    result.size == columns.size and every at in result { 0 <= at < names.size }
  }

  headings = names.map(name => name.lower_ascii())
  filled = headings.filter(heading => not heading.is_empty())
  if Set.of(filled).size < filled.size { fail bad_csv(line, :duplicate_column) }

  columns.map(column => headings.find_where(heading => heading == column)
    else fail BadInput { line: none, message: "the first row has no heading called {column}" })
}

fn bad_csv(line: Int, kind: csv.ErrorKind) -> BadInput {
  BadInput { line, message: "{kind.message()}" }
}

// Describes what's wrong with this cell.
pub fn Cell.refusal(self, problem: Str) -> BadInput {
  BadInput { line: @line, message: "\"{@text}\" {problem}" }
}

pub fn Cell.temperature(self) -> Temperature {
  degrees = Degrees.read(@text)
    else fail @refusal("isn't a temperature, such as 70 or 21.5, with up to 6 decimal places")
  Temperature.of(degrees) else fail @refusal("isn't a possible temperature")
}
