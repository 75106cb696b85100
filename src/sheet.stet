// Reads the rows and cells of the CSV files that hold the stages and the log.
import csv
import unicode
import ./crossing { Degrees, Temperature }

pub data BadInput { line: Int?, message: Text }

// The cells are trimmed, and in the order in which their columns were asked for.
pub data Row { line: Int, cells: List<Text> }

// Headings can be in any order and any case. Other columns and empty rows are passed over.
pub fn each_row(text: Str, columns: [Str], handle: fn(Row) fails BadInput) {
  {
    var reader = csv.named_reader(text, ',')
    refuse_hidden_rows(reader.names, reader.line)
    reader.rename_columns(name => unicode.trim(name).lower_ascii())
    positions = columns.map(
      column => reader.names.find_where(name => name == column)
        else fail BadInput { line: none, message: "the first row has no heading called {column}" }
    )

    while reader.next() {
      refuse_hidden_rows(reader.row, reader.line)
      if reader.row.all(cell => cell.is_blank()) { continue }
      handle(Row {
        line: reader.line,
        cells: positions.map(at => copy unicode.trim(reader.row[at])),
      })
    }
  } catch csv.ParseError(e) {
    fail BadInput { line: e.line, message: "{e.kind.message()}" }
  }
}

// To CSV, two stray quotes in a column, such as ditto marks, make one cell of all that's between
// them. That cell then has a line break, and at least a whole row's commas.
fn refuse_hidden_rows(cells: [Text], line: Int) {
  if cells.any(cell => cell.has('\n') and cell.count(",") >= cells.size - 1) {
    fail BadInput { line, message: "a quote here runs on into a later line, and may hide a row" }
  }
}

// Describes what's wrong with one of this row's cells.
pub fn Row.bad_cell(self, cell: Str, problem: Str) -> BadInput {
  BadInput { line: @line, message: "\"{cell}\" {problem}" }
}

pub fn Row.temperature(self, cell: Str) -> Temperature {
  degrees = Degrees.read(cell) else fail @bad_cell(
    cell,
    "isn't a temperature, such as 70 or 21.5, with up to 6 decimal places",
  )
  Temperature.of(degrees) else fail @bad_cell(cell, "isn't a possible temperature")
}
