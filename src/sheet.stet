// Reads the rows and cells of the CSV files that hold the stages and the log.
import csv
import unicode
import ./crossing { Degrees, Temperature }

const line_breaks = ascii_set("\r\n")
const cell_ends = ascii_set(",\r\n")

pub data BadInput { line: Int?, message: Text }

// The cells are trimmed, and in the order in which their columns were asked for.
pub data Row { line: Int, cells: List<Text> }

// Headings can be in any order and any case. Other columns and empty rows are passed over.
pub fn each_row(text: Str, columns: [Str], handle: fn(Row) fails BadInput) {
  {
    var reader = csv.named_reader(text, ',')
    refuse_hidden_rows(reader.names, reader.line, own_rows: 0)
    reader.rename_columns(name => unicode.trim(name).lower_ascii())
    positions = columns.map(
      column => reader.names.find_where(name => name == column)
        else fail BadInput { line: none, message: "the first row has no heading called {column}" }
    )

    while reader.next() {
      refuse_hidden_rows(reader.row, reader.line, own_rows: 1)
      if reader.row.all(cell => cell.is_blank()) { continue }
      handle(Row {
        line: reader.line,
        cells: positions.map(at => copy unicode.trim(reader.row[at])),
      })
    }
  } catch csv.ParseError(e) {
    fail BadInput { line: e.line, message: "{e.kind.message()}" }
  }
}

// To CSV, two stray quotes, such as ditto marks, make one cell of all that's between them. If the
// rows that they join are short, little may be in that cell, so the lines are looked at as well.
fn refuse_hidden_rows(cells: [Text], line: Int, own_rows: Int) {
  if not cells.any(has_line_break) { return }

  if cells.any(cell => has_line_break(cell) and holds_other_cells(cell, cells.size))
      or cells.join(",").split_in(line_breaks).count(looks_like_row) > own_rows {
    fail BadInput { line, message: "a quote here runs on into a later line, and may hide a row" }
  }
}

fn has_line_break(text: Str) -> Bool { text.find_in(line_breaks) is not none }

fn has_digit(text: Str) -> Bool { text.bytes.any(byte => byte.is_digit()) }

// It has a whole row's commas, or else a comma and a part that's just a number or a time.
fn holds_other_cells(cell: Str, row_size: Size) -> Bool {
  cell.count(",") >= row_size - 1
    or (cell.has(',') and cell.split_in(cell_ends).any(is_number_or_time))
}

fn is_number_or_time(text: Str) -> Bool {
  has_digit(text) and text.bytes.all(byte => byte.is_digit() or " +-.:TtZz".has(byte))
}

// A reading has digits in its time and its temperature, and a stage has them in all three cells.
fn looks_like_row(line: Str) -> Bool { line.split_in(cell_ends).count(has_digit) >= 2 }

// Describes what's wrong with one of this row's cells.
pub fn Row.bad_cell(self, cell: Str, problem: Str) -> BadInput {
  BadInput { line: @line, message: "\"{cell}\" {problem}" }
}

pub fn Row.temperature(self, cell: Str) -> Temperature {
  degrees = Degrees.read(cell) else fail @bad_cell(
    cell,
    "isn't a temperature, such as 70 or 21.5, with up to 6 decimal places",
  )
  Temperature.of(degrees) else fail @bad_cell(cell, "isn't a possible temperature")
}
