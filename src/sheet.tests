import random { Rng }
import ./helpers { pick }

const wanted: List<Text> = ["batch", "time", "temperature"]

// `rows` has the wanted cells of each complete row that was typed into `text`.
data Typed { text: Text, rows: List<List<Text>> }

// Types a sheet as a person might, who doesn't know what a quote means to CSV. The other columns
// are anywhere, they often have a stray quote, and a row may leave off those at its end. One
// row may stop anywhere, and one column may be all ditto marks.
fn draw_typed(edit rng: Rng) -> Typed {
  var columns = copy wanted
  for other in ["note", "by", "pan", "shelf", "probe", "action"].first_items(rng.between(0, 6)) {
    columns.insert(if rng.chance(0.7) { columns.size } else { rng.below(columns.size) }, other)
  }

  var text = "", rows = List<List<Text>>()
  unfinished = rng.between(1, 8)
  dittoed = if rng.chance(0.2) { "note" } else { "" }
  for line in 0..rng.between(3, 5) {
    row: List<Text> = if line == 0 { wanted } else { row_for(line) }
    var cells = columns.map(column => {
      if wanted.find(column) is some(at) {
        row[at]
      } else if line > 0 and column == dittoed {
        "\""
      } else {
        draw_other(edit rng)
      }
    })

    needed = columns.find_last_where(column => wanted.has(column)) else panic("they're all there")
    if rng.chance(0.4) { cells.truncate(rng.between(needed + 1, cells.size)) }
    if line == unfinished { cells.truncate(rng.between(1, cells.size)) }
    text.add(cells.join(",") + pick(edit rng, ["\n", "\n", "\n", "\r\n", "\r\n", "\n\n", "\r"]))
    if line > 0 and cells.size > needed { rows.push(row) }
  }

  Typed { text, rows }
}

// No two rows share a cell, so one that takes a cell from another is noticed.
fn row_for(line: Int) -> List<Text> {
  [["rice", "soup", "stew", "beans"][line - 1], "2027-01-05 1{line}:00", "9{line}"]
}

fn draw_other(edit rng: Rng) -> Text {
  if rng.chance(0.85) {
    ""
  } else {
    pick(edit rng, ["\"", "\"", "\"iced", "pan 2\"", "\"a, b\""])
  }
}

// As in the log, a row with no temperature is refused.
fn rows_of(text: Str) -> List<List<Text>> {
  var rows = List<List<Text>>()
  Sheet(text).each_row(["batch", "time", "temperature"], row => {
    _ = row[2].temperature()
    rows.push(texts_of(row))
  })

  rows
}

fn texts_of(cells: [Cell]) -> List<Text> { cells.map(cell => copy cell.text) }

// Most are refused, so it takes many sheets to find one that's wrongly accepted.
test "every row that was typed is read, or else the sheet is refused" {
  var rng = random.new(1), accepted = 0
  for _ in 0..60_000 {
    typed = draw_typed(edit rng)
    rows = rows_of(typed.text) catch _ { continue }
    expect (typed.text, rows) == (typed.text, typed.rows)
    accepted += 1
  }

  expect accepted >= 3000
}

// What's in a cell never matters, apart from a line break. Rows begin on the even lines, and one
// with a break may also have a cell too many, or text after its closing quote.
test "a sheet is refused at the first row with a line break in a cell, or else read in full" {
  var rng = random.new(1), accepted = 0
  for _ in 0..20_000 {
    ending = pick(edit rng, ["\n", "\r\n"])
    var text = "", rows = List<List<Text>>(), first_broken: Int? = none
    for line in 0..rng.between(1, 5) {
      row: List<Text> = if line == 0 { wanted } else { row_for(line) }
      var cells = row + ["{line}: {draw_note(edit rng)}"]
      if rng.chance(0.2) {
        edit cell = cells[rng.below(cells.size)]
        cell.insert(rng.between(0, cell.size), pick(edit rng, ["\n", "\r", "\r\n", "\n\n"]))
        first_broken = first_broken else (2 * line + 2)
      }

      quoted = cells.map(cell => "\"{cell.replace("\"", "\"\"")}\"").join(",")
      slip = if first_broken is none { "" } else { pick(edit rng, ["", "", ",", "x"]) }
      text.add("{ending}{quoted}{slip}{ending}")
      if line > 0 { rows.push(row) }
    }

    if first_broken is some(line) {
      expect (text, refusal(text)) == (text, "{line}: a cell has a line break or a stray quote")
    } else {
      expect rows_of(text) == rows
      accepted += 1
    }
  }

  expect 5000 <= accepted <= 15_000
}

fn draw_note(edit rng: Rng) -> Text {
  parts = List.filled_by(rng.below(6), _ => pick(edit rng, ["iced", ",", "\"", " ", "70", "14:00"]))
  parts.join("")
}

fn refusal(text: Str) -> Text {
  _ = rows_of(text) catch e { return "{e.line else 0}: {e.message}" }
  "accepted"
}

// Every heading and row that's read, and then any refusal, with `skipped` taken off each line.
fn outcome(text: Str, skipped: Int = 0) -> List<Text> {
  var seen = List<Text>()
  {
    sheet = Sheet(text)
    for heading in sheet.headings() { seen.push("{heading.line - skipped}: {heading.text}") }
    sheet.each_row(["batch", "time", "temperature"], row => {
      for cell in row { seen.push("{cell.line - skipped}: {cell.text}") }
    })
  } catch e {
    seen.push("{e.line.map(line => line - skipped) else 0}: {e.message}")
  }

  seen
}

fn draw_empty_row(edit rng: Rng) -> Text {
  blanks = ["", "", "", " ", "  ", "\t", "\u{a0}", "\"\"", "\" \""]
  cells = List.filled_by(rng.between(1, 12), _ => pick(edit rng, blanks))
  cells.join(",") + pick(edit rng, ["\n", "\r\n"])
}

// What's below them may be a good sheet, a broken one, or nothing at all.
test "empty rows above the headings change nothing but line numbers" {
  var rng = random.new(1)
  for _ in 0..10_000 {
    below = if rng.chance(0.9) {
      draw_typed(edit rng).text
    } else {
      pick(edit rng, ["", "batch,time\n", "batch,time,Time\n", ",title,\nbatch,time,temperature\n"])
    }

    above = List.filled_by(rng.between(1, 4), _ => draw_empty_row(edit rng))
    text = pick(edit rng, ["", "\u{feff}"]) + above.join("") + below
    expect (text, outcome(text, skipped: above.size)) == (text, outcome(below))
  }
}
