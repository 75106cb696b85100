import random { Rng }
import server/scenarios
import ./command { example_stages, in_chicago, in_utc, refused, reported, run }
import ./helpers { log_of, parse_log, pick, problem_with }

const wanted: List<Text> = ["batch", "time", "temperature"]

// `rows` has the wanted cells of each complete row that was typed into `text`.
data Typed { text: Text, rows: List<List<Text>> }

// Types a sheet as a person might, who doesn't know what a quote means to CSV. The other columns
// are anywhere, they often have a stray quote, and a row may leave off those at its end. One
// row may stop anywhere, and one column may be all ditto marks.
fn draw_typed(edit rng: Rng) -> Typed {
  var columns = copy wanted
  for other in ["note", "by", "pan", "shelf", "probe", "action"].first_items(rng.between(0, 6)) {
    columns.insert(if rng.chance(0.7) { columns.size } else { rng.below(columns.size) }, other)
  }

  var text = "", rows = List<List<Text>>()
  unfinished = rng.between(1, 8)
  dittoed = if rng.chance(0.2) { "note" } else { "" }
  for line in 0..rng.between(3, 5) {
    row: List<Text> = if line == 0 { wanted } else { row_for(line) }
    var cells = columns.map(column => {
      if wanted.find(column) is some(at) {
        row[at]
      } else if line > 0 and column == dittoed {
        "\""
      } else {
        draw_other(edit rng)
      }
    })

    needed = columns.find_last_where(column => wanted.has(column)) else panic("they're all there")
    if rng.chance(0.4) { cells.truncate(rng.between(needed + 1, cells.size)) }
    if line == unfinished { cells.truncate(rng.between(1, cells.size)) }
    text.add(cells.join(",") + pick(edit rng, ["\n", "\n", "\n", "\r\n", "\r\n", "\n\n", "\r"]))
    if line > 0 and cells.size > needed { rows.push(row) }
  }

  Typed { text, rows }
}

// No two rows share a cell, so one that takes a cell from another is noticed.
fn row_for(line: Int) -> List<Text> {
  [["rice", "soup", "stew", "beans"][line - 1], "2027-01-05 1{line}:00", "9{line}"]
}

fn draw_other(edit rng: Rng) -> Text {
  if rng.chance(0.85) {
    ""
  } else {
    pick(edit rng, ["\"", "\"", "\"iced", "pan 2\"", "\"a, b\""])
  }
}

// As in the log, a row with no temperature is refused.
fn rows_of(text: Str) -> List<List<Text>> {
  var rows = List<List<Text>>()
  Sheet(text).each_row(["batch", "time", "temperature"], row => {
    _ = row[2].temperature()
    rows.push(texts_of(row))
  })

  rows
}

fn texts_of(cells: [Cell]) -> List<Text> { cells.map(cell => copy cell.text) }

// Most are refused, so it takes many sheets to find one that's wrongly accepted.
test "every row that was typed is read, or else the sheet is refused" {
  var rng = random.new(1), accepted = 0
  for _ in 0..60_000 {
    typed = draw_typed(edit rng)
    rows = rows_of(typed.text) catch _ { continue }
    expect (typed.text, rows) == (typed.text, typed.rows)
    accepted += 1
  }

  expect accepted >= 3000
}

// What's in a cell never matters, apart from a line break. Rows begin on the even lines, and one
// with a break may also have a cell too many, or text after its closing quote.
test "a sheet is refused at the first row with a line break in a cell, or else read in full" {
  var rng = random.new(1), accepted = 0
  for _ in 0..20_000 {
    ending = pick(edit rng, ["\n", "\r\n"])
    var text = "", rows = List<List<Text>>(), first_broken: Int? = none
    for line in 0..rng.between(1, 5) {
      row: List<Text> = if line == 0 { wanted } else { row_for(line) }
      var cells = row + ["{line}: {draw_note(edit rng)}"]
      if rng.chance(0.2) {
        edit cell = cells[rng.below(cells.size)]
        cell.insert(rng.between(0, cell.size), pick(edit rng, ["\n", "\r", "\r\n", "\n\n"]))
        first_broken = first_broken else (2 * line + 2)
      }

      quoted = cells.map(cell => "\"{cell.replace("\"", "\"\"")}\"").join(",")
      slip = if first_broken is none { "" } else { pick(edit rng, ["", "", ",", "x"]) }
      text.add("{ending}{quoted}{slip}{ending}")
      if line > 0 { rows.push(row) }
    }

    if first_broken is some(line) {
      expect (text, refusal(text)) == (text, "{line}: a cell has a line break or a stray quote")
    } else {
      expect rows_of(text) == rows
      accepted += 1
    }
  }

  expect 5000 <= accepted <= 15_000
}

fn draw_note(edit rng: Rng) -> Text {
  parts = List.filled_by(rng.below(6), _ => pick(edit rng, ["iced", ",", "\"", " ", "70", "14:00"]))
  parts.join("")
}

fn refusal(text: Str) -> Text {
  _ = rows_of(text) catch e { return "{e.line else 0}: {e.message}" }
  "accepted"
}

// Every heading and row that's read, and then any refusal, with `skipped` taken off each line.
fn outcome(text: Str, skipped: Int = 0) -> List<Text> {
  var seen = List<Text>()
  {
    sheet = Sheet(text)
    for heading in sheet.headings() { seen.push("{heading.line - skipped}: {heading.text}") }
    sheet.each_row(["batch", "time", "temperature"], row => {
      for cell in row { seen.push("{cell.line - skipped}: {cell.text}") }
    })
  } catch e {
    seen.push("{e.line.map(line => line - skipped) else 0}: {e.message}")
  }

  seen
}

fn draw_empty_row(edit rng: Rng) -> Text {
  blanks = ["", "", "", " ", "  ", "\t", "\u{a0}", "\"\"", "\" \""]
  cells = List.filled_by(rng.between(1, 12), _ => pick(edit rng, blanks))
  cells.join(",") + pick(edit rng, ["\n", "\r\n"])
}

// What's below them may be a good sheet, a broken one, or nothing at all.
test "empty rows above the headings change nothing but line numbers" {
  var rng = random.new(1)
  for _ in 0..10_000 {
    below = if rng.chance(0.9) {
      draw_typed(edit rng).text
    } else {
      pick(edit rng, ["", "batch,time\n", "batch,time,Time\n", ",title,\nbatch,time,temperature\n"])
    }

    above = List.filled_by(rng.between(1, 4), _ => draw_empty_row(edit rng))
    text = pick(edit rng, ["", "\u{feff}"]) + above.join("") + below
    expect (text, outcome(text, skipped: above.size)) == (text, outcome(below))
  }
}

test "empty rows above the headings are passed over in both files, and their lines count"
    with scenarios {
  log = """
    ,,,

     ,{" "}
    batch,time,temperature,cooler temperature
    ham,2027-11-07 00:50,135,38
    ham,2027-11-07 01:50-05:00,100,38
    ham,2027-11-07 01:40-06:00,70,39
    ham,2027-11-07 08:10Z,50,38
    ham,2027-11-07 09:40+01:00,41,38

    """
  report = """
    Cooling audit, allowing up to 1h between readings

    Batch ham: PASS
      Stage  Start  Target  Took    Allowed  Result
          1    135      70  1h 50m  2h       in time
          2     70      41  1h      4h       in time

      Line  Time                        Temperature  Note
         5  2027-11-07 00:50:00 -05:00          135
            2027-11-07 00:50:00 -05:00          135  stage 1 starts
         6  2027-11-07 01:50:00 -05:00          100
         7  2027-11-07 01:40:00 -06:00           70
            2027-11-07 01:40:00 -06:00           70  stage 1 finishes
            2027-11-07 01:40:00 -06:00           70  stage 2 starts
         8  2027-11-07 08:10:00 +00:00           50
         9  2027-11-07 09:40:00 +01:00           41
            2027-11-07 09:40:00 +01:00           41  stage 2 finishes

    1 batch: 1 passed, 0 failed as too slow, 0 failed as unproven

    """
  stages = concat([",,\n", example_stages])
  expect run(in_chicago, log, stages) == reported(0, report)
}

test "files from a spreadsheet are read, with their columns and rows in any order" with scenarios {
  log = "\u{feff}Temperature,By,TIME,Batch\r\n"
    + "20,kp,2027-01-05 16:00,dal\r\n"
    + "60,kp,2027-01-05 14:00,dal\r\n"
    + "18,kp,2027-01-05 15:00,dal\r\n"
    + "24,kp,2027-01-05 15:30,dal\r\n"
    + "9,kp,2027-01-05 17:00,dal\r\n"
    + "4,kp,2027-01-05 18:00,dal\r\n"
  stages = "Allowed,Target,Start\r\n2h,21,57\r\n4h,5,21\r\n"
  report = """
    Cooling audit, allowing up to 1h between readings

    Batch dal: PASS
      Stage  Start  Target  Took        Allowed  Result
          1     57      21  1h 48m 13s  2h       in time
          2     21       5  2h 52m 18s  4h       in time

      Line  Time                        Temperature  Note
         3  2027-01-05 14:00:00 +01:00           60
            2027-01-05 14:04:17 +01:00           57  stage 1 starts
            2027-01-05 14:55:42 +01:00           21  stage 2 starts
         4  2027-01-05 15:00:00 +01:00           18
         5  2027-01-05 15:30:00 +01:00           24  back above 21
            2027-01-05 15:52:30 +01:00           21  stage 1 finishes
         2  2027-01-05 16:00:00 +01:00           20
         6  2027-01-05 17:00:00 +01:00            9
            2027-01-05 17:48:00 +01:00            5  stage 2 finishes
         7  2027-01-05 18:00:00 +01:00            4

    1 batch: 1 passed, 0 failed as too slow, 0 failed as unproven

    """
  expect run("log.csv --stages stages.csv --max-gap 1h --zone Europe/Paris", log, stages)
    == reported(0, report)
}

test "a decimal comma is refused, unless its row is one cell short" with scenarios {
  log = "batch,time,temperature,note\nsoup,2027-01-05 15:00,135,\nsoup,2027-01-05 16:00,41,9"
  expect run(in_utc, "{log},\n")
    == refused("log.csv, line 3: a row has a different number of cells than the header")
  expect run(in_utc, "{log}\n").exit_code == 0
}

test "a space beside a quoted cell is refused" with scenarios {
  log = log_of([
    "soup,2027-01-05 14:00,135",
    ` "soup",2027-01-05 15:00,70`,
    "soup,2027-01-05 16:00,41",
  ])
  expect run(in_utc, log) == refused("log.csv, line 3: an unquoted cell contains a quote")
}

test "stray quotes that join two rows are refused where the first begins" with scenarios {
  log = """
    batch,note,time,temperature
    rice,,2027-01-05 14:00,140
    rice,,2027-01-05 15:00,68
    soup,,2027-01-05 14:00,140
    soup,,2027-01-05 15:00,68
    rice,"
    soup,",2027-01-05 15:30,69
    rice,,2027-01-05 16:00,40
    soup,,2027-01-05 16:00,40

    """
  expect run(in_chicago, log)
    == refused("log.csv, line 6: a cell has a line break or a stray quote")
}

// To CSV, two ditto marks are one quoted cell, and the row between them is its text.
test "stray quotes can't hide a reading" {
  log = each(
    "batch,time,temperature,by\nsoup,2027-01-05T15:00Z,70,\"\nsoup,2027-01-05T17:00Z,90,\"\n",
    "by,batch,time,temperature\n\",soup,2027-01-05T15:00Z,90\r\n\",soup,2027-01-05T17:00Z,70\n",
    "batch,time,temperature\n\",2027-01-05T15:00Z,90\n\",2027-01-05T17:00Z,70\n",
  )
  expect parse_log(log) fails BadInput {
    line: some(2),
    message: "a cell has a line break or a stray quote",
  }
}

test "a stray quote among the headings can't hide a reading" {
  log = "batch,time,temperature,\"\nsoup,2027-01-05T15:00Z,90,\"\nsoup,2027-01-05T17:00Z,70,\n"
  expect parse_log(log) fails BadInput { line: some(1), .. }
}

test "stray quotes can't hide a reading whose row leaves off its last cells" {
  log = "batch,time,temperature,note,by\n"
    + "soup,2027-01-05T15:00Z,40,,\"\n"
    + "soup,2027-01-05T17:00Z,90,\"\n"
  expect parse_log(log) fails BadInput { line: some(2), .. }
}

test "stray quotes can't hide a reading after a line that ends in CR alone" {
  log = "batch,time,temperature,by\nsoup,2027-01-05T15:00Z,40,\"\rsoup,2027-01-05T17:00Z,90,\"\n"
  expect parse_log(log) fails BadInput { line: some(2), .. }
}

test "a row that stops at a stray quote can't take a later row's temperature" {
  log = "batch,time,note,temperature\nsoup,2027-01-05T15:00Z,\"\nsoup,2027-01-05T19:00Z,\",40\n"
  expect parse_log(log) fails BadInput { line: some(2), .. }
}

test "a row that stops at a stray quote can't take another batch's reading" {
  log = "batch,note,time,temperature\nrice,\"\nsoup,\",2027-01-05T15:30Z,69\n"
  expect parse_log(log) fails BadInput { line: some(2), .. }
}

fn with_note(note: Str) -> Text {
  "batch,time,temperature,note\nsoup,2027-01-05T15:00Z,70,{note}\n"
}

test "a note may have commas and doubled quotes, and be of any length" {
  note = each("iced, stirred, split, covered", "pans 1, 2", `the 2"" pans`, "x".repeat(2_000_000))
  expect problem_with(with_note("\"{note}\"")) == "accepted"
}

test "a note has to fit on one line" {
  note = each("stirred\nand iced", "iced, stirred,\nand covered", "2 pans,\nshelf 3", "iced\r")
  expect problem_with(with_note("\"{note}\"")) == "a cell has a line break or a stray quote"
}

test "a quote that's never closed is refused, and so is a CR outside quotes" {
  expect problem_with(with_note("\"iced")) == "a cell has a line break or a stray quote"
  expect problem_with(with_note("iced\rand stirred"))
    == "a cell has a line break or a stray quote: a CR isn't followed by an LF"
}
