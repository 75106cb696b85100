import random { Rng }
import ./helpers { parse_log, problem_with }

const heading = "batch,time,temperature\n"

test "rows are gathered by the name of their batch, which is kept as typed" {
  rows = ["purée", "Rice 1", " purée ", "puree"].map(name => "{name},2027-01-05T14:00Z,70")
  batches = parse_log(heading + rows.join("\n"))
  expect batches.map(batch => "{batch.name} {batch.entries.map(entry => entry.line)}")
    == ["purée [2, 4]", "Rice 1 [3]", "puree [5]"]
}

fn in_any_case(edit rng: Rng, word: Str) -> Text {
  var typed = ""
  for char in word.chars {
    typed.add(if rng.chance(0.3) { "{char}".upper_ascii() } else { "{char}" })
  }

  typed
}

const probe_endings: List<Text> = ["", "s", "2", " 2", "_core", " (°C)", ", middle"]
const other_columns: List<Text> = ["cooler temperature", "temp", "temperatur", "time 2", "batch id"]

// `is_probe` says that its heading begins with "temperature".
data Column { heading: Text, cell: Text, is_probe: Bool }

fn draw_columns(edit rng: Rng) -> List<Column> {
  var columns: List<Column> = [
    Column { heading: "batch", cell: "soup", is_probe: false },
    Column { heading: "time", cell: "2027-01-05T14:00Z", is_probe: false },
    Column { heading: "temperature", cell: "70", is_probe: true },
  ]
  for other in rng.sample(other_columns, rng.between(0, 3)) {
    columns.push(Column { heading: other, cell: "90", is_probe: false })
  }

  for ending in rng.sample(probe_endings, rng.between(0, 2)) {
    cell = if rng.chance(0.5) { "90" } else { "" }
    columns.push(Column { heading: "temperature{ending}", cell, is_probe: true })
  }

  for edit column in columns { column.heading = in_any_case(edit rng, column.heading) }
  rng.shuffle(edit columns)
  columns
}

test "a log is refused just when a second heading begins with temperature" {
  var rng = random.new(1), refused = 0
  for _ in 0..3000 {
    columns = draw_columns(edit rng)
    padding = ["", " ", "\t", "\u{a0}"][rng.below(4)]
    log = columns.map(column => "\"{padding}{column.heading}{padding}\"").join(",")
      + "\n{columns.map(column => column.cell).join(",")}\n"

    var probes = columns.filter(column => column.is_probe).map(column => column.heading)
    own = probes.find_where(name => name.size == "temperature".size) else panic("it's always there")
    probes.remove(own)
    if probes.first() is some(second) {
      message = "\"{second}\" looks like a second column of temperatures, "
        + "so give each reading its own row"
      expect (log, problem_with(log)) == (log, message)
      refused += 1
    } else {
      expect parse_log(log)[0].entries.map(entry => entry.reading.temperature) == [70]
    }
  }

  expect 1000 <= refused <= 2500
}

test "a log with numbered probes alone is told that it lacks the heading" {
  expect problem_with("batch,time,temperature 1,temperature 2\nsoup,2027-01-05T14:00Z,70,90\n")
    == "the first row has no heading called temperature"
}

test "a bad row is refused, and not skipped" {
  expect parse_log("{heading},2027-01-05T14:00Z,70\n") fails BadInput {
    line: some(2),
    message: "the batch has no name",
  }

  expect parse_log("{heading}\nsoup,2027-01-05T14:00Z,\n") fails BadInput { line: some(3), .. }
}

// To CSV, two ditto marks are one quoted cell, and the row between them is its text.
test "stray quotes can't hide a reading" {
  log = each(
    "batch,time,temperature,by\nsoup,2027-01-05T15:00Z,70,\"\nsoup,2027-01-05T17:00Z,90,\"\n",
    "by,batch,time,temperature\n\",soup,2027-01-05T15:00Z,90\r\n\",soup,2027-01-05T17:00Z,70\n",
    "batch,time,temperature\n\",2027-01-05T15:00Z,90\n\",2027-01-05T17:00Z,70\n",
  )
  expect parse_log(log) fails BadInput {
    line: some(2),
    message: "a cell has a line break or a stray quote",
  }
}

test "a stray quote among the headings can't hide a reading" {
  log = "batch,time,temperature,\"\nsoup,2027-01-05T15:00Z,90,\"\nsoup,2027-01-05T17:00Z,70,\n"
  expect parse_log(log) fails BadInput { line: some(1), .. }
}

test "stray quotes can't hide a reading whose row leaves off its last cells" {
  log = "batch,time,temperature,note,by\n"
    + "soup,2027-01-05T15:00Z,40,,\"\n"
    + "soup,2027-01-05T17:00Z,90,\"\n"
  expect parse_log(log) fails BadInput { line: some(2), .. }
}

test "stray quotes can't hide a reading after a line that ends in CR alone" {
  log = "batch,time,temperature,by\nsoup,2027-01-05T15:00Z,40,\"\rsoup,2027-01-05T17:00Z,90,\"\n"
  expect parse_log(log) fails BadInput { line: some(2), .. }
}

test "a row that stops at a stray quote can't take a later row's temperature" {
  log = "batch,time,note,temperature\nsoup,2027-01-05T15:00Z,\"\nsoup,2027-01-05T19:00Z,\",40\n"
  expect parse_log(log) fails BadInput { line: some(2), .. }
}

test "a row that stops at a stray quote can't take another batch's reading" {
  log = "batch,note,time,temperature\nrice,\"\nsoup,\",2027-01-05T15:30Z,69\n"
  expect parse_log(log) fails BadInput { line: some(2), .. }
}

fn with_note(note: Str) -> Text {
  "batch,time,temperature,note\nsoup,2027-01-05T15:00Z,70,{note}\n"
}

test "a note may have commas and doubled quotes, and be of any length" {
  note = each("iced, stirred, split, covered", "pans 1, 2", `the 2"" pans`, "x".repeat(2_000_000))
  expect problem_with(with_note("\"{note}\"")) == "accepted"
}

test "a note has to fit on one line" {
  note = each("stirred\nand iced", "iced, stirred,\nand covered", "2 pans,\nshelf 3", "iced\r")
  expect problem_with(with_note("\"{note}\"")) == "a cell has a line break or a stray quote"
}

test "a quote that's never closed is refused, and so is a CR outside quotes" {
  expect problem_with(with_note("\"iced")) == "a cell has a line break or a stray quote"
  expect problem_with(with_note("iced\rand stirred"))
    == "a cell has a line break or a stray quote: a CR isn't followed by an LF"
}

test "a log without readings is refused" {
  expect problem_with(",,\n \n") == "the first row has no heading called batch"
  expect parse_log(heading) fails BadInput { line: none, message: "there are no readings" }
}
