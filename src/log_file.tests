import random { Rng }
import time
import tzdata
import ./helpers { parse_log, problem_with }

const heading = "batch,time,temperature\n"

fn chicago() -> Zone { tzdata.load("America/Chicago") else panic("that's a zone") }

// The time in UTC and its offset in minutes, or else what's wrong with it.
fn time_of(cell: Str, kitchen: Zone? = none) -> Text {
  batches = parse_log("{heading}soup,{cell},70\n", kitchen) catch e { return e.message }
  entry = batches[0].entries[0]
  "{time.format(entry.reading.time)} {entry.utc_offset / 60}"
}

test "rows are gathered by the name of their batch, which is kept as typed" {
  rows = ["purée", "Rice 1", " purée ", "puree"].map(name => "{name},2027-01-05T14:00Z,70")
  batches = parse_log(heading + rows.join("\n"))
  expect batches.map(batch => "{batch.name} {batch.entries.map(entry => entry.line)}")
    == ["purée [2, 4]", "Rice 1 [3]", "puree [5]"]
}

// Each row is one letter, in the ways that it can be typed.
const letters: List<List<Text>> = [
  ["e", "E"],
  ["é", "É", "e\u{301}", "E\u{301}"],
  ["è", "È", "e\u{300}"],
  ["ệ", "Ệ", "ê\u{323}", "e\u{323}\u{302}", "E\u{302}\u{323}"],
  ["σ", "ς", "Σ"],
  ["ß", "ẞ", "ss", "SS", "s S"],
  ["2"],
  ["²"],
  ["-"],
]

const spaces: List<Text> = [" ", "  ", "\t", "\u{a0}", "\u{3000}", "\u{200b}", "\u{feff}"]

// `word` has the name's letters, as rows of `letters`.
data Name { word: List<Int>, typed: Text }

fn draw_name(edit rng: Rng) -> Name {
  word = List.filled_by(rng.between(1, 2), _ => rng.below(letters.size))
  var typed = ""
  for at, letter in word {
    if at > 0 and rng.chance(0.5) { typed.add(spaces[rng.below(spaces.size)]) }
    typed.add(letters[letter][rng.below(letters[letter].size)])
  }

  Name { word, typed }
}

test "a log is refused just when one name is typed in two ways" {
  var rng = random.new(1), refused = 0
  for _ in 0..10_000 {
    names = List.filled_by(rng.between(2, 12), _ => draw_name(edit rng))
    rows = names.map(name => "{" ".repeat(rng.below(2))}{name.typed},2027-01-05T14:00Z,70\n")
    var expected = "accepted"
    for at, name in names {
      first = names.find_where(other => other.word == name.word) else panic("it's one of them")
      if names[first].typed != name.typed {
        expected = "\"{name.typed}\" on line {at + 2} and \"{names[first].typed}\" on line "
          + "{first + 2} differ only in case, spaces or how an accent is encoded"
        refused += 1
        break
      }
    }

    expect (rows, problem_with(heading + rows.join(""))) == (rows, expected)
  }

  expect 2000 <= refused <= 8000
}

fn in_any_case(edit rng: Rng, word: Str) -> Text {
  var typed = ""
  for char in word.chars {
    typed.add(if rng.chance(0.3) { "{char}".upper_ascii() } else { "{char}" })
  }

  typed
}

const probe_endings: List<Text> = ["", "s", "2", " 2", "_core", " (°C)", ", middle"]
const other_columns: List<Text> = ["cooler temperature", "temp", "temperatur", "time 2", "batch id"]

// `is_probe` says that its heading begins with "temperature".
data Column { heading: Text, cell: Text, is_probe: Bool }

fn draw_columns(edit rng: Rng) -> List<Column> {
  var columns: List<Column> = [
    Column { heading: "batch", cell: "soup", is_probe: false },
    Column { heading: "time", cell: "2027-01-05T14:00Z", is_probe: false },
    Column { heading: "temperature", cell: "70", is_probe: true },
  ]
  for other in rng.sample(other_columns, rng.between(0, 3)) {
    columns.push(Column { heading: other, cell: "90", is_probe: false })
  }

  for ending in rng.sample(probe_endings, rng.between(0, 2)) {
    cell = if rng.chance(0.5) { "90" } else { "" }
    columns.push(Column { heading: "temperature{ending}", cell, is_probe: true })
  }

  for edit column in columns { column.heading = in_any_case(edit rng, column.heading) }
  rng.shuffle(edit columns)
  columns
}

test "a log is refused just when a second heading begins with temperature" {
  var rng = random.new(1), refused = 0
  for _ in 0..3000 {
    columns = draw_columns(edit rng)
    padding = ["", " ", "\t", "\u{a0}"][rng.below(4)]
    log = columns.map(column => "\"{padding}{column.heading}{padding}\"").join(",")
      + "\n{columns.map(column => column.cell).join(",")}\n"

    var probes = columns.filter(column => column.is_probe).map(column => column.heading)
    own = probes.find_where(name => name.size == "temperature".size) else panic("it's always there")
    probes.remove(own)
    if probes.first() is some(second) {
      message = "\"{second}\" looks like a second column of temperatures, "
        + "so give each reading its own row"
      expect (log, problem_with(log)) == (log, message)
      refused += 1
    } else {
      expect parse_log(log)[0].entries.map(entry => entry.reading.temperature) == [70]
    }
  }

  expect 1000 <= refused <= 2500
}

test "a log with numbered probes alone is told that it lacks the heading" {
  expect problem_with("batch,time,temperature 1,temperature 2\nsoup,2027-01-05T14:00Z,70,90\n")
    == "the first row has no heading called temperature"
}

test "Z or an offset with a plus sign is used, whatever the zone" {
  kitchen = if each(true, false) { some(chicago()) } else { none }
  expect time_of("2027-01-05T14:00:05.25+05:30", kitchen) == "2027-01-05T08:30:05.250Z 330"
  expect time_of("2027-01-05 14:00:00.000001Z", kitchen) == "2027-01-05T14:00:00.000001Z 0"
}

// A zone's offset in minutes, before and after its clocks change.
data Change { zone: Text, at: Text, before: Int, after: Int }

const changes: List<Change> = [
  Change { zone: "America/Chicago", at: "2027-03-14T08:00:00Z", before: -360, after: -300 },
  Change { zone: "America/Chicago", at: "2027-11-07T07:00:00Z", before: -300, after: -360 },
  Change { zone: "America/St_Johns", at: "2027-11-07T04:30:00Z", before: -150, after: -210 },
  Change { zone: "Europe/London", at: "2027-10-31T01:00:00Z", before: 60, after: 0 },
  Change { zone: "Australia/Sydney", at: "2027-04-03T16:00:00Z", before: 660, after: 600 },
]

// The ways to write an offset's size. A tag may follow, and its hyphens aren't signs.
fn spellings(minutes: Int) -> List<Text> {
  hours = (minutes / 60).zero_pad(2)
  rest = (minutes % 60).zero_pad(2)
  var all: List<Text> = ["{hours}:{rest}", "{hours}{rest}", "{hours}:{rest}[u-ca=iso8601]"]
  if minutes % 60 == 0 { all.push(hours) }
  all
}

// That includes -00:00, as in the range 23:30-00:00.
test "an offset is refused just when it has a minus sign and --zone had another at that moment" {
  change = changes[each(0..changes.size)]
  since_change = each(-1h, -1us, 0s, 1h)
  sign = each("-", " -", "+")
  kitchen = tzdata.load(change.zone) else panic("that's a zone")
  moment = (time.parse(change.at) else panic("that's a time")) + since_change
  real = if since_change < 0s { change.before } else { change.after }
  for size in 0..24 * 60 by 30 {
    minutes = if sign == "+" { size } else { -size }
    for spelling in spellings(size) {
      cell = "{zone.format("%F %T%.f", moment + minutes * 1m)}{sign}{spelling}"
      as_written = "{time.format(moment)} {minutes}"
      expect time_of(cell) == as_written
      expect time_of(cell, kitchen)
        == if sign == "+" or minutes == real {
          as_written
        } else {
          "\"{cell}\" has a UTC offset that --zone didn't have then: if it's a range, give one time"
        }
    }
  }
}

test "a local time needs a zone" {
  expect time_of("2027-01-05 14:00", chicago()) == "2027-01-05T20:00:00.000Z -360"
  expect time_of("2027-07-05 14:00:00.000001", chicago()) == "2027-07-05T19:00:00.000001Z -300"
  expect time_of("2027-01-05 14:00").ends_with("as in --zone America/Chicago")
}

test "a local time that the clocks repeated or skipped is refused" {
  expect time_of("2026-11-01 01:30", chicago())
    == `"2026-11-01 01:30" came twice as the clocks went back, so add -05:00 or -06:00 to it`
  expect time_of("2026-11-01 01:30-06:00", chicago()) == "2026-11-01T07:30:00.000Z -360"
  expect time_of("2027-03-14 02:30", chicago())
    == `"2027-03-14 02:30" was skipped as the clocks went forward`
}

test "a time needs a real date, an hour and minutes" {
  cell = each(
    "",
    "14:30",
    "2027-01-05",
    "2027-01-05T14",
    "2027-01-05T14+01:00",
    "2027-01-05+01:00",
    "2027-02-30 14:00",
    "2027-01-05 2:30",
    "2027-01-05 02:30 PM",
    "2027-01-05 02:30 EST",
    "1/5/2027 14:30",
  )
  expect time_of(cell, chicago()) == "\"{cell}\" isn't a date and time, such as 2027-01-05 14:30"
}

test "a time that can't be kept exactly is refused" {
  expect time_of("2027-01-05T14:00:00.0000001Z").ends_with("is finer than a microsecond")
  expect time_of("0000-01-01T00:00+01:00").ends_with("is outside the years 0 to 9999")
}

test "a bad row is refused, and not skipped" {
  expect parse_log("{heading},2027-01-05T14:00Z,70\n") fails BadInput {
    line: some(2),
    message: "the batch has no name",
  }

  expect parse_log("{heading}\nsoup,2027-01-05T14:00Z,\n") fails BadInput { line: some(3), .. }
}

// To CSV, two ditto marks are one quoted cell, and the row between them is its text.
test "stray quotes can't hide a reading" {
  log = each(
    "batch,time,temperature,by\nsoup,2027-01-05T15:00Z,70,\"\nsoup,2027-01-05T17:00Z,90,\"\n",
    "by,batch,time,temperature\n\",soup,2027-01-05T15:00Z,90\r\n\",soup,2027-01-05T17:00Z,70\n",
    "batch,time,temperature\n\",2027-01-05T15:00Z,90\n\",2027-01-05T17:00Z,70\n",
  )
  expect parse_log(log) fails BadInput {
    line: some(2),
    message: "a cell has a line break or a stray quote",
  }
}

test "a stray quote among the headings can't hide a reading" {
  log = "batch,time,temperature,\"\nsoup,2027-01-05T15:00Z,90,\"\nsoup,2027-01-05T17:00Z,70,\n"
  expect parse_log(log) fails BadInput { line: some(1), .. }
}

test "stray quotes can't hide a reading whose row leaves off its last cells" {
  log = "batch,time,temperature,note,by\n"
    + "soup,2027-01-05T15:00Z,40,,\"\n"
    + "soup,2027-01-05T17:00Z,90,\"\n"
  expect parse_log(log) fails BadInput { line: some(2), .. }
}

test "stray quotes can't hide a reading after a line that ends in CR alone" {
  log = "batch,time,temperature,by\nsoup,2027-01-05T15:00Z,40,\"\rsoup,2027-01-05T17:00Z,90,\"\n"
  expect parse_log(log) fails BadInput { line: some(2), .. }
}

test "a row that stops at a stray quote can't take a later row's temperature" {
  log = "batch,time,note,temperature\nsoup,2027-01-05T15:00Z,\"\nsoup,2027-01-05T19:00Z,\",40\n"
  expect parse_log(log) fails BadInput { line: some(2), .. }
}

test "a row that stops at a stray quote can't take another batch's reading" {
  log = "batch,note,time,temperature\nrice,\"\nsoup,\",2027-01-05T15:30Z,69\n"
  expect parse_log(log) fails BadInput { line: some(2), .. }
}

fn with_note(note: Str) -> Text {
  "batch,time,temperature,note\nsoup,2027-01-05T15:00Z,70,{note}\n"
}

test "a note may have commas and doubled quotes, and be of any length" {
  note = each("iced, stirred, split, covered", "pans 1, 2", `the 2"" pans`, "x".repeat(2_000_000))
  expect problem_with(with_note("\"{note}\"")) == "accepted"
}

test "a note has to fit on one line" {
  note = each("stirred\nand iced", "iced, stirred,\nand covered", "2 pans,\nshelf 3", "iced\r")
  expect problem_with(with_note("\"{note}\"")) == "a cell has a line break or a stray quote"
}

test "a quote that's never closed is refused, and so is a CR outside quotes" {
  expect problem_with(with_note("\"iced")) == "a cell has a line break or a stray quote"
  expect problem_with(with_note("iced\rand stirred"))
    == "a cell has a line break or a stray quote: a CR isn't followed by an LF"
}

test "a log without readings is refused" {
  expect problem_with(",,\n \n") == "the first row has no heading called batch"
  expect parse_log(heading) fails BadInput { line: none, message: "there are no readings" }
}
