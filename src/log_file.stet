// Reads the temperature log, from a CSV file with the columns batch, time and temperature.
import unicode
import zone { OffsetSeconds, Zone }
import ./curve { Curve, Reading }
import ./limits { Limits, Stage }
import ./probe { ProbeRange, parse_temperature }
import ./sheet { BadInput, Cell, Sheet }
import ./units { Time }
import ./wording { degrees, length }

// The report can't show a moment outside these.
const year_0 = Moment.from_seconds(-62_167_219_200)
const year_10000 = Moment.from_seconds(253_402_300_800)

// A reading, with what the report needs to show it as it was logged.
pub data Entry { reading: Reading, line: Int, utc_offset: OffsetSeconds }

pub data Batch { name: Text, entries: List<Entry> } where entries.size > 0

pub spec fn has_distinct_names(batches: [Batch]) -> Bool {
  every j in 0..batches.size {
    every i in 0..j { name_key(batches[i].name) != name_key(batches[j].name) }
  }
}

// Where two times are more than `max_gap` apart, either something was logged between them, or a
// reading at one of them is down to a stage's start.
pub spec fn has_no_hot_gap(batch: Batch, stages: [Stage], max_gap: Duration) -> Bool {
  every before in batch.entries {
    every after in batch.entries {
      since = before.reading.time
      until = after.reading.time
      until - since <= max_gap or any other in batch.entries {
        since < other.reading.time < until
          or ((other.reading.time == since or other.reading.time == until)
            and any stage in stages { other.reading.temperature <= stage.start })
      }
    }
  }
}

// What's left of a name once case, spaces and the encoding of accents are set aside.
fn name_key(name: Str) -> Text {
  unicode.name_key(unicode.split_where(name, is_any_space).join(""))
}

// `is_space` leaves out the two spaces that have no width.
fn is_any_space(char: Char) -> Bool { char.is_space() or char is '\u{200b}' | '\u{feff}' }

// Batches come in the order of their first rows. `kitchen` is the zone of times with no offset.
pub fn parse(text: Str, kitchen: Zone?, believed: ProbeRange) -> List<Batch> {
  claim if succeeds {
    every batch in result {
      every entry in batch.entries {
        believed.coldest <= entry.reading.temperature <= believed.hottest
      }
    }
  }

  claim if succeeds { has_distinct_names(result) }

  sheet = Sheet(text)
  refuse_second_probe(sheet.headings())

  var entries_by_name = Map<Text, List<Entry>>()
  sheet.each_row(["batch", "time", "temperature"], row => {
    invariant every _, entries in entries_by_name {
      entries.size > 0 and every entry in entries {
        believed.coldest <= entry.reading.temperature <= believed.hottest
      }
    }

    [name, time_cell, temperature_cell] = row
    if name.text.is_empty() {
      fail BadInput { line: name.line, message: "the batch has no name" }
    }

    (time, utc_offset) = parse_time(time_cell, kitchen)
    temperature = parse_temperature(temperature_cell, believed)
    reading = Reading { time, temperature }
    entries_by_name.get_or_insert(name.text, [])
      .push(Entry { reading, line: name.line, utc_offset })
  })

  // An empty log mustn't look like one in which every batch passed.
  if entries_by_name.is_empty() {
    fail BadInput { line: none, message: "there are no readings" }
  }

  batches = entries_by_name.map((name, entries) => Batch { name, entries })
  refuse_look_alikes(batches)
  batches
}

// Other columns are passed over, so a second probe's would be too, however warm it read.
fn refuse_second_probe(headings: [Cell]) {
  own = headings.find_where(heading => heading.text.lower_ascii() == "temperature") else return
  for at, heading in headings {
    if at != own and heading.text.lower_ascii().starts_with("temperature") {
      fail heading.refusal(
        "looks like a second column of temperatures, so give each reading its own row"
      )
    }
  }
}

// One pot under two names would be audited twice, each time without some of its readings.
fn refuse_look_alikes(batches: [Batch]) {
  claim succeeds == has_distinct_names(batches)

  var position_by_key = Map<Text, Size>()
  for at, batch in batches {
    // No names have clashed so far, and the map has just their keys.
    invariant has_distinct_names(batches[..at])
    invariant every i in 0..at { position_by_key.has(name_key(batches[i].name)) }
    invariant every key, i in position_by_key { i < at and name_key(batches[i].name) == key }

    key = name_key(batch.name)
    if position_by_key.get(key) is some(earlier) {
      fail BadInput {
        line: batch.entries[0].line,
        message: "{first_use(batch)} and {first_use(batches[earlier])} "
          + "differ only in case, spaces or how an accent is encoded",
      }
    }

    position_by_key[key] = at
  }
}

fn first_use(batch: Batch) -> Text { "\"{batch.name}\" on line {batch.entries[0].line}" }

// Gaps in hot holding fail nothing, so a pot whose logger stopped would pass on the readings of the
// next pot with its name.
pub fn refuse_hot_gap(batch: Batch, limits: Limits, max_hot_gap: Duration) {
  require max_hot_gap > 0s
  claim succeeds == has_no_hot_gap(batch, limits.stages, max_hot_gap)

  start = limits.highest_start()
  curve = Curve(batch.entries.map(entry => entry.reading))
  for at in 1..curve.points.size {
    before = curve.points[at - 1]
    after = curve.points[at]
    width = after.time - before.time
    if width > max_hot_gap and before.coldest > start and after.coldest > start {
      line = first_line_at(batch, after.time)
      fail BadInput {
        line,
        message: "\"{batch.name}\" has no reading for {length(width)} while above {degrees(start)}, "
          + "from line {first_line_at(batch, before.time)} to line {line}: "
          + "that's longer than --max-hot-gap, which is {length(max_hot_gap)}",
      }
    }
  }
}

fn first_line_at(batch: Batch, time: Time) -> Int {
  require batch.entries.any(entry => entry.reading.time == time)

  (batch.entries.first_where(entry => entry.reading.time == time) else never).line
}

// Returns the moment and its offset from UTC. It refuses what it would have to guess or round,
// since a change of the clocks could hide an hour of cooling.
fn parse_time(cell: Cell, kitchen: Zone?) -> (Time, OffsetSeconds) {
  parsed = (if has_minutes(cell.text) { zone.parse_iso8601(cell.text) } else { none })
    else fail cell.refusal("isn't a date and time, such as 2027-01-05 14:30")
  if parsed.extra_nanos % 1000 != 0 { fail cell.refusal("is finer than a microsecond") }

  if parsed.offset is some(seconds) {
    moment = parsed.moment() else fail cell.refusal("is outside the years 0 to 9999")

    // A range such as 07:00-07:30 is also a time with an offset, and only the zone can tell which.
    if kitchen is some(local)
        and has_minus_offset(cell.text)
        and seconds != local.offset_at(moment).seconds {
      fail cell.refusal(
        "has a UTC offset that --zone didn't have then: if it's a range, give one time"
      )
    }

    return (moment, seconds)
  }

  local = kitchen else fail cell.refusal(
    "has no UTC offset, so name the kitchen's time zone, as in --zone America/Chicago"
  )
  match parsed.moment_in(local) {
    :unique(moment) if year_0 <= moment < year_10000 => (moment, local.offset_at(moment).seconds)
    :unique(_) => fail cell.refusal("is outside the years 0 to 9999")
    :ambiguous(first, second) => {
      choices = "{local.format("%:z", first)} or {local.format("%:z", second)}"
      fail cell.refusal("came twice as the clocks went back, so add {choices} to it")
    }
    :skipped(_, _) => fail cell.refusal("was skipped as the clocks went forward")
  }
}

// ISO 8601 lets a time leave out its minutes or its hours, which would be read as zero.
fn has_minutes(cell: Str) -> Bool {
  cell.get(10) is some('T' | 't' | ' ') and cell.get(13) is some(':')
}

// This looks at the text, since -00:00 is parsed just as Z is. The date has hyphens too, and so may
// a tag such as [u-ca=iso8601].
fn has_minus_offset(cell: Str) -> Bool {
  (untagged, _) = cell.cut('[')
  untagged.cut(':') is (_, some(after_hour)) and after_hour.has('-')
}
