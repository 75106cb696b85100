// Reads the temperature log, from a CSV file with the columns batch, time and temperature.
import zone { Zone }
import ./batch { Batch, Entry }
import ./batch_names { has_distinct_names, refuse_look_alikes }
import ./curve { Curve, Reading }
import ./limits { Limits, Stage }
import ./log_times { parse_time }
import ./probe { ProbeRange, parse_temperature }
import ./sheet { BadInput, Cell, Sheet }
import ./units { Time }
import ./wording { degrees, length }

// Where two times are more than `max_gap` apart, either something was logged between them, or a
// reading at one of them is down to a stage's start.
pub spec fn has_no_hot_gap(batch: Batch, stages: [Stage], max_gap: Duration) -> Bool {
  every before in batch.entries {
    every after in batch.entries {
      since = before.reading.time
      until = after.reading.time
      until - since <= max_gap or any other in batch.entries {
        since < other.reading.time < until
          or ((other.reading.time == since or other.reading.time == until)
            and any stage in stages { other.reading.temperature <= stage.start })
      }
    }
  }
}

// Batches come in the order of their first rows.
pub fn parse(text: Str, local_zone: Zone?, believed: ProbeRange) -> List<Batch> {
  claim if succeeds {
    every batch in result {
      every entry in batch.entries {
        believed.coldest <= entry.reading.temperature <= believed.hottest
      }
    }
  }

  claim if succeeds { has_distinct_names(result) }

  sheet = Sheet(text)
  refuse_second_probe(sheet.headings())

  var entries_by_name = Map<Text, List<Entry>>()
  sheet.each_row(["batch", "time", "temperature"], row => {
    invariant every _, entries in entries_by_name {
      entries.size > 0 and every entry in entries {
        believed.coldest <= entry.reading.temperature <= believed.hottest
      }
    }

    [name, time_cell, temperature_cell] = row
    if name.text.is_empty() {
      fail BadInput { line: name.line, message: "the batch has no name" }
    }

    (time, utc_offset) = parse_time(time_cell, local_zone)
    temperature = parse_temperature(temperature_cell, believed)
    reading = Reading { time, temperature }
    entries_by_name.get_or_insert(name.text, [])
      .push(Entry { reading, line: name.line, utc_offset })
  })

  // An empty log mustn't look like one in which every batch passed.
  if entries_by_name.is_empty() {
    fail BadInput { line: none, message: "there are no readings" }
  }

  batches = entries_by_name.map((name, entries) => Batch { name, entries })
  refuse_look_alikes(batches)
  batches
}

// Other columns are passed over, so a second probe's would be too, however warm it read.
fn refuse_second_probe(headings: [Cell]) {
  own = headings.find_where(heading => heading.text.lower_ascii() == "temperature") else return
  for at, heading in headings {
    if at != own and heading.text.lower_ascii().starts_with("temperature") {
      fail heading.refusal(
        "looks like a second column of temperatures, so give each reading its own row"
      )
    }
  }
}

// Gaps in hot holding fail nothing, so a pot whose logger stopped would pass on the readings of the
// next pot with its name.
pub fn refuse_hot_gap(batch: Batch, limits: Limits, max_hot_gap: Duration) {
  require max_hot_gap > 0s
  claim succeeds == has_no_hot_gap(batch, limits.stages, max_hot_gap)

  start = limits.highest_start()
  curve = Curve(batch.entries.map(entry => entry.reading))
  for at in 1..curve.points.size {
    before = curve.points[at - 1]
    after = curve.points[at]
    width = after.time - before.time
    if width > max_hot_gap and before.coldest > start and after.coldest > start {
      line = first_line_at(batch, after.time)
      fail BadInput {
        line,
        message: "\"{batch.name}\" has no reading for {length(width)} while above {degrees(start)}, "
          + "from line {first_line_at(batch, before.time)} to line {line}: "
          + "that's longer than --max-hot-gap, which is {length(max_hot_gap)}",
      }
    }
  }
}

fn first_line_at(batch: Batch, time: Time) -> Int {
  require batch.entries.any(entry => entry.reading.time == time)

  (batch.entries.first_where(entry => entry.reading.time == time) else never).line
}
