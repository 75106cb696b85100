// Reads the temperature log, from a CSV file with the columns batch, time and temperature.
import zone { Zone }
import ./batch { Batch, Entry }
import ./batch_names { has_distinct_names, refuse_look_alikes }
import ./curve { Reading }
import ./hot_gaps { has_no_hot_gap, refuse_hot_gap }
import ./limits { Limits }
import ./log_times { parse_time }
import ./probe { ProbeRange, parse_temperature }
import ./sheet { BadInput, Cell, Sheet }

// `local_zone` is the zone of times with no offset.
pub data LogRules { local_zone: Zone?, believed: ProbeRange, max_hot_gap: Duration }
  where max_hot_gap > 0s

spec fn are_believed(entries: [Entry], believed: ProbeRange) -> Bool {
  every entry in entries {
    believed.coldest <= entry.reading.temperature <= believed.hottest
  }
}

// Every refusal of a log is made here. Their order decides which of several faults a user is told.
pub fn parse(text: Str, rules: LogRules, limits: Limits) -> List<Batch> {
  claim if succeeds {
    every batch in result { are_believed(batch.entries, rules.believed) }
  }

  claim if succeeds { has_distinct_names(result) }
  claim if succeeds {
    every batch in result { has_no_hot_gap(batch, limits.stages, rules.max_hot_gap) }
  }

  sheet = Sheet(text)
  refuse_second_probe(sheet.headings())
  batches = gather_rows(sheet, rules)

  // An empty log mustn't look like one in which every batch passed.
  if batches.is_empty() {
    fail BadInput { line: none, message: "there are no readings" }
  }

  refuse_look_alikes(batches)
  for batch in batches { refuse_hot_gap(batch, limits, rules.max_hot_gap) }
  batches
}

// Other columns are passed over, so a second probe's would be too, however warm it read.
fn refuse_second_probe(headings: [Cell]) {
  own = headings.find_where(heading => heading.text.lower_ascii() == "temperature") else return
  for at, heading in headings {
    if at != own and heading.text.lower_ascii().starts_with("temperature") {
      fail heading.refusal(
        "looks like a second column of temperatures, so give each reading its own row"
      )
    }
  }
}

// Batches come in the order of their first rows.
fn gather_rows(take sheet: Sheet, rules: LogRules) -> List<Batch> {
  claim if succeeds {
    every batch in result { are_believed(batch.entries, rules.believed) }
  }

  var entries_by_name = Map<Text, List<Entry>>()
  sheet.each_row(["batch", "time", "temperature"], row => {
    invariant every _, entries in entries_by_name {
      entries.size > 0 and are_believed(entries, rules.believed)
    }

    [name, time_cell, temperature_cell] = row
    if name.text.is_empty() {
      fail BadInput { line: name.line, message: "the batch has no name" }
    }

    (time, utc_offset) = parse_time(time_cell, rules.local_zone)
    temperature = parse_temperature(temperature_cell, rules.believed)
    reading = Reading { time, temperature }
    entries_by_name.get_or_insert(name.text, [])
      .push(Entry { reading, line: name.line, utc_offset })
  })

  entries_by_name.map((name, entries) => Batch { name, entries })
}
