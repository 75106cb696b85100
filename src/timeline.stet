// Lists the readings behind a verdict in order of time, with the crossings and gaps among them.
import unicode
import zone
import ./batch { Entry }
import ./cooling { StageResult }
import ./gaps { Gap }
import ./history { History }
import ./units { Temperature }
import ./wording { degrees, length }

type Event = logged(Entry) | crossed(threshold: Temperature, note: Text) | gap(Gap)

pub fn table_of(entries: [Entry], history: History) -> Text {
  require entries.size > 0

  // The warmest is first at each time, so it's compared with the coldest of the time before.
  in_order =
    entries.sorted_by(entry => (entry.reading.time, -entry.reading.temperature.units, entry.line))
  var rows: List<List<Text>> = [["Line", "Time", "Temperature", "Note"]]
  var previous: Entry? = none
  for (moment, event) in events(in_order, history) {
    match event {
      :logged(entry) => {
        note = if previous is some(before) { remarks(before, entry, history) } else { "" }
        rows.push([
          "{entry.line}",
          clock(moment, entry.utc_offset),
          degrees(entry.reading.temperature),
          note,
        ])
        previous = entry
      }
      :crossed(threshold, note) => {
        utc_offset = (previous else in_order[0]).utc_offset
        rows.push(["", clock(moment, utc_offset), degrees(threshold), note])
      }
      :gap(gap) => {
        rows.push(["", "", "", "gap too wide: no reading for {length(gap.until - gap.since)}"])
      }
    }
  }

  unicode.format_table(rows, [:right, :left, :right])
}

// The sort is stable, so at any one moment the readings come first, then crossings, then a gap.
fn events(entries: [Entry], history: History) -> List<(Moment, Event)> {
  var found = List<(Moment, Event)>()
  for entry in entries { found.push((entry.reading.time, :logged(entry))) }
  for cooling in history.coolings {
    for result in cooling.stages { add_crossings(edit found, result) }
  }

  for gap in history.coolings.flat_map(cooling => cooling.gaps) {
    found.push((gap.since, :gap(gap)))
  }

  found.sort_by(((moment, _)) => moment)
  found
}

fn add_crossings(edit found: List<(Moment, Event)>, result: StageResult) {
  if result.timing.start is :at(moment) {
    found.push((moment, :crossed(result.stage.start, "stage {result.number} starts")))
  }

  if result.timing.finish is :at(moment) {
    found.push((moment, :crossed(result.stage.target, "stage {result.number} finishes")))
  }
}

fn remarks(before: Entry, entry: Entry, history: History) -> Text {
  if before.reading.time == entry.reading.time { return "same time as line {before.line}" }
  if history.cook is some(cook) and entry.reading.time <= cook.until {
    return if entry.reading.time == cook.until { "cooked" } else { "" }
  }

  if history.coolings.any(cooling => cooling.reheat == entry.reading.time) { return "reheated" }

  var notes = List<Text>()
  for result in history.last().stages {
    target = result.stage.target
    if before.reading.temperature <= target < entry.reading.temperature {
      notes.push_unique("back above {degrees(target)}")
    }
  }

  notes.join(", ")
}

fn clock(moment: Moment, utc_offset: zone.OffsetSeconds) -> Text {
  zone.Offset { seconds: utc_offset, name: "" }.format("%F %T%.f %:z", moment)
}
