// Reads the log's times. It refuses what it would have to guess or round, since a change of the
// clocks could hide an hour of cooling.
import zone { OffsetSeconds, ParsedTime, Zone }
import ./sheet { BadInput, Cell }
import ./units { Time }

// The report can't show a moment outside these.
const year_0 = Moment.from_seconds(-62_167_219_200)
const year_10000 = Moment.from_seconds(253_402_300_800)

// Returns the moment and its offset from UTC. `local_zone` is the zone of times with no offset.
pub fn parse_time(cell: Cell, local_zone: Zone?) -> (Time, OffsetSeconds) {
  parsed = parse_exactly(cell)
  if parsed.offset is some(offset) {
    moment = parsed.moment() else fail outside_the_years(cell)
    if local_zone is some(local) { refuse_possible_range(cell, moment, offset, local) }
    return (moment, offset)
  }

  local = local_zone else fail cell.refusal(
    "has no UTC offset, so name the kitchen's time zone, as in --zone America/Chicago"
  )
  moment = local_moment(cell, parsed, local)
  (moment, local.offset_at(moment).seconds)
}

fn parse_exactly(cell: Cell) -> ParsedTime {
  parsed = (if has_minutes(cell.text) { zone.parse_iso8601(cell.text) } else { none })
    else fail cell.refusal("isn't a date and time, such as 2027-01-05 14:30")
  if parsed.extra_nanos % 1000 != 0 { fail cell.refusal("is finer than a microsecond") }
  parsed
}

// ISO 8601 lets a time leave out its minutes or its hours, which would be read as zero.
fn has_minutes(text: Str) -> Bool {
  text.get(10) is some('T' | 't' | ' ') and text.get(13) is some(':')
}

// A range such as 07:00-07:30 is also a time with an offset, and only the zone can tell which.
fn refuse_possible_range(cell: Cell, moment: Moment, offset: OffsetSeconds, local: Zone) {
  if has_minus_offset(cell.text) and offset != local.offset_at(moment).seconds {
    fail cell.refusal(
      "has a UTC offset that --zone didn't have then: if it's a range, give one time"
    )
  }
}

// This looks at the text, since -00:00 is parsed just as Z is. The date has hyphens too, and so may
// a tag such as [u-ca=iso8601].
fn has_minus_offset(text: Str) -> Bool {
  (untagged, _) = text.cut('[')
  untagged.cut(':') is (_, some(after_hour)) and after_hour.has('-')
}

fn local_moment(cell: Cell, parsed: ParsedTime, local: Zone) -> Time {
  match parsed.moment_in(local) {
    :unique(moment) if year_0 <= moment < year_10000 => moment
    :unique(_) => fail outside_the_years(cell)
    :ambiguous(first, second) => {
      choices = "{local.format("%:z", first)} or {local.format("%:z", second)}"
      fail cell.refusal("came twice as the clocks went back, so add {choices} to it")
    }
    :skipped(_, _) => fail cell.refusal("was skipped as the clocks went forward")
  }
}

fn outside_the_years(cell: Cell) -> BadInput { cell.refusal("is outside the years 0 to 9999") }
