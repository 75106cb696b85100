// Runs the real main on logs that have no reading for a while, above the highest start.
import random
import server/scenarios { CommandResult }
import ./command { in_utc, refused, reported, run }
import ./drawn_files { LogRow, draw_case, number, seconds }

// The first day's logger stopped while its pot was hot.
const two_pots = """
  batch,time,temperature
  rice,2027-01-05 14:00,170
  rice,2027-01-05 14:30,150
  rice,2027-01-06 14:00,170
  rice,2027-01-06 14:30,135
  rice,2027-01-06 15:30,70
  rice,2027-01-06 16:30,41

  """

fn refused_for_hot_gap(
  batch: Str,
  width: Str,
  start: Str,
  lines: (Int, Int),
  limit: Str,
) -> CommandResult {
  refused(
    "log.csv, line {lines.1}: \"{batch}\" has no reading for {width} while above {start}, "
      + "from line {lines.0} to line {lines.1}: that's longer than --max-hot-gap, which is {limit}"
  )
}

test "a pot that was never logged cooling doesn't pass when its name is reused" with scenarios {
  expect run(in_utc, two_pots) == refused_for_hot_gap("rice", "23h 30m", "135", (3, 4), "4h")
}

test "a longer --max-hot-gap accepts the log, and isn't in the report" with scenarios {
  report = """
    Cooling audit, allowing up to 1h between readings

    Batch rice: PASS
      Stage  Start  Target  Took  Allowed  Result
          1    135      70  1h    2h       in time
          2     70      41  1h    4h       in time

    1 batch: 1 passed, 0 failed as too slow, 0 failed as unproven

    """
  expect run("{in_utc} --max-hot-gap 23h30m --hottest 170 --brief", two_pots) == reported(0, report)
}

test "a gap is accepted at exactly 4h, in cold storage, or beside a reading at the start"
    with scenarios {
  log = """
    batch,time,temperature
    soup,2027-01-05 10:00,170
    soup,2027-01-05 14:00,150
    soup,2027-01-05 14:30,135
    soup,2027-01-05 15:30,70
    soup,2027-01-05 16:30,41
    soup,2027-01-06 16:30,38
    beans,2027-01-05 09:00,170
    beans,2027-01-05 09:00,135
    beans,2027-01-05 14:00,150
    beans,2027-01-05 14:30,135
    beans,2027-01-05 15:30,70
    beans,2027-01-05 16:30,41

    """
  report = """
    Cooling audit, allowing up to 1h between readings

    Batch soup: PASS
      Stage  Start  Target  Took  Allowed  Result
          1    135      70  1h    2h       in time
          2     70      41  1h    4h       in time

    Batch beans: FAIL (unproven)
      Stage  Start  Target  Took    Allowed  Result
          1    135      70  6h 30m  2h       gap too wide, too slow
          2     70      41  1h      4h       in time

    2 batches: 1 passed, 0 failed as too slow, 1 failed as unproven

    """
  expect run("{in_utc} --brief", log) == reported(1, report)
}

// The gap is in a cook, or after the food has cooled, or after a reheat.
test "a hot gap is refused anywhere in a batch, whatever the other limits are" with scenarios {
  log = """
    batch,time,temperature
    stew,2027-01-05 08:00,{each(40, 170)}
    stew,2027-01-05 09:00,40
    stew,2027-01-05 10:00,{each("135.000001", "170")}
    stew,2027-01-05 14:00:00.000001,170

    """
  options = each("", "--cooked 165 --max-heating 9h --reheats 1")
  expect run("log.csv --stages stages.csv --max-gap 48h --zone UTC {options}", log)
    == refused_for_hot_gap("stew", "4h 0.000001s", "135", (4, 5), "4h")
}

test "--max-hot-gap has to be one time above zero" with scenarios {
  value = each("", "0s", "-1h", "24", "long", "24h --max-hot-gap 24h")
  result = run("{in_utc} --max-hot-gap {value}", two_pots)
  expect result.exit_code == 2 and result.stdout == ""
  expect result.stderr.contains("--max-hot-gap") and not result.stderr.contains("log.csv")
}

// Each pair has the first rows at two neighboring times of a batch, where every reading is above
// `start`. They're in the order of the batches, and then of time.
fn hot_neighbors(rows: [LogRow], start: Int) -> List<(LogRow, LogRow)> {
  var names = List<Text>(), pairs = List<(LogRow, LogRow)>()
  for row in rows { names.push_unique(row.batch) }
  for name in names {
    own = rows.filter(row => row.batch == name)
    times = Set.of(own.map(row => row.reading.time)).keys().sorted()
    for at in 1..times.size {
      before = own.filter(row => row.reading.time == times[at - 1])
      after = own.filter(row => row.reading.time == times[at])
      if (before + after).all(row => row.reading.temperature.units > start) {
        pairs.push((before[0], after[0]))
      }
    }
  }

  pairs
}

// The limit is one of those gaps, often the widest, or the least step away. Returns whether the log
// was refused.
fn try_drawn_limit(seed: u64, is_cooked: Bool) -> Bool {
  var rng = random.new(seed)
  drawn = draw_case(edit rng, is_cooked)
  start = drawn.limits.stages.map(stage => stage.start.units).max() else panic("there's a stage")
  pairs = hot_neighbors(drawn.rows, start)
  widths = pairs.map(pair => width(pair))
  near = (if rng.chance(0.7) { widths.max() } else { rng.choice(widths) }) else 1us
  limit = max(near + rng.between(-1, 1) * 1us, 1us)
  too_wide = pairs.first_where(pair => width(pair) > limit)

  expect drawn.run("--max-hot-gap {seconds(limit)}")
    == if too_wide is some(pair) {
      lines = (pair.0.line, pair.1.line)
      refused_for_hot_gap(pair.0.batch, seconds(width(pair)), number(start), lines, seconds(limit))
    } else {
      drawn.run()
    }

  too_wide is not none
}

fn width(pair: (LogRow, LogRow)) -> Duration { pair.1.reading.time - pair.0.reading.time }

test "a log is refused just when a hot gap is too wide" (seed: u64, is_cooked: Bool)
    with scenarios {
  _ = try_drawn_limit(seed, is_cooked)
}

test "some drawn logs are refused for a hot gap, and some aren't" with scenarios {
  is_cooked = each(false, true)
  outcomes = List.filled_by(30, seed => try_drawn_limit(u64(seed), is_cooked))
  expect outcomes.has(true) and outcomes.has(false)
}
