// Refuses a log in which a batch goes too long without a reading while it's above every start.
import ./batch { Batch }
import ./curve { Curve }
import ./limits { Limits, Stage }
import ./sheet { BadInput }
import ./units { Time }
import ./wording { degrees, length }

// Where two times are more than `max_hot_gap` apart, either something was logged between them, or a
// reading at one of them is down to a stage's start.
pub spec fn has_no_hot_gap(batch: Batch, stages: [Stage], max_hot_gap: Duration) -> Bool {
  every before in batch.entries {
    every after in batch.entries {
      since = before.reading.time
      until = after.reading.time
      until - since <= max_hot_gap or any other in batch.entries {
        since < other.reading.time < until
          or ((other.reading.time == since or other.reading.time == until)
            and any stage in stages { other.reading.temperature <= stage.start })
      }
    }
  }
}

// Gaps in hot holding fail nothing, so a pot whose logger stopped would pass on the readings of the
// next pot with its name.
pub fn refuse_hot_gap(batch: Batch, limits: Limits, max_hot_gap: Duration) {
  require max_hot_gap > 0s
  claim succeeds == has_no_hot_gap(batch, limits.stages, max_hot_gap)

  start = limits.highest_start()
  curve = Curve(batch.entries.map(entry => entry.reading))
  for at in 1..curve.points.size {
    before = curve.points[at - 1]
    after = curve.points[at]
    width = after.time - before.time
    if width > max_hot_gap and before.coldest > start and after.coldest > start {
      line = first_line_at(batch, after.time)
      fail BadInput {
        line,
        message: "\"{batch.name}\" has no reading for {length(width)} while above {degrees(start)}, "
          + "from line {first_line_at(batch, before.time)} to line {line}: "
          + "that's longer than --max-hot-gap, which is {length(max_hot_gap)}",
      }
    }
  }
}

fn first_line_at(batch: Batch, time: Time) -> Int {
  require batch.entries.any(entry => entry.reading.time == time)

  (batch.entries.first_where(entry => entry.reading.time == time) else never).line
}
