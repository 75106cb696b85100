// Small builders that the tests of several modules share.
import random { Rng }
import zone { Zone }
import ./batch { Batch }
import ./curve { Reading }
import ./gaps { Gap }
import ./heating { Cooking, Reheats }
import ./limits { Limits, Stage }
import ./log_file { LogRules }
import ./probe { ProbeRange }
import ./units { Temperature }

pub fn minute(count: Int) -> Moment { Moment.epoch() + count * 1m }

// Each pair is a minute and the temperature then.
pub fn readings(pairs: [(Int, Temperature)]) -> List<Reading> {
  pairs.map(((count, temperature)) => Reading { time: minute(count), temperature })
}

pub fn gap(since: Int, until: Int) -> Gap { Gap { since: minute(since), until: minute(until) } }

pub fn two_stages(max_gap: Duration = 1h) -> Limits {
  Limits {
    stages: [
      Stage { start: 135, target: 70, allowed: 2h },
      Stage { start: 70, target: 41, allowed: 4h },
    ],
    max_gap,
  }
}

pub fn cooking_limits(reheats: Reheats = 0) -> Limits {
  Limits { ..two_stages(), cooking: Cooking { cooked: 165, max_heating: 2h, reheats } }
}

pub fn log_of(rows: [Str]) -> Text { "batch,time,temperature\n{rows.join("\n")}\n" }

pub fn pick(edit rng: Rng, choices: [Str]) -> Text { choices[rng.below(choices.size)] }

// Reads a log as the command does when the optional limits are left out.
pub fn parse_log(log: Str, local_zone: Zone? = none) -> List<Batch> {
  believed = ProbeRange { coldest: -100, hottest: 500 }
  log_file.parse(log, LogRules { local_zone, believed, max_hot_gap: 4h }, two_stages())
}

pub fn problem_with(log: Str) -> Text {
  _ = parse_log(log) catch e { return e.message }
  "accepted"
}
