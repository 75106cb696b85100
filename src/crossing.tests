fn at(offset: Duration) -> Moment { Moment.epoch() + offset }

test "a crossing on a whole second isn't rounded" {
  fall = Fall { since: at(0s), warm: 150, until: at(30m), cool: 120 }
  expect fall.second_before(135) == at(15m)
  expect fall.second_after(135) == at(15m)
  expect fall.second_before(120) == at(30m)
  expect fall.second_after(120) == at(30m)
}

test "any other crossing is rounded outward, before 1970 too" {
  since = each(0s, -24h)
  fall = Fall { since: at(since), warm: 77, until: at(since + 1m), cool: 70 }
  expect fall.second_before(76) == at(since + 8s)
  expect fall.second_after(76) == at(since + 9s)
}

test "a crossing less than a microsecond from a whole second is still rounded outward" {
  fall = Fall { since: at(0s), warm: 100, until: at(2s), cool: 0 }
  expect fall.second_before(50.000001) == at(0s)
  expect fall.second_after(49.999999) == at(2s)
}

test "the longest and steepest fall doesn't overflow" {
  until = at(24h * 365 * 8000)
  fall = Fall { since: at(0s), warm: 1_000_000, until, cool: -459.67 }
  expect fall.second_after(-459.67) == until
}
