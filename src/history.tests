import ./heating { Reheats }
import ./helpers { cooking_limits, minute, readings }
import ./units { Temperature }

// Goes on from the last pair to cool well within the limits.
fn then_cooled(pairs: [(Int, Temperature)]) -> List<Reading> {
  (last, _) = pairs[pairs.size - 1]
  readings(pairs) + readings([(last + 30, 135), (last + 90, 70), (last + 150, 41)])
}

fn verdict(pairs: [(Int, Temperature)]) -> Verdict {
  follow(then_cooled(pairs), cooking_limits()).verdict
}

test "a cook may take exactly the time allowed, and its gaps fail nothing" {
  expect verdict([(0, 40), (120, 165)]) == :pass
  expect verdict([(0, 40), (121, 165)]) == :too_slow
}

test "a cook ends at its first hot reading, and not where the line gets there" {
  expect follow(
    then_cooled([(0, 40), (60, 164.999999), (121, 212), (130, 212)]),
    cooking_limits(),
  ).cook == Heating { start: 40, target: 165, since: minute(0), until: minute(121), allowed: 2h }
}

test "a batch that's never hot, or doesn't begin below the highest start, has no cook" {
  log = then_cooled(each([(0, 40), (30, 164)], [(0, 135), (30, 170)], [(0, 150), (200, 170)]))
  expect follow(log, cooking_limits()) == follow(log, Limits { ..cooking_limits(), cooking: none })
}

test "readings that disagree neither begin a cook nor end one" {
  expect verdict([(0, 130), (0, 135), (30, 170)]) == :unproven
  expect verdict([(0, 40), (60, 170), (60, 164), (121, 170)]) == :too_slow
  expect follow(then_cooled([(0, 40), (0, 50), (60, 170)]), cooking_limits()).cook?.start == 50
}

test "a slow cook comes after a wide gap, and before a missing end" {
  expect follow(readings([(0, 40), (121, 165), (182, 41)]), cooking_limits()).verdict == :unproven
  expect follow(readings([(0, 40), (121, 165)]), cooking_limits()).verdict == :too_slow
  expect follow(readings([(0, 40), (120, 165)]), cooking_limits()).verdict == :unproven
}

fn reheats(pairs: [(Int, Temperature)], allowed: Reheats) -> List<Moment> {
  follow(readings(pairs), cooking_limits(allowed)).coolings.filter_map(cooling => cooling.reheat)
}

test "a reheat is the next hot reading once a stage has started" {
  expect reheats([(0, 170), (10, 136), (20, 170)], 9) == []
  expect reheats([(0, 170), (10, 135), (20, 164), (30, 165), (40, 170)], 9) == [minute(30)]
  expect reheats([(0, 40), (10, 170), (20, 150), (30, 170)], 9) == []
  expect reheats([(0, 170), (10, 170), (10, 135), (20, 170), (20, 164), (30, 170)], 9)
    == [minute(30)]
}

test "only the first reheats count" {
  allowed = each(0..=9)
  var log = List<(Int, Temperature)>()
  for at in 0..12 { log.extend([(at * 20, 100), (at * 20 + 10, 170)]) }
  expect reheats(log, allowed) == List.filled_by(allowed, at => minute(30 + at * 20))
}

test "a reheat saves only food that's caught in time" {
  caught = then_cooled([(0, 135), (60, 105), (90, 98), (120, 165)])
  expect follow(caught, cooking_limits(1)).verdict == :pass
  expect follow(caught, cooking_limits(0)).verdict == :too_slow
  expect follow(then_cooled([(0, 135), (60, 105), (90, 98), (121, 212)]), cooking_limits(1)).verdict
    == :too_slow
}

test "a gap in any cooling comes before a time that's over in any other" {
  slow: List<(Int, Temperature)> = [(0, 135), (60, 105), (90, 98), (121, 170)]
  expect follow(readings(slow + [(182, 41)]), cooking_limits(1)).verdict == :unproven
  expect follow(readings(slow), cooking_limits(1)).verdict == :too_slow

  sparse: List<(Int, Temperature)> = [
    (0, 135),
    (61, 170),
    (70, 135),
    (130, 105),
    (190, 90),
    (200, 41),
  ]
  expect follow(readings(sparse), cooking_limits(1)).verdict == :unproven
}

test "a start that an earlier cooling misses leaves the batch unproven" {
  expect follow(then_cooled([(0, 130), (0, 140), (30, 170)]), cooking_limits(1)).verdict
    == :unproven
}
