import ./helpers { gap, readings }

fn gaps_in(pairs: [(Int, Temperature)]) -> List<Gap> {
  wide_gaps(Curve(readings(pairs)), 135, 70, max_gap: 30m)
}

test "a gap may be exactly as wide as the limit" {
  expect gaps_in([(0, 135), (30, 100), (60, 70)]) == []
  expect gaps_in([(0, 135), (31, 100), (61, 70)]) == [gap(0, 31)]
}

test "a gap with a crossing in it counts" {
  expect gaps_in([(0, 200), (40, 134), (50, 71), (90, 30)]) == [gap(0, 40), gap(50, 90)]
}

test "a gap that ends exactly at the start counts, since the food may have got there sooner" {
  expect gaps_in([(0, 150), (40, 135), (60, 70)]) == [gap(0, 40)]
}

test "gaps in hot holding and in cold storage don't count" {
  expect gaps_in([(0, 160), (200, 140), (230, 100), (260, 70), (900, 38)]) == []
}

test "a gap below the target counts if the food warms up afterward" {
  expect gaps_in([(0, 135), (30, 60), (90, 60), (100, 75), (110, 60)]) == [gap(30, 90)]
}

test "a gap above the start counts once the clock is running" {
  expect gaps_in([(0, 135), (10, 150), (60, 150), (90, 70)]) == [gap(10, 60)]
}
