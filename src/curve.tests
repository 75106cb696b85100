import ./helpers { minute, readings }

test "readings are put in order of time" {
  expect Curve(readings([(20, 90), (0, 140), (10, 110)])).points == [
    Point { time: minute(0), coldest: 140, warmest: 140 },
    Point { time: minute(10), coldest: 110, warmest: 110 },
    Point { time: minute(20), coldest: 90, warmest: 90 },
  ]
}

test "readings at one moment keep their coldest and their warmest" {
  expect Curve(readings([(0, 138), (10, 110), (0, 141), (0, 133), (10, 110)])).points == [
    Point { time: minute(0), coldest: 133, warmest: 141 },
    Point { time: minute(10), coldest: 110, warmest: 110 },
  ]
}
