import ./helpers { along_road, reading }

// The time and the reason of each rejected reading.
fn rejections(readings: [Reading]) -> List<(Int, Reason)> {
  clean(readings, Thresholds {}).rejected.map(it => (Int(it.reading.time), it.reason))
}

test "ordinary driving is kept, in order of time" {
  readings = along_road([0, 100, 400, 900, 1000, 1000])
  expect clean(readings.reversed(), Thresholds {}) == Cleaned { kept: readings, rejected: [] }
  expect clean([], Thresholds {}) == Cleaned { kept: [], rejected: [] }
}

test "the limit is the top speed, plus the drift" {
  // At 180 km/h, a van covers 500 m in 10 seconds.
  expect rejections(along_road([0, 200, 749])) == []
  expect rejections(along_road([0, 200, 751])) == [(20, :jump)]
}

test "a jump is blamed on the reading that's out of line, even the first" {
  expect rejections(along_road([0, 200, 9000, 600, 800])) == [(20, :jump)]
  expect rejections(along_road([9000, 200, 400, 600])) == [(0, :jump)]
  expect rejections(along_road([0, 200, 400, 9000])) == [(30, :jump)]
}

test "a bad first fix after a long silence doesn't condemn the good ones after it" {
  readings = [reading(0, 0), reading(9000, 5000), reading(9010, 0), reading(9020, 200)]
  expect rejections(readings) == [(9000, :jump)]
}

test "of two readings in one second, the one that fits is kept" {
  stray = reading(10, each(-400, 400))
  cleaned = clean([reading(0, 0), stray, reading(10, 20)], Thresholds {})
  expect cleaned.rejected == [Rejection { reading: stray, reason: :duplicate }]
}

test "a file that's given twice changes nothing but the list of duplicates" {
  readings = along_road([0, 100, 400])
  expect clean(readings + readings, Thresholds {}).kept == readings
}
