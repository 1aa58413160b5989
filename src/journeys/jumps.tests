// No van is shown making a jump that it couldn't have driven.

import ../helpers { along_road, off, on }
import ../records { Reading, Track }
import ./results { entries_of, kinds_of }
import ./tracks { Runs, track_of }

test "a signal that jumps and stays makes gaps, and no trip" {
  positions = List.filled(200, 0) + List.filled(150, each(2000, 5000, 25_000)) + List.filled(200, 0)
  expect kinds_of(Track { readings: along_road(positions) }) == "stop gap stop gap stop gap"
}

test "a small jump that stays is only drift while the van is parked" {
  positions = List.filled(900, 0) + List.filled(800, 400) + List.filled(900, 0)
  track = Track { readings: along_road(positions, interval: 1), events: [off(0)] }
  expect kinds_of(track) == "stop gap"
}

test "a jump on the motorway doesn't break the trip" {
  step = each(330, 420, 490)  // 119, 151 and 176 km/h
  var positions = List.filled_by(20, at => at * step)
  positions[10] = each(50_000, positions[11] + 300)
  expect kinds_of(Track { readings: along_road(positions) }) == "trip gap"
}

test "a signal that slides away at 320 km/h makes a gap, though no one step is a jump" {
  positions = List.filled(200, 0) + List.filled_by(50, at => at * 90) + List.filled(200, 4500)
  expect kinds_of(Track { readings: along_road(positions, interval: 1) }) == "stop gap stop gap"
}

test "a van at the top speed makes a trip, however short" {
  seconds = each(3, 4, 10, 100)
  road = List.filled_by(seconds, at => at * 50)
  positions = List.filled(200, 0) + road + List.filled(200, seconds * 50)
  expect kinds_of(Track { readings: along_road(positions, interval: 1) }) == "stop trip stop gap"
}

test "a van that's placed too far from where it was just seen makes no trip of 580 m in 6 seconds" {
  readings = along_road([0, 0, 290] + List.filled(20, 580), interval: 5)
  expect kinds_of(Track { readings, events: [off(6)] }) == "gap stop gap"
}

// At 180 km/h a van covers 50 m a second. Drift may add 150 m, and rounding one more.
fn expect_drivable(track: Track) {
  for entry in entries_of(track) {
    if entry.activity is :trip(_, metres) { expect 0 <= metres <= 50 * entry.span.seconds() + 151 }
  }
}

test "whatever is reported, each trip could have been driven in its time" (
  runs: Runs,
  before_midnight: u8,
) {
  expect_drivable(track_of(runs, start: 86_400 - before_midnight))
}

test "each part of a trip that midnight splits could have been driven, even beside a leap" {
  // The van is towed 400 m while it's switched off, and the trip after that is measured from 0.
  towed = List.filled(20, 0) + [200, 400, 400] + List.filled_by(20, at => 500 + at * 100)
  readings = along_road(towed + List.filled(20, 2500))
  midnight = each(200..240)
  expect_drivable(Track {
    readings: readings.map(it => Reading { ..it, time: it.time + 86_400 - midnight }),
    events: [off(86_400 - midnight), on(86_400 - midnight + 229)],
  })
}
