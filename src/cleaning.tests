import random
import ./helpers { along_road, reading, span }
import ./records { Source }

// The time and the reason of each rejected reading.
fn rejections(readings: [Reading], off: [Span] = []) -> List<(Int, Reason)> {
  clean(readings, Thresholds {}, off).rejected.map(it => (Int(it.reading.time), it.reason))
}

test "ordinary driving is kept, in order of time" {
  readings = along_road([0, 100, 400, 900, 1000, 1000])
  expect clean(readings.reversed(), Thresholds {}) == Cleaned { kept: readings, rejected: [] }
  expect clean([], Thresholds {}) == Cleaned { kept: [], rejected: [] }
}

test "the limit is the top speed, plus the drift" {
  // At 180 km/h, a van covers 500 m in 10 seconds.
  expect rejections(along_road([0, 200, 749])) == []
  expect rejections(along_road([0, 200, 751])) == [(20, :jump)]
}

test "a jump is blamed on the reading that's out of line, even the first" {
  expect rejections(along_road([0, 200, 9000, 600, 800])) == [(20, :jump)]
  expect rejections(along_road([9000, 200, 400, 600])) == [(0, :jump)]
  expect rejections(along_road([0, 200, 400, 9000])) == [(30, :jump)]
}

test "a bad first fix after a long silence doesn't condemn the good ones after it" {
  readings = [(0, 0), (9000, 5000), (9010, 0), (9020, 200), (9030, 400)].map(
    ((time, east)) => reading(time, east)
  )
  expect rejections(readings) == [(9000, :jump)]
}

test "of two readings in one second, the one that fits is kept" {
  stray = reading(10, each(-400, 400))
  cleaned = clean([reading(0, 0), stray, reading(10, 20)], Thresholds {})
  expect cleaned.rejected == [Rejection { reading: stray, reason: :duplicate }]
}

test "a file that's given twice changes nothing but the list of duplicates" {
  readings = along_road([0, 100, 400])
  expect clean(readings + readings, Thresholds {}).kept == readings
}

test "a burst of readings that jumps away and back is rejected whole" {
  readings = along_road([0, 0, 600, 610, 605, 600, 0, 0])
  expect rejections(readings) == [(20, :jump), (30, :jump), (40, :jump), (50, :jump)]
}

test "a burst of bad fixes after a long silence is rejected whole" {
  readings = [(0, 0), (9000, 700), (9010, 700), (9020, 700), (9030, 0), (9040, 0)].map(
    ((time, east)) => reading(time, east)
  )
  expect rejections(readings) == [(9000, :jump), (9010, :jump), (9020, :jump)]
}

test "a burst goes if as many readings on its two sides speak against it" {
  sides = List.filled(4, 0)
  later = [reading(9000, 0)]
  expect rejections(along_road(sides + List.filled(8, 600) + sides) + later).size == 8
  expect rejections(along_road(sides + List.filled(9, 600) + sides) + later).size == 2
}

test "bursts go even if they outlast the true readings between them" {
  flicker = List.filled(10, 5000) + [0, 0, 0]
  readings = along_road(List.filled(30, 0) + flicker + flicker + flicker)
  expect clean(readings, Thresholds {}).kept == readings.filter(it => it.point == readings[0].point)
}

test "a signal that flickers as the tracker wakes is rejected until it settles" {
  woken = List.filled(10, 900) + [0, 0, 0] + List.filled(5, 900) + List.filled(30, 0)
  readings = [reading(0, 0)] + List.filled_by(woken.size, at => reading(9000 + 10 * at, woken[at]))
  expect clean(readings, Thresholds {}).kept == readings[..1] + readings[19..]
}

test "one stale fix doesn't condemn the readings since a silence" {
  readings = [(0, 0), (900, 9000), (910, 9200), (920, 0), (930, 9600), (940, 9800)].map(
    ((time, east)) => reading(time, east)
  )
  expect rejections(readings) == [(920, :jump)]
}

test "the good readings between two jumps are kept" {
  readings = along_road([0, 0, 5000, 0, 0, 0, 5000, 0, 0])
  expect rejections(readings) == [(20, :jump), (60, :jump)]
}

test "a lone reading away from a standing van is a stray, wherever it comes" {
  at = each(0..6)
  var positions: List<Int> = [0, 10, -10, 0, 20, 0]
  positions[at] = 300
  expect rejections(along_road(positions)) == [(at * 10, :stray)]
}

test "a lone reading is kept if the van was passing on both sides, and had time to park there" {
  there_and_back = along_road([0, 600, 900, 600, 0, -600], interval: 60)
  expect rejections(there_and_back, [span(90, 150)]) == []
  expect rejections(there_and_back, [each(span(70, 150), span(90, 170), span(110, 139))])
    == [(120, :stray)]

  standing = each([600, 600, 900, 600, 0, -600, -1200], [0, 600, 900, 600, 600, 0, -600])
  expect rejections(along_road(standing, interval: 60), [span(90, 150)]) == [(120, :stray)]
}

test "a reading between two strays is kept" {
  expect rejections(along_road([0, 0, 300, 0, 300, 0, 0])) == [(20, :stray), (40, :stray)]
}

test "a dart off the road is a stray, but a corner or a slow turn back isn't" {
  darting = [reading(0, 0), reading(10, 140, 400), reading(20, 280), reading(30, 420)]
  expect rejections(darting) == [(10, :stray)]
  expect rejections([reading(0, 0), reading(10, 250), reading(20, 250, 250)]) == []
  expect rejections(along_road([0, 600, 1200, 800, 200], interval: 60)) == []
}

test "readings between leaps in two parkings are a drive, but any other burst still goes" {
  readings = along_road([0, 0, 600, 600, 600, 600, 0, 0])
  spared = clean(readings, Thresholds {}, [span(0, 15), span(45, 99)]).kept
  expect spared.has(readings[3]) and spared.has(readings[4])

  off = each([span(0, 99), span(100, 200)], [span(0, 5), span(45, 99)], [span(0, 15), span(35, 45)])
  expect rejections(readings, off) == [(20, :jump), (30, :jump), (40, :jump), (50, :jump)]

  // No wandering explains a jump of over a kilometre.
  far = along_road([0, 0] + List.filled(8, 1010) + [0, 0])
  expect rejections(far, [span(0, 15), span(45, 200)]).size == 8
}

test "where a parked van's signal leaps, the readings with the ignition off get the blame" {
  // Without the ignition, it's cheaper to drop the readings that drive towards the signal.
  astray = List.filled_by(20, at => at * 20) + List.filled(20, 390)
  leaving = along_road(astray + List.filled_by(20, at => at * 20), interval: 1)
  expect rejections(leaving).all(it => it.0 >= 40)
  expect rejections(leaving, [span(0, 40)]).map(it => it.0) == [34, 35, 36, 37, 38, 39]

  // The first three readings after switching off are spared too, since they may place the van.
  arriving = along_road(List.filled(8, 0) + List.filled(30, 390), interval: 1)
  expect rejections(arriving, [span(5, 99)]).map(it => it.0) == [8, 9, 10, 11, 12, 13]
}

test "a wild reading with the ignition on still gets its own blame" {
  positions = List.filled(30, 0) + [each(400, 5000)] + List.filled(each(0, 30), 0)
  expect rejections(along_road(positions, interval: 1), [span(0, 30)]) == [(30, :jump)]

  first = along_road([400] + List.filled(30, 0), interval: 1)
  expect rejections(first, [span(each(0, 1), 99)]) == [(0, :jump)]
}

fn bridged(positions: [Int]) -> List<Int> {
  clean(along_road(positions), Thresholds {}).bridged_jumps(Thresholds {}).keys()
}

test "a fast leg is a bridged jump, unless all that it lost may be one stray" {
  expect bridged([0, 0, 0, 900, 900, 900]).size == 1
  expect bridged(List.filled_by(40, at => at * 200 + if at < 20 { 0 } else { 1500 })).size == 1

  expect bridged([0, 0, 0, 9000, 900, 900, 900]) == []
  expect bridged([0, 400, 800, 800, 1700, 2100]) == []
}

test "a sleeping van's one far reading is a stray, unless it may have been driven or towed there" {
  asleep = [span(15, 3995)]
  readings =
    [(0, 0), (10, 100), (2000, 3000), (4000, 300), (4010, 400)].map(it => reading(it.0, it.1))
  expect rejections(readings, asleep) == [(2000, :stray)]
  expect rejections(readings, [span(70, 3995)]) == []
  expect rejections(readings, [span(15, 3940)]) == []

  towed = readings[..3] + [reading(4000, 6000), reading(4010, 6100)]
  expect rejections(towed, asleep) == []
}

// A van stands or drives along one road, and its tracker now and then falls silent. Between spells
// of true readings come up to three bad fixes, on the road ahead or behind or else at one mast.
// Those have the source file 1.
//
// Only a standing van has uneven waits and a mast nearby. On the move, they can make bad fixes
// blend into the drive, which then looks just like a burst.
fn spoiled_track(seed: Int) -> List<Reading> {
  var rng = random.new(seed), readings = List<Reading>(), time = 0, east = 0
  interval = [1, 10, 30, 60][rng.below(4)]
  speed = if rng.chance(0.5) { 0 } else { rng.between(-30, 30) }
  mast = (rng.between(-1500, 1500), rng.between(100, 1500) + if speed == 0 { 0 } else { 10_000 })
  for _ in 0..rng.between(1, 6) {
    off_by = rng.between(-150, 150) * (interval + 1)
    is_at_mast = rng.chance(0.5)
    bad_fixes = rng.between(0, 3)
    for at in 0..bad_fixes + rng.between(8, 30) {
      wait = if speed == 0 and at <= bad_fixes and rng.chance(0.3) {
        5 * interval
      } else {
        interval
      }

      time += wait
      east += speed * wait
      if at >= bad_fixes {
        readings.push(reading(time, east))
      } else {
        (x, y) = if is_at_mast { mast } else { (east + off_by, 0) }
        readings.push(Reading { ..reading(time, x, y), source: Source { file: 1, line: time } })
      }
    }

    if rng.chance(0.3) {
      time += 3600
      east += rng.between(-5000, 5000)
    }
  }

  readings
}

test "bad fixes never get more true readings discarded as jumps than there are of them" (
  seed: u16,
) {
  for nth in 0..20 {
    readings = spoiled_track(20 * Int(seed) + nth)
    lost = clean(readings, Thresholds {}).rejected
      .count(it => it.reason == :jump and it.reading.source.file == 0)
    expect lost <= readings.count(it => it.source.file == 1)
  }
}
