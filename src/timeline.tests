import ./helpers { along_road, parked_for, reading, span }

const limits = Thresholds {}

fn describe(readings: [Reading], parked: [Span] = []) -> List<Text> {
  cut(readings, LastingJumps {}, parked_for(parked, readings), limits).map(segment => {
    times = "{segment.span.start}-{segment.span.end}"
    if segment.trip is some(trip) {
      "trip {times} {trip.metres_during(segment.span)} m"
    } else {
      "stop {times}"
    }
  })
}

// Readings at one position, ten seconds apart.
fn stand(east: Int, seconds: Int) -> List<Int> { List.filled(seconds / 10 + 1, east) }

test "a drive between two stops is a trip" {
  expect describe(along_road(stand(0, 200) + [300, 600] + stand(900, 200)))
    == ["stop 0-200", "trip 200-230 900 m", "stop 230-430"]
}

test "a halt of under three minutes is part of the trip" {
  expect describe(along_road(stand(0, 200) + [300] + stand(600, 170) + [900] + stand(1200, 200)))
    == ["stop 0-200", "trip 200-410 1200 m", "stop 410-610"]
}

test "switching off makes a stop of a short halt" {
  readings = along_road(stand(0, 200) + [300] + stand(600, 60) + [900] + stand(1200, 200))
  expect describe(readings, [span(225, 275)])
    == ["stop 0-200", "trip 200-220 600 m", "stop 220-280", "trip 280-300 600 m", "stop 300-500"]
}

test "coverage can begin and end on the road" {
  readings = [0, 10, 20, 30, 700, 710, 720, 730].map(time => reading(time, time * 10))
  expect describe(readings) == ["trip 0-30 300 m", "trip 700-730 300 m"]
}

test "too few readings are neither a trip nor a stop" {
  expect describe([]) == []
  expect describe(along_road([0])) == []
  expect describe(along_road([0, 400, 800])) == []
}

test "a silence of over ten minutes is a gap, unless the van was parked" {
  expect describe([reading(0, 0), reading(600, 0)]) == ["stop 0-600"]
  expect describe([reading(0, 0), reading(601, 0)]) == []
  expect describe([reading(0, 0), reading(50_000, 10)], [span(5, 49_990)]) == ["stop 0-50000"]
}

test "parking doesn't explain waking up somewhere else, or years later" {
  expect describe([reading(0, 0), reading(50_000, 9000)], [span(5, 49_990)]) == []
  expect describe([reading(0, 0), reading(900_000_000, 0)], [span(0, 900_000_000)]) == []
}

test "a shuffle of a few van lengths isn't a trip, but shuffles add up to one" {
  expect describe(along_road(stand(0, 400) + stand(80, 200))) == ["stop 0-610"]
  expect describe(along_road(stand(0, 400) + stand(80, 200) + stand(160, 200)))
    == ["stop 0-610", "trip 610-620 160 m", "stop 620-820"]
}

test "a trip ends exactly where its stop is" {
  segments =
    cut(along_road(stand(0, 200) + stand(400, 200) + stand(480, 900)), LastingJumps {}, [], limits)
  expect segments.size == 3 and segments[1].to == segments[2].from
}

test "a signal that sits in the wrong place while the ignition is off makes no trip" {
  readings = along_road(stand(0, 300) + stand(each(101, 400), 900) + stand(0, 300))
  expect describe(readings, [span(305, 1215)]) == ["stop 0-1520"]
}

test "wandering during a stall adds no distance, and a stall makes no stop" {
  halt = stand(600, 40) + [340, 340] + stand(600, 40)
  expect describe(along_road(stand(0, 200) + [300] + halt + [900] + stand(1200, 200)), [
    span(265, 285),
  ]) == ["stop 0-200", "trip 200-350 1200 m", "stop 350-550"]
  expect describe(along_road(stand(0, 300) + [-250, -250] + stand(0, 290)), [span(305, 325)])
    == ["stop 0-620"]
}

test "a stray at either end of the coverage isn't backed up by a parked van's drift" {
  wandering = List.filled_by(60, at => [0, 0, 0, -150, 150][at % 5])
  expect describe(along_road([120] + wandering + [120]), [span(10, 600)]) == ["stop 0-610"]
}

test "a short hop between two deliveries is a trip" {
  readings = along_road(stand(0, 100) + [40, 110] + stand(150, 100))
  expect describe(readings, [span(5, 95), span(135, 225)])
    == ["stop 0-110", "trip 110-120 150 m", "stop 120-230"]
}

test "a hop is a trip even if the only reading between the turns of the key is at one end" {
  readings = along_road(List.filled(5, 0) + List.filled(5, 200), interval: 60)
  expect describe(readings, [span(0, 230), span(265, 540)])
    == ["stop 0-240", "trip 240-265 200 m", "stop 265-540"]
  expect describe(readings, [span(0, 275), span(310, 540)])
    == ["stop 0-275", "trip 275-300 200 m", "stop 300-540"]
}

test "a hop is a trip even if a reading comes from the second stop soon after the van left" {
  readings = along_road(List.filled(5, 0) + List.filled(5, 200), interval: 60)
  expect describe(readings, [span(0, 272), span(297, 540)])
    == ["stop 0-272", "trip 272-297 200 m", "stop 297-540"]
}

test "a signal that's astray across a brief turn of the key isn't a wait in traffic" {
  readings = along_road([0, 0, 0, 0, 180, 200, 200, 200, 200], interval: 30)
  expect describe(readings, [span(0, 135), span(140, 240)]) == ["stop 0-240"]
}

test "a long wait just after leaving is a stop of its own" {
  readings = along_road(List.filled(5, 0) + List.filled(7, 200), interval: 30)
  expect describe(readings, [span(0, 125)]) == ["stop 0-125", "trip 125-150 200 m", "stop 150-330"]
}

test "standing elsewhere is part of the stop only within 10 seconds of the turn of the key" {
  readings = along_road([0, 0, 0, 0, 0, 200, 200, 600, 1000, 1400], interval: 30)
  expect describe(readings, [span(30, 140)]) == ["stop 0-180", "trip 180-270 1400 m"]
  expect describe(readings, [span(30, 139)]) == ["stop 0-139", "trip 139-270 1400 m"]
}

test "once standing has placed the van, even its first readings don't make a wait part of the stop" {
  signal = List.filled(3, each(0, 200))
  readings = along_road([0, 0] + signal + [200, 200, 600, 1000, 1400], interval: 30)
  expect describe(readings, [span(35, 125)]) == ["stop 0-125", "trip 125-270 1400 m"]
}

type Drift = Int where -35 <= it <= 35
type Wander = Int where -340 <= it <= 340
type Anywhere = Int where -20_000 <= it <= 20_000
type Interval = Int where 1 <= it <= 600

test "a standing van with one stray reading has no trip" (
  drifts: List<(Drift, Drift)>,
  interval: Interval,
  stray: (u8, Anywhere),
) {
  var readings =
    List.filled_by(drifts.size, at => reading(at * interval, drifts[at].0, drifts[at].1))
  readings.push(reading(Int(stray.0) * interval / 4, stray.1))
  kept = cleaning.clean(readings, limits).kept
  expect cut(kept, LastingJumps {}, [], limits).all(segment => segment.trip is none)
}

test "a parked van is one stop, however its signal wanders" (wanders: List<(Wander, Wander)>) {
  var readings = along_road(stand(0, 300))
  for (east, north) in wanders { readings.push(reading(readings.size * 10, east, north)) }
  switched_on = readings.size * 10
  for _ in 0..30 { readings.push(reading(readings.size * 10, 0)) }

  expect describe(readings, [span(305, switched_on - 5)]) == ["stop 0-{switched_on + 290}"]
}
