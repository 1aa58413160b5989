// One stray reading never creates a trip, and nor do too few true ones.

import ../helpers { along_road, off, on, reading, spot }
import ../records { Track }
import ./results { discarded_times, entries_of, kinds_of, trips_in }
import ./rounds { Round }
import ./tracks { Offset, standing }

// A day that may have motorways and hops next door, in which the van stands at both ends.
type Leg { speed: RoadSpeed, seconds: LegSeconds, then: Halt }
type RoadSpeed = Int where 8 <= it <= 49  // metres a second
type LegSeconds = Int where 30 <= it <= 400
type Halt = no_halt | red_light | idles | parks | sleeps
type Legs = List<Leg> where 1 <= it.size <= 4

// Returns the round, and how far east the van was in each second of it.
fn day_of(legs: [Leg], interval: Int) -> (Round, List<Int>) {
  var round = Round { interval }, truth = List.filled(400, 0)
  round.pass(400)
  for leg in legs {
    truth += List.filled_by(leg.seconds, at => round.east + at * leg.speed)
    round.pass(leg.seconds, leg.speed)
    if leg.then is :parks | :sleeps { round.track.events.push(off(round.time)) }

    match leg.then {
      :no_halt => {}
      :red_light => round.pass(90)
      :idles | :parks => round.pass(400)
      :sleeps => round.time += 3600
    }

    if leg.then is :parks | :sleeps { round.track.events.push(on(round.time)) }
    truth.grow_to(round.time, round.east)
  }

  round.pass(400)
  truth.grow_to(round.time, round.east)
  (round, truth)
}

type Aside = Int where 150 <= it <= 6000

test "one stray on any day makes no trip that the van didn't, even in place of a true reading" (
  legs: Legs,
  moment: u16,
  east: Offset,
  north: Aside,
) {
  may_be_left_at_light =
    legs.any(it => it.then is :sleeps) and legs.any(it => it.then is :red_light)
  for interval in [2, 10, 30, 60] {
    (round, truth) = day_of(legs, interval)
    trips = legs[..legs.size - 1].count(leg => leg.then is :idles | :parks | :sleeps) + 1

    // With rarer readings, a short drive may have too few to show it.
    is_well_seen = interval == 2 or interval == 10 and legs.all(leg => leg.then is not :sleeps)
    if is_well_seen { expect trips_in(round.track) == trips }

    second = Int(moment) * 7 % truth.size

    // Besides that second, it's tried at each turn of the key and somewhere on the road.
    driving = round.track.readings.filter(it => it.time > 0 and truth[it.time] > truth[it.time - 1])
    on_the_road = driving.get(moment % max(driving.size, 1))?.time else second
    for time in [second, on_the_road, on_the_road + 1]
        + round.track.events.map(it => Int(it.time)) {
      stray = reading(time, truth[time] + east, north)
      others = round.track.readings.filter(it => it.time != time)
      found = trips_in(Track { ..round.track, readings: others + [stray] })

      // The true readings alone can show a trip too many, if a sleeping van is taken to be at a
      // light.
      expect found <= trips
        or may_be_left_at_light and found <= trips_in(Track { ..round.track, readings: others })
    }
  }
}

test "a hop of 240 m is a gap, if a sleeping tracker gives too few readings to show a trip" {
  hop = Leg { speed: 8, seconds: 30, then: :sleeps }
  legs = [Leg { ..hop, seconds: 31 }, hop]
  expect kinds_of(day_of(legs, interval: 2).0.track) == "stop trip stop trip stop gap"
  expect kinds_of(day_of(legs, interval: 10).0.track) == "stop trip stop gap stop gap"
}

test "a sleeping tracker's one reading, kilometres off, makes no stop and no trip there" {
  legs = [Halt.sleeps, :idles].map(then => Leg { speed: 10, seconds: 300, then })
  track = day_of(legs, interval: 30).0.track
  stray = reading(each(1000, 2500, 4000), 3000, 3000)
  expect entries_of(Track { ..track, readings: track.readings + [stray] }) == entries_of(track)
}

test "a stray in place of the one reading on a fast stretch doesn't cut the trip in two" {
  road = [220, 788, 2138, 3488, 3668, 3668, 3668, 4478]
  var readings = along_road(List.filled(14, 0) + road + List.filled(14, 4478), interval: 30)
  readings[16] = reading(480, 2379, 692)
  expect kinds_of(Track { readings }) == "stop trip stop gap"
}

test "a stray on the way home doesn't cost the delivery that followed a silence" {
  home = List.filled_by(120, at => reading(3900 + 10 * at, 18_000 - 150 * at))
  truth = standing(0, 300, 0) + standing(3600, 3900, 18_000) + home + standing(5100, 5400, 0)
  readings = truth.map(it => if it.time == 4100 { reading(4100, 14_500) } else { it })
  expect discarded_times(Track { readings }) == [4100]
  expect kinds_of(Track { readings }) == "stop gap stop trip stop gap"
}

test "two strays at one spot don't move a standing van there" {
  readings = standing(0, 300, 0)
    + [reading(350, 1000)]
    + standing(355, 600, 0)
    + [reading(600, 1000)]
    + standing(660, 1000, 0)
  expect discarded_times(Track { readings }) == [350, 600]
  expect kinds_of(Track { readings }) == "stop gap"
}

test "a signal that's mostly right is believed, even if its first readings are wrong" {
  readings = along_road(List.filled_by(360, at => if at % 20 < 2 { 5000 } else { 0 }))
  expect discarded_times(Track { readings }).size == 36
  expect entries_of(Track { readings }).map(it => it.activity)
    == [:gap(none), :stop(spot(0), 0), :gap(none)]
}
