// A parked van's wandering signal moves no stop, and adds no distance.

import ../geo { Point }
import ../helpers { along_road, off, on, spot }
import ../records { Track }
import ./results { analyse_track, entries_of, kinds_of, logged, logged_along }
import ./rounds { Astray, Round, Wander, Wanders }
import ./tracks { Blip }

// What shows where the van is: it stands with the ignition on, or else its first readings do.
type Sighting = before | after | both | first_readings

// If it `wanders_at_once`, the signal goes astray after just three readings.
type Visit {
  is_next_door: Bool,
  sighting: Sighting,
  wanders: Wanders,
  wanders_at_once: Bool = false,
}

type Visits = List<Visit> where 1 <= it.size <= 4

fn Round.visit(edit self, visit: Visit) {
  if visit.is_next_door {
    @drive(180, 0)
  } else {
    @drive(1200, 0)
    @drive(0, 600)
  }

  if visit.sighting is :before | :both { @stand(120) }
  switched_off = @time
  @track.events.push(off(switched_off))
  settled = if visit.sighting is :first_readings { 180 } else { 60 }
  @stand(if visit.wanders_at_once { 3 * @interval } else { settled })
  @wander(visit.wanders)
  while @time < switched_off + 30 { @report() }  // Any less is a stall.
  @track.events.push(on(@time))
  if visit.sighting is :after | :both { @stand(120) }
}

// Returns the track, and where the van stopped.
fn round_of(visits: [Visit], interval: Int) -> (Track, List<Point>) {
  var round = Round { interval }, stops: List<Point> = [spot(0)]
  round.stand(300)
  for visit in visits {
    round.visit(visit)
    stops.push(spot(round.east, round.north))
  }

  round.drive(1200, 0)
  round.stand(300)
  stops.push(spot(round.east, round.north))
  (round.track, stops)
}

// The same visits, with a signal that stays where the van is.
fn steadied(visits: [Visit]) -> List<Visit> {
  visits.map(visit => Visit {
    ..visit,
    wanders: visit.wanders.map(it => Wander { ..it, east: 0, north: 0 }),
  })
}

// The times of the readings that were taken with the ignition on, and discarded as jumps.
fn blamed_while_running(track: Track) -> List<Int> {
  blamed = analyse_track(track).discards.filter(it => it.reason == :jump).map(it => it.source.line)
  blamed.filter(time => track.events.last_where(it => it.time <= time)?.is_on else true)
}

test "wandering with the ignition off moves no stop, and changes no trip's distance" (
  visits: Visits,
) {
  for interval in [1, 10, 60] {
    (track, doors) = round_of(visits, interval)
    (stops, distances) = logged(track)
    expect stops == doors
    expect blamed_while_running(track) == []
    expect distances == logged(round_of(steadied(visits), interval).0).1
  }
}

test "a wandering reading that's discarded changes no distance" {
  leap = Wander { east: 0, north: 101, readings: 0, sleeps: true }
  visits = [
    Visit {
      is_next_door: false,
      sighting: :first_readings,
      wanders: [Wander { ..leap, north: 211 }],
    },
    Visit { is_next_door: true, sighting: :both, wanders: [leap] },
    Visit { is_next_door: false, sighting: :after, wanders: [] },
  ]
  expect logged(round_of(visits, 1).0) == logged(round_of(steadied(visits), 1).0)
}

test "a parked van's leaping signal doesn't cost a delivery next door" {
  leap = Wander { east: 0, north: 144, readings: 0, sleeps: false }
  visits = [
    Visit {
      is_next_door: false,
      sighting: :first_readings,
      wanders: [leap, Wander { ..leap, east: 94, north: 35 }],
    },
    Visit { is_next_door: true, sighting: :first_readings, wanders: [] },
    Visit {
      is_next_door: true,
      sighting: :both,
      wanders: [Wander { east: -173, north: 0, readings: 0, sleeps: true }],
    },
  ]
  (track, doors) = round_of(visits, 1)
  expect logged(track) == (doors, logged(round_of(steadied(visits), 1).0).1)
}

test "two leaps of a parked van's signal don't condemn the delivery between them" {
  // The signal is 400 m off as the van leaves one door, and goes there again at the next.
  first = List.filled(300, 0) + List.filled_by(100, at => at * 4) + List.filled(100, 400)
  second = List.filled_by(18, at => -10 * at) + List.filled(100, -180) + List.filled(700, 300)
  track = Track {
    readings: along_road(first + List.filled(60, 0) + second, interval: 1),
    events: [on(0), off(200), on(500), off(578)],
  }

  expect kinds_of(track) == "stop trip stop gap"
  expect entries_of(track)[1].activity == :trip(spot(-180), 180)
}

test "a signal that leaps back as the van is switched on makes no gap" {
  positions = List.filled(200, 0) + List.filled(each(795..805), 400) + List.filled(200, 0)
  track = Track {
    readings: along_road(positions, interval: 1),
    events: [on(0), off(100), on(1000)],
  }

  expect kinds_of(track) == "stop gap"
}

test "wandering changes nothing around a van that leaves with its ignition off" (
  first: Wanders,
  rest: (Astray, Astray),
  second: Wanders,
) {
  for interval in [1, 10, 60] {
    var round = Round { interval }
    round.stand(300)
    round.track.events.push(off(round.time))
    round.report()
    round.wander(first)
    round.rest_astray(rest.0, rest.1)
    round.east += 10 * interval
    round.drive(1800 - round.east, 0)

    round.stand(120)
    round.track.events.push(off(round.time))
    round.stand(180)
    round.wander(second)
    expect logged(round.track) == ([spot(0), spot(1800)], [1800])
  }
}

test "a signal that's astray when the van is towed adds no stop and no distance" {
  wander = [0, 0, 0, 0, -75] + List.filled(20, -150)
  expect logged_along(wander + [600, 1200, 1800, 1800, 1800, 1800], [on(0), off(120)])
    == ([spot(0), spot(1800)], [1800])
}

test "a lost event doesn't let the signal wander at the next stop" {
  visit = [1800, 1800, 1800, 1875] + List.filled(20, 1950) + [1875, 1800, 1800, 1800]
  positions = [0, 0, 0, 0, 600, 1200] + visit + [2400, 3000, 3000, 3000, 3000]
  expect logged_along(positions, [off(0), off(480), on(1860)])
    == ([spot(0), spot(1800), spot(3000)], [1800, 1200])
}

test "wandering changes nothing if the key is turned for a moment meanwhile" (
  first: Wanders,
  rest: (Astray, Astray),
  second: Wanders,
  seconds_on: Blip,
) {
  for interval in [1, 10, 60] {
    var round = Round { interval }
    round.stand(300)
    round.track.events.push(off(round.time))
    round.report()
    round.wander(first)
    round.track.events += [on(round.time + 125), off(round.time + 125 + seconds_on)]
    round.rest_astray(rest.0, rest.1)
    round.wander(second)

    round.track.events.push(on(round.time))
    round.drive(1800, 0)
    round.stand(300)
    expect logged(round.track) == ([spot(0), spot(1800)], [1800])
  }
}

type Shake = Int where -15 <= it <= 15
type Shakes = List<(Shake, Shake)> where 1 <= it.size <= 7

test "a brief turn of the key changes nothing while a wandering signal shakes" (
  rest: (Astray, Astray),
  shakes: Shakes,
  turned_at: u8,
  seconds_on: Blip,
) {
  for interval in [1, 10, 30, 60] {
    var round = Round { interval }
    round.stand(300)
    round.track.events.push(off(round.time))
    round.stand(180)

    turned = round.time + 120 + turned_at
    round.track.events += [on(turned), off(turned + seconds_on)]
    for at in 0..900 / interval {
      (east, north) = shakes[at % shakes.size]
      round.report(rest.0 * 9 / 10 + east, rest.1 * 9 / 10 + north)
    }

    round.track.events.push(on(round.time))
    round.drive(1800, 0)
    round.stand(300)
    expect logged(round.track) == ([spot(0), spot(1800)], [1800])
  }
}

test "turning the key for a moment doesn't move the van to where its signal is" {
  wander = List.filled(11, 300) + List.filled(11, -300)
  positions = [0, 0, 0, 0] + wander + [0, 600, 1200, 1200, 1200, 1200]
  expect logged_along(positions, [on(0), off(120), on(605), off(615), on(1560)])
    == ([spot(0), spot(1200)], [1200])
}

test "turning the key for a moment doesn't move the van if its signal shakes by 20 m just then" {
  wander = List.filled(7, 300) + List.filled(8, 320) + List.filled(7, 0)
  positions = [0, 0, 0, 0] + wander + [0, 600, 1200, 1200, 1200, 1200]
  expect logged_along(positions, [on(0), off(120), on(615), off(635), on(1560)])
    == ([spot(0), spot(1200)], [1200])
}
