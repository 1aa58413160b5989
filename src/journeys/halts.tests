// A wait in traffic is part of its trip, and isn't taken for the stop beside it.

import ../geo { Point }
import ../helpers { along_road, off, on, reading, span, spot }
import ../records { Reading, Track }
import ./results { entries_of, kept_in, logged }
import ./rounds { Round, Side, Wander, Wanders }
import ./tracks { Blip, fidgeting_track }

// Drives 2 km to a delivery and 2 km on. `meanwhile` follows the first three readings there.
fn round_with_lights(interval: Int, before: Side, after: Side, meanwhile: fn(edit Round)) -> Round {
  var round = Round { interval }
  round.pass(300)
  round.pass(200 - before.light, speed: 10)
  round.pass(before.waits)
  round.pass(before.light, speed: 10)
  round.pass(before.idles)

  round.track.events.push(off(round.time))
  round.pass(180)
  meanwhile(edit round)
  round.track.events.push(on(round.time))

  round.pass(after.idles)
  round.pass(after.light, speed: 10)
  round.pass(after.waits)
  round.pass(200 - after.light, speed: 10)
  round.pass(300)
  round
}

fn Round.expect_only_the_delivery(self, before: Side, after: Side) {
  expect logged(@track) == ([spot(0), spot(2000), spot(4000)], [2000, 2000])

  // Midnight may split the delivery.
  parts = entries_of(@track).filter(it => it.activity is :stop(at, _) and at == spot(2000))
  delivery = span(parts[0].span.start, parts[parts.size - 1].span.end)
  switched_off = @track.events[1].time
  switched_on = @track.events[@track.events.size - 1].time

  // The last 100 m on either side, or ten seconds, may be taken for drift.
  expect switched_off - before.idles - 10 <= delivery.start <= switched_off
  expect switched_on <= delivery.end <= switched_on + after.idles + 10
}

test "a wait in traffic is part of the trip, however near the stop and whenever it's seen" (
  before: Side,
  after: Side,
  wanders: Wanders,
) {
  for interval in [1, 10, 20, 30, 60] {
    // Each side is also tried without its idling, which would hide the light.
    for arrival in [before, Side { ..before, idles: 0 }] {
      for departure in [after, Side { ..after, idles: 0 }] {
        round = round_with_lights(interval, arrival, departure, (edit it) => it.wander(wanders))
        round.expect_only_the_delivery(arrival, departure)
      }
    }
  }
}

test "a wait in traffic is part of the trip, even beside a delivery that runs past midnight" {
  side = Side { light: 16, waits: 40, idles: 0 }
  night = List.filled(5, Wander { east: 0, north: 0, readings: 230, sleeps: true })
  round_with_lights(60, side, side, (edit it) => it.wander(night))
    .expect_only_the_delivery(side, side)
}

// The key is turned for a moment, while the signal rests `east` of the van.
fn Round.turn_key_astray(edit self, east: Int, seconds_on: Int) {
  @track.events += [on(@time + 125), off(@time + 125 + seconds_on)]
  @rest_astray(east, 0)
  @rest_astray(east, 0)
}

test "a signal that wanders to the next light doesn't back it up, even if the key is turned" (
  before: Side,
  after: Side,
  seconds_on: Blip,
) {
  departure = Side { ..after, idles: 0 }
  for interval in [10, 20, 30, 60] {
    round = round_with_lights(interval, before, departure, (edit it) => {
      it.turn_key_astray(10 * after.light, seconds_on)
      it.pass(60)
    })

    round.expect_only_the_delivery(before, departure)
  }
}

test "a sleeping van is taken to be at a light, if that's the only standing within 30 seconds" {
  // It waits at 600 until 24 seconds before it's switched off, and is next seen at the door.
  woken = List.filled_by(6, at => reading(4036 + 60 * at, 840))
  track = Track {
    readings: along_road([0, 0, 0, 0, 0, 600, 600], interval: 60) + woken,
    events: [on(0), off(384), on(4000)],
  }

  expect logged(track) == ([spot(0), spot(600), spot(840)], [600, 240])
}

// The van waits at a corner, and then stands at a door nearby. Both times are in tens of seconds.
type Detour { waits: Tens, north: DetourMetres, stands: Tens }
type Tens = Int where 3 <= it <= 17
type DetourMetres = Int where 101 <= it <= 249
type Detours = List<Detour> where 1 <= it.size <= 3

test "waits at a corner are a stop just if they add up to three minutes, however long the detours" (
  detours: Detours,
  last_wait: Tens,
) {
  var round = Round { interval: 10 }
  round.stand(300)
  round.drive(1800, 0)
  for at, detour in detours {
    for _ in 0..=detour.waits { round.report() }

    // No two doors are close together.
    (east, north) = [(0, detour.north), (0, -detour.north), (detour.north, 0)][at]
    for _ in 0..=detour.stands { round.report(east, north) }
  }

  round.stand(10 * last_wait)
  round.drive(1800, 0)
  round.stand(300)
  waited = 10 * (detours.sum(it => it.waits) + last_wait)
  corner = if waited >= 180 { [spot(1800)] } else { List<Point>() }
  expect logged(round.track).0 == [spot(0)] + corner + [spot(3600)]
}

fn seconds_near(place: Point, readings: [Reading]) -> Int {
  var seconds = 0
  for at in 1..readings.size {
    if readings[at - 1..at + 1].all(it => it.point.is_within(10_000, place)) {
      seconds += readings[at].time - readings[at - 1].time
    }
  }

  seconds
}

test "whatever is reported, a van that isn't switched off is near one spot for 3 minutes of a stop" (
  seed: u16,
) {
  track = Track { readings: fidgeting_track(seed).readings }
  kept = kept_in(track)
  for run in entries_of(track).chunks_by(it => it.activity.kind()) {
    :stop(place, _) = run[0].activity else continue
    inside = kept.filter(it => run[0].span.start <= it.time <= run[run.size - 1].span.end)

    // A halt beside that spot gives the stop's place, if it has more readings.
    east = ((place.longitude() - 5.0) * 68_678.0).round().to_int() else panic("it's on the map")
    expect seconds_near(place, inside) >= 180
      or List.filled_by(201, at => spot(east - 100 + at)).any(it => seconds_near(it, inside) >= 180)
  }
}
