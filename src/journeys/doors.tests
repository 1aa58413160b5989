// Each delivery is a stop at its own door: up a dead end, along a street, or out of coverage.

import ../geo { Point }
import ../helpers { off, on, reading, span, spot }
import ../records { IgnitionEvent, Track }
import ../spans { Span }
import ./results { discarded_times, entries_of, kinds_of, logged, logged_along, shown_at }
import ./rounds { DriveSeconds, OffSeconds, Round, TownSpeed }

test "a delivery up a dead end is where its one reading puts it" {
  out = List.filled(5, 0) + [600, 1200, 1800]
  expect logged_along(out + [2100] + out.reversed(), [on(0), off(450), on(510)])
    == ([spot(0), spot(2100), spot(0)], [2100, 2100])
}

// The van drives up a dead end, is switched off at the door, and drives back.
type Call { speed: TownSpeed, drive: DriveSeconds, off_for: OffSeconds, reports: Reports }

// When the tracker sends a position, while the ignition is off.
type Reports = as_usual | at_off | at_on | halfway

fn round_to_dead_end(call: Call, interval: Int) -> Round {
  var round = Round { interval }
  round.pass(300)
  round.pass(call.drive, call.speed)

  (switched_off, switched_on) = (round.time, round.time + call.off_for)
  round.track.events += [off(switched_off), on(switched_on)]
  match call.reports {
    :as_usual => round.pass(call.off_for)
    :at_off => round.track.readings.push(reading(switched_off, round.east))
    :at_on => round.track.readings.push(reading(switched_on - 1, round.east))
    :halfway => round.track.readings.push(reading((switched_off + switched_on) / 2, round.east))
  }

  round.time = switched_on
  round.pass(call.drive, -call.speed)
  round.pass(300)
  round
}

test "a van that turns back is placed at the door, if any reading was taken there" (call: Call) {
  for interval in [5, 10, 30, 60] {
    round = round_to_dead_end(call, interval)
    expect discarded_times(round.track) == []

    (stops, _) = logged(round.track)
    expect stops.size == 3 and stops[1].is_within(10_000, spot(call.speed * call.drive))
  }
}

// The van hops along a street, and its tracker sleeps at each door after one last position.
type Hop { metres: HopMetres, seconds: HopSeconds, off_for: OffSeconds }
type HopMetres = Int where 160 <= it <= 400  // Less can be a crawl that passes for standing.
type HopSeconds = Int where 30 <= it <= 60   // After less, the parking may go on.
type Hops = List<Hop> where 1 <= it.size <= 5

test "each delivery along a street is a stop at its own door, however few the readings" (
  hops: Hops,
) {
  for interval in [2, 10, 30, 60] {
    var round = Round { interval }, calls = List<(Int, Point)>()
    round.pass(300)
    round.pass(200, speed: 10)
    for hop in hops {
      round.pass(hop.seconds, speed: hop.metres.ceil_div(hop.seconds))
      round.track.readings.push(reading(round.time, round.east))
      round.track.events += [off(round.time), on(round.time + hop.off_for)]
      calls.push((round.time + hop.off_for / 2, spot(round.east)))
      round.time += hop.off_for
    }

    round.pass(200, speed: 10)
    entries = entries_of(round.track)
    for (time, door) in calls {
      shown = shown_at(time, entries)
      expect shown is some(:stop(at, _)) and at.is_within(10_000, door)
    }
  }
}

test "a van that's switched off at doors 45 m apart has a stop for every three" {
  doors = List.filled_by(6, door => List.filled(5, 1800 + 45 * door)).flatten()
  var events = List<IgnitionEvent>()
  for door in 0..6 { events += [off(420 + 300 * door), on(660 + 300 * door)] }

  expect logged_along(List.filled(5, 0) + [600, 1200] + doors + List.filled(5, 3000), events)
    == ([spot(0), spot(1800), spot(1935), spot(3000)], [1800, 135, 1065])
}

// The next door along a street, where the van idles throughout, or else is switched off a while.
type NextDoor { metres: DoorMetres, minutes: DoorMinutes, parks: Bool }
type DoorMetres = Int where 20 <= it <= 140
type DoorMinutes = Int where 4 <= it <= 30
type Street = List<NextDoor> where 1 <= it.size <= 8

// Returns the round, and for each door a second of the stay there and where it is.
fn street_round(street: [NextDoor], interval: Int) -> (Round, List<(Int, Point)>) {
  var round = Round { interval }, calls = List<(Int, Point)>()
  round.stand(300)
  round.drive(1800, 0)
  for at, door in street {
    // Standing within 50 m is one stay, unless the van is switched off at both spots.
    is_told_apart = door.parks and street.get(at - 1)?.parks == true
    round.east += if is_told_apart { door.metres } else { max(door.metres, 51) }
    round.stand(2 * interval + 60)
    if door.parks {
      round.track.events += [off(round.time), on(round.time + 60 * door.minutes)]
    }

    calls.push((round.time + 60, spot(round.east)))
    round.stand(60 * door.minutes + 2 * interval + 60)
  }

  round.east += 200
  round.drive(1800, 0)
  round.stand(300)
  (round, calls)
}

test "each door of a street is within 100 m of its stop, and doors that are all so near are one" (
  street: Street,
) {
  for interval in [5, 30, 60] {
    (round, calls) = street_round(street, interval)
    entries = entries_of(round.track)
    for (time, door) in calls {
      shown = shown_at(time, entries)
      expect shown is some(:stop(at, _)) and at.is_within(10_000, door)
    }

    is_short = calls[0].1.is_within(10_000, calls[calls.size - 1].1)
    if is_short {
      expect kinds_of(round.track) == "stop trip stop trip stop gap"
    }
  }
}

// A delivery at which the van is switched off. It may be out of coverage, for so long on each side.
type Drop { speed: TownSpeed, drive: HopTime, idles: u8, off_for: OffSeconds, hole: (Lag, Lag)? }
type HopTime = Int where 30 <= it <= 240
type Lag = Int where 30 <= it <= 200
type Drops = List<Drop> where 1 <= it.size <= 5

// Returns the track, and when and where the van was switched off. It begins with a night's parking.
fn round_with_holes(drops: [Drop], interval: Int) -> (Track, List<(Span, Point)>) {
  var round = Round { interval, track: Track { events: [off(0), on(600)] } }
  var calls: List<(Span, Point)> = [(span(0, 600), spot(0))], holes = List<Span>()
  round.pass(600)
  for drop in drops {
    round.pass(drop.drive, drop.speed)
    round.pass(drop.idles)

    spell = span(round.time, round.time + drop.off_for)
    round.track.events += [off(spell.start), on(spell.end)]
    calls.push((spell, spot(round.east)))
    if drop.hole is some((before, after)) {
      holes.push(span(spell.start - before, spell.end + after))
    }

    round.pass(drop.off_for)
  }

  round.pass(400, speed: 10)
  round.track.readings.retain(it => not holes.any(hole => hole.start < it.time < hole.end))
  (round.track, calls)
}

// Readings that span three minutes leave a stop unmarked, as README.md says.
fn idles_in(stop: Span, track: Track) -> Bool {
  inside = track.readings.filter(it => stop.start <= it.time <= stop.end)
  inside.any(it => it.time - inside[0].time >= 180)
}

test "a delivery out of coverage has a stop to itself, which is at its door or else is guessed" (
  drops: Drops,
) {
  for interval in [5, 30, 60] {
    (track, calls) = round_with_holes(drops, interval)
    stops = entries_of(track).filter(it => it.activity is :stop(_, _))
    for (spell, door) in calls {
      if track.readings.any(it => spell.start - 30 < it.time < spell.end + 30) { continue }

      for stop in stops.filter(it => it.span.shared_with(spell) is not none) {
        expect calls.count(call => stop.span.shared_with(call.0) is not none) == 1
        expect stop.is_guessed
          or stop.activity is :stop(at, _) and at.is_within(10_000, door)
          or idles_in(stop.span, track)
      }
    }
  }
}
