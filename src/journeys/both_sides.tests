// A van that stands at one spot before it's switched off, and again after it's switched on.

import ../helpers { off, on, reading, spot }
import ../records { Track }
import ./results { discarded_times, entries_of, kinds_of, logged, shown_at }
import ./rounds { Round, Strays }
import ./tracks { Offset, Pause, Rate, standing }

// A parked van's tracker is silent for a while, and then sends a few fixes from up to 3 km off.
type BadFixes { silence: Pause, east: Offset, north: Offset, readings: Strays, interval: FixRate }
type FixRate = Int where 20 <= it <= 400
type BadNight = List<BadFixes> where 1 <= it.size <= 4

// The van stands at the depot for `idles` seconds on each side. One side has a reading within 10
// seconds of the key, and the other's is `unseen` seconds from it.
type Idling { idles: IdleSeconds, unseen: Rate, is_prompt_before: Bool }
type IdleSeconds = Int where 60 <= it <= 300

// The van drives to the depot at 1800, is switched off and on again, and drives on.
fn night_at_depot(night: [BadFixes], sleeps: Bool, idling: Idling) -> Track {
  var round = Round { interval: 10 }
  round.stand(300)
  round.drive(1800, 0)
  round.stand(idling.idles)
  if not idling.is_prompt_before { round.time += idling.unseen }
  round.track.events.push(off(round.time))

  round.time += if sleeps { 3600 } else { 60 }
  for fixes in night {
    (round.time, round.interval) = (round.time + fixes.silence, fixes.interval)
    for _ in 0..fixes.readings { round.report(fixes.east, fixes.north) }
  }

  (round.time, round.interval) = (round.time + 60, 10)
  round.track.events.push(on(round.time))
  if idling.is_prompt_before { round.time += idling.unseen }
  round.stand(idling.idles)
  round.drive(1800, 0)
  round.stand(300)
  round.track
}

test "a van that stands at one spot on both sides is there, wherever its signal went in between" (
  night: BadNight,
  sleeps: Bool,
  idling: Idling,
) {
  track = night_at_depot(night, sleeps, idling)
  (switched_off, switched_on) = (track.events[1].time, track.events[2].time)
  entries = entries_of(track)
  for it in track.readings.filter(it => it.point == spot(1800)) {
    if switched_off <= it.time < switched_on { continue }

    for entry in entries.filter(entry => entry.span.start <= it.time <= entry.span.end) {
      if entry.activity is :stop(at, _) { expect at.is_within(50_000, it.point) }
    }
  }

  discarded = discarded_times(track)
  far = track.readings.filter(it => {
    switched_off <= it.time < switched_on
      and not it.point.is_within(50_000, spot(1800))
      and not discarded.has(it.time)
  })

  if far.all(it => it.time - far[0].time <= 600) {
    expect kinds_of(track) == "stop trip stop trip stop gap"
    expect logged(track) == ([spot(0), spot(1800), spot(3600)], [1800, 1800])
  }
}

// The van idles at the depot until 290, and from 5000. Its tracker wakes with readings 700 m off.
fn woken_astray(times: [Int], switched_off: Int = 290, switched_on: Int = 5000) -> Track {
  Track {
    readings: standing(0, 300, 0) + times.map(time => reading(time, 700)) + standing(5000, 5300, 0),
    events: [on(0), off(switched_off), on(switched_on)],
  }
}

test "far readings are wandering for up to ten minutes, if one side is within 10 seconds of the key" {
  expect kinds_of(woken_astray([4000, 4300, 4600])) == "stop gap"
  expect kinds_of(woken_astray([4000, 4300, 4601])) == "stop gap stop trip stop gap"

  expect kinds_of(woken_astray([4000, 4300], 300, 4989)) == "stop gap"
  expect kinds_of(woken_astray([4000, 4300], 301, 4990)) == "stop gap"
  expect kinds_of(woken_astray([4000, 4300], 301, 4989)) != "stop gap"
}

test "the standing isn't put at a believed reading, if the tracker says `off` again just before it" {
  var track = woken_astray([3500, 3800, 4100, 4400, 4700])
  track.readings =
    standing(0, 300, 0) + [reading(800, 2000), reading(900, 2000)] + track.readings[30..]
  track.events.push(off(4699))
  shown = shown_at(5100, entries_of(track))
  expect shown is some(:stop(at, _)) and at == spot(0)
}

test "the standing isn't put at believed readings 510 m off, if the signal is back before the `on`" {
  back = List.filled_by(each(1, 3), at => reading(4900 + 20 * at, if at == 0 { 20 } else { 0 }))
  far = List.filled_by(3, at => reading(4000 + 301 * at, 510))
  track = Track {
    readings: standing(0, 300, 0) + far + back + standing(5000, 5300, 0),
    events: [on(0), off(290), on(5000)],
  }

  shown = shown_at(5100, entries_of(track))
  expect shown is some(:stop(at, _)) and at == spot(0)
}

test "a bad fix that's out of reach of the standing is discarded, and the standing isn't" {
  bad = [reading(360, -2216, -2773), reading(380, -2216, -2773)]
  track = Track {
    readings: standing(0, 300, 0) + bad + standing(471, 771, 0),
    events: [on(0), off(300), on(460)],
  }

  expect discarded_times(track) == [360, 380]
  expect kinds_of(track) == "stop gap"
}
