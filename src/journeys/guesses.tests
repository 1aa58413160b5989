// A stop whose place no reading bears out is marked as a guess.

import csv
import ../export
import ../geo { Point }
import ../helpers { along_road, off, on, reading, span, spot }
import ../logbook { Entry }
import ../records { IgnitionEvent, Reading, Track }
import ../spans { Span }
import ./results { analyse_track, entries_of, kept_in }
import ./rounds { DriveSeconds, OffSeconds, Round, Side, TownSpeed }
import ./tracks { fidgeting_track }

// Each entry of the logbook, and the last cell of its row in CSV, which says whether it's guessed.
fn marked_entries(track: Track) -> List<(Entry, Text)> {
  rows = csv.rows(export.write(:logbook, analyse_track(track), []), ',')[1..]
  entries = entries_of(track)
  List.filled_by(entries.size, at => (entries[at], rows[at][rows[at].size - 1]))
}

// A drive through town, with a light near its end, and then a delivery.
type Errand { speed: TownSpeed, drive: DriveSeconds, arrival: Side, off_for: OffSeconds }
type Errands = List<Errand> where 1 <= it.size <= 4

// Returns the round, and for each delivery a second of it and where its door is.
fn town_round(errands: [Errand], interval: Int, sleeps: Bool) -> (Round, List<(Int, Point)>) {
  var round = Round { interval }, calls = List<(Int, Point)>()
  round.pass(300)
  for errand in errands {
    round.pass(errand.drive, errand.speed)
    round.pass(errand.arrival.waits)
    round.pass(errand.arrival.light, errand.speed)
    round.pass(errand.arrival.idles / 4)
    round.track.events += [off(round.time), on(round.time + errand.off_for)]
    calls.push((round.time + errand.off_for / 2, spot(round.east)))
    if sleeps { round.time += errand.off_for } else { round.pass(errand.off_for) }
  }

  round.pass(200, speed: 10)
  (round, calls)
}

test "a delivery that's shown away from its door is marked, unless its readings span 3 minutes" (
  errands: Errands,
) {
  for interval in [5, 30, 60] {
    (round, calls) = town_round(errands, interval, sleeps: true)
    entries = marked_entries(round.track)
    for (time, door) in calls {
      (shown, mark) = entries.first_where(it => time < it.0.span.end) else panic("it's in the day")
      inside = round.track.readings.filter(it => shown.span.start <= it.time <= shown.span.end)
      is_long = inside.any(it => it.time - inside[0].time >= 180)

      // The reading that bears it out may be 100 m off, and ten seconds' drive from the door.
      expect shown.activity is :stop(at, _)
        and (at.is_within(25_100, door) or mark == "true" or is_long)
    }
  }
}

test "nothing is marked if the tracker reports from each door" (errands: Errands) {
  for interval in [5, 30, 60] {
    (round, _) = town_round(errands, interval, sleeps: false)
    for (_, mark) in marked_entries(round.track) { expect mark != "true" }
  }
}

test "readings that span three minutes leave a stop unmarked, even if none is near its place" {
  // The place is the middle of the first three, which are far apart.
  (last, mark) = each((539, "true"), (540, "false"))
  scattered = [
    reading(360, 1800),
    reading(420, 2100, 150),
    reading(480, 1950, 300),
    reading(last, 2100, 300),
  ]
  track = Track {
    readings: along_road([0, 0, 0, 0, 600, 1200], interval: 60)
      + scattered
      + [reading(600, 2400), reading(660, 3000)],
    events: [on(0), off(355), on(560)],
  }

  (stop, shown) = marked_entries(track)[2]
  expect stop.activity is :stop(at, _) and scattered.all(it => not it.point.is_within(10_000, at))
  expect shown == mark
}

// The rule for a guess, second by second.
fn should_be_guessed(stop: Span, place: Point, kept: [Reading], events: [IgnitionEvent]) -> Bool {
  seconds_off = List
    .filled_by(stop.seconds(), at => stop.start + at)
    .filter(second => events.last_where(it => it.time <= second)?.is_on == false)
  is_borne_out = kept.any(it => {
    it.point.is_within(10_000, place)
      and seconds_off.any(second => second - 10 <= it.time <= second + 1 + 10)
  })

  inside = kept.filter(it => stop.start <= it.time <= stop.end)
  is_long = inside.any(it => it.time - inside[0].time >= 180)
  not seconds_off.is_empty() and not is_borne_out and not is_long
}

test "whatever is reported, just the guessed stops and the trips to them are marked" (seed: u16) {
  track = fidgeting_track(seed)
  kept = kept_in(track)

  // Midnight may split an entry, so each run of one kind is judged whole.
  entries = marked_entries(track)
  runs = entries.chunks_by(it => it.0.activity.kind()).list()
  for at, run in runs {
    judged = if run[0].0.activity is :trip(_, _) { runs.get(at + 1) else run } else { run }
    whole = span(judged[0].0.span.start, judged[judged.size - 1].0.span.end)
    is_guessed = judged[0].0.activity is :stop(place, _)
      and should_be_guessed(whole, place, kept, track.events)
    for (entry, mark) in run {
      expect mark == if entry.activity is :gap(_) { "" } else { "{is_guessed}" }
    }
  }
}

test "the drawn tracks have guessed stops, and others" {
  marks = List.filled_by(20, seed => marked_entries(fidgeting_track(seed))).flatten()
  stops = marks.filter(it => it.0.activity is :stop(_, _))
  expect stops.count(it => it.1 == "true") >= 10 and stops.count(it => it.1 == "false") >= 10
}
