// Which gaps --count-gaps counts, and that it counts each of them once.

import zone { Zone }
import ../addresses { Address }
import ../export
import ../fleet
import ../helpers { along_road, off, on, reading, span, spot }
import ../input { Input }
import ../logbook { Entry, Totals }
import ../plan { Delivery, Line }
import ../records { IgnitionEvent, Reading, Track }
import ../thresholds { Thresholds }
import ./results { counted_in, kinds_of, pages_of, shown_at, trips_in }
import ./rounds { Moves, Round, Strays }
import ./tracks { Blip, Jump, Offset, Rate, Run, jumping_track, standing, track_of, unseen_errand }

test "a gap's line has to be over 100 m to count" {
  expect counted_in(Track { readings: unseen_errand(99) }) == []
  expect counted_in(Track { readings: unseen_errand(101) }) == [101, 101]
}

test "a gap counts whether trips or stops lie on either side of it" {
  (speed_before, speed_after) = (each(0, 10), each(0, 10))
  var round = Round { interval: 10 }
  round.pass(300, speed_before)
  round.go_to(round.east - 10 * speed_before + 5000, :silent)
  round.pass(300, speed_after)
  expect counted_in(round.track) == [5000]
}

test "each unseen drive is counted, even if the tracker sends bad fixes meanwhile" (moves: Moves) {
  for interval in [2, 10, 60] {
    var round = Round { interval }, place = 0, unseen = List<Int>()
    round.pass(900)
    for move in moves {
      place = (place + if move.skips_one { 2 } else { 1 }) % 3
      if move.passage is not :seen { unseen.push((1800 * place - round.east).abs()) }
      round.go_to(1800 * place, move.passage)
      round.pass(900)
    }

    // Slow first fixes can misplace the gap's end by their 600 m.
    slack = if moves.any(it => it.passage is :slow_fix(_)) { 600 } else { 0 }
    counted = counted_in(round.track)
    expect counted.size == unseen.size
    for at, metres in unseen { expect (counted[at] - metres).abs() <= slack }
  }
}

test "a signal that only jumps has no gap counted" (jump: Jump) {
  for interval in [5, 60, 200, 360, 600] {
    expect counted_in(jumping_track(jump, interval).0) == []
  }
}

test "a jump in the middle of a drive isn't counted" {
  road = List.filled_by(200, at => 100 * at + if at < 100 { 0 } else { 5000 })
  track = Track { readings: along_road(road) }
  expect kinds_of(track) == "trip gap trip gap"
  expect counted_in(track) == []
}

// A sleeping tracker wakes, and sends a few readings from up to 3 km off.
type Waking { east: Offset, north: Offset, readings: Strays }
type Wakings = List<Waking> where it.size <= 5

test "a parked van's signal isn't counted, wherever it is each time that the tracker wakes" (
  wakings: Wakings,
  seconds_before_off: Blip,
  seconds_unseen: u8,
  drives_off: Bool,
) {
  for interval in [10, 60, 1200] {
    var round = Round { interval: 10 }
    round.stand(300)
    round.time += seconds_before_off
    round.track.events.push(off(round.time))
    round.interval = interval
    for waking in wakings {
      round.time += 1200
      for _ in 0..waking.readings { round.report(waking.east, waking.north) }
    }

    round.time += 1200
    round.track.events.push(on(round.time))
    (round.time, round.interval) = (round.time + seconds_unseen, 10)
    (set_off, speed) = (round.time, if drives_off { 10 } else { 0 })
    round.pass(300, speed)
    entries = pages_of(round.track, counts_gaps: true)[0].entries
    switched_off = span(round.track.events[1].time, round.track.events[2].time)

    // The signal can be wrong on arrival, which can't be told from a hop.
    left_in = shown_at(switched_off.start, entries)
    is_misplaced = left_in is some(:stop(at, _)) and not at.is_within(10_000, spot(0))
    expect entries.filter(it => it.is_counted).all(gap => {
      // A gap may take in the first seconds of the drive.
      is_driven = gap.counted_metres() == speed * (gap.span.end - set_off)
      is_driven or is_misplaced and gap.span.shared_with(switched_off) is none
    })
  }
}

test "a parked van's signal isn't counted while the tracker is awake, unless it's taken for a tow" (
  wakings: Wakings,
  pause: Rate,
) {
  for interval in [5, 20, 60] {
    var round = Round { interval }
    round.stand(300)
    round.track.events.push(off(round.time))
    round.stand(180)
    for waking in wakings {
      round.time += pause
      for _ in 0..waking.readings * waking.readings * 5 {
        round.report(waking.east / 3, waking.north / 3)
      }
    }

    round.stand(180)
    round.track.events.push(on(round.time))
    round.stand(300)
    expect counted_in(round.track) == [] or trips_in(round.track) > 0
  }
}

test "a signal that's wrong on arrival can't be told from a hop, if there was time for one" {
  (switched_off, counted) = each((300, List<Int>()), (321, [250]))
  road = List.filled_by(30, at => reading(3950 + 10 * at, 90 + 100 * at))
  readings = standing(0, 300, 0) + [reading(1521, 0, -250), reading(2731, 0, 301)] + road
  expect counted_in(Track { readings, events: [on(0), off(switched_off), on(3941)] }) == counted
}

test "wandering isn't counted if the ignition was still on for 10 seconds after the last reading" {
  readings = standing(0, 300, 0) + standing(1500, 1520, -500) + standing(2720, 3020, 0)
  expect counted_in(Track { readings, events: [on(0), off(300), on(2720)] }) == []
}

test "a gap isn't counted if it starts at a stop that a wandering signal misplaced" {
  astray = [
    reading(1526, -183, -446),
    reading(1536, -183, -446),
    reading(2746, 4, 18),
    reading(2756, 4, 18),
  ]
  road = List.filled_by(30, at => reading(4000 + 10 * at, 50 + 100 * at))
  track = Track {
    readings: standing(0, 300, 0) + astray + road,
    events: [on(0), off(326), on(3966)],
  }

  expect kinds_of(track) == "stop trip stop gap stop trip gap"
  expect counted_in(track) == []
}

// The van stands at the depot until it's switched off at 290, and is next seen 3 km away at 1200.
fn counted_after_parking(later: [Reading], events: [IgnitionEvent]) -> List<Int> {
  counted_in(Track { readings: standing(0, 300, 0) + later, events: [on(0), off(290)] + events })
}

test "a move with the ignition off counts once the van stands there for 30 seconds with it on" {
  there = standing(1200, 1800, 3000)
  expect counted_after_parking(there, []) == []
  expect counted_after_parking(there, [on(1761)]) == []
  expect counted_after_parking(there, [on(1760)]) == [3000]
}

test "a move with the ignition off counts if the van is next seen on the road" {
  road = List.filled_by(30, at => reading(1200 + 10 * at, 3000 + 100 * at))
  expect counted_after_parking(road, []) == [3000]
}

test "a move counts if the tracker was silent for over 10 minutes with the ignition on" {
  there = standing(1200, 1800, 40_000)
  expect counted_after_parking(there, [on(400), off(1000)]) == []
  expect counted_after_parking(there, [on(400), off(1001)]) == [40_000]
}

test "standing at the depot again doesn't make the way to a wandering signal count" {
  later = standing(1200, 1220, 501) + standing(2400, 2700, 0)
  expect counted_after_parking(later, [on(2400)]) == []
}

test "an unseen drive after a move with the ignition off counts, unless it ends where that began" {
  (east, counted) = each((499, List<Int>()), (501, [2499]), (9000, [6000]))
  later = standing(1200, 1800, 3000) + standing(3000, 3300, east)
  expect counted_after_parking(later, [on(1800)]) == counted
}

// The van is switched off at a stop, and its `on` is lost with the coverage for so many minutes.
type LostStart { idles: u8, off_for: ParkedSeconds, unseen: LostMinutes, resumes_standing: Bool }
type ParkedSeconds = Int where 240 <= it <= 3000
type LostMinutes = Int where 11 <= it <= 60
type LostStarts = List<LostStart> where 1 <= it.size <= 4

test "a round's whole distance is counted, however long the van idled before each lost `on`" (
  starts: LostStarts,
) {
  for interval in [5, 30, 60] {
    var round = Round { interval }
    round.pass(300)
    for start in starts {
      round.pass(300, speed: 10)
      round.pass(start.idles)
      round.track.events.push(off(round.time))
      round.pass(start.off_for)
      (round.time, round.east) = (round.time + 60 * start.unseen, round.east + 300 * start.unseen)

      // The tracker says that it's on with its first position, or else further along the road.
      round.time = round.time.round_up(interval)
      if not start.resumes_standing { round.pass(300, speed: 10) }
      round.track.events.push(on(round.time))
      round.pass(300)
    }

    pages = pages_of(round.track, counts_gaps: true)
    expect (logbook.totals(pages).metres - round.east).abs() <= 3 * starts.size
  }
}

test "an `on` that comes before the first position is believed, though the drive is then too fast" {
  road = List.filled_by(30, at => reading(300 + 10 * at, 100 * at))
  readings = standing(0, 300, 0) + road + standing(600, 1030, 3000) + standing(1740, 2040, 6300)
  (switched_on, counted) = each((1681, List<Int>()), (1740, [3300]))
  expect counted_in(Track { readings, events: [on(0), off(600), on(switched_on)] }) == counted
}

test "a lost `on` doesn't count from a stop that the van was towed to, or that a gap led to" {
  road = List.filled_by(30, at => reading(300 + 10 * at, 100 * at))
  resumed = List.filled_by(30, at => reading(9000 + 10 * at, 12_000 + 100 * at))
  readings = standing(0, 300, 0) + road + standing(600, 900, 3000) + resumed
  expect counted_in(Track { readings, events: [on(0), off(600)] }) == [9000]
  expect counted_in(Track { readings, events: [on(0), off(290)] }) == []

  unseen = standing(0, 300, 0) + standing(4200, 4500, 3000) + resumed
  expect counted_in(Track { readings: unseen, events: [on(0), off(4200)] }) == [3000]
}

// The tracker is silent for some minutes or days before each run of readings.
type Silence = minutes(u8) | days(SilentDays) | until_midnight(SilentDays)
type SilentDays = Int where 0 <= it <= 40
type Sightings = List<(Silence, Run)> where it.size <= 8

fn patchy_track(sightings: [(Silence, Run)]) -> Track {
  var track = Track {}, time = 80_000
  for (silence, run) in sightings {
    time += match silence {
      :minutes(minutes) => 60 * Int(minutes)
      :days(days) => 86_400 * days
      :until_midnight(days) => 86_400 * (days + 1) - time % 86_400
    }

    seen = track_of([run], start: time)
    track.readings += seen.readings
    track.events += seen.events
    time += run.interval * run.readings
  }

  track
}

fn expect_gaps_counted_once(sightings: [(Silence, Run)]) {
  pages = pages_of(patchy_track(sightings), counts_gaps: true)
  entries = pages.flat_map(page => page.entries)
  for rows in entries.chunks_by(it => it.activity.kind()) {
    expect rows[..rows.size - 1].all(it => not it.is_counted)

    (first, last) = (rows[0], rows[rows.size - 1])
    if last.is_counted {
      // The gap runs on through any days that are left out.
      resumed =
        entries.first_where(it => it.span.start >= last.span.end) else panic("it has an end")
      expect last.activity is :gap(some(metres))
        and 100 <= metres <= 50 * (resumed.span.start - first.span.start) + 151
    }
  }

  (whole, days) = (logbook.totals(pages), pages.map(page => logbook.totals([page])))
  expect whole.metres == days.sum(day => day.metres)
  expect whole.counted_gap_metres == days.sum(day => day.counted_gap_metres)
}

test "whatever is reported, a gap counts at most once, on its last row, and the days add up" (
  sightings: Sightings,
) {
  expect_gaps_counted_once(sightings)
}

test "a gap counts once if it ends at midnight, and its only row is short" {
  idling = Run { leap: 0, pace: none, interval: 9, readings: 22, switches_on: none }
  expect_gaps_counted_once([
    (:minutes(50), idling),
    (:days(0), Run { ..idling, pace: 49, interval: 60, readings: 28 }),
    (:until_midnight(32), Run { ..idling, pace: -25, interval: 2, readings: 5 }),
  ])
}

test "whatever is reported, --count-gaps changes nothing but the gaps that it counts" (
  sightings: Sightings,
) {
  given = Input { tracks: Map.of_pairs([("van", patchy_track(sightings))]) }
  known = [Address { name: "Depot", point: spot(0), radius: 30_000 }]
  planned = List.filled_by(4, at => Line {
    number: at + 2,
    delivery: Delivery {
      van: "van",
      address: "Depot",
      window: span(80_000 + 3000 * at, 81_000 + 3000 * at),
    },
  })

  limits = Thresholds { min_visits: 1 }
  plain = fleet.analyse(given, known, limits, Zone.new_utc(), planned)
  counting = fleet.analyse(given, known, limits, Zone.new_utc(), planned, counts_gaps: true)
  for wanted in [export.Table.places, :discarded, :deliveries] {
    expect export.write(wanted, counting, ["a.csv"]) == export.write(wanted, plain, ["a.csv"])
  }

  (before, after) = (plain.logbooks[0].pages, counting.logbooks[0].pages)
  expect after.flat_map(page => page.entries).map(it => Entry { ..it, is_counted: false })
    == before.flat_map(page => page.entries)

  sum = logbook.totals(after)
  expect Totals { ..sum, metres: sum.metres - sum.counted_gap_metres, counted_gap_metres: 0 }
    == logbook.totals(before)
}
