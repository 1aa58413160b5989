// Drives an imaginary van, spoils its records as a real tracker would, and compares the logbook
// with what really happened.

import random
import ./helpers { off, on, reading, spot }
import ./logbook { Totals }
import ./records { Track }
import ./journeys/results { analyse_track, pages_of, trips_in }
import ./journeys/tracks { Offset, Pause, Step }

type Tracker { interval: Int, sleeps: Bool, reports_ignition: Bool }

type Journey {
  tracker: Tracker,
  rng: random.Rng,
  track: Track = Track {},
  truth: Totals = Totals {},
  stops: List<(Int, Int)> = [],
  spoiled_lines: List<Int> = [],
  time: Int = 70_000,  // In the evening, so that the round runs past midnight.
  east: Int = 0,
  north: Int = 0,
}

// Lets a second pass. A reading is off by up to `noise` each way, and now and then by kilometres.
fn Journey.tick(edit self, noise: Int) {
  if @time % @tracker.interval == 0 {
    var east = @east + @rng.between(-noise, noise), north = @north + @rng.between(-noise, noise)
    if @time % (@tracker.interval * 97) == 0 {
      north += @rng.between(5000, 50_000)
      @spoiled_lines.push(@time)
    }

    @track.readings.push(reading(@time, east, north))
  }

  @time += 1
}

fn Journey.stand(edit self, seconds: Int) {
  for _ in 0..seconds { @tick(noise: 15) }
}

// Drives a few blocks, at about 40 km/h, with a red light after some of them.
fn Journey.drive(edit self) {
  blocks = @rng.between(2, 6)
  for block in 0..blocks {
    if block > 0 and @rng.chance(0.5) { @stand(@rng.between(5, 120)) }

    goes_east = @rng.chance(0.5)
    for _ in 0..@rng.between(60, 150) {
      if goes_east { @east += 11 } else { @north += 11 }
      @truth.metres += 11
      @tick(noise: 4)
    }
  }

  @truth.trips += 1
}

fn Journey.deliver(edit self) {
  @stops.push((@east, @north))
  (idle_before, idle_after) = (@rng.between(60, 200), @rng.between(60, 200))
  @stand(idle_before)
  if @tracker.reports_ignition {
    @truth.idling += idle_before + idle_after
    @track.events.push(off(@time))
    for _ in 0..@rng.between(40, 3000) {
      if @tracker.sleeps { @time += 1 } else { @tick(noise: 60) }
    }

    @track.events.push(on(@time))
  } else {
    @stand(@rng.between(150, 3000))
  }

  @stand(idle_after)
}

fn round_of_deliveries(tracker: Tracker, seed: Int) -> Journey {
  var journey = Journey { tracker, rng: random.new(seed) }
  if tracker.reports_ignition { journey.track.events.push(on(journey.time)) }

  journey.deliver()
  for _ in 0..10 {
    journey.drive()
    journey.deliver()
  }

  journey
}

fn any_tracker() -> Tracker {
  (sleeps, reports_ignition) = each((false, false), (false, true), (true, true))
  Tracker { interval: each(1, 10, 30), sleeps, reports_ignition }
}

test "the logbook matches what really happened" {
  journey = round_of_deliveries(any_tracker(), seed: each(0..8))
  analysed = analyse_track(journey.track)
  pages = analysed.logbooks[0].pages
  (found, truth) = (logbook.totals(pages), journey.truth)
  expect found.trips == truth.trips

  // A straight line between readings cuts corners, by more the rarer they are.
  allowed_percent = if journey.tracker.interval == 30 { 5 } else { 2 }
  expect (found.metres - truth.metres).abs() * 100 <= truth.metres * allowed_percent

  // Each end of a stop is only known to within a reading, and the few seconds to leave the spot.
  expect (found.idling - truth.idling).abs() <= 22 * (journey.tracker.interval + 10)

  entries = pages.flat_map(page => page.entries)
  expect entries[1..entries.size - 1].all(entry => entry.activity is not :gap(_))

  var stops = entries.filter_map(entry => if entry.activity is :stop(at, _) { at } else { none })
  stops.dedup()  // A stop that runs past midnight has two entries.
  expect stops.size == journey.stops.size
  for at, (east, north) in journey.stops { expect stops[at].is_within(5000, spot(east, north)) }

  listed = analysed.discards.filter(it => it.reason == :jump).map(it => it.source.line)
  expect journey.spoiled_lines.all(line => listed.has(line))
}

test "the order of the records doesn't matter" {
  journey = round_of_deliveries(Tracker { interval: 30, sleeps: false, reports_ignition: true }, 1)
  var shuffled = copy journey.track, rng = random.new(1)
  rng.shuffle(edit shuffled.readings)
  rng.shuffle(edit shuffled.events)
  expect analyse_track(shuffled).logbooks == analyse_track(journey.track).logbooks
}

test "one more reading, anywhere in a working day, adds no trip" (
  seed: u8,
  moment: u16,
  offset: (Offset, Offset),
  sleeps: Bool,
  reports_ignition: Bool,
) {
  journey = round_of_deliveries(Tracker { interval: 30, sleeps, reports_ignition }, seed)
  (east, north) = journey.stops[seed % 11]
  var track = copy journey.track
  time = 70_000 + Int(moment) % (journey.time - 70_000)
  track.readings.push(reading(time, east + offset.0, north + offset.1))
  expect trips_in(track) <= journey.truth.trips
}

type Happening = position(Step) | same_place | switch(Bool)

test "whatever is reported, the days are accounted for" (happenings: List<(Pause, Happening)>) {
  var track = Track {}, time = 86_000, east = 0
  for (pause, happening) in happenings {
    time += pause
    if happening is :position(step) { east += step }
    if happening is :switch(is_on) {
      track.events.push(if is_on { on(time) } else { off(time) })
    } else {
      track.readings.push(reading(time, east))
    }
  }

  pages = pages_of(track)
  found = logbook.totals(pages)
  expect found.driving + found.stopped + found.gaps == pages.size * 86_400
  expect 0 <= found.idling <= found.stopped
  expect pages.all(page => page.entries.all(entry => entry.span.seconds() > 0))
}
