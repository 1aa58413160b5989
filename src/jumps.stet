// Decides which readings to blame where a track jumps. Each function takes readings in order of
// time, one to a second, and returns a mark for each, which is true if it should go.

import ./records { Reading }
import ./spans { Span, readings_during }
import ./thresholds { Thresholds, min_halt }
import ./where_parked

// The best drivable route that ends at some reading.
type Route { readings: Int, length: Int, previous: Int? }

fn Route.is_better_than(self, other: Route) -> Bool {
  (@readings, other.length) > (other.readings, @length)
}

// Marks the fewest readings that leave a route which a van could drive, and of two such routes
// keeps the shorter. Judging each reading by the last one kept would be simpler, but then a bad
// reading that was kept would condemn the good ones after it.
pub fn mark_off_route(readings: [Reading], limits: Thresholds) -> List<Bool> {
  claim result.size == readings.size

  // Both lists let the search pass over readings that can't matter, which may be days of them. For
  // each route, `fuller` has the latest earlier one with more readings, or -1.
  slack = slack_of(readings, limits)
  var routes = List<Route>(), fuller = List<Int>()
  for at, reading in readings {
    var best = Route { readings: 1, length: 0, previous: none }, earlier = at - 1
    while earlier >= 0 {
      if routes[earlier].readings + 1 < best.readings {
        earlier = fuller[earlier]
        continue
      }

      step = readings[earlier].point.distance(reading.point)
      too_far_by = step - limits.reach(reading.time - readings[earlier].time)
      if too_far_by > 0 {
        earlier = slack[..earlier].partition_point(it => slack[earlier] - it >= too_far_by) - 1
        continue
      }

      longer = Route {
        readings: routes[earlier].readings + 1,
        length: routes[earlier].length + step,
        previous: earlier,
      }

      if longer.is_better_than(best) { best = longer }
      earlier -= 1
    }

    var latest = at - 1
    while latest >= 0 and routes[latest].readings <= best.readings { latest = fuller[latest] }
    fuller.push(latest)
    routes.push(best)
  }

  var marks = List.filled(readings.size, true)
  var next = routes.find_max_by(route => (route.readings, -route.length))
  while next is some(at) {
    marks[at] = false
    next = routes[at].previous
  }

  marks
}

// Going back a reading brings a later one nearer by at most the step, and adds that time to the
// reach. This is the running total of both, with each rounded up.
fn slack_of(readings: [Reading], limits: Thresholds) -> List<Int> {
  var slack = List.filled(readings.size, 0)
  for at in 1..readings.size {
    (from, to) = (readings[at - 1], readings[at])
    nearer = from.point.distance(to.point) + 1
    further = limits.reach(to.time - from.time) - limits.reach(0) + 1
    slack[at] = slack[at - 1] + nearer + further
  }

  slack
}

// Marks each short run of readings that lies away from the track, and ends with a jump back to it.
// The route search alone would drop only enough of such a run to make its two ends drivable.
pub fn mark_bursts(readings: [Reading], off: [Span], limits: Thresholds) -> List<Bool> {
  claim result.size == readings.size

  var marks = List.filled(readings.size, false)

  // A run begins after each jump or silence. When a burst goes, the run before it goes on.
  var run_starts = List<Int>()
  for at in 1..readings.size {
    if follows_on(readings, at, limits) { continue }

    if not limits.can_reach(readings[at - 1], readings[at])
        and run_starts.last() is some(first)
        and is_burst(readings, first, at, limits)
        and stays_away(readings, marks, first, at)
        and is_outnumbered(readings, marks, first, at, limits)
        and not is_between_parkings(readings, first, at, off, limits) {
      for inside in first..at { marks[inside] = true }
      _ = run_starts.pop()
    } else {
      run_starts.push(at)
    }
  }

  marks
}

fn is_burst(readings: [Reading], first: Int, end: Int, limits: Thresholds) -> Bool {
  before = readings[first - 1]
  after = readings[end]

  // If the track jumps again at once, it's more likely `after` that is wrong.
  holds_after = readings.get(end + 1) is some(next) and limits.can_reach(after, next)
  holds_after
    and readings[end - 1].time - readings[first].time <= limits.max_silence
    and limits.can_reach(before, after)
    and limits.are_apart(before.point, readings[first].point)
    and before.point.distance(after.point) < before.point.distance(readings[first].point)
}

// A step of over half a jump may be the signal coming back, in a wait that made it drivable.
fn stays_away(readings: [Reading], marks: [Bool], first: Int, end: Int) -> Bool {
  away = readings[first - 1].point.distance(readings[first].point)
  back = readings[end - 1].point.distance(readings[end].point)
  var previous = readings[first].point
  for at in first + 1..end {
    if marks[at] { continue }
    if 2 * previous.distance(readings[at].point) > min(away, back) { return false }

    previous = readings[at].point
  }

  true
}

// Seen from a few bad fixes, it's the true readings that jump away and back. So a run only goes if
// as many readings on its two sides speak against it, or if the track ends before they could.
fn is_outnumbered(
  readings: [Reading],
  marks: [Bool],
  first: Int,
  end: Int,
  limits: Thresholds,
) -> Bool {
  needed = end - first
  before = count_witnesses(readings, marks, first, step: -1, needed, limits)
  after = count_witnesses(readings, marks, end - 1, step: 1, needed, limits)
  before + after >= needed or end + after == readings.size
}

// Counts up to `needed` readings across the jump from `edge`, within --max-silence of it. A step of
// over a quarter of the jump ends the count, since it may be the signal coming back. At any steady
// speed, one of the two steps after a stray is that long.
fn count_witnesses(
  readings: [Reading],
  marks: [Bool],
  edge: Int,
  step: Int,
  needed: Int,
  limits: Thresholds,
) -> Int {
  var count = 0, at = edge + step, previous = readings[at].point
  jump = readings[edge].point.distance(previous)
  while count < needed
      and readings.get(at) is some(reading)
      and (reading.time - readings[edge].time).abs() <= limits.max_silence {
    if not marks[at] {
      if 4 * previous.distance(reading.point) > jump { break }

      count += 1
      previous = reading.point
    }

    at += step
  }

  count
}

// Whether the run begins in one parking, and ends with a leap of the signal in a later one. Then
// it holds the drive between them, and it's the readings on either side that were astray.
fn is_between_parkings(
  readings: [Reading],
  first: Int,
  end: Int,
  off: [Span],
  limits: Thresholds,
) -> Bool {
  (last, after) = (readings[end - 1], readings[end])
  left = off.partition_point(it => it.end <= readings[first - 1].time)
  reached = off.partition_point(it => it.start <= after.time) - 1
  left < reached
    and off[left].start <= readings[first].time
    and last.time < off[reached].end
    and is_leap(last, after, limits)
}

// Marks the readings of a parked van that leap away from how it arrived, or back as it's switched
// on. The route search would as soon blame the readings that place the van and measure its trips.
pub fn mark_leaps(readings: [Reading], off: [Span], limits: Thresholds) -> List<Bool> {
  claim result.size == readings.size

  var marks = List.filled(readings.size, false)
  for span in off {
    first = readings.partition_point(it => it.time < span.start)
    end = readings.partition_point(it => it.time < span.end)

    // The arrival takes in the first three readings, as far as they follow on without a jump.
    var doubted = max(first, 1)
    while doubted < min(first + 3, end) and follows_on(readings, doubted, limits) { doubted += 1 }

    is_arrival_sound = follows_on(readings, doubted - 1, limits)
    is_departure_sound = follows_on(readings, end + 1, limits)
    for at in doubted..end {
      marks[at] = is_arrival_sound and is_leap(readings[doubted - 1], readings[at], limits)
        or is_departure_sound and is_leap(readings[at], readings[end], limits)
    }
  }

  marks
}

// Marks the readings of a switched-off van that are out of reach of its standing, however far they
// jump, if it stands at one spot on both sides. The route search could blame that standing instead.
pub fn mark_far_from_standing(readings: [Reading], off: [Span], limits: Thresholds) -> List<Bool> {
  claim result.size == readings.size

  var marks = List.filled(readings.size, false)
  for nth, span in off {
    first = readings.partition_point(it => it.time <= span.start)
    end = readings.partition_point(it => it.time < span.end)
    (some(before), some(after)) = (readings.get(first - 1), readings.get(end)) else continue
    until_next_off =
      readings_during(readings, Int.min_value(), off.get(nth + 1)?.start else Int.max_value())
    sides = where_parked.find_sides(span, off.get(nth - 1)?.end, until_next_off, limits)
    if not sides.are_one_spot(limits) { continue }

    for at in first..end {
      marks[at] =
        not (limits.can_reach(before, readings[at]) and limits.can_reach(readings[at], after))
    }
  }

  marks
}

// Whether this reading and the one before it bear each other out.
fn follows_on(readings: [Reading], at: Int, limits: Thresholds) -> Bool {
  before = readings.get(at - 1) else return false
  reading = readings.get(at) else return false
  reading.time - before.time <= limits.max_silence and limits.can_reach(before, reading)
}

// A jump that a parked van's signal could make, from one side of its place to the other.
fn is_leap(from: Reading, to: Reading, limits: Thresholds) -> Bool {
  not limits.can_reach(from, to) and from.point.is_within(2 * limits.parked_drift(), to.point)
}

// Marks each single reading that's within a van's reach, but that its neighbours contradict.
pub fn mark_strays(readings: [Reading], off: [Span], limits: Thresholds) -> List<Bool> {
  claim result.size == readings.size

  var marks = List.filled(readings.size, false), spared = List<Reading>()
  for at, reading in readings {
    // The first and the last reading have both their neighbours on one side.
    (earlier, later) = (spared.last_items(2), readings[at + 1..].first_items(2))
    marks[at] = match (earlier, later) {
      ([.., before], [after, ..]) => is_alone(reading, before, after, limits)
          and not is_dead_end(earlier, reading, later, off, limits)
        or is_sharp_detour(before, reading, after, limits)
        or is_sleepwalk(before, reading, after, off, limits)
      ([], [a, b]) | ([a, b], []) => is_alone(reading, a, b, limits)
      else => false
    }

    if not marks[at] { spared.push(reading) }
  }

  marks
}

// Two neighbours agree on where the van stood, and this reading doesn't.
fn is_alone(reading: Reading, a: Reading, b: Reading, limits: Thresholds) -> Bool {
  not limits.are_apart(a.point, b.point)
    and limits.are_apart(reading.point, a.point)
    and limits.are_apart(reading.point, b.point)
}

// The neighbours only agree because the van went back the way it came. It was moving at both, was
// switched off in between, and had time to get to `reading` and back at a third of the top speed.
fn is_dead_end(
  earlier: [Reading],
  reading: Reading,
  later: [Reading],
  off: [Span],
  limits: Thresholds,
) -> Bool {
  [coming, before] = earlier else return false
  [after, going] = later else return false
  way_in = Span { start: before.time, end: reading.time }
  way_out = Span { start: reading.time, end: after.time }
  not coming.point.is_within(limits.drift(), before.point)
    and not going.point.is_within(limits.drift(), after.point)
    and way_in.seconds_in(off) + way_out.seconds_in(off) >= min_halt
    and 3 * before.point.distance(reading.point) <= limits.reach(way_in.seconds_outside(off))
    and 3 * reading.point.distance(after.point) <= limits.reach(way_out.seconds_outside(off))
}

// Going by way of `reading` more than doubles the distance, and at over a third of the top speed
// both ways. A van that really turns back has to slow down.
fn is_sharp_detour(before: Reading, reading: Reading, after: Reading, limits: Thresholds) -> Bool {
  out = before.point.distance(reading.point)
  back = reading.point.distance(after.point)
  out + back > 2 * (before.point.distance(after.point) + limits.drift())
    and 3 * out > limits.reach(reading.time - before.time)
    and 3 * back > limits.reach(after.time - reading.time)
}

// The tracker slept, and the van would have to have gone to `reading` and back with its ignition
// off, though it could have driven from one neighbour to the other with it on.
fn is_sleepwalk(
  before: Reading,
  reading: Reading,
  after: Reading,
  off: [Span],
  limits: Thresholds,
) -> Bool {
  after.time - before.time > limits.max_silence
    and limits.can_wake_at(before, after, off)
    and not limits.can_wake_at(before, reading, off)
    and not limits.can_wake_at(reading, after, off)
}
