// Cuts one van's readings into trips and stops. Whatever time is left over is a gap.

part timeline_terms

import ./borders { Borders }
import ./cleaning { LastingJumps }
import ./geo { Point }
import ./joining
import ./parking { Parking, is_parked_at, is_parked_during }
import ./records { Reading, are_in_time_order, end_of_time, start_of_time }
import ./spans { Span, readings_during }
import ./stays { Stay }
import ./thresholds { Thresholds, max_silent_days }
import ./trips { Trip, moves_during, stands_still }

// A segment without a trip is a stop, which has no distance and ends where it starts.
// `is_guessed` says that no reading bears out `to`, and is only set by `guesses.mark`.
pub data Segment {
  span: Span,
  from: Point,
  to: Point,
  trip: Trip? = none,
  is_guessed: Bool = false,
}

// The readings have to be cleaned. Only a bridged jump cuts them, since a silence is a gap anyway.
pub fn cut(
  readings: [Reading],
  jumps: LastingJumps,
  parked: [Parking],
  limits: Thresholds,
) -> List<Segment> {
  proved require are_in_time_order(readings), parking.are_in_order(parked)
  claim are_in_order(result)

  // Each trip could have been driven in its time.
  claim every it in result { it.keeps_to(limits) }

  // A parked van is shown as stopped, and not as driving or in a gap.
  claim shows_parking(result, readings, jumps, parked, limits)

  // A brief halt is never a stop, and a trip only ends at a stop or where the readings break off.
  claim every it in result { not it.is_brief_halt(parked, limits) }
  claim every it in result {
    it.trip is none
      or stops_at(it.span.end, result)
      or is_lost_at(it.span.end, readings, jumps, limits)
  }

  // On any day, each trip shows in the readings of its time and its stops', with any one left out.
  claim trips_are_seen(result, readings, limits)

  steady = parking.steadied(readings, parked, limits)
  cut_steadied(steady, parking.witnesses(readings, parked), jumps, parked, limits)
}

// Neither `readings` nor `witnesses` says where a parked van's signal went.
fn cut_steadied(
  readings: [Reading],
  witnesses: [Reading],
  jumps: LastingJumps,
  parked: [Parking],
  limits: Thresholds,
) -> List<Segment> {
  proved require are_in_time_order(readings), are_in_time_order(witnesses)
  proved require parking.are_in_order(parked)
  claim are_in_order(result)
  claim every it in result { it.keeps_to(limits) }
  claim every it in result { not it.is_brief_halt(parked, limits) }
  claim every it in result {
    it.trip is none
      or stops_at(it.span.end, result)
      or is_lost_at(it.span.end, readings, jumps, limits)
  }

  claim trips_are_seen(result, witnesses, limits)
  claim shows_parking(result, readings, jumps, parked, limits)

  parked_times = parked.map(it => it.span)
  var segments = List<Segment>(), first = 0
  for end in 1..readings.size + 1 {
    // The segments so far are those of the readings before `first`.
    invariant every at in 0..first {
      every second: Int {
        if is_followed(readings, at, jumps, limits)
            and readings[at].time <= second < readings[at + 1].time
            and is_parked_at(second, parked) {
          is_stopped_at(second, segments)
        }
      }
    }

    invariant are_in_order(segments)
    invariant first == readings.size or every it in segments { it.span.end < readings[first].time }

    if end == readings.size
        or is_gap(readings[end - 1], readings[end], jumps, parked_times, limits) {
      segments.append(cut_stretch(readings[first..end], witnesses, parked, limits))
      first = end
    }
  }

  segments
}

// Many trackers sleep while the ignition is off. That's no gap if the van wakes where it was left.
fn is_gap(
  before: Reading,
  after: Reading,
  jumps: LastingJumps,
  parked_times: [Span],
  limits: Thresholds,
) -> Bool {
  silence = Span { start: before.time, end: after.time }

  // A jump back to where the van was parked is no jump, once its readings are steadied.
  is_break =
    jumps.is_bridged_at(after.time) and before.point.distance(after.point) > limits.wander()
  if is_break and silence.seconds_in(parked_times) < silence.seconds() { return true }
  if silence.seconds() <= limits.max_silence { return false }
  if silence.seconds() > max_silent_days * 86_400 { return true }

  limits.is_silence(before, after, parked_times)
    or not limits.can_wake_at(before, after, parked_times)
}

// Cuts a stretch of readings that has no gap in coverage.
fn cut_stretch(
  readings: [Reading],
  witnesses: [Reading],
  parked: [Parking],
  limits: Thresholds,
) -> List<Segment> {
  proved require are_in_time_order(readings), are_in_time_order(witnesses)
  proved require parking.are_in_order(parked)

  // An unseen spell is only set apart if it would share a stop, which takes a first cut to see.
  first_cut = cut_between(readings, witnesses, parked, Borders.new(), limits)
  stops = first_cut.filter(it => it.trip is none).map(it => it.span)
  unseen = joining.around_unseen_spells(stops, readings, parked, limits)
  if unseen.is_empty() { return first_cut }

  cut_between(readings, witnesses, parked, unseen, limits)
}

// No stays are joined across a border in `kept_apart`.
fn cut_between(
  readings: [Reading],
  witnesses: [Reading],
  parked: [Parking],
  kept_apart: Borders,
  limits: Thresholds,
) -> List<Segment> {
  require not readings.is_empty()
  proved require are_in_time_order(readings), are_in_time_order(witnesses)
  proved require parking.are_in_order(parked)
  claim are_in_order(result)
  claim every it in result { it.keeps_to(limits) }
  claim every it in result {
    it.span.is_among(readings) and not it.is_brief_halt(parked, limits)
  }

  claim every it in result {
    it.trip is none
      or stops_at(it.span.end, result)
      or it.span.end == readings[readings.size - 1].time
  }

  claim trips_are_seen(result, witnesses, limits)
  claim every second in readings[0].time..readings[readings.size - 1].time {
    if is_parked_at(second, parked) { is_stopped_at(second, result) }
  }

  (first, last) = (readings[0], readings[readings.size - 1])
  found = joining.find_stays(readings, parked, kept_apart, limits)
  halts = found.filter(stay => not stay.is_stop(limits))
  stops = found.filter(stay => stay.is_stop(limits))

  // The stretch's two ends stand in for stops, since coverage can begin or end on the road.
  var segments = List<Segment>(), here = Stay.instant(first)
  prove joining.are_spaced(stops)
  ahead = stops + [Stay.instant(last)]

  // What's ahead is in order, within the stretch, and only parked where the van was.
  prove every it in ahead { first.time <= it.span.start and it.span.end <= last.time }
  prove every later in 0..ahead.size {
    every earlier in 0..later { ahead[earlier].span.end <= ahead[later].span.start }
  }

  prove every it in ahead {
    not it.is_parked or it.span.start < it.span.end and is_parked_during(it.span, parked)
  }

  var at = 0
  while at < ahead.size {
    invariant 0 <= at <= ahead.size

    // The segments so far come before `here`, and it comes before what's ahead.
    invariant first.time <= here.span.start and here.span.end <= last.time
    invariant every later in at..ahead.size { here.span.end <= ahead[later].span.start }
    invariant are_in_order(segments)
    invariant every it in segments {
      first.time <= it.span.start and it.span.end <= here.span.start
    }

    // `here` is a real stop, or else an end of the stretch.
    invariant at == ahead.size or here.is_stop(limits) or here.span.start == here.span.end
    invariant not here.is_parked
      or here.span.start < here.span.end and is_parked_during(here.span, parked)

    // The claims hold of what's done, once `here` is added.
    invariant trips_are_seen(segments + pending_stop(here, limits), witnesses, limits)
    invariant every it in segments {
      it.trip is none
        or stops_at(it.span.end, segments + pending_stop(here, limits))
        or it.span.end == last.time
    }

    invariant every done in ahead[..at] {
      every second in done.span.start..done.span.end {
        not done.is_parked
          or is_stopped_at(second, segments)
          or here.is_parked and here.span.holds(second)
      }
    }

    (next, count) = joining.next_stop(here, ahead, at, readings, kept_apart, limits)

    // That holds of `next` too, however many stops it's made of.
    prove here.span.end <= next.span.start and next.span.end <= last.time
    prove every later in at + count..ahead.size { next.span.end <= ahead[later].span.start }
    prove not next.is_parked
      or next.span.start < next.span.end and is_parked_during(next.span, parked)
    prove at + count == ahead.size or next.is_stop(limits)

    at += count
    if find_trip(here, next, witnesses, halts, limits) is some(trip) {
      add_if_stop(here, limits, edit segments)
      segments.push(Segment { span: trip.span, from: here.centre, to: next.centre, trip })
      here = copy next
    } else if joining.link(here, next, readings, kept_apart, limits) is :same_spot | :drift {
      here.absorb(next, readings, limits)
    } else {
      // The van seems to have moved, but the readings show no trip. That's left as a gap.
      add_if_stop(here, limits, edit segments)
      here = copy next
    }
  }

  add_if_stop(here, limits, edit segments)
  segments
}

fn add_if_stop(stay: Stay, limits: Thresholds, edit segments: List<Segment>) {
  if not stay.is_stop(limits) { return }

  // The stay's centre may have been improved since the trip that led to it was added.
  if segments.last() is some(arrival) and arrival.span.end == stay.span.start {
    segments[segments.size - 1].to = stay.centre
  }

  segments.push(Segment { span: stay.span, from: stay.centre, to: stay.centre })
}

fn find_trip(
  here: Stay,
  next: Stay,
  readings: [Reading],
  halts: [Stay],
  limits: Thresholds,
) -> Trip? {
  claim if result is some(trip) {
    trip.span.start == here.span.end
      and trip.span.end == next.span.start
      and here.span.end < next.span.start
      and trip.limits == limits
  }

  claim if result is not none and are_in_time_order(readings) {
    every period: Span {
      if period.start <= here.span.start and next.span.end <= period.end {
        moves_during(period, readings, limits)
      }
    }
  }

  if here.span.end == next.span.start { return none }
  if not limits.are_apart(here.centre, next.centre)
      and not here.leaves_before(next, readings, limits) {
    return none
  }

  first_halt = halts.partition_point(halt => halt.span.start < here.span.end)
  halts_end = halts.partition_point(halt => halt.span.start < next.span.start)
  around = readings_during(readings, here.span.start, next.span.end)
  Trip.between(here, next, around, halts[first_halt..halts_end], limits)
}

// A van that never leaves its spot has no trip and so no distance, even with one stray reading.
pub proof fn standing_makes_no_trip(
  readings: [Reading],
  stray: Int,
  jumps: LastingJumps,
  parked: [Parking],
  limits: Thresholds,
) {
  require are_in_time_order(readings), parking.are_in_order(parked)
  require stands_still(readings, stray, limits)

  claim cut(readings, jumps, parked, limits).all(segment => segment.trip is none)

  // This follows from `trips_are_seen`, since the van doesn't move even in all of time.
  prove not moves_during(Span { start: start_of_time, end: end_of_time }, readings, limits)
}

// Once a van's place is known, a signal that wanders while it's switched off changes nothing: no
// trip's distance, and no stop's position or times.
pub proof fn wandering_changes_nothing(
  a: [Reading],
  b: [Reading],
  jumps: LastingJumps,
  parked: [Parking],
  limits: Thresholds,
) {
  require are_in_time_order(a), are_in_time_order(b), parking.are_in_order(parked)
  require parking.differ_by_wandering(a, b, parked, limits)

  claim cut(a, jumps, parked, limits) == cut(b, jumps, parked, limits)

  parking.wandering_is_hidden(a, b, parked, limits)
}
