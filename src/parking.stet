// A van that's switched off has one place. This keeps its wandering signal from every later stage.

part both_sides

import ./geo { Point }
import ./records { Reading, Time }
import ./spans { Span, readings_during }
import ./thresholds { Thresholds, max_unseen, min_halt }

// What a position rests on, from the weakest to the strongest.
pub type Basis =
  | positions       // Whatever readings there are.
  | first_readings  // The first three after the van was switched off.
  | standing        // The van stood there with its ignition on.

pub fn Basis.outranks(self, other: Basis) -> Bool { Int(self) > Int(other) }

// No reading that's taken with the ignition off after `known_at` has a say in the point.
pub data Placing { point: Point, basis: Basis, known_at: Time, meanwhile: Meanwhile = :unknown }

// Whether a reading there is only the parked van's signal wandering.
pub fn Placing.explains(self, point: Point, limits: Thresholds) -> Bool {
  @meanwhile is :never_left or point.is_within(limits.parked_drift(), @point)
}

// There's no placing if the tracker slept throughout, and the van wasn't seen standing.
pub data Parking { span: Span, placing: Placing? = none }

// The engine was off too briefly to make a stop.
pub fn Parking.is_stall(self) -> Bool { @span.seconds() < min_halt }

// The van is switched off for half a minute or more, at least part of it in `span`.
pub spec fn is_parked_during(span: Span, parked: [Parking]) -> Bool {
  parked.any(it => it.span.end - it.span.start >= 30 and it.span.overlaps(span))
}

pub spec fn is_parked_at(second: Int, parked: [Parking]) -> Bool {
  parked.any(it => it.span.end - it.span.start >= 30 and it.span.holds(second))
}

// Each takes some time, and ends before any later one starts.
pub spec fn are_in_order(parked: [Parking]) -> Bool {
  every later in 0..parked.size {
    parked[later].span.start < parked[later].span.end
      and every earlier in 0..later { parked[earlier].span.end <= parked[later].span.start }
  }
}

// Moves each reading of a parked van to its place. One that's too far off to be drift is left,
// since it may show that a sleeping tracker woke somewhere else. `parked` has to be in order of
// time.
pub fn steadied(readings: [Reading], parked: [Parking], limits: Thresholds) -> List<Reading> {
  readings.map(reading => {
    if placing_at(reading.time, parked) is some(placing)
        and placing.explains(reading.point, limits) {
      Reading { ..reading, point: placing.point }
    } else {
      reading
    }
  })
}

// The readings that may show a trip. Steadied ones can't, or one stray could count as several.
pub fn witnesses(readings: [Reading], parked: [Parking]) -> List<Reading> {
  readings.filter(reading => not is_placed_before(reading.time, parked))
}

fn is_placed_before(time: Time, parked: [Parking]) -> Bool {
  placing_at(time, parked) is some(placing) and placing.known_at < time
}

pub fn placing_at(time: Time, parked: [Parking]) -> Placing? {
  parking = try parked.get(parked.partition_point(it => it.span.end <= time))
  if parking.span.start <= time { parking.placing } else { none }
}

// The parkings that have some time in `span`.
pub fn during(span: Span, parked: [Parking]) -> [Parking] {
  from_first = parked[parked.partition_point(it => it.span.end <= span.start)..]
  from_first[..from_first.partition_point(it => it.span.start < span.end)]
}

// How long the van had for driving in `span`.
pub fn seconds_unparked(span: Span, parked: [Parking]) -> Int {
  span.seconds_outside(during(span, parked).map(it => it.span))
}

// Two readings in a row that are far from its place show that the van left. Finds the first.
pub fn find_departure(readings: [Reading], place: Point, limits: Thresholds) -> Int? {
  claim if readings.all(it => it.point.is_within(limits.parked_drift(), place)) { result is none }

  for at in 1..readings.size {
    if readings[at - 1..at + 1].all(it => not it.point.is_within(limits.parked_drift(), place)) {
      return at - 1
    }
  }

  none
}

// Whether the van is near the first reading for the time of a stop, or else until the last.
pub fn stays_put(readings: [Reading], limits: Thresholds) -> Bool {
  // It takes two readings to show a departure, and a later one doesn't matter.
  early = readings.partition_point(it => it.time - readings[0].time < limits.min_stop)
  find_departure(readings.first_items(early + 2), readings[0].point, limits) is none
}

// The two are the same, except for where the signal went once a parked van's place was known.
pub spec fn differ_by_wandering(
  a: [Reading],
  b: [Reading],
  parked: [Parking],
  limits: Thresholds,
) -> Bool {
  a.size == b.size and every at in 0..a.size {
    a[at] == b[at]
      or a[at].time == b[at].time
        and a[at].source == b[at].source
        and placing_at(a[at].time, parked) is some(placing)
        and placing.known_at < a[at].time
        and (placing.meanwhile is :never_left
          or a[at].point.is_within(limits.parked_drift(), placing.point)
            and b[at].point.is_within(limits.parked_drift(), placing.point))
  }
}

pub proof fn wandering_is_hidden(
  a: [Reading],
  b: [Reading],
  parked: [Parking],
  limits: Thresholds,
) {
  require differ_by_wandering(a, b, parked, limits)

  claim steadied(a, parked, limits) == steadied(b, parked, limits)
  claim witnesses(a, parked) == witnesses(b, parked)
}
