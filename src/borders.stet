// Finds where a van's standing has to be divided, since it would pass for one stop and isn't.

import ./parking { Parking }
import ./records { Reading, Time }
import ./spans { Span, readings_during }
import ./stays { Door, Stay }
import ./thresholds { Thresholds, max_unseen, min_halt }

// Moments that no stay runs across, in order. Each is the first second of what comes after it.
pub type Borders { times: List<Int> }

pub fn Borders.around(spells: [Span]) -> Borders {
  Borders { times: spells.flat_map(spell => [Int(spell.start), spell.end + 1]).sorted() }
}

pub fn Borders.add(edit self, times: [Int]) {
  @times.extend(times)
  @times.sort()
}

pub fn Borders.next_after(self, time: Time) -> Int? {
  @times.get(@times.partition_point(border => border <= time))
}

pub fn Borders.divide(self, earlier: Time, later: Time) -> Bool {
  @next_after(earlier) is some(border) and border <= later
}

// Doors that are each close to the last can run together, however far the street goes. If this stay
// has left a door behind, returns a border between each door and the next.
pub fn along_street(
  stay: Stay,
  readings: [Reading],
  parked: [Parking],
  limits: Thresholds,
) -> List<Int> {
  if stay.doors.all(door => not limits.are_apart(door.point, stay.centre)) { return [] }

  // Standing that runs into a parking, or through several, is left to go with those.
  doors = stay.doors
    .filter(door => door.is_parked or parking.during(door.span, parked).all(it => it.is_stall()))
    .sorted_by(door => door.span.start)

  var times = List<Int>()
  for at in 1..doors.size {
    (left, reached) = (doors[at - 1], doors[at])
    if left.span.end >= reached.span.start or has_leap(left, reached, readings, limits) { continue }

    lingering = readings_during(readings, left.span.end, reached.span.start - 1)
      .last_where(it => it.point.distance(left.point) < it.point.distance(reached.point))
    times.push((lingering?.time else left.span.end) + 1)
  }

  times
}

// Whether the signal moves over 100 m between the two, in too little time for the van to have.
fn has_leap(left: Door, reached: Door, readings: [Reading], limits: Thresholds) -> Bool {
  between = readings_during(readings, left.span.end, reached.span.start)
  way = [(left.span.end, left.point)]
    + between.map(it => (it.time, it.point))
    + [(reached.span.start, reached.point)]
  for at in 1..way.size {
    ((left_at, from), (reached_at, to)) = (way[at - 1], way[at])
    if reached_at - left_at <= max_unseen and limits.are_apart(from, to) { return true }
  }

  false
}

// The spells switched off in this stop that may have been somewhere else, if it has more than one.
pub fn lone_spells(
  stop: Span,
  readings: [Reading],
  parked: [Parking],
  limits: Thresholds,
) -> List<Span> {
  // A turn of the key can leave one spell in parts that touch. It's placed by the first.
  var spells = List<(Parking, Span)>()
  for part in parking.during(stop, parked) {
    if part.is_stall() { continue }

    if edit spells.last() is some((_, whole)) and whole.end == part.span.start {
      whole.end = part.span.end
    } else {
      spells.push((part, part.span))
    }
  }

  if spells.size < 2 { return [] }
  spells
    .filter(((first, whole)) => is_unseen(first, whole, readings, parked, limits))
    .map(it => it.1)
}

// Whether the spell holds no reading, the van moved between those on either side, and it had time
// to drive between the spell and the one that places it.
fn is_unseen(
  first: Parking,
  spell: Span,
  readings: [Reading],
  parked: [Parking],
  limits: Thresholds,
) -> Bool {
  if not readings_during(readings, spell.start, spell.end).is_empty() { return false }

  next = readings.partition_point(reading => reading.time < spell.start)
  (before, after) = (readings[next - 1], readings[next])
  place = stays.parked_stay(first, first.span, readings, limits).centre
  unseen = if place.distance(before.point) <= place.distance(after.point) {
    Span { start: before.time, end: spell.start }
  } else {
    Span { start: spell.end, end: after.time }
  }

  limits.are_apart(before.point, after.point)
    and parking.seconds_unparked(unseen, parked) >= min_halt
}
