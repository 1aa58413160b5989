// Decides which stays are one stop. That takes two passes:
//
// 1. `find_stays` joins the pieces of standing that overlap, or are within 50 m of each other.
// 2. As the timeline is cut, `link` says whether each stop goes on in the next, further off.
//
// A pass can join too much, which only shows in what it returns. Then it's run once more, with
// Borders between the doors of a street, or around a spell that may have been somewhere else.

import ./borders { Borders }
import ./geo { Point }
import ./parking { Parking }
import ./records { Reading, are_in_time_order }
import ./spans { Span, readings_during }
import ./stays { Door, Stay, agree_with, cover_parking }
import ./thresholds { Thresholds, max_unseen, min_halt }

// They're in order of time, with some time between each and the next.
pub spec fn are_spaced(stays: [Stay]) -> Bool {
  every later in 0..stays.size {
    every earlier in 0..later { stays[earlier].span.end < stays[later].span.start }
  }
}

// The readings have to be cleaned and steadied, with no gap in coverage.
pub fn find_stays(
  readings: [Reading],
  parked: [Parking],
  kept_apart: Borders,
  limits: Thresholds,
) -> List<Stay> {
  proved require are_in_time_order(readings), parking.are_in_order(parked)
  claim are_spaced(result) and agree_with(result, readings, parked)

  // A street only shows once its doors have run together. Dividing them all leaves it to `link` to
  // join as many as there's room for.
  first_pass = join_pieces(readings, parked, kept_apart, limits)
  streets = Borders.new(first_pass.flat_map(stay => along_street(stay, readings, parked, limits)))
  if streets.is_empty() { return first_pass }

  join_pieces(readings, parked, kept_apart.plus(streets), limits)
}

fn join_pieces(
  readings: [Reading],
  parked: [Parking],
  kept_apart: Borders,
  limits: Thresholds,
) -> List<Stay> {
  proved require are_in_time_order(readings), parking.are_in_order(parked)
  claim are_spaced(result) and agree_with(result, readings, parked)

  var joined = List<Stay>()
  in_order = stays.pieces(readings, parked, kept_apart, limits).sorted_by(piece => piece.span.start)
  for next, piece in in_order {
    // No parked piece is lost, and a stay only ever grows at its end.
    invariant are_spaced(joined)
    invariant every done in in_order[..next] {
      not done.is_parked or joined.any(stay => stay.is_parked and stay.span.covers(done.span))
    }

    invariant every stay in joined {
      every later in next..in_order.size { stay.span.start <= in_order[later].span.start }
    }

    if find_continued(joined, piece, readings, kept_apart, limits) is some(at) {
      joined.truncate(at + 1)
      joined[at].absorb(piece, readings, limits)
    } else {
      joined.push(piece)
    }
  }

  joined
}

// Finds the stay that `piece` is more of. A signal that wanders off and lingers looks like a halt,
// so this looks back past the halts that are nearby.
fn find_continued(
  earlier: [Stay],
  piece: Stay,
  readings: [Reading],
  kept_apart: Borders,
  limits: Thresholds,
) -> Int? {
  claim if result is some(at) { 0 <= at < earlier.size }
  claim if result is some(at) {
    every skipped in earlier[at + 1..] { not skipped.is_parked }
  }

  claim if result is none and earlier.last() is some(last) { last.span.end < piece.span.start }

  for at, stay in reverse earlier {
    if piece.span.start <= stay.span.end { return at }
    if kept_apart.divide(stay.span.end, piece.span.start) { break }
    if stay.centre.is_within(limits.drift(), piece.centre) {
      return if stay.leaves_before(piece, readings, limits) { none } else { at }
    }

    if stay.is_stop(limits) or not stay.centre.is_within(limits.wander(), piece.centre) { break }
  }

  none
}

// Doors that are each close to the last can run together, however far the street goes. If this stay
// has left a door behind, returns a border between each door and the next.
fn along_street(
  stay: Stay,
  readings: [Reading],
  parked: [Parking],
  limits: Thresholds,
) -> List<Int> {
  if stay.doors.all(door => not limits.are_apart(door.point, stay.centre)) { return [] }

  // Standing that runs into a parking, or through several, is left to go with those.
  doors = stay.doors
    .filter(door => door.is_parked or parking.during(door.span, parked).all(it => it.is_stall()))
    .sorted_by(door => door.span.start)

  var times = List<Int>()
  for at in 1..doors.size {
    (left, reached) = (doors[at - 1], doors[at])
    if left.span.end >= reached.span.start or has_leap(left, reached, readings, limits) { continue }

    lingering = readings_during(readings, left.span.end, reached.span.start - 1)
      .last_where(it => it.point.distance(left.point) < it.point.distance(reached.point))
    times.push((lingering?.time else left.span.end) + 1)
  }

  times
}

// Whether the signal moves over 100 m between the two, in too little time for the van to have.
fn has_leap(left: Door, reached: Door, readings: [Reading], limits: Thresholds) -> Bool {
  between = readings_during(readings, left.span.end, reached.span.start)
  way = [(left.span.end, left.point)]
    + between.map(it => (it.time, it.point))
    + [(reached.span.start, reached.point)]
  for at in 1..way.size {
    ((left_at, from), (reached_at, to)) = (way[at - 1], way[at])
    if reached_at - left_at <= max_unseen and limits.are_apart(from, to) { return true }
  }

  false
}

// How a stop stands to the one that follows it.
pub type Link =
  | same_spot  // They're within 100 m, and are one stop.
  | next_door  // They're within 100 m, but a new stop begins.
  | drift      // They're within 250 m, and are one stop unless the readings show a trip.
  | elsewhere  // They're two stops.

pub fn link(
  here: Stay,
  next: Stay,
  readings: [Reading],
  kept_apart: Borders,
  limits: Thresholds,
) -> Link {
  if not next.centre.is_within(limits.wander(), here.centre)
      or here.leaves_before(next, readings, limits) {
    return :elsewhere
  }

  is_divided = kept_apart.divide(here.span.start, next.span.end)
  if not limits.are_apart(here.centre, next.centre) {
    return if not is_divided and has_room(here, next, limits) { :same_spot } else { :next_door }
  }

  // A van that was left in two places made two stops, even if too few readings show the hop.
  if is_divided or is_seen_parked(here, readings) and is_seen_parked(next, readings) {
    return :elsewhere
  }

  if is_doubtful_hop(here, next, limits) or has_room(here, next, limits) {
    :drift
  } else {
    :elsewhere
  }
}

// Whether joining the two keeps their doors within 100 m of the place.
fn has_room(here: Stay, next: Stay, limits: Thresholds) -> Bool {
  // One with no doors is where the coverage begins or ends, and always fits.
  if here.doors.is_empty() or next.doors.is_empty() { return true }

  if here.yields_to(next) {
    can_move(here, next.centre, limits)
  } else {
    can_move(next, here.centre, limits)
  }
}

// A door that's far off already was taken for a wandering signal, and has no say.
fn can_move(stay: Stay, place: Point, limits: Thresholds) -> Bool {
  stay.doors.all(
    it => not limits.are_apart(it.point, place) or limits.are_apart(it.point, stay.centre)
  )
}

// Without a reading this near, the stay's centre may be a point on the road to it.
fn is_seen_parked(stay: Stay, readings: [Reading]) -> Bool {
  near = readings_during(readings, stay.span.start - max_unseen, stay.span.end + max_unseen)
  stay.is_parked and not near.is_empty()
}

// A parked van's place may rest on a stray or on a reading from the road. So a hop to or from it
// can be drift, though that leaves a door over 100 m off.
fn is_doubtful_hop(here: Stay, next: Stay, limits: Thresholds) -> Bool {
  (here.is_parked or next.is_parked)
    and here.doors.last() is some(left)
    and next.doors.first() is some(reached)
    and limits.are_apart(left.point, reached.point)
}

// The stop that follows `here`, and how many of those `ahead` it's made of. One that only begins
// because `here` has no room for it is taken whole, since it may end up far enough off for a trip.
pub fn next_stop(
  here: Stay,
  ahead: [Stay],
  at: Int,
  readings: [Reading],
  kept_apart: Borders,
  limits: Thresholds,
) -> (Stay, Int) {
  require 0 <= at < ahead.size
  proved require every later in 0..ahead.size {
    every earlier in 0..later { ahead[earlier].span.end <= ahead[later].span.start }
  }

  claim 1 <= result.1 <= ahead.size - at
  claim result.0.span.start == ahead[at].span.start
  claim result.0.span.end == ahead[at + result.1 - 1].span.end
  claim result.0.is_parked == any taken in at..at + result.1 { ahead[taken].is_parked }
  claim if ahead[at].is_stop(limits) { result.0.is_stop(limits) }

  var next = copy ahead[at], count = 1
  if link(here, next, readings, kept_apart, limits) is not :next_door { return (next, count) }

  while ahead.get(at + count) is some(later)
      and link(next, later, readings, kept_apart, limits) is :same_spot {
    next.absorb(later, readings, limits)
    count += 1
  }

  (next, count)
}

// The borders that give each unseen spell in these stops a stop of its own.
pub fn around_unseen_spells(
  stops: [Span],
  readings: [Reading],
  parked: [Parking],
  limits: Thresholds,
) -> Borders {
  Borders.around(stops.flat_map(stop => unseen_spells(stop, readings, parked, limits)))
}

// The spells switched off in this stop that may have been somewhere else, if it has more than one.
fn unseen_spells(
  stop: Span,
  readings: [Reading],
  parked: [Parking],
  limits: Thresholds,
) -> List<Span> {
  // A turn of the key can leave one spell in parts that touch. It's placed by the first.
  var spells = List<(Parking, Span)>()
  for part in parking.during(stop, parked) {
    if part.is_stall() { continue }

    if edit spells.last() is some((_, whole)) and whole.end == part.span.start {
      whole.end = part.span.end
    } else {
      spells.push((part, part.span))
    }
  }

  if spells.size < 2 { return [] }
  spells
    .filter(((first, whole)) => is_unseen(first, whole, readings, parked, limits))
    .map(it => it.1)
}

// Whether the spell holds no reading, the van moved between those on either side, and it had time
// to drive between the spell and the one that places it.
fn is_unseen(
  first: Parking,
  spell: Span,
  readings: [Reading],
  parked: [Parking],
  limits: Thresholds,
) -> Bool {
  if not readings_during(readings, spell.start, spell.end).is_empty() { return false }

  next = readings.partition_point(reading => reading.time < spell.start)
  (before, after) = (readings[next - 1], readings[next])
  place = stays.parked_stay(first, first.span, readings, limits).centre
  unseen = if place.distance(before.point) <= place.distance(after.point) {
    Span { start: before.time, end: spell.start }
  } else {
    Span { start: spell.end, end: after.time }
  }

  limits.are_apart(before.point, after.point)
    and parking.seconds_unparked(unseen, parked) >= min_halt
}
