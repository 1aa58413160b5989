// Finds where a van stood still. A stay is either a stop, or a halt that's part of a trip.

import ./borders { Borders }
import ./geo { Mean, Point }
import ./parking { Basis, Parking, is_parked_at, is_parked_during }
import ./records { Reading, Time, are_in_time_order }
import ./spans { Span, readings_during }
import ./thresholds { Thresholds, max_unseen, min_halt }

// Where and when the van stood, in a stay that's a stop by itself.
pub data Door { span: Span, point: Point, is_parked: Bool }

// `support` is the number of readings behind the centre, which counts if nothing better places it.
// `doors` has the stops that it's made of. Only this module makes or grows a stay, so that each one
// has been held to --min-stop.
pub type Stay {
  pub readonly span: Span,
  pub readonly centre: Point,
  pub readonly is_parked: Bool = false,
  pub readonly doors: List<Door> = [],
  support: Int,
  basis: Basis = :positions,
}

// The van stands for all of these readings.
pub fn Stay.of(readings: [Reading], limits: Thresholds) -> Stay {
  require not readings.is_empty()

  var stay = Stay {
    span: Span { start: readings[0].time, end: readings[readings.size - 1].time },
    centre: centre_of(readings),
    support: readings.size,
  }

  stay.apply_min_stop(readings, limits)
  stay
}

// A stay of no time, which is never a stop.
pub fn Stay.instant(reading: Reading) -> Stay {
  Stay { span: Span { start: reading.time, end: reading.time }, centre: reading.point, support: 0 }
}

fn centre_of(readings: [Reading]) -> Point { geo.median(readings.map(reading => reading.point)) }

// Switching off makes a stop of any stay. Otherwise it has to outlast a wait in traffic.
pub fn Stay.is_stop(self, limits: Thresholds) -> Bool {
  @is_parked or @span.seconds() >= limits.min_stop and not @doors.is_empty()
}

// A halt becomes a stop, and its own first door, once it's parked or has lasted for --min-stop.
fn Stay.apply_min_stop(edit self, readings: [Reading], limits: Thresholds) {
  if @doors.is_empty() and (@is_parked or @has_lasted(readings, limits)) {
    @doors.push(Door { span: @span, point: @centre, is_parked: @is_parked })
  }
}

// Only the time between consecutive readings that are both within 100 m of the centre counts.
fn Stay.has_lasted(self, readings: [Reading], limits: Thresholds) -> Bool {
  if @span.seconds() < limits.min_stop { return false }

  during = readings_during(readings, @span.start, @span.end)
  var seconds = 0
  for at in 1..during.size {
    if during[at - 1..at + 1].all(it => not limits.are_apart(it.point, @centre)) {
      seconds += during[at].time - during[at - 1].time
      if seconds >= limits.min_stop { return true }
    }
  }

  false
}

// Whether `later` gives the place, if the two are joined.
pub fn Stay.yields_to(self, later: Stay) -> Bool {
  later.basis.outranks(@basis) or (@basis is :positions and later.support > @support)
}

// Extends this stay over one that starts no earlier, and over the time between them.
pub fn Stay.absorb(edit self, later: Stay, readings: [Reading], limits: Thresholds) {
  claim @span == Span { start: old @span.start, end: max(old @span.end, later.span.end) }
  claim @is_parked == (old @is_parked or later.is_parked)
  claim if (old self).is_stop(limits) or later.is_stop(limits) and @span.start <= later.span.start {
    @is_stop(limits)
  }

  // No number of readings moves a stop from where the van was placed, or outvotes a place.
  claim if later.basis is :positions and old @basis is not :positions { @centre == old @centre }
  claim if old @basis is :positions and later.basis is not :positions { @centre == later.centre }

  @span = Span { start: @span.start, end: max(@span.end, later.span.end) }
  @is_parked = @is_parked or later.is_parked
  @doors.extend(later.doors)
  if @yields_to(later) {
    (@centre, @support, @basis) = (later.centre, later.support, later.basis)
  }

  @apply_min_stop(readings, limits)
}

// Whether the van really left between this stay and a later one. One reading can't show that.
pub fn Stay.leaves_before(self, later: Stay, readings: [Reading], limits: Thresholds) -> Bool {
  readings_during(readings, @span.end + 1, later.span.start - 1)
      .count(reading => not reading.point.is_within(limits.wander(), @centre))
    >= 2
}

// Each second that the van is parked, between its first reading and its last, is in a parked stay.
pub spec fn cover_parking(stays: [Stay], readings: [Reading], parked: [Parking]) -> Bool {
  every second: Int {
    if readings.size > 0
        and readings[0].time <= second < readings[readings.size - 1].time
        and is_parked_at(second, parked) {
      stays.any(stay => stay.is_parked and stay.span.holds(second))
    }
  }
}

// They lie among the readings, and are parked wherever the van is, and only if it is.
pub spec fn agree_with(stays: [Stay], readings: [Reading], parked: [Parking]) -> Bool {
  cover_parking(stays, readings, parked) and every stay in stays {
    stay.span.is_among(readings) and (not stay.is_parked or is_parked_during(stay.span, parked))
  }
}

// The pieces that joining.stet makes whole stays of, which may overlap: where the positions show
// the van standing, and where it's parked. The readings have to be cleaned and steadied.
pub fn pieces(
  readings: [Reading],
  parked: [Parking],
  kept_apart: Borders,
  limits: Thresholds,
) -> List<Stay> {
  proved require are_in_time_order(readings), parking.are_in_order(parked)
  claim agree_with(result, readings, parked)

  seen = clusters(readings, parked, kept_apart, limits)
  switched_off = parked_stays(readings, parked, limits)
  seen + switched_off.map(it => reach_standing(it, seen, readings, parked, kept_apart, limits))
}

// A stay for each part of a parking that the readings span.
fn parked_stays(readings: [Reading], parked: [Parking], limits: Thresholds) -> List<Stay> {
  proved require are_in_time_order(readings), parking.are_in_order(parked)
  claim agree_with(result, readings, parked)

  last = readings.last() else return []
  covered = Span { start: readings[0].time, end: last.time }
  var stays = List<Stay>()
  for parking in parked[parked.partition_point(it => it.span.end <= covered.start)..] {
    span = covered.shared_with(parking.span) else break
    stays.push(parked_stay(parking, span, readings, limits))
  }

  stays
}

// The stay for the part of a parking that's in `span`.
pub fn parked_stay(spell: Parking, span: Span, readings: [Reading], limits: Thresholds) -> Stay {
  claim result.span == span and result.is_parked == not spell.is_stall()

  var stay = Stay { ..stay_during(span, readings), is_parked: not spell.is_stall() }
  if stay.is_parked
      and spell.placing is some(placing)
      and placing.holds_for(span, stay.centre, readings, limits) {
    (stay.centre, stay.basis) = (placing.point, placing.basis)
  }

  stay.apply_min_stop(readings, limits)
  stay
}

fn stay_during(span: Span, readings: [Reading]) -> Stay {
  during = readings_during(readings, span.start, span.end)
  if not during.is_empty() {
    return Stay { span, centre: centre_of(during), support: during.size }
  }

  // The tracker slept, so the best guess is the reading with the least driving in between.
  next = readings.partition_point(reading => reading.time < span.start)
  (before, after) = (readings[next - 1], readings[next])
  nearest = if span.start - before.time <= after.time - span.end { before } else { after }
  Stay { span, centre: nearest.point, support: 0 }
}

// If the van was seen standing just before it was switched off, or just after it was switched on,
// that's the same stay, unless it was waiting in traffic. This stretches `stop` to touch those.
fn reach_standing(
  stop: Stay,
  seen: [Stay],
  readings: [Reading],
  parked: [Parking],
  kept_apart: Borders,
  limits: Thresholds,
) -> Stay {
  proved require are_in_time_order(readings)
  claim result.span.covers(stop.span) and result.is_parked == stop.is_parked
  claim if stop.span.is_among(readings) { result.span.is_among(readings) }

  var start = stop.span.start, end = stop.span.end
  before = readings_during(readings, start - min_halt, start).last()
  if before is some(it)
      and not kept_apart.divide(it.time, start)
      and stands_at(stop, it.time, seen, parked, limits) {
    start = it.time
  }

  after = readings_during(readings, end, end + min_halt).first()
  if after is some(it)
      and not kept_apart.divide(end, it.time)
      and stands_at(stop, it.time, seen, parked, limits) {
    end = it.time
  }

  Stay { ..stop, span: Span { start, end } }
}

// Standing somewhere else is a wait in traffic or another stop, if there was time to drive there.
fn stands_at(stop: Stay, time: Time, seen: [Stay], parked: [Parking], limits: Thresholds) -> Bool {
  stay = seen.get(seen.partition_point(it => it.span.end < time)) else return false
  stretched = Span { start: min(time, stop.span.start), end: max(time, stop.span.end) }
  is_elsewhere = limits.are_apart(stay.centre, stop.centre)
    and parking.seconds_unparked(stretched, parked) > max_unseen
  stay.span.start <= time and not is_elsewhere
}

// The stays that the positions show by themselves.
fn clusters(
  readings: [Reading],
  parked: [Parking],
  kept_apart: Borders,
  limits: Thresholds,
) -> List<Stay> {
  proved require are_in_time_order(readings)
  claim every stay in result { stay.span.is_among(readings) and not stay.is_parked }

  var stays = List<Stay>(), first = 0
  while first < readings.size {
    var ahead = readings[first..]
    if kept_apart.next_after(readings[first].time) is some(border) {
      ahead = ahead[..ahead.partition_point(it => it.time < border)]
    }

    last = first + last_of_cluster(ahead, parked, limits)
    if readings[last].time - readings[first].time >= min_halt {
      stays.push(Stay.of(readings[first..last + 1], limits))
      first = last + 1
    } else {
      first += 1
    }
  }

  stays
}

// Grows a cluster from the first reading, until two in a row are clearly somewhere else. Returns
// the position of the last reading that was close to its centre. Once the van is parked, that's its
// place, so that where the cluster ends doesn't depend on how many readings were kept meanwhile.
// Until then, one reading elsewhere is enough if the van went there to park.
pub fn last_of_cluster(readings: [Reading], parked: [Parking], limits: Thresholds) -> Int {
  var mean = Mean.new(readings[0].point), last = 0, was_apart = false
  var place = parking.placing_at(readings[0].time, parked)?.point
  for at in 1..readings.size {
    point = readings[at].point
    centre = place else mean.point()
    is_apart = limits.are_apart(point, centre)
    if is_apart and (was_apart or place is none and is_beside_parking(readings, at, parked)) {
      break
    }

    was_apart = is_apart
    if point.is_within(limits.drift(), centre) {
      mean.add(point)
      place = parking.placing_at(readings[at].time, parked)?.point else place
      last = at
    }
  }

  last
}

// Whether the van is parked at some time between this reading's two neighbours.
fn is_beside_parking(readings: [Reading], at: Int, parked: [Parking]) -> Bool {
  after = readings.get(at + 1) else return false
  next = parked.get(parked.partition_point(it => it.span.end <= readings[at - 1].time))
  next is some(parking) and parking.span.start < after.time
}
