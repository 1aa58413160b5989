// Turns ignition events into the times when the engine ran, and when and where the van was parked.

import ./geo { Point }
import ./parking { Parking, Placing }
import ./records { IgnitionEvent, Reading, Time }
import ./spans { Span, readings_during }
import ./stays
import ./thresholds { Thresholds, min_halt }

// Both lists are in order of time. At any other time, the ignition tells us nothing.
pub data Ignition { running: List<Span> = [], parked: List<Parking> = [] }

// The readings have to be cleaned. The last state holds until the van's last record of any kind.
pub fn follow(events: [IgnitionEvent], readings: [Reading], limits: Thresholds) -> Ignition {
  in_order = events.sorted_by(event => event.time)
  last_event = in_order.last()?.time else return Ignition {}
  last_record: Time = max(last_event, readings.last()?.time else last_event)
  var changes = copy in_order
  changes.dedup_by(event => event.is_on)

  var ignition = Ignition {}
  for at, change in changes {
    span = Span { start: change.time, end: changes.get(at + 1)?.time else last_record }
    if change.is_on {
      ignition.running.push(span)
    } else {
      until_next_off =
        readings_during(readings, Int.min_value(), changes.get(at + 2)?.time else last_record)
      said_off = in_order[..in_order.partition_point(it => it.time < span.end)].last()?.time
      var from: Time? = span.start
      while from is some(start) {
        from =
          ignition.park(Span { start, end: span.end }, said_off else start, until_next_off, limits)
      }
    }
  }

  ignition
}

// Parks the van from the start of `off` for as long as it stays put. It can move with its ignition
// off, if it's towed or an event was lost. Returns when it's parked again after that, if it is.
// `said_off` is the time of the last event in `off`.
fn Ignition.park(
  edit self,
  off: Span,
  said_off: Time,
  readings: [Reading],
  limits: Thresholds,
) -> Time? {
  whole = @parking_for(off, readings, limits)
  during = readings_during(readings, off.start, off.end)
  if whole.placing?.point is not some(place)
      or find_departure(during, place, limits) is not some(far) {
    @add(whole)
    return none
  }

  if find_setting_off(off.start, during[..far], place, limits) is some(end) {
    @add(Parking { ..whole, span: Span { start: whole.span.start, end } })
  }

  // A tracker that slept through the move may wake where the van is parked now.
  moved_at = during[far].time
  slept = moved_at - (during.get(far - 1)?.time else off.start) > limits.max_silence
  if slept and stays_put(during[far..], limits) { return moved_at }

  // If it was the `on` that was lost, the van says `off` again at its next stop. But a tracker may
  // also repeat its state along the way, so this goes by the last `off`, and only for a long stop.
  if said_off > off.start and said_off >= moved_at and off.end - said_off >= limits.min_stop {
    said_off
  } else {
    none
  }
}

// The parking that `off` is, if the van stays put.
fn Ignition.parking_for(self, off: Span, readings: [Reading], limits: Thresholds) -> Parking {
  // With no gap in coverage, this reaches back at least two readings.
  since = max(off.start - 2 * limits.max_silence, @parked.last()?.span.end else Int.min_value())
  placing = find_placing(off, since, readings, limits)
  if @parked.last() is not some(last) or not goes_on(last, off, readings, limits) {
    return Parking { span: off, placing }
  }

  is_better = placing is some(new) and new.basis.outranks(last.placing?.basis else :positions)
  Parking {
    span: Span { start: last.span.end, end: off.end },
    placing: if is_better { placing } else { last.placing else placing },
  }
}

// Whether the key was only turned for a moment since `last`, and no reading shows the van stir.
fn goes_on(last: Parking, off: Span, readings: [Reading], limits: Thresholds) -> Bool {
  if last.is_stall() or off.start - last.span.end >= min_halt { return false }

  // A quick hop shows in the readings on either side, if the tracker reports every minute.
  from = readings_during(readings, last.span.end - 60, last.span.end).last()?.time
  to = readings_during(readings, off.start, off.start + 60).first()?.time
  seen = readings_during(readings, from else last.span.end, to else off.start)
  seen.all(it => it.point.is_within(limits.drift() / 5, seen[0].point))
}

// A stall only counts if the van was seen standing, since it may have been rolling.
fn Ignition.add(edit self, found: Parking) {
  is_standing = found.placing is some(placing) and placing.basis is :standing
  if not found.is_stall() or is_standing and found.span.seconds() > 0 { @parked.push(found) }
}

// Two readings in a row that are far from its place show that the van left. Finds the first.
fn find_departure(readings: [Reading], place: Point, limits: Thresholds) -> Int? {
  for at in 1..readings.size {
    if readings[at - 1..at + 1].all(it => not it.point.is_within(limits.parked_drift(), place)) {
      return at - 1
    }
  }

  none
}

// Whether the van is near the first reading for the time of a stop, or else until the last.
fn stays_put(readings: [Reading], limits: Thresholds) -> Bool {
  far = find_departure(readings, readings[0].point, limits) else return true
  readings[far - 1].time - readings[0].time >= limits.min_stop
}

// When a van set off with its ignition off, given its readings until it was far from its place.
fn find_setting_off(
  switched_off: Time,
  readings: [Reading],
  place: Point,
  limits: Thresholds,
) -> Time? {
  last = try readings.last()
  at_place = readings.find_last_where(it => it.point.is_within(limits.drift(), place))
  away = readings[(at_place else -1) + 1..]

  // A signal that gets no further in the time of a stop is wandering, so none of it is the route.
  wanders = away.any(it => {
    readings_during(away, Int.min_value(), it.time - limits.min_stop).last() is some(earlier)
      and it.point.distance(place) <= earlier.point.distance(place) + limits.drift()
  })

  // So is one that takes longer than any silence, as when the tracker slept and woke nearby.
  seen_there = at_place.map(at => readings[at].time)
  is_slow = last.time - (seen_there else switched_off) > limits.max_silence
  if wanders or is_slow { last.time } else { seen_there }
}

// Where the van was left, or none if no reading says. Its ignition has been on from `since`.
fn find_placing(off: Span, since: Int, readings: [Reading], limits: Thresholds) -> Placing? {
  during = readings_during(readings, off.start, off.end)
  earlier = readings_during(readings, since, off.start).reversed()
  later = readings_during(readings, off.end, Int.max_value())
  before = find_standing(off.start, earlier, during.first(), limits)

  // The last reading may have wandered to where the van went next, so it confirms nothing against
  // an arrival that was seen.
  saw_arrival = readings.first() is some(it) and it.time < off.start
  var after = find_standing(off.end, later, if saw_arrival { none } else { during.last() }, limits)

  // Where it stands afterwards says nothing about where it was left, if it was towed in between.
  if after is some(it) and find_departure(during, it.point, limits) is not none { after = none }

  seen = [before, after].filter_map(it => it)
  if (seen.first_where(it => it.is_prompt) else seen.first()) is some(standing) {
    return Placing { point: standing.point, basis: :standing, known_at: off.start }
  }

  first = during.first_items(3)
  known_at = try first.last()?.time
  basis = if first.size == 3 { parking.Basis.first_readings } else { :positions }
  Placing { point: place_of(first), basis, known_at }
}

// `is_prompt` says that the van had no time to move between this and the turn of the key.
type Standing { point: Point, is_prompt: Bool }

// Where the van stood with its ignition on, if it was seen standing when the key was turned. The
// readings lead away from that moment, and `across` is the nearest on its other side.
fn find_standing(
  turned: Time,
  readings: [Reading],
  across: Reading?,
  limits: Thresholds,
) -> Standing? {
  nearest = try readings.first()
  last = stays.last_of_cluster(readings, parked: [], limits)
  if (readings[last].time - nearest.time).abs() < min_halt { return none }

  // If the tracker reports rarely, the van might have moved unseen, unless the next reading agrees.
  unseen = (turned - nearest.time).abs()
  is_confirmed = across is some(other) and not limits.are_apart(other.point, nearest.point)
  if unseen > (if is_confirmed { limits.max_silence } else { min_halt }) { return none }

  Standing { point: place_of(readings[..last + 1].first_items(3)), is_prompt: unseen <= min_halt }
}

// Three readings outvote a stray. Two can't, so then the one nearest the turn of the key counts.
fn place_of(readings: [Reading]) -> Point {
  require not readings.is_empty()

  if readings.size < 3 { readings[0].point } else { geo.median(readings.map(it => it.point)) }
}
