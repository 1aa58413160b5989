// Finds when a van was parked. That's while its ignition is off, unless it moves meanwhile, as it
// does if it's towed or an event was lost.

import ./geo { Point }
import ./ignition { Spell }
import ./parking { Parking, Placing, stays_put }
import ./records { Reading, Time, are_in_time_order }
import ./spans { Span, readings_during }
import ./thresholds { Thresholds, min_halt }
import ./where_parked

spec fn end_by(parked: [Parking], time: Int) -> Bool { parked.all(it => it.span.end <= time) }

// The readings have to be cleaned.
pub fn find(spells: [Spell], readings: [Reading], limits: Thresholds) -> List<Parking> {
  proved require ignition.are_in_order(spells), are_in_time_order(readings)
  claim parking.are_in_order(result)

  var parked = List<Parking>()
  for spell in spells {
    park(spell, readings_during(readings, Int.min_value(), spell.next_off), limits, edit parked)
  }

  parked
}

// Parks the van for as long as it stays put, and again wherever it comes to rest in the spell.
fn park(spell: Spell, readings: [Reading], limits: Thresholds, edit parked: List<Parking>) {
  proved require are_in_time_order(readings)
  proved require parking.are_in_order(parked), end_by(parked, spell.span.start)
  claim parking.are_in_order(parked) and end_by(parked, spell.span.end)

  var rest = spell.span, earlier: Placing? = none
  loop {
    invariant rest.end == spell.span.end
    invariant parking.are_in_order(parked) and end_by(parked, rest.start)

    whole = parking_for(rest, parked, readings, limits).following(earlier)
    during = readings_during(readings, rest.start, rest.end)
    if whole.placing is not some(placing)
        or placing.meanwhile.find_departure(during, placing.point, limits) is not some(far) {
      return add(whole.until_return(rest.end, readings, limits), edit parked)
    }

    if find_setting_off(rest.start, during[..far], placing.point, limits) is some(end) {
      part = Parking { ..whole, span: Span { start: whole.span.start, end } }
      add(part.until_return(rest.end, readings, limits), edit parked)
    }

    again = find_next_rest(rest, spell.said_off, during, far, limits) else return
    (rest, earlier) = (Span { start: again, end: rest.end }, some(placing))
  }
}

// When the van is parked again in the spell, if it is. `far` is its first reading elsewhere.
fn find_next_rest(
  spell: Span,
  said_off: Time,
  during: [Reading],
  far: Int,
  limits: Thresholds,
) -> Time? {
  // A tracker that slept through the move may wake where the van is parked now.
  moved_at = during[far].time
  slept = moved_at - (during.get(far - 1)?.time else spell.start) > limits.max_silence
  if slept and stays_put(during[far..], limits) { return moved_at }

  // If it was the `on` that was lost, the van says `off` again at its next stop. But a tracker may
  // also repeat its state along the way, so this goes by the last `off`, and only for a long stop.
  if said_off > spell.start and said_off >= moved_at and spell.end - said_off >= limits.min_stop {
    said_off
  } else {
    none
  }
}

// The parking that the spell is, if the van stays put. If the last one goes on, this includes it,
// so that a stop has just one set of first readings.
fn parking_for(spell: Span, parked: [Parking], readings: [Reading], limits: Thresholds) -> Parking {
  claim result.span.end == spell.end
  claim result.span.start == spell.start
    or parked.last() is some(last)
      and (result.span.start == last.span.start or result.span.start == last.span.end)

  (span, previous) = if parked.last() is some(last) and goes_on(last, spell, readings, limits) {
    (Span { start: last.span.start, end: spell.end }, parked.get(parked.size - 2))
  } else {
    (spell, parked.last())
  }

  placing = where_parked.find(span, previous?.span.end, readings, limits)

  // If no reading places the van, each part is left to go by the reading that's nearest to it.
  if placing is none and span != spell and parked.last() is some(last) {
    return Parking { span: Span { start: last.span.end, end: spell.end } }
  }

  Parking { span, placing }
}

// Whether the key was only turned for a moment since `last`, and no reading shows the van stir.
fn goes_on(last: Parking, spell: Span, readings: [Reading], limits: Thresholds) -> Bool {
  if last.is_stall() or spell.start - last.span.end >= min_halt { return false }

  // A quick hop shows in the readings on either side, if the tracker reports every minute.
  from = readings_during(readings, last.span.end - 60, last.span.end).last()?.time
  to = readings_during(readings, spell.start, spell.start + 60).first()?.time
  seen = readings_during(readings, from else last.span.end, to else spell.start)
  if seen.all(it => it.point.is_within(limits.drift() / 5, seen[0].point)) { return true }

  // A signal that was already astray only wandered on, if it got no further than drift explains, or
  // if the van next stands where it was.
  place = last.placing?.point else return false
  if from is none or seen[0].point.is_within(limits.drift(), place) { return false }

  later = readings_during(readings, spell.end, Int.max_value())
  seen.all(it => it.point.is_within(limits.drift(), seen[0].point))
    or where_parked.find_standing(spell.end, later, limits) is some(after)
      and after.is_backed_by(place, limits)
}

// A stall only counts if the van was seen standing, since it may have been rolling.
fn add(found: Parking, edit parked: List<Parking>) {
  if parked.last()?.span.start == found.span.start { _ = parked.pop() }  // `found` includes it.

  is_standing = found.placing is some(placing) and placing.basis is :standing
  if not found.is_stall() or is_standing and found.span.seconds() > 0 { parked.push(found) }
}

// When a van set off with its ignition off, given its readings until it was far from its place.
fn find_setting_off(
  switched_off: Time,
  readings: [Reading],
  place: Point,
  limits: Thresholds,
) -> Time? {
  claim if result is some(end) { readings.any(it => it.time == end) }

  last = try readings.last()
  at_place = readings.find_last_where(it => it.point.is_within(limits.drift(), place))
  away = readings[(at_place else -1) + 1..]

  // A signal that gets no further in the time of a stop is wandering, so none of it is the route.
  wanders = away.any(it => {
    readings_during(away, Int.min_value(), it.time - limits.min_stop).last() is some(earlier)
      and it.point.distance(place) <= earlier.point.distance(place) + limits.drift()
  })

  // So is one that takes longer than any silence, as when the tracker slept and woke nearby.
  seen_there = at_place.map(at => readings[at].time)
  is_slow = last.time - (seen_there else switched_off) > limits.max_silence
  if wanders or is_slow { last.time } else { seen_there }
}
