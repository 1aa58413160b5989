// Turns ignition events into the times when the engine ran, and when and where the van was parked.

import ./geo { Point }
import ./parking { Meanwhile, Parking, find_departure, stays_put }
import ./records { IgnitionEvent, Reading, Time, are_in_time_order, end_of_time }
import ./spans { Span, readings_during }
import ./thresholds { Thresholds, max_unseen, min_halt }
import ./where_parked

// Both lists are in order of time. At any other time, the ignition tells us nothing.
pub data Ignition { running: List<Span> = [], parked: List<Parking> = [] }

spec fn Ignition.ends_by(self, time: Int) -> Bool { @parked.all(it => it.span.end <= time) }

// The readings have to be cleaned. The last state holds until the van's last record of any kind.
pub fn follow(events: [IgnitionEvent], readings: [Reading], limits: Thresholds) -> Ignition {
  proved require are_in_time_order(readings)
  claim parking.are_in_order(result.parked)

  in_order = in_time_order(events)
  last_event = in_order.last()?.time else return Ignition {}
  last_record: Time = max(last_event, readings.last()?.time else last_event)
  changes = changes_in(in_order)

  var ignition = Ignition {}
  for at, change in changes {
    invariant at == changes.size or ignition.ends_by(changes[at].time)

    span = Span { start: change.time, end: changes.get(at + 1)?.time else last_record }
    if change.is_on {
      ignition.running.push(span)
    } else {
      until_next_off =
        readings_during(readings, Int.min_value(), changes.get(at + 2)?.time else last_record)
      said_off = in_order[..in_order.partition_point(it => it.time < span.end)].last()?.time
      var from: Time? = span.start, meanwhile = Meanwhile.unknown
      while from is some(start) {
        rest = Span { start, end: span.end }
        from = ignition.park(rest, said_off else start, edit meanwhile, until_next_off, limits)
      }
    }
  }

  ignition
}

// When the events say that the ignition was off, whether or not the van stayed put.
pub fn times_off(events: [IgnitionEvent]) -> List<Span> {
  claim spans.are_in_order(result)

  changes = changes_in(in_time_order(events))
  var off = List<Span>()
  for at, change in changes {
    invariant at == changes.size or off.all(it => it.end <= changes[at].time)

    end = changes.get(at + 1)?.time else end_of_time
    if not change.is_on and change.time < end { off.push(Span { start: change.time, end }) }
  }

  off
}

fn in_time_order(events: [IgnitionEvent]) -> List<IgnitionEvent> {
  events.sorted_by(event => (event.time, event.microsecond))
}

fn changes_in(take in_order: List<IgnitionEvent>) -> List<IgnitionEvent> {
  in_order.dedup_by(event => event.is_on)
  in_order
}

// Parks the van from the start of `off` for as long as it stays put. It can move with its ignition
// off, if it's towed or an event was lost. Returns when it's parked again after that, if it is.
// `said_off` is the time of the last event in `off`, and `meanwhile` carries what's known of the
// whole spell from one of its parkings to the next.
fn Ignition.park(
  edit self,
  off: Span,
  said_off: Time,
  edit meanwhile: Meanwhile,
  readings: [Reading],
  limits: Thresholds,
) -> Time? {
  proved require are_in_time_order(readings), parking.are_in_order(@parked), @ends_by(off.start)
  claim parking.are_in_order(@parked) and @ends_by(off.end)
  claim if result is some(again) { @ends_by(again) }

  var whole = @parking_for(off, readings, limits)
  if edit whole.placing is some(placing) {
    if placing.meanwhile is :unknown { placing.meanwhile = meanwhile }
    meanwhile = placing.meanwhile
  }

  during = readings_during(readings, off.start, off.end)
  if meanwhile is :never_left
      or whole.placing?.point is not some(place)
      or find_departure(during, place, limits) is not some(far) {
    @add(until_return(whole, off.end, readings, limits))
    return none
  }

  if find_setting_off(off.start, during[..far], place, limits) is some(end) {
    part = Parking { ..whole, span: Span { start: whole.span.start, end } }
    @add(until_return(part, off.end, readings, limits))
  }

  // A tracker that slept through the move may wake where the van is parked now.
  moved_at = during[far].time
  slept = moved_at - (during.get(far - 1)?.time else off.start) > limits.max_silence
  if slept and stays_put(during[far..], limits) { return moved_at }

  // If it was the `on` that was lost, the van says `off` again at its next stop. But a tracker may
  // also repeat its state along the way, so this goes by the last `off`, and only for a long stop.
  if said_off > off.start and said_off >= moved_at and off.end - said_off >= limits.min_stop {
    said_off
  } else {
    none
  }
}

// A van that's parked far off, and next stands at its first place again, came back in between. So
// that parking ends when it was last seen there, if it could otherwise take in the standing.
fn until_return(
  away: Parking,
  switched_on: Time,
  readings: [Reading],
  limits: Thresholds,
) -> Parking {
  if away.placing is not some(placing) or placing.meanwhile is not :came_back { return away }

  back = readings_during(readings, switched_on, Int.max_value()).first() else return away
  has_time_to_drive = away.span.end == switched_on and back.time - switched_on > max_unseen
  if has_time_to_drive or back.point.is_within(limits.wander(), placing.point) { return away }

  last_seen = readings_during(readings, away.span.start, away.span.end).last_where(it => {
    placing.explains(it.point, limits)
      and it.point.distance(placing.point) < it.point.distance(back.point)
  })

  Parking { ..away, span: Span { ..away.span, end: last_seen?.time else away.span.start } }
}

// The parking that `off` is, if the van stays put. If the last one goes on, this includes it, so
// that a stop has just one set of first readings.
fn Ignition.parking_for(self, off: Span, readings: [Reading], limits: Thresholds) -> Parking {
  claim result.span.end == off.end
  claim result.span.start == off.start
    or @parked.last() is some(last)
      and (result.span.start == last.span.start or result.span.start == last.span.end)

  (span, previous) = if @parked.last() is some(last) and goes_on(last, off, readings, limits) {
    (Span { start: last.span.start, end: off.end }, @parked.get(@parked.size - 2))
  } else {
    (off, @parked.last())
  }

  placing = where_parked.find(span, previous?.span.end, readings, limits)

  // If no reading places the van, each part is left to go by the reading that's nearest to it.
  if placing is none and span != off and @parked.last() is some(last) {
    return Parking { span: Span { start: last.span.end, end: off.end } }
  }

  Parking { span, placing }
}

// Whether the key was only turned for a moment since `last`, and no reading shows the van stir.
fn goes_on(last: Parking, off: Span, readings: [Reading], limits: Thresholds) -> Bool {
  if last.is_stall() or off.start - last.span.end >= min_halt { return false }

  // A quick hop shows in the readings on either side, if the tracker reports every minute.
  from = readings_during(readings, last.span.end - 60, last.span.end).last()?.time
  to = readings_during(readings, off.start, off.start + 60).first()?.time
  seen = readings_during(readings, from else last.span.end, to else off.start)
  if seen.all(it => it.point.is_within(limits.drift() / 5, seen[0].point)) { return true }

  // A signal that was already astray only wandered on, if it got no further than drift explains, or
  // if the van next stands where it was.
  place = last.placing?.point else return false
  if from is none or seen[0].point.is_within(limits.drift(), place) { return false }

  later = readings_during(readings, off.end, Int.max_value())
  seen.all(it => it.point.is_within(limits.drift(), seen[0].point))
    or where_parked.find_standing(off.end, later, limits) is some(after)
      and after.is_backed_by(place, limits)
}

// A stall only counts if the van was seen standing, since it may have been rolling.
fn Ignition.add(edit self, found: Parking) {
  if @parked.last()?.span.start == found.span.start { _ = @parked.pop() }  // `found` includes it.

  is_standing = found.placing is some(placing) and placing.basis is :standing
  if not found.is_stall() or is_standing and found.span.seconds() > 0 { @parked.push(found) }
}

// When a van set off with its ignition off, given its readings until it was far from its place.
fn find_setting_off(
  switched_off: Time,
  readings: [Reading],
  place: Point,
  limits: Thresholds,
) -> Time? {
  claim if result is some(end) { readings.any(it => it.time == end) }

  last = try readings.last()
  at_place = readings.find_last_where(it => it.point.is_within(limits.drift(), place))
  away = readings[(at_place else -1) + 1..]

  // A signal that gets no further in the time of a stop is wandering, so none of it is the route.
  wanders = away.any(it => {
    readings_during(away, Int.min_value(), it.time - limits.min_stop).last() is some(earlier)
      and it.point.distance(place) <= earlier.point.distance(place) + limits.drift()
  })

  // So is one that takes longer than any silence, as when the tracker slept and woke nearby.
  seen_there = at_place.map(at => readings[at].time)
  is_slow = last.time - (seen_there else switched_off) > limits.max_silence
  if wanders or is_slow { last.time } else { seen_there }
}
