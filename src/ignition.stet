// Turns ignition events into the times when the engine ran, and when and where the van was parked.

import ./geo { Point }
import ./parking { Meanwhile, Parking, Placing }
import ./records { IgnitionEvent, Reading, Time, are_in_time_order, end_of_time }
import ./spans { Span, readings_during }
import ./stays
import ./thresholds { Thresholds, max_unseen, min_halt }

// Both lists are in order of time. At any other time, the ignition tells us nothing.
pub data Ignition { running: List<Span> = [], parked: List<Parking> = [] }

spec fn Ignition.ends_by(self, time: Int) -> Bool { @parked.all(it => it.span.end <= time) }

// The readings have to be cleaned. The last state holds until the van's last record of any kind.
pub fn follow(events: [IgnitionEvent], readings: [Reading], limits: Thresholds) -> Ignition {
  proved require are_in_time_order(readings)
  claim parking.are_in_order(result.parked)

  in_order = in_time_order(events)
  last_event = in_order.last()?.time else return Ignition {}
  last_record: Time = max(last_event, readings.last()?.time else last_event)
  changes = changes_in(in_order)

  var ignition = Ignition {}
  for at, change in changes {
    invariant at == changes.size or ignition.ends_by(changes[at].time)

    span = Span { start: change.time, end: changes.get(at + 1)?.time else last_record }
    if change.is_on {
      ignition.running.push(span)
    } else {
      until_next_off =
        readings_during(readings, Int.min_value(), changes.get(at + 2)?.time else last_record)
      said_off = in_order[..in_order.partition_point(it => it.time < span.end)].last()?.time
      var from: Time? = span.start, meanwhile = Meanwhile.unknown
      while from is some(start) {
        rest = Span { start, end: span.end }
        from = ignition.park(rest, said_off else start, edit meanwhile, until_next_off, limits)
      }
    }
  }

  ignition
}

// When the events say that the ignition was off, whether or not the van stayed put.
pub fn times_off(events: [IgnitionEvent]) -> List<Span> {
  claim spans.are_in_order(result)

  changes = changes_in(in_time_order(events))
  var off = List<Span>()
  for at, change in changes {
    invariant at == changes.size or off.all(it => it.end <= changes[at].time)

    end = changes.get(at + 1)?.time else end_of_time
    if not change.is_on and change.time < end { off.push(Span { start: change.time, end }) }
  }

  off
}

fn in_time_order(events: [IgnitionEvent]) -> List<IgnitionEvent> {
  events.sorted_by(event => (event.time, event.microsecond))
}

fn changes_in(take in_order: List<IgnitionEvent>) -> List<IgnitionEvent> {
  in_order.dedup_by(event => event.is_on)
  in_order
}

// Parks the van from the start of `off` for as long as it stays put. It can move with its ignition
// off, if it's towed or an event was lost. Returns when it's parked again after that, if it is.
// `said_off` is the time of the last event in `off`, and `meanwhile` carries what's known of the
// whole spell from one of its parkings to the next.
fn Ignition.park(
  edit self,
  off: Span,
  said_off: Time,
  edit meanwhile: Meanwhile,
  readings: [Reading],
  limits: Thresholds,
) -> Time? {
  proved require are_in_time_order(readings), parking.are_in_order(@parked), @ends_by(off.start)
  claim parking.are_in_order(@parked) and @ends_by(off.end)
  claim if result is some(again) { @ends_by(again) }

  var whole = @parking_for(off, readings, limits)
  if edit whole.placing is some(placing) {
    if placing.meanwhile is :unknown { placing.meanwhile = meanwhile }
    meanwhile = placing.meanwhile
  }

  during = readings_during(readings, off.start, off.end)
  if meanwhile is :never_left
      or whole.placing?.point is not some(place)
      or find_departure(during, place, limits) is not some(far) {
    @add(until_return(whole, off.end, readings, limits))
    return none
  }

  if find_setting_off(off.start, during[..far], place, limits) is some(end) {
    part = Parking { ..whole, span: Span { start: whole.span.start, end } }
    @add(until_return(part, off.end, readings, limits))
  }

  // A tracker that slept through the move may wake where the van is parked now.
  moved_at = during[far].time
  slept = moved_at - (during.get(far - 1)?.time else off.start) > limits.max_silence
  if slept and stays_put(during[far..], limits) { return moved_at }

  // If it was the `on` that was lost, the van says `off` again at its next stop. But a tracker may
  // also repeat its state along the way, so this goes by the last `off`, and only for a long stop.
  if said_off > off.start and said_off >= moved_at and off.end - said_off >= limits.min_stop {
    said_off
  } else {
    none
  }
}

// A van that's parked far off, and next stands at its first place again, came back in between. So
// that parking ends when it was last seen there, if it could otherwise take in the standing.
fn until_return(
  away: Parking,
  switched_on: Time,
  readings: [Reading],
  limits: Thresholds,
) -> Parking {
  if away.placing is not some(placing) or placing.meanwhile is not :came_back { return away }

  back = readings_during(readings, switched_on, Int.max_value()).first() else return away
  has_time_to_drive = away.span.end == switched_on and back.time - switched_on > max_unseen
  if has_time_to_drive or back.point.is_within(limits.wander(), placing.point) { return away }

  last_seen = readings_during(readings, away.span.start, away.span.end).last_where(it => {
    placing.explains(it.point, limits)
      and it.point.distance(placing.point) < it.point.distance(back.point)
  })

  Parking { ..away, span: Span { ..away.span, end: last_seen?.time else away.span.start } }
}

// The parking that `off` is, if the van stays put. If the last one goes on, this includes it, so
// that a stop has just one set of first readings.
fn Ignition.parking_for(self, off: Span, readings: [Reading], limits: Thresholds) -> Parking {
  claim result.span.end == off.end
  claim result.span.start == off.start
    or @parked.last() is some(last)
      and (result.span.start == last.span.start or result.span.start == last.span.end)

  (span, previous) = if @parked.last() is some(last) and goes_on(last, off, readings, limits) {
    (Span { start: last.span.start, end: off.end }, @parked.get(@parked.size - 2))
  } else {
    (off, @parked.last())
  }

  // With no gap in coverage, this reaches back at least two readings.
  since = max(span.start - 2 * limits.max_silence, previous?.span.end else Int.min_value())
  placing = find_placing(span, since, readings, limits)

  // If no reading places the van, each part is left to go by the reading that's nearest to it.
  if placing is none and span != off and @parked.last() is some(last) {
    return Parking { span: Span { start: last.span.end, end: off.end } }
  }

  Parking { span, placing }
}

// Whether the key was only turned for a moment since `last`, and no reading shows the van stir.
fn goes_on(last: Parking, off: Span, readings: [Reading], limits: Thresholds) -> Bool {
  if last.is_stall() or off.start - last.span.end >= min_halt { return false }

  // A quick hop shows in the readings on either side, if the tracker reports every minute.
  from = readings_during(readings, last.span.end - 60, last.span.end).last()?.time
  to = readings_during(readings, off.start, off.start + 60).first()?.time
  seen = readings_during(readings, from else last.span.end, to else off.start)
  if seen.all(it => it.point.is_within(limits.drift() / 5, seen[0].point)) { return true }

  // A signal that was already astray only wandered on, if it got no further than drift explains, or
  // if the van next stands where it was.
  place = last.placing?.point else return false
  if from is none or seen[0].point.is_within(limits.drift(), place) { return false }

  later = readings_during(readings, off.end, Int.max_value())
  seen.all(it => it.point.is_within(limits.drift(), seen[0].point))
    or find_standing(off.end, later, limits) is some(after) and after.is_backed_by(place, limits)
}

// A stall only counts if the van was seen standing, since it may have been rolling.
fn Ignition.add(edit self, found: Parking) {
  if @parked.last()?.span.start == found.span.start { _ = @parked.pop() }  // `found` includes it.

  is_standing = found.placing is some(placing) and placing.basis is :standing
  if not found.is_stall() or is_standing and found.span.seconds() > 0 { @parked.push(found) }
}

// Two readings in a row that are far from its place show that the van left. Finds the first.
fn find_departure(readings: [Reading], place: Point, limits: Thresholds) -> Int? {
  claim if readings.all(it => it.point.is_within(limits.parked_drift(), place)) { result is none }

  for at in 1..readings.size {
    if readings[at - 1..at + 1].all(it => not it.point.is_within(limits.parked_drift(), place)) {
      return at - 1
    }
  }

  none
}

// Whether the van is near the first reading for the time of a stop, or else until the last.
fn stays_put(readings: [Reading], limits: Thresholds) -> Bool {
  // It takes two readings to show a departure, and a later one doesn't matter.
  early = readings.partition_point(it => it.time - readings[0].time < limits.min_stop)
  find_departure(readings.first_items(early + 2), readings[0].point, limits) is none
}

// When a van set off with its ignition off, given its readings until it was far from its place.
fn find_setting_off(
  switched_off: Time,
  readings: [Reading],
  place: Point,
  limits: Thresholds,
) -> Time? {
  claim if result is some(end) { readings.any(it => it.time == end) }

  last = try readings.last()
  at_place = readings.find_last_where(it => it.point.is_within(limits.drift(), place))
  away = readings[(at_place else -1) + 1..]

  // A signal that gets no further in the time of a stop is wandering, so none of it is the route.
  wanders = away.any(it => {
    readings_during(away, Int.min_value(), it.time - limits.min_stop).last() is some(earlier)
      and it.point.distance(place) <= earlier.point.distance(place) + limits.drift()
  })

  // So is one that takes longer than any silence, as when the tracker slept and woke nearby.
  seen_there = at_place.map(at => readings[at].time)
  is_slow = last.time - (seen_there else switched_off) > limits.max_silence
  if wanders or is_slow { last.time } else { seen_there }
}

// Where the van was left, or none if no reading says. Its ignition has been on from `since`.
fn find_placing(off: Span, since: Int, readings: [Reading], limits: Thresholds) -> Placing? {
  (before, after) = find_sides(off, since, readings, limits)
  choose_placing(off, before, readings_during(readings, off.start, off.end), after, limits)
}

// The standing before `off`, and the standing after it.
fn find_sides(
  off: Span,
  since: Int,
  readings: [Reading],
  limits: Thresholds,
) -> (Standing?, Standing?) {
  earlier = readings_during(readings, since, off.start).reversed()
  later = readings_during(readings, off.end, Int.max_value())
  (find_standing(off.start, earlier, limits), find_standing(off.end, later, limits))
}

// Weighs any standing on either side of `off` against the readings during it.
fn choose_placing(
  off: Span,
  before: Standing?,
  during: [Reading],
  after: Standing?,
  limits: Thresholds,
) -> Placing? {
  claim result is not none or during.is_empty()
  claim if before is some(it) and it.unseen <= 10 { result?.point == it.point }

  // It isn't where the signal went later.
  claim if result is some(placing) {
    placing.point == before?.point
      or placing.point == after?.point
      or not during.is_empty() and placing.point == place_of(during.first_items(3))
  }

  // Nor is it a wait in traffic, if the tracker is awake to say otherwise.
  claim if result is some(placing)
      and during.first() is some(woken)
      and woken.time - off.start <= limits.max_silence {
    not limits.are_apart(place_of(during.first_items(3)), placing.point)
      or is_sure(placing.point, before, after, limits)
      or is_sure(placing.point, after, before, limits)
  }

  // Where it stands afterwards says nothing about where it was left, if it was towed in between.
  meanwhile = judge_meanwhile(before, during, after, limits)
  was_towed = meanwhile is not :never_left
    and after is some(it)
    and find_departure(during, it.point, limits) is not none
  seen = [before, if was_towed { none } else { after }].filter_map(it => it)

  // The signal may be wrong from the start, so it has no say if standing alone settles the place.
  prompt = seen.first_where(it => it.unseen <= max_unseen)
  agreed = if before is some(it) and it.is_backed_by(after?.point, limits) { before } else { none }
  if (prompt else agreed) is some(standing) {
    return Placing { point: standing.point, basis: :standing, known_at: off.start, meanwhile }
  }

  first = during.first_items(3)
  known_at = first.last()?.time else off.start
  left_at = if first.is_empty() { none } else { some(place_of(first)) }
  backed =
    seen.first_where(it => it.is_backed_by(left_at, limits) or it.holds_asleep(off, during, limits))
  if backed is some(standing) {
    return Placing { point: standing.point, basis: :standing, known_at }
  }

  basis = if first.size == 3 { parking.Basis.first_readings } else { :positions }
  Placing { point: try left_at, basis, known_at }
}

// A van that stands at one spot on both sides never left it. But readings that are far from both
// sides for longer than a silence are believed.
fn judge_meanwhile(
  before: Standing?,
  during: [Reading],
  after: Standing?,
  limits: Thresholds,
) -> Meanwhile {
  claim (result is not :unknown)
    == (before is some(a) and after is some(b) and a.is_resumed_by(b, limits))
  claim if before is some(a) and after is some(b) and during.all(it => {
    it.point.is_within(limits.parked_drift(), a.point)
      or it.point.is_within(limits.parked_drift(), b.point)
  }) {
    result is not :came_back
  }

  (some(left), some(found)) = (before, after) else return :unknown
  if not left.is_resumed_by(found, limits) { return :unknown }

  far = during.filter(it => {
    not it.point.is_within(limits.parked_drift(), left.point)
      and not it.point.is_within(limits.parked_drift(), found.point)
  })

  if far.all(it => it.time - far[0].time <= limits.max_silence) { :never_left } else { :came_back }
}

// If the tracker is awake, then after its first three readings the signal may wander anywhere
// within 500 m of the van's place, for any time, and that stays its place. `steady` shows no tow.
pub proof fn wandering_keeps_the_place(
  off: Span,
  before: Standing?,
  steady: [Reading],
  wandering: [Reading],
  after: Standing?,
  limits: Thresholds,
) {
  require steady.size >= 3, wandering.size >= 3, steady[..3] == wandering[..3]
  require steady[0].time - off.start <= limits.max_silence
  require if after is some(it) {
    steady.all(reading => reading.point.is_within(limits.parked_drift(), it.point))
  } else {
    true
  }

  claim if choose_placing(off, before, steady, after, limits) is some(placing)
      and wandering[3..].all(it => it.point.is_within(limits.parked_drift(), placing.point)) {
    choose_placing(off, before, wandering, after, limits) == placing
  }

  prove steady.first_items(3) == wandering.first_items(3)
  prove steady[0] == wandering[0]
  prove if after is some(it) { find_departure(steady, it.point, limits) is none }
  prove if after is some(it)
      and wandering[3..].all(reading => reading.point.is_within(limits.parked_drift(), it.point)) {
    find_departure(wandering, it.point, limits) is none
  }

  prove judge_meanwhile(before, steady, after, limits) is not :came_back
}

// The van stood here with its ignition on, `unseen` seconds from the turn of the key. That may have
// been a wait in traffic, if it left time to drive.
pub type Standing { point: Point, unseen: Int }

// The van stood at `point` on one side of the stop, too near the turn of the key to have driven on,
// or else about where it stood on the other side.
spec fn is_sure(point: Point, side: Standing?, other: Standing?, limits: Thresholds) -> Bool {
  side is some(it)
    and it.point == point
    and (it.unseen <= 10 or other is some(again) and not limits.are_apart(again.point, point))
}

// The readings lead away from the moment when the key was turned.
fn find_standing(turned: Time, readings: [Reading], limits: Thresholds) -> Standing? {
  nearest = try readings.first()
  last = stays.last_of_cluster(readings, parked: [], limits)
  unseen = (turned - nearest.time).abs()
  if (readings[last].time - nearest.time).abs() < min_halt or unseen > limits.max_silence {
    return none
  }

  Standing { point: place_of(readings[..last + 1].first_items(3)), unseen }
}

fn Standing.is_backed_by(self, other: Point?, limits: Thresholds) -> Bool {
  other is some(point) and not limits.are_apart(point, @point)
}

// Whether the van stands at the same spot `after`, on at least one side as the key is turned.
fn Standing.is_resumed_by(self, after: Standing, limits: Thresholds) -> Bool {
  @is_backed_by(after.point, limits) and min(@unseen, after.unseen) <= max_unseen
}

// The readings are those from the `on` before this spell to the `off` after it.
pub fn stands_on_both_sides(off: Span, readings: [Reading], limits: Thresholds) -> Bool {
  (before, after) = find_sides(off, off.start - 2 * limits.max_silence, readings, limits)
  before is some(left) and after is some(found) and left.is_resumed_by(found, limits)
}

// A tracker that sleeps until the van is switched on or has left gives no first readings to go by.
// Then standing near the turn of the key is the best that there is.
fn Standing.holds_asleep(self, off: Span, during: [Reading], limits: Thresholds) -> Bool {
  woken = during.first() else return @unseen <= min_halt
  woken.time - off.start > limits.max_silence
    and (@unseen <= min_halt or @is_backed_by(woken.point, limits))
    and not (woken.point.is_within(limits.parked_drift(), @point) and stays_put(during, limits))
}

// Three readings outvote a stray. Two can't, so then the one nearest the turn of the key counts.
fn place_of(readings: [Reading]) -> Point {
  require not readings.is_empty()
  claim if readings.size == 3 {
    every a in 0..3 {
      every b in 0..a {
        if readings[a].point == readings[b].point { result == readings[a].point }
      }
    }
  }

  if readings.size < 3 { readings[0].point } else { geo.median(readings.map(it => it.point)) }
}
