// Tells the gaps in which a van was driven from those that a jump of its signal or a tow left.

import ./cleaning { LastingJumps }
import ./geo { Point }
import ./records { Reading, are_in_time_order }
import ./spans { Span, readings_during }
import ./thresholds { Thresholds, min_halt }
import ./timeline { Segment }

// The gaps between two stops in which the van was driven, by the time that each ends.
pub data UnseenDrives { ends: Set<Int> = Set() }

pub fn UnseenDrives.lead_to(self, stop: Segment) -> Bool { @ends.has(stop.span.start) }

// The gaps whose straight line counts as distance, by the time that each ends.
pub data CountedGaps { ends: Set<Int> = Set() }

pub fn CountedGaps.lead_to(self, segment: Segment) -> Bool { @ends.has(segment.span.start) }

// `off` has the times when the ignition was off, in order.
pub fn unseen_drives(
  segments: [Segment],
  kept: [Reading],
  jumps: LastingJumps,
  off: [Span],
  limits: Thresholds,
) -> UnseenDrives {
  var ends = Set<Int>()
  for at in 1..segments.size {
    (left, reached) = (segments[at - 1], segments[at])
    if left.trip is none
        and reached.trip is none
        and limits.are_apart(left.to, reached.from)
        and gap_between(left, reached).seconds_outside(off) > 0
        and not is_too_far(left, reached, kept, limits)
        and not is_only_a_jump(gap_between(left, reached), kept, jumps, off, limits) {
      ends.add(reached.span.start)
    }
  }

  UnseenDrives { ends }
}

// There's a gap between the two, whose line is over twice the drift and could be driven in its
// time.
spec fn could_be_driven(left: Segment, reached: Segment, limits: Thresholds) -> Bool {
  left.span.end < reached.span.start
    and limits.are_apart(left.to, reached.from)
    and 3600 * (left.to.distance(reached.from) - 300 * limits.drift_metres)
      <= 100_000 * limits.max_speed * (reached.span.start - left.span.end)
}

// The van is switched off from the start of the gap to the end of the stop after it.
spec fn stays_off(left: Segment, reached: Segment, off: [Span]) -> Bool {
  reached.trip is none
    and off.any(spell => spell.start <= left.span.end and reached.span.end <= spell.end)
}

// Finds each gap whose straight line counts as distance, with --count-gaps. A line
// that may be only the signal's doesn't, whether it jumped, or wandered from a parked van.
pub fn countable(
  segments: [Segment],
  kept: [Reading],
  jumps: LastingJumps,
  off: [Span],
  limits: Thresholds,
) -> CountedGaps {
  proved require timeline.are_in_order(segments), are_in_time_order(kept), spans.are_in_order(off)

  // No van is given a distance that it couldn't have driven, or a switched-off van's wandering.
  claim every at in 1..segments.size {
    if result.lead_to(segments[at]) {
      could_be_driven(segments[at - 1], segments[at], limits)
        and not stays_off(segments[at - 1], segments[at], off)
    }
  }

  claim every end in result.ends {
    any at in 1..segments.size { segments[at].span.start == end }
  }

  var ends = Set<Int>()
  var parked_at: Point? = none  // Where the van was, for as long as its signal may be astray.
  for at in 1..segments.size {
    (left, reached) = (segments[at - 1], segments[at])
    gap = gap_between(left, reached)
    if gap.seconds() == 0 {
      parked_at = none
      continue
    }

    has_slept = gap.seconds_in(off) >= min(min_halt, gap.seconds())
      and gap.seconds_outside(off) <= limits.max_silence
    if has_slept and may_be_astray(reached, kept, off, limits) {
      if parked_at is none { parked_at = left.to }
      continue
    }

    is_back =
      parked_at.take() is some(place) and reached.from.is_within(limits.parked_drift(), place)
    is_left_unseen = has_slept
      and may_be_astray(left, kept, off, limits)
      and not is_driven_to(left, segments.get(at - 2), kept, off, limits)
    if is_back or is_left_unseen { continue }

    if limits.are_apart(left.to, reached.from)
        and left.to.distance(reached.from) <= limits.longest_trip(gap.seconds())
        and not is_too_far(left, reached, kept, limits)
        and not is_only_a_jump(gap, kept, jumps, off, limits) {
      ends.add(reached.span.start)
    }
  }

  CountedGaps { ends }
}

// Whether it's a stop at which the van isn't seen standing with its ignition on. Idling in it isn't
// enough, since a stop that's placed by a wandering signal can take in the van's own.
fn may_be_astray(segment: Segment, kept: [Reading], off: [Span], limits: Thresholds) -> Bool {
  if segment.trip is not none { return false }

  there = readings_during(kept, segment.span.start, segment.span.end)
    .filter(it => not limits.are_apart(it.point, segment.from))
  last = there.last() else return true
  Span { start: there[0].time, end: last.time }.seconds_outside(off) < min_halt
}

// Whether a trip led to the stop with the ignition on. One that only shows in what a sleeping
// tracker says when it wakes may itself be a parked van's wandering.
fn is_driven_to(
  stop: Segment,
  before: read Segment?,
  kept: [Reading],
  off: [Span],
  limits: Thresholds,
) -> Bool {
  arrival = before else return false
  if arrival.trip is none or arrival.span.end != stop.span.start { return false }

  last_second = Span { start: arrival.span.end - 1, end: arrival.span.end }
  awake_until = min(stop.span.start + limits.max_silence, stop.span.end)
  last_second.seconds_in(off) == 0
    and readings_during(kept, arrival.span.start + 1, awake_until)
      .any(it => limits.are_apart(it.point, arrival.from))
}

fn gap_between(left: Segment, reached: Segment) -> Span {
  Span { start: left.span.end, end: reached.span.start }
}

// A signal can slide faster than any van without one step being a jump.
fn is_too_far(left: Segment, reached: Segment, kept: [Reading], limits: Thresholds) -> Bool {
  var length = 0, last = left.to
  for reading in readings_during(kept, left.span.end + 1, reached.span.start - 1) {
    length += last.distance(reading.point)
    last = reading.point
  }

  length + last.distance(reached.from) > limits.longest_trip(gap_between(left, reached).seconds())
}

// If the van also moved in a silence, the gap would be there without the jump. That's how it looks
// when a tracker wakes with a few bad fixes.
fn is_only_a_jump(
  gap: Span,
  kept: [Reading],
  jumps: LastingJumps,
  off: [Span],
  limits: Thresholds,
) -> Bool {
  seen = readings_during(kept, gap.start, gap.end)
  var has_jumped = false
  for at in 1..seen.size {
    (from, to) = (seen[at - 1], seen[at])
    if jumps.lands_at(to.time) {
      has_jumped = true
    } else if limits.is_silence(from, to, off) and limits.are_apart(from.point, to.point) {
      return false
    }
  }

  has_jumped
}
