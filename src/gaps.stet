// Tells the gaps in which a van was driven from those that a jump of its signal or a tow left.

import ./cleaning { LastingJumps }
import ./records { Reading, are_in_time_order }
import ./spans { Span, readings_during }
import ./thresholds { Thresholds, min_halt }
import ./timeline { Segment }

// The gaps between two stops in which the van was driven, by the time that each ends.
pub data UnseenDrives { ends: Set<Int> = Set() }

pub fn UnseenDrives.lead_to(self, stop: Segment) -> Bool { @ends.has(stop.span.start) }

// The gaps whose straight line counts as distance, by the time that each ends.
pub data CountedGaps { ends: Set<Int> = Set() }

pub fn CountedGaps.lead_to(self, segment: Segment) -> Bool { @ends.has(segment.span.start) }

// What there is to judge a van's gaps by. `off` has the times when its ignition was off, in order.
pub data History { kept: [Reading], jumps: LastingJumps, off: [Span], limits: Thresholds }

// For visits. A trip on either side is a drive already, and a van that's moved with its ignition
// off throughout has made no visit.
pub fn unseen_drives(segments: [Segment], van: History) -> UnseenDrives {
  var ends = Set<Int>()
  for at in 1..segments.size {
    (left, reached) = (segments[at - 1], segments[at])
    if left.trip is none
        and reached.trip is none
        and gap_between(left, reached).seconds_outside(van.off) > 0
        and van.has_moved(left, reached) {
      ends.add(reached.span.start)
    }
  }

  UnseenDrives { ends }
}

// There's a gap between the two, whose line is over twice the drift and could be driven in its
// time.
spec fn could_be_driven(left: Segment, reached: Segment, limits: Thresholds) -> Bool {
  left.span.end < reached.span.start
    and limits.are_apart(left.to, reached.from)
    and 3600 * (left.to.distance(reached.from) - 300 * limits.drift_metres)
      <= 100_000 * limits.max_speed * (reached.span.start - left.span.end)
}

// The van is switched off from the start of the gap to the end of the stop after it.
spec fn stays_off(left: Segment, reached: Segment, off: [Span]) -> Bool {
  reached.trip is none
    and off.any(spell => spell.start <= left.span.end and reached.span.end <= spell.end)
}

// For --count-gaps. Unlike a visit, distance counts beside a trip too, and even with the ignition
// off throughout, since an `on` may be lost. So it's wandering that has to be ruled out.
pub fn countable(segments: [Segment], van: History) -> CountedGaps {
  proved require timeline.are_in_order(segments)
  proved require are_in_time_order(van.kept), spans.are_in_order(van.off)

  // No van is given a distance that it couldn't have driven, or a switched-off van's wandering.
  claim every at in 1..segments.size {
    if result.lead_to(segments[at]) {
      could_be_driven(segments[at - 1], segments[at], van.limits)
        and not stays_off(segments[at - 1], segments[at], van.off)
    }
  }

  claim every end in result.ends {
    any at in 1..segments.size { segments[at].span.start == end }
  }

  var ends = Set<Int>()
  for at in 1..segments.size {
    (left, reached) = (segments[at - 1], segments[at])
    if gap_between(left, reached).seconds() > 0
        and van.has_moved(left, reached)
        and is_line_drivable(left, reached, van.limits)
        and not van.ends_astray(segments, at)
        and not van.starts_astray(segments, at)
        and not van.is_way_back(segments, at) {
      ends.add(reached.span.start)
    }
  }

  CountedGaps { ends }
}

fn gap_between(left: Segment, reached: Segment) -> Span {
  Span { start: left.span.end, end: reached.span.start }
}

// Whether the van is somewhere else after the gap, and not just because its signal jumped or slid.
fn History.has_moved(self, left: Segment, reached: Segment) -> Bool {
  @limits.are_apart(left.to, reached.from)
    and not @is_too_far(left, reached)
    and not @is_only_a_jump(gap_between(left, reached))
}

// A signal can slide faster than any van without one step being a jump.
fn History.is_too_far(self, left: Segment, reached: Segment) -> Bool {
  var length = 0, last = left.to
  for reading in readings_during(@kept, left.span.end + 1, reached.span.start - 1) {
    length += last.distance(reading.point)
    last = reading.point
  }

  length + last.distance(reached.from) > @limits.longest_trip(gap_between(left, reached).seconds())
}

// If the van also moved in a silence, the gap would be there without the jump. That's how it looks
// when a tracker wakes with a few bad fixes.
fn History.is_only_a_jump(self, gap: Span) -> Bool {
  seen = readings_during(@kept, gap.start, gap.end)
  var has_jumped = false
  for at in 1..seen.size {
    (from, to) = (seen[at - 1], seen[at])
    if @jumps.lands_at(to.time) {
      has_jumped = true
    } else if @limits.is_silence(from, to, @off) and @limits.are_apart(from.point, to.point) {
      return false
    }
  }

  has_jumped
}

// It's the line that's counted. Each step in `is_too_far` is rounded down, so the line can be
// longer.
fn is_line_drivable(left: Segment, reached: Segment, limits: Thresholds) -> Bool {
  left.to.distance(reached.from) <= limits.longest_trip(gap_between(left, reached).seconds())
}

// The next three are the ways in which the gap before the segment `at` may be a parked van's
// wandering. In this one, the tracker slept, and woke somewhere that the van may never have been.
fn History.ends_astray(self, segments: [Segment], at: Int) -> Bool {
  @has_slept(segments[at - 1], segments[at]) and @may_be_astray(segments[at])
}

// The tracker fell asleep somewhere that the van may never have been.
fn History.starts_astray(self, segments: [Segment], at: Int) -> Bool {
  left = segments[at - 1]
  @has_slept(left, segments[at])
    and @may_be_astray(left)
    and not @is_driven_to(left, segments.get(at - 2))
}

// The gaps just before this one each ended astray, and it ends about where the first of them began.
fn History.is_way_back(self, segments: [Segment], at: Int) -> Bool {
  var first = at
  while first > 1 and @ends_astray(segments, first - 1) { first -= 1 }
  first < at and segments[at].from.is_within(@limits.parked_drift(), segments[first - 1].to)
}

// Whether there's a gap between the two, which the ignition being off explains.
fn History.has_slept(self, left: Segment, reached: Segment) -> Bool {
  gap = gap_between(left, reached)
  gap.seconds() > 0
    and gap.seconds_in(@off) >= min(min_halt, gap.seconds())
    and gap.seconds_outside(@off) <= @limits.max_silence
}

// Whether it's a stop at which the van isn't seen standing with its ignition on. Idling in it isn't
// enough, since a stop that's placed by a wandering signal can take in the van's own.
fn History.may_be_astray(self, segment: Segment) -> Bool {
  if segment.trip is not none { return false }

  there = readings_during(@kept, segment.span.start, segment.span.end)
    .filter(it => not @limits.are_apart(it.point, segment.from))
  last = there.last() else return true
  Span { start: there[0].time, end: last.time }.seconds_outside(@off) < min_halt
}

// Whether a trip led to the stop with the ignition on. One that only shows in what a sleeping
// tracker says when it wakes may itself be a parked van's wandering.
fn History.is_driven_to(self, stop: Segment, before: read Segment?) -> Bool {
  arrival = before else return false
  if arrival.trip is none or arrival.span.end != stop.span.start { return false }

  last_second = Span { start: arrival.span.end - 1, end: arrival.span.end }
  awake_until = min(stop.span.start + @limits.max_silence, stop.span.end)
  last_second.seconds_in(@off) == 0
    and readings_during(@kept, arrival.span.start + 1, awake_until)
      .any(it => @limits.are_apart(it.point, arrival.from))
}
