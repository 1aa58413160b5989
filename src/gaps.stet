// Tells the gaps in which a van was driven from those that a jump of its signal or a tow left.

import ./records { Reading }
import ./spans { Span, readings_during }
import ./thresholds { Thresholds }
import ./timeline { Segment }

// Returns the start of each stop that the van was driven to, unseen, from the stop before it.
// `jumps` holds the times of the kept readings that the signal jumped to, and `off` the times when
// the ignition was off, in order.
pub fn unseen_arrivals(
  segments: [Segment],
  kept: [Reading],
  jumps: Set<Int>,
  off: [Span],
  limits: Thresholds,
) -> Set<Int> {
  var arrivals = Set<Int>()
  for at in 1..segments.size {
    (left, reached) = (segments[at - 1], segments[at])
    if left.trip is none
        and reached.trip is none
        and limits.are_apart(left.to, reached.from)
        and gap_between(left, reached).seconds_outside(off) > 0
        and not is_too_far(left, reached, kept, limits)
        and not is_only_a_jump(gap_between(left, reached), kept, jumps, off, limits) {
      arrivals.add(reached.span.start)
    }
  }

  arrivals
}

// Returns the end of each gap whose straight line counts as distance, with --count-gaps.
pub fn countable(
  segments: [Segment],
  kept: [Reading],
  jumps: Set<Int>,
  off: [Span],
  limits: Thresholds,
) -> Set<Int> {
  var ends = Set<Int>()
  for at in 1..segments.size {
    (left, reached) = (segments[at - 1], segments[at])
    if left.span.end < reached.span.start
        and limits.are_apart(left.to, reached.from)
        and not is_too_far(left, reached, kept, limits)
        and not is_only_a_jump(gap_between(left, reached), kept, jumps, off, limits) {
      ends.add(reached.span.start)
    }
  }

  ends
}

fn gap_between(left: Segment, reached: Segment) -> Span {
  Span { start: left.span.end, end: reached.span.start }
}

// A signal can slide faster than any van without one step being a jump.
fn is_too_far(left: Segment, reached: Segment, kept: [Reading], limits: Thresholds) -> Bool {
  var length = 0, last = left.to
  for reading in readings_during(kept, left.span.end + 1, reached.span.start - 1) {
    length += last.distance(reading.point)
    last = reading.point
  }

  length + last.distance(reached.from) > limits.longest_trip(gap_between(left, reached).seconds())
}

// If the van also moved in a silence, the gap would be there without the jump. That's how it looks
// when a tracker wakes with a few bad fixes.
fn is_only_a_jump(
  gap: Span,
  kept: [Reading],
  jumps: Set<Int>,
  off: [Span],
  limits: Thresholds,
) -> Bool {
  seen = readings_during(kept, gap.start, gap.end)
  var has_jumped = false
  for at in 1..seen.size {
    (from, to) = (seen[at - 1], seen[at])
    if jumps.has(to.time) {
      has_jumped = true
    } else if limits.is_silence(from, to, off) and limits.are_apart(from.point, to.point) {
      return false
    }
  }

  has_jumped
}
