// Marks the stops whose place no reading bears out. This changes no place, time or distance.

import ./geo { Point }
import ./records { Reading, are_in_time_order }
import ./spans { Span, readings_during }
import ./thresholds { Thresholds, max_unseen }
import ./timeline { Segment }

// The reading is near the stop's place, and at most 10 seconds from the part of `spell` in the
// stop.
spec fn bears_out(reading: Reading, stop: Segment, spell: Span, limits: Thresholds) -> Bool {
  spell.overlaps(stop.span)
    and max(spell.start, stop.span.start) - 10 <= reading.time <= min(spell.end, stop.span.end) + 10
    and not limits.are_apart(reading.point, stop.from)
}

spec fn has_long_readings(stop: Span, kept: [Reading], limits: Thresholds) -> Bool {
  any a in kept {
    any b in kept {
      stop.start <= a.time and b.time <= stop.end and b.time - a.time >= limits.min_stop
    }
  }
}

spec fn is_unfounded(stop: Segment, kept: [Reading], off: [Span], limits: Thresholds) -> Bool {
  off.any(spell => spell.overlaps(stop.span))
    and not off.any(spell => kept.any(reading => bears_out(reading, stop, spell, limits)))
    and not has_long_readings(stop.span, kept, limits)
}

// A stop is marked exactly if it's unfounded, and a trip exactly if it ends at a marked stop.
spec fn is_marked_rightly(
  segments: [Segment],
  at: Int,
  kept: [Reading],
  off: [Span],
  limits: Thresholds,
) -> Bool {
  0 <= at < segments.size
    and segments[at].is_guessed
      == if segments[at].trip is none {
        is_unfounded(segments[at], kept, off, limits)
      } else {
        segments.any(
          it => it.trip is none and it.span.start == segments[at].span.end and it.is_guessed
        )
      }
}

// `kept` has to hold the readings as they were taken, since a steadied one is always at the place.
// `off` has the times when the ignition was off, in order.
pub fn mark(
  take segments: List<Segment>,
  kept: [Reading],
  off: [Span],
  limits: Thresholds,
) -> List<Segment> {
  proved require timeline.are_in_order(segments), are_in_time_order(kept), spans.are_in_order(off)

  // Only the marks change.
  claim result.size == (old segments).size
  claim every at, it in result {
    it == Segment { ..(old segments)[at], is_guessed: it.is_guessed }
  }

  claim every at in 0..result.size { is_marked_rightly(result, at, kept, off, limits) }

  for at in reverse 0..segments.size {
    segments[at].is_guessed = if segments[at].trip is none {
      is_guess(segments[at], kept, off, limits)
    } else {
      segments.get(at + 1) is some(next)
        and next.trip is none
        and next.span.start == segments[at].span.end
        and next.is_guessed
    }
  }

  segments
}

fn is_guess(stop: Segment, kept: [Reading], off: [Span], limits: Thresholds) -> Bool {
  proved require stop.span.start < stop.span.end, are_in_time_order(kept), spans.are_in_order(off)
  claim result == is_unfounded(stop, kept, off, limits)

  inside = readings_during(kept, stop.span.start, stop.span.end)
  if inside.last() is some(last) and last.time - inside[0].time >= limits.min_stop { return false }

  spells = stop.span.parts_of(off)
  not spells.is_empty() and not spells.any(spell => is_seen_at(stop.from, spell, kept, limits))
}

fn is_seen_at(place: Point, spell: Span, kept: [Reading], limits: Thresholds) -> Bool {
  proved require are_in_time_order(kept)
  claim result == kept.any(
    it => spell.start - 10 <= it.time <= spell.end + 10 and not limits.are_apart(it.point, place)
  )

  readings_during(kept, spell.start - max_unseen, spell.end + max_unseen)
    .any(reading => not limits.are_apart(reading.point, place))
}
