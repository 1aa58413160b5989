// Marks the stops whose place no reading bears out. This changes no place, time or distance.

import ./records { Reading }
import ./spans { Span, readings_during }
import ./thresholds { Thresholds, max_unseen }
import ./timeline { Segment }

// `kept` has to hold the readings as they were taken, since a steadied one is always at the place.
// `off` has the times when the ignition was off, in order.
pub fn mark(
  take segments: List<Segment>,
  kept: [Reading],
  off: [Span],
  limits: Thresholds,
) -> List<Segment> {
  for at in 0..segments.size {
    // A trip shares the mark of the stop that it leads to, unless the readings break off first.
    stop = if segments[at].trip is none { at } else { at + 1 }
    segments[at].is_guessed = segments.get(stop) is some(it)
      and it.trip is none
      and it.span.start <= segments[at].span.end
      and is_guess(it, kept, off, limits)
  }

  segments
}

fn is_guess(stop: Segment, kept: [Reading], off: [Span], limits: Thresholds) -> Bool {
  inside = readings_during(kept, stop.span.start, stop.span.end)
  if inside.last() is some(last) and last.time - inside[0].time >= limits.min_stop { return false }

  spells = stop.span.parts_of(off)
  not spells.is_empty() and spells.all(spell => {
    readings_during(kept, spell.start - max_unseen, spell.end + max_unseen)
      .all(reading => limits.are_apart(reading.point, stop.from))
  })
}
