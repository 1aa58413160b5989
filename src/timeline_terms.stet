// The terms that the claims about a timeline use. None of this is built into the program.

part of timeline

// Each takes some time, and ends before any later one starts.
pub spec fn are_in_order(segments: [Segment]) -> Bool {
  every later in 0..segments.size {
    segments[later].span.start < segments[later].span.end
      and every earlier in 0..later { segments[earlier].span.end <= segments[later].span.start }
  }
}

// Any trip that it has was held to the top speed over just this time.
pub spec fn Segment.keeps_to(self, limits: Thresholds) -> Bool {
  if @trip is some(trip) { trip.span == @span and trip.limits == limits } else { true }
}

// A stop of under --min-stop, in which the van was never parked.
pub spec fn Segment.is_brief_halt(self, parked: [Parking], limits: Thresholds) -> Bool {
  @trip is none
    and @span.end - @span.start < limits.min_stop
    and not is_parked_during(@span, parked)
}

spec fn stops_at(time: Int, segments: [Segment]) -> Bool {
  segments.any(it => it.trip is none and it.span.start == time)
}

// The period covers this trip, and the stop at either end of it.
spec fn holds_errand(period: Span, trip: Span, segments: [Segment]) -> Bool {
  period.covers(trip) and every it in segments {
    if it.trip is none and (it.span.end == trip.start or it.span.start == trip.end) {
      period.covers(it.span)
    }
  }
}

// No trip rests on one reading.
spec fn trips_are_seen(segments: [Segment], readings: [Reading], limits: Thresholds) -> Bool {
  every it in segments {
    every period: Span {
      if it.trip is not none and holds_errand(period, it.span, segments) {
        moves_during(period, readings, limits)
      }
    }
  }
}

// The next reading comes soon enough after this one, and the signal didn't jump to it.
spec fn is_followed(readings: [Reading], at: Int, jumps: LastingJumps, limits: Thresholds) -> Bool {
  0 <= at < readings.size - 1
    and readings[at + 1].time - readings[at].time <= limits.max_silence
    and not jumps.is_bridged_at(readings[at + 1].time)
}

// The readings break off at this time.
spec fn is_lost_at(
  time: Int,
  readings: [Reading],
  jumps: LastingJumps,
  limits: Thresholds,
) -> Bool {
  any at, it in readings {
    it.time == time and not is_followed(readings, at, jumps, limits)
  }
}

spec fn is_stopped_at(second: Int, segments: [Segment]) -> Bool {
  segments.any(it => it.trip is none and it.span.holds(second))
}

// Each second that the van is parked is in a stop, as long as its readings follow each other.
spec fn shows_parking(
  segments: [Segment],
  readings: [Reading],
  jumps: LastingJumps,
  parked: [Parking],
  limits: Thresholds,
) -> Bool {
  every at in 0..readings.size - 1 {
    every second in readings[at].time..readings[at + 1].time {
      if is_followed(readings, at, jumps, limits) and is_parked_at(second, parked) {
        is_stopped_at(second, segments)
      }
    }
  }
}

// The stop that `add_if_stop` has yet to add for this stay.
spec fn pending_stop(here: Stay, limits: Thresholds) -> [Segment] {
  if here.is_stop(limits) {
    [Segment { span: here.span, from: here.centre, to: here.centre }]
  } else {
    []
  }
}
