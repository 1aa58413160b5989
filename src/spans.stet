// Stretches of time.

import ./records { Reading, Time, are_in_time_order }

pub data Span { start: Time, end: Time } where start <= end

pub spec fn Span.holds(self, second: Int) -> Bool { @start <= second < @end }

pub spec fn Span.covers(self, part: Span) -> Bool { @start <= part.start and part.end <= @end }

pub spec fn Span.overlaps(self, other: Span) -> Bool { @start < other.end and other.start < @end }

// It takes some time, all of it between the first reading and the last.
pub spec fn Span.is_among(self, readings: [Reading]) -> Bool {
  readings.size > 0 and readings[0].time <= @start < @end <= readings[readings.size - 1].time
}

// Each takes some time, and ends before any later one starts.
pub spec fn are_in_order(spans: [Span]) -> Bool {
  every later in 0..spans.size {
    spans[later].start < spans[later].end
      and every earlier in 0..later { spans[earlier].end <= spans[later].start }
  }
}

pub fn Span.seconds(self) -> Int { @end - @start }

// Whether they have a moment in common, counting the ends of both.
pub fn Span.touches(self, other: Span) -> Bool { @start <= other.end and other.start <= @end }

// The time between the two, which is 0 if they touch.
pub fn Span.seconds_from(self, other: Span) -> Int {
  max(0, max(other.start - @end, @start - other.end))
}

// The time that both cover, or none if there isn't any.
pub fn Span.shared_with(self, other: Span) -> Span? {
  start = max(@start, other.start)
  end = min(@end, other.end)
  if start < end { Span { start, end } } else { none }
}

// The parts of `spans` that are inside this one. They have to be in order, and not overlap.
pub fn Span.parts_of(self, spans: [Span]) -> List<Span> {
  claim every part in result { spans.any(it => @shared_with(it) == part) }
  claim if are_in_order(spans) {
    every it in spans {
      if @shared_with(it) is some(part) { result.has(part) }
    }
  }

  from_first = spans[spans.partition_point(span => span.end <= @start)..]
  from_first[..from_first.partition_point(span => span.start < @end)].filter_map(
    span => @shared_with(span)
  )
}

pub fn Span.seconds_in(self, spans: [Span]) -> Int { @parts_of(spans).sum(part => part.seconds()) }

pub fn Span.seconds_outside(self, spans: [Span]) -> Int { @seconds() - @seconds_in(spans) }

// The readings from `first` to `last`, both included. They have to be in order of time.
pub fn readings_during(readings: [Reading], first: Int, last: Int) -> [Reading] {
  claim if are_in_time_order(readings) {
    are_in_time_order(result)
      and every it in result { first <= it.time <= last and readings.has(it) }
  }

  claim if are_in_time_order(readings) {
    every it in readings {
      if first <= it.time <= last { result.has(it) }
    }
  }

  from_first = readings[readings.partition_point(reading => reading.time < first)..]
  from_first[..from_first.partition_point(reading => reading.time <= last)]
}
