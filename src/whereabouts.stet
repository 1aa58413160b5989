// What a van's timeline and kept readings say about its being at an address. An address is given as
// `entries`, which are all those of one name.

import ./addresses { Address }
import ./geo { Point }
import ./records { Reading }
import ./spans { Span, readings_during }
import ./thresholds { Thresholds, min_halt }
import ./timeline { Segment }
import ./trail { Trail }

pub table Evidence | is_doubtful: Bool {
  stop             | false
  guessed          | true
  halt             | true
}

pub data Call { evidence: Evidence, span: Span }

// `drives` has a trail for each segment, which is empty for a stop.
pub type Whereabouts { segments: [Segment], kept: Trail, drives: List<Trail> }

pub fn Whereabouts.new(segments: [Segment], kept: [Reading]) -> Whereabouts {
  var drives = List<Trail>()
  for segment in segments {
    during = readings_during(kept, segment.span.start, segment.span.end)
    drives.push(Trail.new(if segment.trip is none { during[..0] } else { during }))
  }

  Whereabouts { segments, kept: Trail.new(kept), drives }
}

fn is_at(entries: [Address], point: Point) -> Bool {
  entries.any(entry => point.is_within(entry.radius, entry.point))
}

// The calls in each trip and stop that has a moment from `first` to `last`, in order of time.
pub fn Whereabouts.calls_at(
  self,
  entries: [Address],
  first: Int,
  last: Int,
  limits: Thresholds,
) -> List<Call> {
  var found = List<Call>()
  for at in @segments.partition_point(segment => segment.span.end < first)..@segments.size {
    segment = @segments[at]
    if segment.span.start > last { break }

    if segment.trip is not none {
      found.append(halts_at(entries, @drives[at], limits))
    } else if is_at(entries, segment.from) {
      evidence: Evidence = if segment.is_guessed { :guessed } else { :stop }
      found.push(Call { evidence, span: segment.span })
    }
  }

  found
}

fn halts_at(entries: [Address], drive: Trail, limits: Thresholds) -> List<Call> {
  readings = drive.readings
  var halts = List<Call>(), end = 0
  while first_at(entries, drive, end, readings.size) is some(first) {
    end = first + 1
    while end < readings.size and is_at(entries, readings[end].point) { end += 1 }

    if stands_in(drive, first, end, limits) {
      span = Span { start: readings[first].time, end: readings[end - 1].time }
      halts.push(Call { evidence: :halt, span })
    }
  }

  halts
}

// The position of the first reading in `from..until` that's at the address.
fn first_at(entries: [Address], readings: Trail, from: Int, until: Int) -> Int? {
  var first: Int? = none
  for entry in entries {
    first = readings.first_within(entry.radius, entry.point, from, first else until) else first
  }

  first
}

// Whether two of the readings in `first..end` are 30 seconds or more apart, and within the drift.
fn stands_in(drive: Trail, first: Int, end: Int, limits: Thresholds) -> Bool {
  var later = first
  for reading in drive.readings[first..end] {
    while later < end and drive.readings[later].time < reading.time + min_halt { later += 1 }

    if drive.first_within(limits.drift(), reading.point, later, end) is not none { return true }
  }

  false
}

// Whether a kept reading in the window is at the address.
pub fn Whereabouts.is_seen_at(self, entries: [Address], window: Span) -> Bool {
  from = @kept.readings.partition_point(reading => reading.time < window.start)
  until = @kept.readings.partition_point(reading => reading.time <= window.end)
  first_at(entries, @kept, from, until) is not none
}

// Whether each moment of the window is in a trip or an unguessed stop, ends included.
pub fn Whereabouts.are_known_throughout(self, window: Span) -> Bool {
  var known_to = window.start
  for segment in @segments[@segments.partition_point(it => it.span.end < window.start)..] {
    if segment.trip is none and segment.is_guessed { continue }
    if segment.span.start > known_to { return false }
    if segment.span.end >= window.end { return true }

    known_to = segment.span.end
  }

  false
}
