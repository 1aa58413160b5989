// What a van's timeline and kept readings say about its being at an address. An address is given as
// `entries`, which are all those of one name.

import ./addresses { Address }
import ./geo { Point, metre }
import ./grid { Grid }
import ./records { Reading, are_in_time_order }
import ./spans { Span, readings_during }
import ./thresholds { Thresholds, min_halt }
import ./timeline { Segment }

pub table Evidence | is_doubtful: Bool {
  stop             | false
  guessed          | true
  halt             | true
}

pub data Call { evidence: Evidence, span: Span }

// This only affects speed. It suits an address of the usual radius.
const cube_side = 200 * metre

pub type Whereabouts { pub readonly segments: [Segment], pub readonly kept: [Reading], filed: Grid }
  claim timeline.are_in_order(@segments) and are_in_time_order(@kept)
  claim @filed.points == @kept.map(reading => reading.point)

// The call is one of the van's stops at the address, and its evidence says whether that's guessed.
pub spec fn is_stop_at(call: Call, segments: [Segment], entries: [Address]) -> Bool {
  segments.any(it => {
    stops_at(it, entries)
      and it.span == call.span
      and call.evidence == if it.is_guessed { :guessed } else { :stop }
  })
}

pub spec fn stops_at(segment: Segment, entries: [Address]) -> Bool {
  segment.trip is none and entries.any(it => segment.from.is_within(it.radius, it.point))
}

pub spec fn is_seen(window: Span, kept: [Reading], entries: [Address]) -> Bool {
  any reading in kept {
    window.start <= reading.time <= window.end
      and entries.any(it => reading.point.is_within(it.radius, it.point))
  }
}

// Each half second stands for all the moments between two whole ones.
pub spec fn is_accounted_for(window: Span, segments: [Segment]) -> Bool {
  every half in 2 * window.start..2 * window.end + 1 { is_placed_at(half, segments) }
}

spec fn is_placed_at(half: Int, segments: [Segment]) -> Bool {
  segments.any(
    it => (it.trip is not none or not it.is_guessed)
      and 2 * it.span.start <= half <= 2 * it.span.end
  )
}

pub fn Whereabouts.new(segments: [Segment], kept: [Reading]) -> Whereabouts {
  proved require timeline.are_in_order(segments), are_in_time_order(kept)
  claim result.segments == segments and result.kept == kept

  Whereabouts { segments, kept, filed: Grid.new(kept.map(reading => reading.point), cube_side) }
}

fn is_at(entries: [Address], point: Point) -> Bool {
  entries.any(entry => point.is_within(entry.radius, entry.point))
}

// The trips and stops that have a moment in the period.
fn Whereabouts.during(self, period: Span) -> [Segment] {
  claim timeline.are_in_order(result)
  claim every it in result { @segments.has(it) }
  claim every it in @segments {
    if it.span.touches(period) { result.has(it) }
  }

  from_first = @segments[@segments.partition_point(it => it.span.end < period.start)..]
  from_first[..from_first.partition_point(it => it.span.start <= period.end)]
}

// The stops at the address that have a moment in the period, in order of time.
pub fn Whereabouts.stops_at(self, entries: [Address], period: Span) -> List<Call> {
  claim every call in result { is_stop_at(call, @segments, entries) }
  claim every it in @segments {
    if stops_at(it, entries) and it.span.touches(period) {
      result.any(call => call.span == it.span and (call.evidence == :stop) == not it.is_guessed)
    }
  }

  @during(period).filter_map(segment => {
    if segment.trip is not none or not is_at(entries, segment.from) { return none }
    Call { evidence: if segment.is_guessed { :guessed } else { :stop }, span: segment.span }
  })
}

// The halts at the address that have a moment in the period, and perhaps some beside it.
pub fn Whereabouts.halts_at(
  self,
  entries: [Address],
  period: Span,
  limits: Thresholds,
) -> List<Call> {
  claim every call in result { call.evidence == :halt }

  var halts = List<Call>()
  for run in @runs_at(entries, period) {
    if span_of(run).seconds() < min_halt { continue }

    for segment in @during(span_of(run)) {
      on_trip = readings_during(run, segment.span.start, segment.span.end)
      if segment.trip is not none and shows_standing(on_trip, limits) {
        halts.push(Call { evidence: :halt, span: span_of(on_trip) })
      }
    }
  }

  halts
}

fn span_of(run: [Reading]) -> Span { Span { start: run[0].time, end: run[run.size - 1].time } }

fn shows_standing(run: [Reading], limits: Thresholds) -> Bool {
  run.any(first => {
    run[run.partition_point(it => it.time < first.time + min_halt)..].any(
      later => later.point.is_within(limits.drift(), first.point)
    )
  })
}

// The unbroken runs of kept readings at the address. One that's only partly in the period is whole.
fn Whereabouts.runs_at(self, entries: [Address], period: Span) -> List<[Reading]> {
  var from = @count_before(period.start), until = @count_before(period.end + 1)
  while from > 0 and is_at(entries, @kept[from - 1].point) { from -= 1 }
  while until < @kept.size and is_at(entries, @kept[until].point) { until += 1 }

  var found = entries.flat_map(entry => @filed.near(entry.radius, entry.point, from, until))
  found.sort_by_int(at => at)
  found.dedup()

  var runs = List<[Reading]>(), first = 0
  for next in 1..found.size + 1 {
    if next == found.size or found[next] > found[next - 1] + 1 {
      runs.push(@kept[found[first]..found[next - 1] + 1])
      first = next
    }
  }

  runs
}

fn Whereabouts.count_before(self, time: Int) -> Int {
  claim 0 <= result <= @kept.size
  claim every at, it in @kept { (at < result) == (it.time < time) }

  @kept.partition_point(it => it.time < time)
}

// Whether a kept reading in the window is at the address.
pub fn Whereabouts.is_seen_at(self, entries: [Address], window: Span) -> Bool {
  claim result == is_seen(window, @kept, entries)

  (from, until) = (@count_before(window.start), @count_before(window.end + 1))
  for entry in entries {
    if @filed.near(entry.radius, entry.point, from, until).first() is some(at) {
      prove @kept[at].point.is_within(entry.radius, entry.point)
      return true
    }
  }

  false
}

// Whether each moment of the window is in a trip or an unguessed stop, ends included.
pub fn Whereabouts.are_known_throughout(self, window: Span) -> Bool {
  claim result == is_accounted_for(window, @segments)

  var known_to = window.start
  spec var unplaced = 2 * window.start
  nearby = @during(window)
  for at, segment in nearby {
    // `unplaced` is the window's first half second that the segments so far leave out.
    invariant 2 * known_to <= unplaced <= 2 * known_to + 1
      and 2 * window.start <= unplaced <= 2 * window.end
    invariant every half in 2 * window.start..unplaced { is_placed_at(half, @segments) }
    invariant not is_placed_at(unplaced, nearby[..at])

    if segment.trip is none and segment.is_guessed { continue }
    if segment.span.start > known_to { return false }
    if segment.span.end >= window.end { return true }

    known_to = segment.span.end
    spec unplaced = 2 * known_to + 1
  }

  false
}
