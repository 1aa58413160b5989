// What a van's timeline and kept readings say about its being at an address. An address is given as
// `entries`, which are all those of one name.

import ./addresses { Address }
import ./geo { Point, metre }
import ./grid { Grid }
import ./records { Reading }
import ./spans { Span, readings_during }
import ./thresholds { Thresholds, min_halt }
import ./timeline { Segment }

pub table Evidence | is_doubtful: Bool {
  stop             | false
  guessed          | true
  halt             | true
}

pub data Call { evidence: Evidence, span: Span }

// This only affects speed. It suits an address of the usual radius.
const cube_side = 200 * metre

// `filed` has the point of each kept reading.
pub type Whereabouts { segments: [Segment], kept: [Reading], filed: Grid }

pub fn Whereabouts.new(segments: [Segment], kept: [Reading]) -> Whereabouts {
  Whereabouts { segments, kept, filed: Grid.new(kept.map(reading => reading.point), cube_side) }
}

fn is_at(entries: [Address], point: Point) -> Bool {
  entries.any(entry => point.is_within(entry.radius, entry.point))
}

// The trips and stops that have a moment in the period.
fn Whereabouts.during(self, period: Span) -> [Segment] {
  from_first = @segments[@segments.partition_point(it => it.span.end < period.start)..]
  from_first[..from_first.partition_point(it => it.span.start <= period.end)]
}

// The stops at the address that have a moment in the period, in order of time.
pub fn Whereabouts.stops_at(self, entries: [Address], period: Span) -> List<Call> {
  @during(period).filter_map(segment => {
    if segment.trip is not none or not is_at(entries, segment.from) { return none }
    Call { evidence: if segment.is_guessed { :guessed } else { :stop }, span: segment.span }
  })
}

// The halts at the address that have a moment in the period, and perhaps some beside it.
pub fn Whereabouts.halts_at(
  self,
  entries: [Address],
  period: Span,
  limits: Thresholds,
) -> List<Call> {
  var halts = List<Call>()
  for run in @runs_at(entries, period) {
    if span_of(run).seconds() < min_halt { continue }

    for segment in @during(span_of(run)) {
      on_trip = readings_during(run, segment.span.start, segment.span.end)
      if segment.trip is not none and shows_standing(on_trip, limits) {
        halts.push(Call { evidence: :halt, span: span_of(on_trip) })
      }
    }
  }

  halts
}

fn span_of(run: [Reading]) -> Span { Span { start: run[0].time, end: run[run.size - 1].time } }

fn shows_standing(run: [Reading], limits: Thresholds) -> Bool {
  run.any(first => {
    run[run.partition_point(it => it.time < first.time + min_halt)..].any(
      later => later.point.is_within(limits.drift(), first.point)
    )
  })
}

// The unbroken runs of kept readings at the address. One that's only partly in the period is whole.
fn Whereabouts.runs_at(self, entries: [Address], period: Span) -> List<[Reading]> {
  var from = @count_before(period.start), until = @count_before(period.end + 1)
  while from > 0 and is_at(entries, @kept[from - 1].point) { from -= 1 }
  while until < @kept.size and is_at(entries, @kept[until].point) { until += 1 }

  var found = entries.flat_map(entry => @filed.near(entry.radius, entry.point, from, until))
  found.sort_by_int(at => at)
  found.dedup()

  var runs = List<[Reading]>(), first = 0
  for next in 1..found.size + 1 {
    if next == found.size or found[next] > found[next - 1] + 1 {
      runs.push(@kept[found[first]..found[next - 1] + 1])
      first = next
    }
  }

  runs
}

fn Whereabouts.count_before(self, time: Int) -> Int { @kept.partition_point(it => it.time < time) }

// Whether a kept reading in the window is at the address.
pub fn Whereabouts.is_seen_at(self, entries: [Address], window: Span) -> Bool {
  (from, until) = (@count_before(window.start), @count_before(window.end + 1))
  entries.any(entry => not @filed.near(entry.radius, entry.point, from, until).is_empty())
}

// Whether each moment of the window is in a trip or an unguessed stop, ends included.
pub fn Whereabouts.are_known_throughout(self, window: Span) -> Bool {
  var known_to = window.start
  for segment in @during(window) {
    if segment.trip is none and segment.is_guessed { continue }
    if segment.span.start > known_to { return false }
    if segment.span.end >= window.end { return true }

    known_to = segment.span.end
  }

  false
}
