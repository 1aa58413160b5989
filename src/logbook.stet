// Lays a van's trips and stops out over a day, and fills the rest with gaps.

import ./calendar { Day }
import ./gaps { CountedGaps }
import ./geo { Point }
import ./spans { Span }
import ./thresholds { Thresholds }
import ./timeline { Segment }
import ./trips

pub type Activity =
  | trip(to: Point, metres: Int)
  | stop(at: Point, idling_seconds: Int)
  | gap(moved_metres: Int?)  // The straight line across the whole gap, if both its ends are known.

pub table Activity.kind(self) -> Str {
  :trip(_, _) => "trip"
  :stop(_, _) => "stop"
  :gap(_)     => "gap"
}

// `is_guessed` is about where a stop is, or where a trip leads. `is_counted` says that the line
// across a gap counts as distance, on this part of it.
pub data Entry {
  span: Span,
  activity: Activity,
  is_guessed: Bool = false,
  is_counted: Bool = false,
}

pub fn Entry.counted_metres(self) -> Int {
  if @is_counted and @activity is :gap(some(moved)) { moved } else { 0 }
}

spec fn entries_at(entries: [Entry], second: Int) -> Int {
  entries.count(entry => entry.span.start <= second < entry.span.end)
}

// The entry is all of the segment that falls in the day.
pub spec fn Entry.shows(self, segment: Segment, day: Span) -> Bool {
  @span.start == max(segment.span.start, day.start)
    and @span.end == min(segment.span.end, day.end)
    and @is_guessed == segment.is_guessed
    and match @activity {
      :trip(to, _) => segment.trip is not none and to == segment.to
      :stop(at, _) => segment.trip is none and at == segment.from
      :gap(_) => false
    }
}

// A trip that takes up a whole day may have begun before it and go on after it, and isn't covered.
pub spec fn Entry.is_drivable(self, day: Span, limits: Thresholds) -> Bool {
  if @activity is :trip(_, metres) and @span != day {
    trips.are_drivable(metres, @span, limits)
  } else {
    true
  }
}

// The entry is the part of the gap before the segment `at` that falls in the day, and has its line.
spec fn Entry.shows_gap(self, segments: [Segment], at: Int, day: Span) -> Bool {
  1 <= at < segments.size
    and @span.start == max(segments[at - 1].span.end, day.start)
    and @span.end == min(segments[at].span.start, day.end)
    and @span.start < @span.end
    and @activity is :gap(some(metres))
    and metres == geo.to_metres(segments[at - 1].to.distance(segments[at].from))
}

// A counted row has the whole line of a gap that counts, and that ends by the next page.
spec fn counts_only_those_due(
  entries: [Entry],
  segments: [Segment],
  counted: CountedGaps,
  next_page: Int,
  day: Span,
) -> Bool {
  every entry in entries {
    not entry.is_counted or any at in 1..segments.size {
      entry.shows_gap(segments, at, day)
        and counted.lead_to(segments[at])
        and segments[at].span.start <= next_page
    }
  }
}

// Each such gap has a counted row, if any of it is in the day before `until`.
spec fn counts_each_due(
  entries: [Entry],
  segments: [Segment],
  counted: CountedGaps,
  next_page: Int,
  day: Span,
  until: Int,
) -> Bool {
  every at in 1..segments.size {
    if counted.lead_to(segments[at])
        and segments[at].span.start <= next_page
        and max(segments[at - 1].span.end, day.start) < min(segments[at].span.start, until) {
      entries.any(entry => entry.is_counted and entry.shows_gap(segments, at, day))
    }
  }
}

spec fn are_divided(a: Entry, b: Entry, segments: [Segment]) -> Bool {
  segments.any(it => a.span.end <= it.span.start and it.span.end <= b.span.start)
}

pub type Page { pub readonly day: Day, pub readonly entries: List<Entry> }
  // Each second of the day is in exactly one entry, and no other second is in any.
  claim every second: Int {
    entries_at(@entries, second) == if @day.span.start <= second < @day.span.end { 1 } else { 0 }
  }

// `segments` is the van's whole timeline, and `running` the times when its ignition was on.
pub fn lay_out(
  days: [Day],
  segments: [Segment],
  running: [Span],
  counted: CountedGaps,
) -> List<Page> {
  proved require timeline.are_in_order(segments)

  // No gap is counted twice: a trip or a stop lies between any two counted rows.
  claim every page in result {
    every a in page.entries {
      every b in page.entries {
        if a.is_counted and b.is_counted and a.span.start < b.span.start {
          are_divided(a, b, segments)
        }
      }
    }
  }

  claim if calendar.are_in_order(days) {
    every later in 0..result.size {
      every earlier in 0..later {
        every a in result[earlier].entries {
          every b in result[later].entries {
            if a.is_counted and b.is_counted { are_divided(a, b, segments) }
          }
        }
      }
    }
  }

  List.filled_by(days.size, at => {
    next_page = days.get(at + 1)?.span.start else days[at].span.end
    Page.new(days[at], segments, running, counted, next_page)
  })
}

// A gap counts here if it ends by the start of the `next_page`. That's later than the day's end if
// days are left out, so that a gap whose last second is in one of those isn't lost.
fn Page.new(
  day: Day,
  segments: [Segment],
  running: [Span],
  counted: CountedGaps,
  next_page: Int,
) -> Page {
  proved require timeline.are_in_order(segments)
  claim result.day == day

  // Each trip and stop of the day is on the page, so that none of them is lost in a gap.
  claim every segment in segments {
    if segment.span.overlaps(day.span) and day.span.start < day.span.end {
      result.entries.any(entry => entry.shows(segment, day.span))
    }
  }

  // And no other is.
  claim every entry in result.entries {
    entry.activity is :gap(_) or segments.any(segment => entry.shows(segment, day.span))
  }

  claim every limits: Thresholds {
    if segments.all(segment => segment.keeps_to(limits)) {
      result.entries.all(entry => entry.is_drivable(day.span, limits))
    }
  }

  // The counted rows are just those of the gaps that count here.
  claim counts_only_those_due(result.entries, segments, counted, next_page, day.span)
  claim counts_each_due(result.entries, segments, counted, next_page, day.span, day.span.end)

  var entries = List<Entry>(), filled_to = day.span.start
  var next = segments.partition_point(segment => segment.span.end <= day.span.start)
  while filled_to < day.span.end {
    invariant day.span.start <= filled_to <= day.span.end

    // The entries so far cover the day up to `filled_to`, once each.
    invariant every second: Int {
      entries_at(entries, second) == if day.span.start <= second < filled_to { 1 } else { 0 }
    }

    // The segments before `next` are done, and no more than midnight has cut into the rest.
    invariant 0 <= next <= segments.size
    invariant every at in 0..next {
      segments[at].span.end <= day.span.start
        or entries.any(entry => entry.shows(segments[at], day.span))
    }

    invariant every at in next..segments.size {
      day.span.start < segments[at].span.end
        and (filled_to == day.span.start or filled_to <= segments[at].span.start)
    }

    // What's filled ends where the last segment did, or with the day, and each gap so far is right.
    invariant next == 0
      or filled_to == day.span.end
      or filled_to == max(segments[next - 1].span.end, day.span.start)
      or next < segments.size and filled_to == segments[next].span.start
    invariant counts_only_those_due(entries, segments, counted, next_page, day.span)
    invariant counts_each_due(entries, segments, counted, next_page, day.span, filled_to)

    rest = Span { start: filled_to, end: day.span.end }
    upcoming = segments.get(next)
    entry = if upcoming is some(segment) and segment.span.start <= filled_to {
      next += 1
      span = rest.shared_with(segment.span) else panic("the segments don't overlap")
      Entry { span, activity: activity_of(segment, span, running), is_guessed: segment.is_guessed }
    } else {
      end = min(upcoming?.span.start else rest.end, rest.end)
      is_counted = next > 0
        and upcoming is some(resumed)
        and resumed.span.start <= next_page
        and counted.lead_to(resumed)
      Entry {
        span: Span { start: filled_to, end },
        activity: gap_before(next, segments),
        is_counted,
      }
    }

    entries.push(entry)
    filled_to = entry.span.end
  }

  Page { day, entries }
}

fn activity_of(segment: Segment, part: Span, running: [Span]) -> Activity {
  match segment.trip {
    some(trip) => :trip(segment.to, trip.metres_during(part))
    none => :stop(segment.from, part.seconds_in(running))
  }
}

fn gap_before(next: Int, segments: [Segment]) -> Activity {
  before = segments.get(next - 1) else return :gap(none)
  after = segments.get(next) else return :gap(none)
  :gap(geo.to_metres(before.to.distance(after.from)))
}

pub data Totals {
  trips: Int = 0,
  metres: Int = 0,
  counted_gap_metres: Int = 0,  // These are in `metres` too.
  driving: Int = 0,             // This and the rest are in seconds.
  stopped: Int = 0,
  idling: Int = 0,
  gaps: Int = 0,
}

spec fn driven_in(entry: Entry) -> Int {
  if entry.activity is :trip(_, metres) { metres } else { 0 }
}

spec fn counted_in(entry: Entry) -> Int {
  if entry.activity is :gap(some(metres)) and entry.is_counted { metres } else { 0 }
}

// A trip that runs past midnight is counted once, though it has an entry on each page.
pub fn totals(pages: [Page]) -> Totals {
  // The distance is that of the trips and the counted gaps, so the days add up to the whole.
  claim result.counted_gap_metres == pages.sum(page => page.entries.sum(it => counted_in(it)))
  claim result.metres
    == result.counted_gap_metres + pages.sum(page => page.entries.sum(it => driven_in(it)))

  var sum = Totals {}, was_driving = false
  for page in pages {
    for entry in page.entries {
      match entry.activity {
        :trip(_, metres) => {
          if not was_driving { sum.trips += 1 }
          sum.metres += metres
          sum.driving += entry.span.seconds()
        }
        :stop(_, idling) => {
          sum.stopped += entry.span.seconds()
          sum.idling += idling
        }
        :gap(_) => {
          sum.metres += entry.counted_metres()
          sum.counted_gap_metres += entry.counted_metres()
          sum.gaps += entry.span.seconds()
        }
      }

      was_driving = entry.activity is :trip(_, _)
    }
  }

  sum
}
