import time { Date }
import ./cleaning { LastingJumps }
import ./helpers { along_road, span, spot, stop }

fn day_from(start: Int, end: Int) -> Day {
  Day { date: Date.of(2026, 12, 1) else panic("that's a date"), span: span(start, end) }
}

fn page(start: Int, end: Int, segments: [Segment], running: [Span] = []) -> Page {
  lay_out([day_from(start, end)], segments, running, CountedGaps {})[0]
}

test "a day with nothing in it is one gap" {
  expect page(0, 900, []).entries == [Entry { span: span(0, 900), activity: :gap(none) }]
}

test "gaps fill the time around stops, and say how far the van moved unseen" {
  expect page(0, 900, [stop(100, 300, 0), stop(500, 800, 2000)]).entries == [
    Entry { span: span(0, 100), activity: :gap(none) },
    Entry { span: span(100, 300), activity: :stop(spot(0), 0) },
    Entry { span: span(300, 500), activity: :gap(2000) },
    Entry { span: span(500, 800), activity: :stop(spot(2000), 0) },
    Entry { span: span(800, 900), activity: :gap(none) },
  ]
}

// A stop until 200, a trip of 900 m until 230, and a stop until 430.
fn errand() -> List<Segment> {
  positions = List.filled(21, 0) + [300, 600] + List.filled(21, 900)
  timeline.cut(along_road(positions), LastingJumps {}, [], Thresholds {})
}

test "idling is the time in a stop with the ignition on" {
  expect totals([page(0, 500, errand(), [span(150, 260), span(400, 480)])])
    == Totals { trips: 1, metres: 900, driving: 30, stopped: 400, idling: 110, gaps: 70 }
}

test "wherever midnight falls, the totals are the same" {
  (segments, running) = (errand(), [span(150, 260)])
  whole = totals([page(0, 500, segments, running)])
  for midnight in 0..=500 {
    pages = [page(0, midnight, segments, running), page(midnight, 500, segments, running)]
    expect totals(pages) == whole
  }
}

// The van moves 2 km in a gap from 300 to 500, which is counted, and 3 km in one that isn't.
fn unseen_on(days: [Day]) -> List<Int> {
  segments = [stop(100, 300, 0), stop(500, 600, 2000), stop(700, 800, 5000)]
  pages = lay_out(days, segments, [], CountedGaps { ends: Set.of([500]) })
  expect totals(pages) == Totals {
    metres: 2000,
    counted_gap_metres: 2000,
    stopped: 400,
    gaps: days.sum(day => day.span.seconds()) - 400,
  }

  pages.map(it => totals([it]).counted_gap_metres)
}

test "wherever midnight falls, a gap counts whole on the day of its last second" {
  for midnight in 0..=900 {
    expect unseen_on([day_from(0, midnight), day_from(midnight, 900)])
      == if midnight >= 500 { [2000, 0] } else { [0, 2000] }
  }
}

test "a day that lies wholly in the gap only counts it if the gap ends with it" {
  expect unseen_on([day_from(0, 350), day_from(350, 499), day_from(499, 900)]) == [0, 0, 2000]
  expect unseen_on([day_from(0, 350), day_from(350, 500), day_from(500, 900)]) == [0, 2000, 0]
}

test "if the day of its last second is left out, a gap counts on its last row" {
  expect unseen_on([day_from(0, 350), day_from(499, 900)]) == [0, 2000]
  expect unseen_on([day_from(0, 350), day_from(500, 900)]) == [2000, 0]
}
