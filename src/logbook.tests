import time { Date }
import ./helpers { along_road, span, spot }

fn page(start: Int, end: Int, segments: [Segment], running: [Span] = []) -> Page {
  date = Date.of(2026, 12, 1) else panic("that's a date")
  Page.new(Day { date, span: span(start, end) }, segments, running)
}

fn stop(start: Int, end: Int, east: Int) -> Segment {
  Segment { span: span(start, end), from: spot(east), to: spot(east) }
}

test "a day with nothing in it is one gap" {
  expect page(0, 900, []).entries == [Entry { span: span(0, 900), activity: :gap(none) }]
}

test "gaps fill the time around stops, and say how far the van moved unseen" {
  expect page(0, 900, [stop(100, 300, 0), stop(500, 800, 2000)]).entries == [
    Entry { span: span(0, 100), activity: :gap(none) },
    Entry { span: span(100, 300), activity: :stop(spot(0), 0) },
    Entry { span: span(300, 500), activity: :gap(2000) },
    Entry { span: span(500, 800), activity: :stop(spot(2000), 0) },
    Entry { span: span(800, 900), activity: :gap(none) },
  ]
}

// A stop until 200, a trip of 900 m until 230, and a stop until 430.
fn errand() -> List<Segment> {
  positions = List.filled(21, 0) + [300, 600] + List.filled(21, 900)
  timeline.cut(along_road(positions), Set(), [], Thresholds {})
}

test "idling is the time in a stop with the ignition on" {
  expect totals([page(0, 500, errand(), [span(150, 260), span(400, 480)])])
    == Totals { trips: 1, metres: 900, driving: 30, stopped: 400, idling: 110, gaps: 70 }
}

test "wherever midnight falls, the totals are the same" {
  (segments, running) = (errand(), [span(150, 260)])
  whole = totals([page(0, 500, segments, running)])
  for midnight in 0..=500 {
    pages = [page(0, midnight, segments, running), page(midnight, 500, segments, running)]
    expect totals(pages) == whole
  }
}
