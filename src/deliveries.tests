import ./helpers { reading, span, spot }
import ./timeline { Segment }

fn stop(start: Int, end: Int, east: Int = 0) -> Segment {
  Segment { span: span(start, end), from: spot(east), to: spot(east) }
}

fn guess(start: Int, end: Int) -> Segment { Segment { ..stop(start, end), is_guessed: true } }

// The result for each window, and the start of its call. The door is at 0, and the van has one
// reading, which is there at second 5000.
fn results(segments: [Segment], windows: [(Int, Int)]) -> Text {
  planned =
    windows.map(((from, to)) => Delivery { van: "Ada", address: "Door", window: span(from, to) })
  known = [Address { name: "Door", point: spot(0) }].group_by(address => address.name)
  var outcomes = Map<Delivery, Outcome>()
  judge(planned, Whereabouts.new(segments, [reading(5000, 0)]), known, Thresholds {}, edit outcomes)
  planned
    .map(delivery => match outcomes.get(delivery) else panic("each has a result") {
      :on_time(call) => "on time at {call.span.start}"
      :early(call, seconds) => "{seconds} early at {call.span.start}"
      :late(call, seconds) => "{seconds} late at {call.span.start}"
      :unknown => "unknown"
      :passed => "passed"
      :missed => "missed"
    })
    .join(", ")
}

test "the first call that touches a window is on time, and can do for several" {
  expect results([stop(100, 200), stop(300, 400)], [(0, 100), (200, 300), (201, 300)])
    == "on time at 100, on time at 100, on time at 300"
}

test "a call is early or late by up to 12 hours" {
  expect results([stop(0, 200)], [(43_400, 50_000)]) == "43200 early at 0"
  expect results([stop(0, 200)], [(43_401, 50_000)]) == "unknown"
  expect results([stop(43_300, 50_000)], [(0, 100)]) == "43200 late at 43300"
  expect results([stop(43_301, 50_000)], [(0, 100)]) == "unknown"
}

test "a call that's on time for one delivery isn't early for another" {
  expect results([stop(100, 200)], [(210, 300), (0, 100)]) == "unknown, on time at 100"
}

test "the nearest pair goes first, and the loser takes the next call" {
  expect results([stop(100, 200), stop(900, 1000)], [(220, 300), (0, 90)])
    == "600 late at 900, 10 late at 100"
}

test "ties go to the earlier line, and then to the earlier call" {
  expect results([stop(100, 200)], [(210, 300), (0, 90)]) == "10 early at 100, unknown"
  expect results([stop(100, 200), stop(400, 500)], [(250, 350)]) == "50 early at 100"
}

test "identical deliveries share one call, and stand at their first line" {
  expect results([stop(100, 200), stop(900, 1000)], [(210, 300), (0, 90), (210, 300)])
    == "10 early at 100, 810 late at 900, 10 early at 100"
}

test "a sure call that's late outranks a doubtful one that's on time" {
  expect results([guess(100, 200), stop(900, 1000)], [(0, 300)]) == "600 late at 900"
}

test "a doubtful call in a settled window isn't early for another" {
  expect results([stop(100, 200), guess(300, 400)], [(0, 300), (500, 600)])
    == "on time at 100, unknown"
}

test "without a call, a delivery is unknown, or else passed, or else missed" {
  expect results([stop(4000, 6000, east: 300)], [(5000, 6001), (5000, 6000), (5001, 6000)])
    == "unknown, passed, missed"
}
