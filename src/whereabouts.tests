import ./cleaning { LastingJumps }
import ./geo { metre }
import ./helpers { along_road, span, spot, stop }
import ./timeline

fn door(east: Int, radius: Int = 100) -> Address {
  Address { name: "Door", point: spot(east), radius: radius * metre }
}

// The van has a reading every 10 seconds, and those along `road` begin at second 200. It stands at
// 0 until 190, and at 2000 from when the road ends.
fn calls_along(road: [Int], entries: [Address], limits: Thresholds = Thresholds {}) -> Text {
  kept = along_road(List.filled(20, 0) + road + List.filled(20, 2000))
  segments = timeline.cut(kept, LastingJumps {}, [], Thresholds {})
  van = Whereabouts.new(segments, kept)
  (van.stops_at(entries, span(0, 1000)) + van.halts_at(entries, span(0, 1000), limits))
    .sorted_by(call => call.span.start)
    .map(call => "{call.evidence.name} {call.span.start}-{call.span.end}")
    .join(", ")
}

test "a stop is one call, however many entries reach it, and is marked if it's guessed" {
  segments = [stop(0, 200), stop(300, 500, east: 400), stop(600, 800, east: 90, is_guessed: true)]
  expect Whereabouts.new(segments, []).stops_at([door(0), door(50)], span(200, 600)) == [
    Call { evidence: :stop, span: span(0, 200) },
    Call { evidence: :guessed, span: span(600, 800) },
  ]
}

test "a halt takes two readings that are 30 seconds apart, and lasts for its whole run" {
  expect calls_along([500, 920, 1000, 1000, 1000, 1000, 1080, 1500], [door(1000)]) == "halt 210-260"
  expect calls_along([500, 920, 1000, 1000, 1000, 1080, 1500], [door(1000)]) == ""
}

test "a halt's two readings have to be within the drift, but those between them needn't be" {
  expect calls_along([500, 920, 1080, 1080, 969, 1400, 1700], [door(1000)]) == "halt 210-240"
  road = [500, 920, 1080, 1080, 971, 1400, 1700]
  expect calls_along(road, [door(1000)]) == ""
  expect calls_along(road, [door(1000)], Thresholds { drift_metres: 52 }) == "halt 210-240"
}

test "a reading outside the radius breaks a run, unless another entry reaches it" {
  road = [500, 1000, 1000, 1110, 1000, 1000, 1500]
  expect calls_along(road, [door(1000)]) == ""
  expect calls_along(road, [door(1200), door(1000)]) == "halt 210-250"
}

test "one trip can have a halt at each entry" {
  road = [300] + List.filled(4, 600) + [1000] + List.filled(4, 1400) + [1700]
  expect calls_along(road, [door(1400), door(600), door(2000)])
    == "halt 210-240, halt 260-290, stop 310-500"
}

test "a trip's readings include those at its ends, and no other of a stop's" {
  road = [500] + List.filled(4, 1000) + [1500]
  expect calls_along(road, [door(1000, radius: 1100)]) == "stop 0-190, halt 190-260, stop 260-450"
}

test "a halt that's only partly in the period is found whole" {
  kept =
    along_road(List.filled(20, 0) + [500] + List.filled(6, 1000) + [1500] + List.filled(20, 2000))
  segments = timeline.cut(kept, LastingJumps {}, [], Thresholds {})
  period = each(span(0, 210), span(231, 239), span(260, 900))
  expect Whereabouts.new(segments, kept).halts_at([door(1000)], period, Thresholds {})
    == [Call { evidence: :halt, span: span(210, 260) }]
}

test "a van is seen by a reading at either end of the window" {
  kept = along_road([0, 500, 1000, 1500])
  van = Whereabouts.new([], kept)
  expect van.is_seen_at([door(1000)], each(span(0, 20), span(20, 20), span(20, 90)))
  expect not van.is_seen_at([door(1000)], each(span(0, 19), span(21, 90)))
}

test "a van's whereabouts are unknown in a guessed stop, and in a gap of even one second" {
  segments = [stop(0, 200), stop(200, 300), stop(301, 500), stop(500, 600, is_guessed: true)]
  van = Whereabouts.new(segments, [])
  expect van.are_known_throughout(each(span(0, 300), span(301, 500), span(500, 500), span(0, 0)))
  expect not van.are_known_throughout(
    each(span(-1, 10), span(300, 301), span(400, 501), span(600, 600))
  )
}
