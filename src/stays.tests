import ./helpers { along_road, parked_for, reading, span, spot }

const limits = Thresholds {}

fn spans_of(positions: [Int]) -> List<Span> {
  find(along_road(positions), [], limits).map(stay => stay.span)
}

fn find_parked(readings: [Reading], off: Span) -> List<Stay> {
  parked = parked_for([off], readings)
  find(parking.steadied(readings, parked, limits), parked, limits)
}

test "a van that keeps moving has no stays" {
  expect spans_of([]) == []
  expect spans_of([0, 60, 120, 180, 240, 300, 360]) == []
}

test "a stay runs from arrival to departure, and is centred on its readings" {
  stays = find(along_road([-400, -200, 10, 0, -20, 30, 0, 200, 400]), [], limits)
  expect stays == [Stay { span: span(20, 60), centre: spot(0), support: 5 }]
}

test "a stay outlasts a signal that wanders off and comes back" {
  expect spans_of([0, 0, 0, 80, 90, 70, 0, 0]) == [span(0, 70)]
  expect spans_of([0, 0, 0, 0, 150, 200, 220, 140, 0, 0, 0, 0]) == [span(0, 110)]
}

test "a round trip ends a stay" {
  expect spans_of([0, 0, 0, 0, 150, 300, 320, 140, 0, 0, 0, 0]) == [span(0, 30), span(80, 110)]
}

test "a parked van stays put, however its signal wanders" {
  positions = [0, 0, 0, 0, 200, 200, 200, 200, -300, 400, 0, 0, 0]
  stays = find_parked(along_road(positions), span(5, 115))
  expect stays.map(stay => (stay.span, stay.centre)) == [(span(0, 120), spot(0))]
}

test "a van whose tracker slept is placed by the nearest reading in time" {
  readings = [reading(0, 0), reading(1000, 300)]
  expect find_parked(readings, span(5, 960))[0].centre == spot(0)
  expect find_parked(readings, span(40, 995))[0].centre == spot(300)
}

test "a stay is a stop after three minutes, or once the ignition is off" {
  (seconds, is_stop) = each((179, false), (180, true))
  readings = along_road([0, 0], interval: seconds)
  expect find(readings, [], limits)[0].is_stop(limits) == is_stop
  expect find_parked(readings, span(0, 30))[0].is_stop(limits)
}
