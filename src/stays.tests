import ./helpers { along_road, parked_for, reading, span, spot }
import ./joining

const limits = Thresholds {}

fn find_parked(readings: [Reading], off: Span) -> List<Stay> {
  parked = parked_for([off], readings)
  joining.find_stays(parking.steadied(readings, parked, limits), parked, Borders.new(), limits)
}

test "a stay runs from arrival to departure, and is centred on its readings" {
  stays = joining.find_stays(
    along_road([-400, -200, 10, 0, -20, 30, 0, 200, 400]),
    [],
    Borders.new(),
    limits,
  )
  expect stays == [Stay { span: span(20, 60), centre: spot(0), support: 5 }]
}

test "a parked van stays put, however its signal wanders" {
  positions = [0, 0, 0, 0, 200, 200, 200, 200, -300, 400, 0, 0, 0]
  stays = find_parked(along_road(positions), span(5, 115))
  expect stays.map(stay => (stay.span, stay.centre)) == [(span(0, 120), spot(0))]
}

test "a van whose tracker slept is placed by the nearest reading in time" {
  readings = [reading(0, 0), reading(1000, 300)]
  expect find_parked(readings, span(5, 960))[0].centre == spot(0)
  expect find_parked(readings, span(40, 995))[0].centre == spot(300)
}

test "a stay is a stop after three minutes, or once the ignition is off" {
  (seconds, is_stop) = each((179, false), (180, true))
  readings = along_road([0, 0], interval: seconds)
  expect joining.find_stays(readings, [], Borders.new(), limits)[0].is_stop(limits) == is_stop
  expect find_parked(readings, span(0, 30))[0].is_stop(limits)
}
