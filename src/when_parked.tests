import ./helpers { along_road, off, on, parkings, reading, span, spot }
import ./records { IgnitionEvent }

fn parked_spans(events: [IgnitionEvent], readings: [Reading]) -> List<Span> {
  parkings(events, readings).map(it => it.span)
}

test "events that repeat or come out of order park a van once, and none don't park it" {
  events = [off(300), on(100), on(200), off(350), on(500)]
  expect parkings(events, [reading(600, 0)]) == [Parking { span: span(300, 500) }]
  expect parkings([], [reading(600, 0)]) == []
}

test "a stall isn't parking" {
  expect parked_spans([off(0), on(29), off(100), on(130)], []) == [span(100, 130)]
}

test "a wandering signal doesn't unpark a van, and nor does one far reading" {
  readings = along_road([0, 0, 0, 200, 450, 450, 900, 100, 0], interval: 60)
  expect parked_spans([off(0)], readings) == [span(0, 480)]
}

test "a van that leaves with its ignition off is parked only until it sets off" {
  readings = along_road([0, 0, 10, 200, 600, 1000, 1400], interval: 60)
  expect parked_spans([off(0), on(900)], readings) == [span(0, 120)]
}

test "the 500 m are measured from where the van stood" {
  readings = along_road([0, 0, 450, 450, 450, -450, -450, 0], interval: 60)
  expect parked_spans([off(60), on(420)], readings) == [span(60, 420)]
}

test "a van that's moved while its tracker sleeps is parked where it wakes" {
  readings = along_road([0, 0, 0, 0, 0]) + [3600, 7200, 10_800].map(time => reading(time, 3000))
  expect parkings([off(each(45, 65))], readings).map(it => (it.span, it.placing?.point))
    == [(span(3600, 10_800), some(spot(3000)))]
}

test "a slow tow, or a red light after a lost event, is still part of the trip" {
  road = each([100, 200, 300, 400, 490, 600, 700], [300, 300, 300, 300, 600, 900, 1200])
  readings = along_road([0, 0, 0] + road, interval: 50)
  expect parked_spans([off(0)], readings) == [span(0, 100)]
}

test "a tracker that wakes nearby was parked until then, even if the van drives off" {
  woken = [(3600, 100), (3660, 700), (3720, 1300)].map(it => reading(it.0, it.1))
  expect parked_spans([off(0)], along_road([0, 0, 0]) + woken) == [span(0, 3600)]
}

test "a van that was seen standing is parked until its tracker wakes nearby" {
  woken = [(3600, 400), (3660, 1000), (3720, 1600)].map(it => reading(it.0, it.1))
  expect parked_spans([off(45)], along_road([0, 0, 0, 0, 0]) + woken) == [span(45, 3600)]
}

test "a tracker that wakes on the road isn't parked there" {
  interval = each(10, 60, 300)
  woken = List.filled_by(20, at => reading(3600 + at * interval, 600 + at * interval * 10))
  expect parked_spans([off(each(45, 65))], along_road([0, 0, 0, 0, 0]) + woken) == []
}

test "a tracker that says off on every row isn't parked along the way" {
  readings = along_road([0, 0, 0, 300, 600, 900, 900, 1200, 1200, 1200], interval: 60)
  expect parked_spans(readings.map(it => off(it.time)), readings) == [span(0, 120)]
}

test "a key that's turned for a moment while the tracker sleeps doesn't move the van" {
  readings = along_road([0, 0, 0, 0]) + [3600, 3610, 3620].map(time => reading(time, 300))
  parked = parkings([off(30), on(1000), off(1010)], readings)
  expect parked.map(it => (it.span, it.placing?.point)) == [(span(30, 3620), some(spot(0)))]
}

test "if nothing places a sleeping van, a turn of the key leaves its parking in two parts" {
  expect parked_spans([off(30), on(1000), off(1010), on(3590)], [reading(0, 0), reading(3600, 0)])
    == [span(30, 1000), span(1000, 3590)]
}

test "a quick hop between two readings a minute apart is parked afresh" {
  readings = along_road([0, 0, 0, 200, 200, 200], interval: 60)
  parked = parkings([off(0), on(160), off(185)], readings + [reading(400, 200)])
  expect parked.map(it => it.placing?.point) == [some(spot(0)), some(spot(200))]
}

test "a quick hop to the next door is parked afresh" {
  readings = along_road([0, 0, 0, 0, 0, 20, 40, 40, 40, 40])
  parked = parkings([off(0), on(40), off(60)], readings)
  expect parked.map(it => it.placing?.point) == [some(spot(0)), some(spot(40))]
}

// Every place that the van is given, if the key is also turned from 310 to 320.
fn places_with_key_turned(positions: [Int]) -> List<Point?> {
  events = [on(0), off(85), on(310), off(320), on(575)]
  parked = parkings(events, along_road(positions, interval: 60))
  var places = parked.map(it => it.placing?.point)
  places.dedup()
  places
}

test "a key that's turned for a moment gives a stop no new first readings, and no new sides" {
  expect places_with_key_turned([-850, -250, 0, 0, 0] + List.filled(7, 200)) == [some(spot(0))]
  expect places_with_key_turned([0, 0] + List.filled(8, 200) + [0, 0]) == [some(spot(0))]
}

test "a signal that's already astray may wander on as the key is turned, without making a hop" {
  astray = [-850, -250, 0, 0, 0, 180]
  expect places_with_key_turned(astray + [200, 200, 200, 200, 0, 0]) == [some(spot(0))]
  expect places_with_key_turned(astray + [300, 300, 300, 300, 300, 300])
    == [some(spot(0)), some(spot(300))]
}

test "a steady signal shows a hop, even if the van then waits at a light by its last stop" {
  expect places_with_key_turned([-850, -250, 0, 0, 0, 0, 200, 200, 200, 200, 0, 0])
    == [some(spot(0)), some(spot(200))]
}
