import ./helpers { along_road, off, on, reading, span, spot }

const limits = Thresholds {}

fn parked_spans(events: [IgnitionEvent], readings: [Reading]) -> List<Span> {
  follow(events, readings, limits).parked.map(it => it.span)
}

test "events may repeat and come in any order, and the last holds until the last reading" {
  events = [off(300), on(100), on(200), off(350), on(500)]
  expect follow(events, [reading(600, 0)], limits) == Ignition {
    running: [span(100, 300), span(500, 600)],
    parked: [Parking { span: span(300, 500) }],
  }

  expect follow([], [reading(600, 0)], limits) == Ignition {}
}

test "the ignition is off from each `off` to the next `on`, or for good" {
  events = [off(300), on(100), off(350), on(500), off(600), on(600), off(700)]
  expect times_off(events) == [span(300, 500), span(700, end_of_time)]
}

test "a stall isn't parking" {
  expect parked_spans([off(0), on(29), off(100), on(130)], []) == [span(100, 130)]
}

test "a wandering signal doesn't unpark a van, and nor does one far reading" {
  readings = along_road([0, 0, 0, 200, 450, 450, 900, 100, 0], interval: 60)
  expect parked_spans([off(0)], readings) == [span(0, 480)]
}

test "a van that leaves with its ignition off is parked only until it sets off" {
  readings = along_road([0, 0, 10, 200, 600, 1000, 1400], interval: 60)
  expect parked_spans([off(0), on(900)], readings) == [span(0, 120)]
}

// Where the van is placed, given a reading a minute.
fn place(positions: [Int], switched_off: Int, switched_on: Int) -> Point? {
  events = [on(0), off(switched_off), on(switched_on)]
  follow(events, along_road(positions, interval: 60), limits).parked.first()?.placing?.point
}

test "standing before outranks standing after, which outranks the first readings" {
  expect place([0, 0, 200, 200, 200, 300, 300], 60, 300) == spot(0)
  expect place([-600, 0, 200, 200, 200, 300, 300], 60, 300) == spot(300)
  expect place([-600, 0, 200, 200, 200, 300, 900], 60, 300) == spot(200)
}

test "one stray among the first three readings doesn't move the van" {
  var positions = [-600, 0, 0, 0, 300, 300, 300, 900]
  positions[each(1..4)] = each(-400, 80, 3000)
  expect place(positions, 60, 360) == spot(0)
}

test "of only two readings, the first places the van" {
  expect place([-600, 0, 300, 900], 60, 120) == spot(0)
}

test "a wait in traffic isn't the stop, if the van had time to drive on unseen" {
  expect place([0, 0, 300, 300, 300, 900], 70, 250) == spot(0)
  expect place([0, 0, 300, 300, 300, 900], each(71, 90, 91), 250) == spot(300)

  expect place([-600, 0, 0, 0, 300, 300], 60, 230) == spot(300)
  expect place([-600, 0, 0, 0, 300, 300], 60, each(229, 210, 209)) == spot(0)
}

test "the first readings back up standing within 100 m of where they put the van" {
  expect place([0, 0, 300, 99, 99, 900], each(71, 105), 250) == spot(0)
  expect place([0, 0, 75, 101, 101, 900], each(71, 105), 250) == spot(101)

  expect place([-600, 0, 0, 0, 99, 99], 60, each(229, 195)) == spot(99)
  expect place([-600, 0, 0, 0, 101, 101], 60, each(229, 195)) == spot(0)
}

test "standing on one side of a stop backs up the other, wherever the signal went in between" {
  (switched_off, switched_on) = each((71, 349), (105, 315))
  astray = each(300, -450)
  signal = List.filled(4, astray)
  expect place([0, 0] + signal + [99, 99], switched_off, switched_on) == spot(0)
  expect place([0, 0] + signal + [101, 101], switched_off, switched_on) == spot(astray)
}

// The tracker sends nothing from 100 to 4000, and a reading a minute before and after.
fn place_asleep(before: [Int], switched_off: Int, switched_on: Int, after: [Int]) -> Point? {
  woken = List.filled_by(after.size, at => reading(4000 + 60 * at, after[at]))
  events = [on(0), off(switched_off), on(switched_on)]
  follow(events, along_road(before, interval: 60) + woken, limits).parked.first()?.placing?.point
}

test "if the tracker sends nothing while it's off, standing within 30 seconds needs no backing" {
  expect place_asleep([0, 0], 90, 3975, [250, 850]) == spot(0)
  expect place_asleep([0, 0], 91, 3975, [250, 850]) is none
  expect place_asleep([-850, -250], 85, 3970, [0, 0]) == spot(0)
  expect place_asleep([-850, -250], 85, 3969, [0, 0]) is none

  expect place_asleep([0, 0], 85, 3975, [200, 200]) == spot(0)
  expect place_asleep([0, 0], 85, 3990, [200, 200]) == spot(200)
}

test "a tracker that reports late has first readings, unless it woke as the van left" {
  expect place_asleep([0, 0], 85, 5000, [200, 200, 200, 200]) == spot(200)
  expect place_asleep([0, 0], 85, 5000, [400, 1000, 1600]) == spot(0)
  expect place_asleep([0, 0], 105, 5000, [40, 700, 1300]) == spot(0)
}

test "a signal that wanders towards a light doesn't back it up" {
  expect place([200, 200, 200, 60, 0, 0], 0, 195) == spot(200)
  expect place([800, 200, 200, 200, 60, 0, 0], 60, 255) == spot(200)

  // The reading at 120 was discarded, and the one at 420.
  readings = along_road([0, 0, 0, 180, 180, 180, 274, 180, 360, 360], interval: 60)
  kept = readings.filter(it => it.time != 120 and it.time != 420)
  parked = follow([off(0), on(120), off(180), on(420)], kept, limits).parked
  expect parked[1].placing?.point == spot(180)
}

test "standing that's seen as the key turns outranks standing that's seen a while before" {
  readings = [(0, 0), (60, 0), (180, 80), (240, 180), (300, 180)].map(it => reading(it.0, it.1))
  expect follow([off(120), on(240)], readings, limits).parked[0].placing?.point == spot(180)
}

test "the 500 m are measured from where the van stood" {
  readings = along_road([0, 0, 450, 450, 450, -450, -450, 0], interval: 60)
  expect parked_spans([off(60), on(420)], readings) == [span(60, 420)]
}

test "a towed van wasn't left where it stands afterwards" {
  expect place([-600, 0, 0, 0, 600, 600, 600, 600], 60, 360) == spot(0)
}

test "a van that's moved while its tracker sleeps is parked where it wakes" {
  readings = along_road([0, 0, 0, 0, 0]) + [3600, 7200, 10_800].map(time => reading(time, 3000))
  expect follow([off(each(45, 65))], readings, limits).parked
      .map(it => (it.span, it.placing?.point))
    == [(span(3600, 10_800), some(spot(3000)))]
}

test "a slow tow, or a red light after a lost event, is still part of the trip" {
  road = each([100, 200, 300, 400, 490, 600, 700], [300, 300, 300, 300, 600, 900, 1200])
  readings = along_road([0, 0, 0] + road, interval: 50)
  expect parked_spans([off(0)], readings) == [span(0, 100)]
}

test "a tracker that wakes nearby was parked until then, even if the van drives off" {
  woken = [(3600, 100), (3660, 700), (3720, 1300)].map(it => reading(it.0, it.1))
  expect parked_spans([off(0)], along_road([0, 0, 0]) + woken) == [span(0, 3600)]
}

test "a van that was seen standing is parked until its tracker wakes nearby" {
  woken = [(3600, 400), (3660, 1000), (3720, 1600)].map(it => reading(it.0, it.1))
  expect parked_spans([off(45)], along_road([0, 0, 0, 0, 0]) + woken) == [span(45, 3600)]
}

test "a tracker that wakes on the road isn't parked there" {
  interval = each(10, 60, 300)
  woken = List.filled_by(20, at => reading(3600 + at * interval, 600 + at * interval * 10))
  expect parked_spans([off(each(45, 65))], along_road([0, 0, 0, 0, 0]) + woken) == []
}

test "a tracker that says off on every row isn't parked along the way" {
  readings = along_road([0, 0, 0, 300, 600, 900, 900, 1200, 1200, 1200], interval: 60)
  expect parked_spans(readings.map(it => off(it.time)), readings) == [span(0, 120)]
}

test "a key that's turned for a moment while the tracker sleeps doesn't move the van" {
  readings = along_road([0, 0, 0, 0]) + [3600, 3610, 3620].map(time => reading(time, 300))
  parked = follow([off(30), on(1000), off(1010)], readings, limits).parked
  expect parked.map(it => (it.span, it.placing?.point)) == [(span(30, 3620), some(spot(0)))]
}

test "if nothing places a sleeping van, a turn of the key leaves its parking in two parts" {
  expect parked_spans([off(30), on(1000), off(1010), on(3590)], [reading(0, 0), reading(3600, 0)])
    == [span(30, 1000), span(1000, 3590)]
}

test "a quick hop between two readings a minute apart is parked afresh" {
  readings = along_road([0, 0, 0, 200, 200, 200], interval: 60)
  parked = follow([off(0), on(160), off(185)], readings + [reading(400, 200)], limits).parked
  expect parked.map(it => it.placing?.point) == [some(spot(0)), some(spot(200))]
}

test "a quick hop to the next door is parked afresh" {
  readings = along_road([0, 0, 0, 0, 0, 20, 40, 40, 40, 40])
  parked = follow([off(0), on(40), off(60)], readings, limits).parked
  expect parked.map(it => it.placing?.point) == [some(spot(0)), some(spot(40))]
}

// Every place that the van is given, if the key is also turned from 310 to 320.
fn places_with_key_turned(positions: [Int]) -> List<Point?> {
  events = [on(0), off(85), on(310), off(320), on(575)]
  parked = follow(events, along_road(positions, interval: 60), limits).parked
  var places = parked.map(it => it.placing?.point)
  places.dedup()
  places
}

test "a key that's turned for a moment gives a stop no new first readings, and no new sides" {
  expect places_with_key_turned([-850, -250, 0, 0, 0] + List.filled(7, 200)) == [some(spot(0))]
  expect places_with_key_turned([0, 0] + List.filled(8, 200) + [0, 0]) == [some(spot(0))]
}

test "a signal that's already astray may wander on as the key is turned, without making a hop" {
  astray = [-850, -250, 0, 0, 0, 180]
  expect places_with_key_turned(astray + [200, 200, 200, 200, 0, 0]) == [some(spot(0))]
  expect places_with_key_turned(astray + [300, 300, 300, 300, 300, 300])
    == [some(spot(0)), some(spot(300))]
}

test "a steady signal shows a hop, even if the van then waits at a light by its last stop" {
  expect places_with_key_turned([-850, -250, 0, 0, 0, 0, 200, 200, 200, 200, 0, 0])
    == [some(spot(0)), some(spot(200))]
}
