import ./helpers { along_road, reading, span }

fn stay(start: Int, end: Int, east: Int) -> Stay {
  Stay.of([reading(start, east), reading(end, east)], Thresholds {})
}

// The van stands for the first two readings and the last two.
fn trip_along(positions: [Int], to: Int, halts: [Stay] = []) -> Trip? {
  end = (positions.size - 1) * 10
  Trip.between(stay(0, 10, 0), stay(end - 10, end, to), along_road(positions), halts, Thresholds {})
}

fn metres(trip: Trip?, start: Int = 0, end: Int = 1000) -> Int {
  (trip else panic("there's a trip")).metres_during(span(start, end))
}

test "a trip runs from centre to centre, wherever the signal had drifted" {
  drift = each(-40, 0, 40)
  expect metres(trip_along([0, drift, 300, 700, 1000 - drift, 1000], to: 1000)) == 1000
}

test "a round trip has its full length" {
  expect metres(trip_along([0, 0, 300, 600, 300, 0, 0], to: 0)) == 1200
}

test "drift during a halt adds nothing" {
  positions = [0, 0, 300, 530, 470, 535, 465, 700, 1000, 1000]
  expect metres(trip_along(positions, to: 1000, halts: [stay(30, 60, 500)])) == 1000
}

test "jitter adds nothing in a pause that's too brief to be a halt" {
  expect metres(trip_along([0, 0, 300, 310, 295, 700, 1000, 1000], to: 1000)) == 1000
}

test "one reading isn't a trip, but two are" {
  expect trip_along([0, 0, 400, 0, 0], to: 0) is none
  expect trip_along([0, 0, 0, 400], to: 400) is none
  expect trip_along([0, 400, 400, 400], to: 400) is none
  expect trip_along([0, 0, 400, 400], to: 400) is not none
}

test "a trip's distance is shared out by when it was driven" {
  trip = trip_along([0, 0, 100, 500, 1000, 1000], to: 1000)
  expect metres(trip, end: 25) == 300

  cut = each(0..60)
  expect metres(trip, end: cut) + metres(trip, start: cut) == 1000
}
