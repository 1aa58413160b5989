import ./helpers { along_road, off, on, parkings, reading, spot }

// Where the van is placed, given a reading a minute.
fn place(positions: [Int], switched_off: Int, switched_on: Int) -> Point? {
  events = [on(0), off(switched_off), on(switched_on)]
  parkings(events, along_road(positions, interval: 60)).first()?.placing?.point
}

test "standing before outranks standing after, which outranks the first readings" {
  expect place([0, 0, 200, 200, 200, 300, 300], 60, 300) == spot(0)
  expect place([-600, 0, 200, 200, 200, 300, 300], 60, 300) == spot(300)
  expect place([-600, 0, 200, 200, 200, 300, 900], 60, 300) == spot(200)
}

test "one stray among the first three readings doesn't move the van" {
  var positions = [-600, 0, 0, 0, 300, 300, 300, 900]
  positions[each(1..4)] = each(-400, 80, 3000)
  expect place(positions, 60, 360) == spot(0)
}

test "of only two readings, the first places the van" {
  expect place([-600, 0, 300, 900], 60, 120) == spot(0)
}

test "a wait in traffic isn't the stop, if the van had time to drive on unseen" {
  expect place([0, 0, 300, 300, 300, 900], 70, 250) == spot(0)
  expect place([0, 0, 300, 300, 300, 900], each(71, 90, 91), 250) == spot(300)

  expect place([-600, 0, 0, 0, 300, 300], 60, 230) == spot(300)
  expect place([-600, 0, 0, 0, 300, 300], 60, each(229, 210, 209)) == spot(0)
}

test "the first readings back up standing within 100 m of where they put the van" {
  expect place([0, 0, 300, 99, 99, 900], each(71, 105), 250) == spot(0)
  expect place([0, 0, 75, 101, 101, 900], each(71, 105), 250) == spot(101)

  expect place([-600, 0, 0, 0, 99, 99], 60, each(229, 195)) == spot(99)
  expect place([-600, 0, 0, 0, 101, 101], 60, each(229, 195)) == spot(0)
}

test "standing on one side of a stop backs up the other, wherever the signal went in between" {
  (switched_off, switched_on) = each((71, 349), (105, 315))
  astray = each(300, -450)
  signal = List.filled(4, astray)
  expect place([0, 0] + signal + [99, 99], switched_off, switched_on) == spot(0)
  expect place([0, 0] + signal + [101, 101], switched_off, switched_on) == spot(astray)
}

// The tracker sends nothing from 100 to 4000, and a reading a minute before and after.
fn place_asleep(before: [Int], switched_off: Int, switched_on: Int, after: [Int]) -> Point? {
  woken = List.filled_by(after.size, at => reading(4000 + 60 * at, after[at]))
  events = [on(0), off(switched_off), on(switched_on)]
  parkings(events, along_road(before, interval: 60) + woken).first()?.placing?.point
}

test "if the tracker sends nothing while it's off, standing within 30 seconds needs no backing" {
  expect place_asleep([0, 0], 90, 3975, [250, 850]) == spot(0)
  expect place_asleep([0, 0], 91, 3975, [250, 850]) is none
  expect place_asleep([-850, -250], 85, 3970, [0, 0]) == spot(0)
  expect place_asleep([-850, -250], 85, 3969, [0, 0]) is none

  expect place_asleep([0, 0], 85, 3975, [200, 200]) == spot(0)
  expect place_asleep([0, 0], 85, 3990, [200, 200]) == spot(200)
}

test "a tracker that reports late has first readings, unless it woke as the van left" {
  expect place_asleep([0, 0], 85, 5000, [200, 200, 200, 200]) == spot(200)
  expect place_asleep([0, 0], 85, 5000, [400, 1000, 1600]) == spot(0)
  expect place_asleep([0, 0], 105, 5000, [40, 700, 1300]) == spot(0)
}

test "a signal that wanders towards a light doesn't back it up" {
  expect place([200, 200, 200, 60, 0, 0], 0, 195) == spot(200)
  expect place([800, 200, 200, 200, 60, 0, 0], 60, 255) == spot(200)

  // The reading at 120 was discarded, and the one at 420.
  readings = along_road([0, 0, 0, 180, 180, 180, 274, 180, 360, 360], interval: 60)
  kept = readings.filter(it => it.time != 120 and it.time != 420)
  parked = parkings([off(0), on(120), off(180), on(420)], kept)
  expect parked[1].placing?.point == spot(180)
}

test "standing that's seen as the key turns outranks standing that's seen a while before" {
  readings = [(0, 0), (60, 0), (180, 80), (240, 180), (300, 180)].map(it => reading(it.0, it.1))
  expect parkings([off(120), on(240)], readings)[0].placing?.point == spot(180)
}

test "a towed van wasn't left where it stands afterwards" {
  expect place([-600, 0, 0, 0, 600, 600, 600, 600], 60, 360) == spot(0)
}
