import random
import ./geo { metre }
import ./helpers { along_road, reading, spot }

test "the first reading within the radius is found, among those that are asked for" {
  readings = along_road([0, 400, 950, 1000, 1600, 1050, 0])
  trail = Trail.new(readings)
  expect trail.first_within(100 * metre, spot(1000), 0, 7) == 2
  expect trail.first_within(100 * metre, spot(1000), 4, 7) == 5
  expect trail.first_within(100 * metre, spot(1000), 4, 5) is none
  expect trail.first_within(100 * metre, spot(1000, 200), 0, 7) is none
  expect Trail.new([]).first_within(100 * metre, spot(0), 0, 0) is none
}

test "skipping blocks finds what looking at every reading does" (seed: u16) {
  var rng = random.new(seed), readings = List<Reading>(), east = 0, north = 0
  for time in 0..rng.between(1, 300) {
    step = [0, 20, 300][time / 20 % 3]
    (east, north) = (east + rng.between(-step, step), north + rng.between(-step, step))
    readings.push(reading(time, east, north))
  }

  trail = Trail.new(readings)
  for _ in 0..20 {
    // One reading is often at the very edge of the radius.
    centre = spot(rng.between(-1000, 1000), rng.between(-1000, 1000))
    radius = centre.distance(readings[rng.below(readings.size)].point) + rng.below(2)
    from = rng.below(readings.size)
    until = rng.between(from, readings.size)
    found = readings[from..until].find_where(it => it.point.is_within(radius, centre))
    expect trail.first_within(radius, centre, from, until) == found.map(at => from + at)
  }
}
