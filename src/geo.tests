fn at(latitude: F64, longitude: F64) -> Point {
  Point.from_degrees(latitude, longitude) else panic("the angles are in range")
}

test "distances match the published lengths of a degree" {
  // At 45 degrees north, a degree of latitude is 111,132 m, and one of longitude is 78,847 m.
  expect at(44.995, 7.0).distance(at(45.005, 7.0)) / metre == 1111
  expect at(45.0, 7.0).distance(at(45.0, 7.01)) / metre == 788
}

test "the 180th meridian and the poles are ordinary places" {
  expect at(0.0, 179.9995).distance(at(0.0, -179.9995)) / metre == 111
  expect at(90.0, 0.0).distance(at(90.0, 120.0)) == 0
  expect at(0.0, 0.0).distance(at(0.0, 180.0)) / metre == 12_756_274
}

test "angles that are out of range are refused" {
  expect Point.from_degrees(each(90.1, -90.1, F64.nan(), F64.infinity()), 0.0) is none
  expect Point.from_degrees(0.0, each(180.1, -180.1, F64.nan())) is none
}

type Latitude = Int where -85_000 <= it <= 85_000
type Longitude = Int where -179_999 <= it <= 179_999

test "a point gives back its angles" (north: Latitude, east: Longitude) {
  point = at(F64(north) / 1000.0, F64(east) / 1000.0)
  expect (point.latitude() - F64(north) / 1000.0).abs() < 0.000001
  expect (point.longitude() - F64(east) / 1000.0).abs() < 0.000001
}

test "a radius includes its edge" {
  origin = Point { x: 0, y: 0, z: 0 }
  expect origin.is_within(500, Point { x: 300, y: 0, z: 400 })
  expect not origin.is_within(499, Point { x: 300, y: 0, z: 400 })
}

test "a wild point moves the mean but not the median" {
  home = at(52.0, 5.0)
  wild = at(52.003, 5.0)
  expect median([home, wild, home]) == home

  var mean = Mean.new(home)
  mean.add(wild)
  mean.add(home)
  expect mean.point().distance(home) / metre == 111
}
