// Positions on the Earth, and the distances between them.
//
// A point is kept as whole centimetres from the Earth's centre. So distances are exact integers,
// and neither the poles nor the 180th meridian is a special case.

pub const metre = 100  // Lengths are in centimetres.

pub fn to_metres(length: Int) -> Int { (length + metre / 2) / metre }

// The WGS 84 ellipsoid, which GPS uses.
const equator_radius = 637_813_700.0
const eccentricity_squared = 0.00669437999014

type Coordinate = Int where -640_000_000 <= it <= 640_000_000

pub data Point { x: Coordinate, y: Coordinate, z: Coordinate }

// Returns none unless both angles are in range.
pub fn Point.from_degrees(latitude: F64, longitude: F64) -> Point? {
  if not (-90.0 <= latitude <= 90.0 and -180.0 <= longitude <= 180.0) { return none }

  north = latitude.to_radians()
  east = longitude.to_radians()
  radius = equator_radius / (1.0 - eccentricity_squared * north.sin().powi(2)).sqrt()
  Point {
    x: coordinate(radius * north.cos() * east.cos()),
    y: coordinate(radius * north.cos() * east.sin()),
    z: coordinate(radius * (1.0 - eccentricity_squared) * north.sin()),
  }
}

fn coordinate(centimetres: F64) -> Coordinate {
  centimetres.round().to_int(-640_000_000, 640_000_000) else panic("the point is on the Earth")
}

pub fn Point.latitude(self) -> F64 {
  F64(@z).atan2((1.0 - eccentricity_squared) * F64(@x).hypot(F64(@y))).to_degrees()
}

pub fn Point.longitude(self) -> F64 { F64(@y).atan2(F64(@x)).to_degrees() }

pub fn Point.squared_distance(self, other: Point) -> Int {
  (@x - other.x) * (@x - other.x)
    + (@y - other.y) * (@y - other.y)
    + (@z - other.z) * (@z - other.z)
}

// The straight line, which over 100 km is a metre shorter than the way along the ground.
pub fn Point.distance(self, other: Point) -> Int { @squared_distance(other).isqrt() }

pub type Radius = Int where 0 <= it <= 3_000_000_000

pub fn Point.is_within(self, radius: Radius, other: Point) -> Bool {
  @squared_distance(other) <= radius * radius
}

// The middle of a cloud of points. Unlike a mean, it isn't pulled away by a few wild ones.
pub fn median(points: [Point]) -> Point {
  require not points.is_empty()

  Point {
    x: middle(points.map(point => point.x)),
    y: middle(points.map(point => point.y)),
    z: middle(points.map(point => point.z)),
  }
}

fn middle(take values: List<Coordinate>) -> Coordinate {
  require not values.is_empty()

  values.sort()
  (values[(values.size - 1) / 2] + values[values.size / 2]) / 2
}

// The mean of a set of points that grows one at a time.
pub type Mean { x: Int, y: Int, z: Int, count: Int where it >= 1 }

pub fn Mean.new(first: Point) -> Mean { Mean { x: first.x, y: first.y, z: first.z, count: 1 } }

pub fn Mean.add(edit self, point: Point) {
  @x += point.x
  @y += point.y
  @z += point.z
  @count += 1
}

pub fn Mean.point(self) -> Point { Point { x: @x / @count, y: @y / @count, z: @z / @count } }
