// Finds the points that are near a spot, without looking at most of those that aren't.

import ./geo { Point }

type Cube = (Int, Int, Int)
type Side = Int where it >= 1

// `cubes` has the position of each point, filed in order under the cube that it's in.
pub type Grid { pub readonly points: List<Point>, side: Side, cubes: Map<Cube, List<Int>> }
  claim are_filed(@points, @points.size, @side, @cubes)

// Just the first `count` points are filed.
spec fn are_filed(points: [Point], count: Int, side: Side, cubes: Map<Cube, List<Int>>) -> Bool {
  (every _, cube in cubes { rises_below(cube, count) }) and every at, point in points {
    at >= count or cubes.get(cube_of(point, 0, side)) is some(cube) and cube.has(at)
  }
}

spec fn rises_below(positions: [Int], count: Int) -> Bool {
  every later in 0..positions.size {
    positions[later] < count and every earlier in 0..later { positions[earlier] < positions[later] }
  }
}

pub fn Grid.new(take points: List<Point>, side: Side) -> Grid {
  claim result.points == old points

  var cubes = Map<Cube, List<Int>>()
  for at, point in points {
    invariant are_filed(points, at, side, cubes)

    cubes.get_or_insert(cube_of(point, 0, side), []).push(at)
  }

  Grid { points, side, cubes }
}

// The cube that a point is in, once it's moved by `shift` along each axis.
fn cube_of(point: Point, shift: Int, side: Side) -> Cube {
  (
    (point.x + shift).floor_div(side),
    (point.y + shift).floor_div(side),
    (point.z + shift).floor_div(side),
  )
}

// The positions in `from..until` of the points that are within the radius, in no set order.
pub fn Grid.near(self, radius: geo.Radius, centre: Point, from: Int, until: Int) -> List<Int> {
  require 0 <= from, until <= @points.size
  claim every at in result { from <= at < until and @points[at].is_within(radius, centre) }
  claim every at in from..until {
    if @points[at].is_within(radius, centre) { result.has(at) }
  }

  var found = List<Int>()
  (low, high) = (cube_of(centre, -radius, @side), cube_of(centre, radius, @side))

  // A wide radius can reach more cubes than there are points to look at.
  across = high.0 - low.0 + 1
  if across > (until - from) / across / across {
    for at in from..until {
      if @points[at].is_within(radius, centre) { found.push(at) }
    }

    return found
  }

  reached = cubes_between(low, high)
  prove every point in @points {
    if point.is_within(radius, centre) { reached.has(cube_of(point, 0, @side)) }
  } by {
    near_is_between(point, radius, centre, @side)
  }

  for next, cube in reached {
    invariant every at in from..until {
      if @points[at].is_within(radius, centre)
          and reached[..next].has(cube_of(@points[at], 0, @side)) {
        found.has(at)
      }
    }

    found.append(@filed_in(cube, from, until).filter(at => @points[at].is_within(radius, centre)))
  }

  found
}

fn Grid.filed_in(self, cube: Cube, from: Int, until: Int) -> [Int] {
  claim every at in result { from <= at < until }
  claim every at, point in @points {
    if from <= at < until and cube_of(point, 0, @side) == cube { result.has(at) }
  }

  filed = @cubes.get(cube) else return []
  from_first = filed[filed.partition_point(at => at < from)..]
  from_first[..from_first.partition_point(at => at < until)]
}

spec fn is_between(cube: Cube, low: Cube, high: Cube) -> Bool {
  low.0 <= cube.0 <= high.0 and low.1 <= cube.1 <= high.1 and low.2 <= cube.2 <= high.2
}

fn cubes_between(low: Cube, high: Cube) -> List<Cube> {
  claim every cube: Cube {
    if is_between(cube, low, high) { result.has(cube) }
  }

  var cubes = List<Cube>()
  for x in low.0..high.0 + 1 {
    for y in low.1..high.1 + 1 {
      for z in low.2..high.2 + 1 { cubes.push((x, y, z)) }
    }
  }

  cubes
}

proof fn near_is_between(point: Point, radius: geo.Radius, centre: Point, side: Side) {
  claim if point.is_within(radius, centre) {
    is_between(
      cube_of(point, 0, side),
      cube_of(centre, -radius, side),
      cube_of(centre, radius, side),
    )
  }

  if point.is_within(radius, centre) {
    // On each axis, the point is no further off than the radius.
    prove (point.x - centre.x).abs() <= radius
      and (point.y - centre.y).abs() <= radius
      and (point.z - centre.z).abs() <= radius

    // Rounding down to a cube keeps that order.
    keeps_order(centre.x - radius, point.x, centre.x + radius, side)
    keeps_order(centre.y - radius, point.y, centre.y + radius, side)
    keeps_order(centre.z - radius, point.z, centre.z + radius, side)
  }
}

proof fn keeps_order(low: Int, middle: Int, high: Int, side: Side) {
  require low <= middle <= high
  claim low.floor_div(side) <= middle.floor_div(side) <= high.floor_div(side)
}
