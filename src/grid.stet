// Finds the points that are near a spot, without looking at most of those that aren't.

import ./geo { Point }

type Cube = (Int, Int, Int)
type Side = Int where it >= 1

// `cubes` has the position of each point, filed in order under the cube that it's in.
pub type Grid { pub readonly points: List<Point>, side: Side, cubes: Map<Cube, List<Int>> }

pub fn Grid.new(take points: List<Point>, side: Side) -> Grid {
  var cubes = Map<Cube, List<Int>>()
  for at, point in points { cubes.get_or_insert(cube_of(point, 0, side), []).push(at) }
  Grid { points, side, cubes }
}

// The cube that a point is in, once it's moved by `shift` along each axis.
fn cube_of(point: Point, shift: Int, side: Side) -> Cube {
  (
    (point.x + shift).floor_div(side),
    (point.y + shift).floor_div(side),
    (point.z + shift).floor_div(side),
  )
}

// The positions in `from..until` of the points that are within the radius, in no set order.
pub fn Grid.near(self, radius: geo.Radius, centre: Point, from: Int, until: Int) -> List<Int> {
  require 0 <= from, until <= @points.size

  var found = List<Int>()
  (low, high) = (cube_of(centre, -radius, @side), cube_of(centre, radius, @side))

  // A wide radius can reach more cubes than there are points to look at.
  across = high.0 - low.0 + 1
  if across > (until - from) / across / across {
    for at in from..until {
      if @points[at].is_within(radius, centre) { found.push(at) }
    }

    return found
  }

  for x in low.0..high.0 + 1 {
    for y in low.1..high.1 + 1 {
      for z in low.2..high.2 + 1 {
        cube = @cubes.get((x, y, z)) else continue
        for at in cube[cube.partition_point(it => it < from)..] {
          if at >= until { break }
          if @points[at].is_within(radius, centre) { found.push(at) }
        }
      }
    }
  }

  found
}
