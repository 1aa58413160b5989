import random
import ./geo { metre }
import ./helpers { spot }

test "the points within the radius are found, among those that are asked for" {
  grid = Grid.new([0, 400, 950, 1000, 1600, 1050, 0].map(east => spot(east)), 100 * metre)
  expect grid.near(100 * metre, spot(1000), 0, 7).sorted() == [2, 3, 5]
  expect grid.near(100 * metre, spot(1000), 3, 5) == [3]
  expect grid.near(100 * metre, spot(1000, 200), 0, 7) == []
  expect Grid.new([], metre).near(100 * metre, spot(0), 0, 0) == []
}

test "going by the cubes finds what looking at every point does" (seed: u16) {
  var rng = random.new(seed)
  points = List.filled_by(400, _ => spot(rng.between(-500, 500), rng.between(-500, 500)))
  grid = Grid.new(points, rng.between(100, 600) * metre)
  for _ in 0..20 {
    // One point is at the very edge of the radius.
    centre = spot(rng.between(-500, 500), rng.between(-500, 500))
    (from, until) = (rng.between(0, 150), rng.between(151, 400))
    radius = centre.distance(points[rng.between(from, until - 1)]) + rng.below(2)
    expect grid.near(radius, centre, from, until).sorted() == List
      .filled_by(400, at => at)
      .filter(at => from <= at < until and points[at].is_within(radius, centre))
  }
}

type Position = Int where -300 <= it <= 300

test "the grid finds what a search of every point does" (positions: List<(Position, Position)>) {
  points = positions.map(((east, north)) => spot(east, north))
  grid = Grid.new(points, 10_000)
  for centre in points {
    all = List.filled_by(points.size, at => Int(at))
    expect grid.near(10_000, centre, 0, points.size).sorted()
      == all.filter(at => points[at].is_within(10_000, centre))
  }
}
