// Learns the places that the fleet keeps returning to.

import ./geo { Point }
import ./thresholds { Thresholds }
import ./timeline { Segment }

// `outing` counts the van's trips so far. Two stops that only a gap divides have the same one.
pub data Stop { van: Int, outing: Int, point: Point, seconds: Int }

pub fn stops_in(segments: [Segment], van: Int) -> List<Stop> {
  var stops = List<Stop>(), outing = 0
  for segment in segments {
    if segment.trip is none {
      stops.push(Stop { van, outing, point: segment.from, seconds: segment.span.seconds() })
    } else {
      outing += 1
    }
  }

  stops
}

pub data Place { name: Text, centre: Point, visits: Int, vans: Int, seconds: Int }

// `recurring` has the most visited place first.
pub type Places { pub readonly recurring: List<Place>, learned_names: Map<Point, Text> }

pub fn Places.learn(stops: [Stop], limits: Thresholds) -> Places {
  var places = Places { recurring: [], learned_names: Map() }
  groups = cluster(stops, 2 * limits.drift()).filter(group => visits(group) >= limits.min_visits)
  for at, group in groups.sorted_by(group => -visits(group)) {
    name = "Place {at + 1}"
    places.recurring.push(summarise(name, group))
    for stop in group { places.learned_names[stop.point] = name }
  }

  places
}

pub fn Places.name_of(self, stop: Point) -> Text? { @learned_names.get(stop) }

// A van that's parked under a flickering signal is visiting once, however many gaps that makes.
fn visits(group: [Stop]) -> Int { Set.of(group.map(stop => (stop.van, stop.outing))).size }

fn summarise(name: Str, group: [Stop]) -> Place {
  Place {
    name,
    centre: geo.median(group.map(stop => stop.point)),
    visits: visits(group),
    vans: Set.of(group.map(stop => stop.van)).size,
    seconds: group.sum(stop => stop.seconds),
  }
}

// The stop with the most neighbours takes them all, and so on down. Joining neighbours of
// neighbours would instead make one place of a whole street of deliveries.
fn cluster(stops: [Stop], radius: geo.Radius) -> List<List<Stop>> {
  grid = Grid.new(stops.map(stop => stop.point), radius)
  crowds = stops.map(stop => grid.near(stop.point).size)

  var groups = List<List<Stop>>(), is_taken = List.filled(stops.size, false)
  for seed in List.filled_by(stops.size, at => at).sorted_by(at => -crowds[at]) {
    if is_taken[seed] { continue }

    members = grid.near(stops[seed].point).filter(at => not is_taken[at])
    for at in members { is_taken[at] = true }
    groups.push(members.map(at => stops[at]))
  }

  groups
}

// Points, filed by the cube that they're in. A cube's side is `radius`.
type Grid { cubes: Map<(Int, Int, Int), List<(Int, Point)>>, radius: geo.Radius }

fn Grid.new(points: [Point], radius: geo.Radius) -> Grid {
  var grid = Grid { cubes: Map(), radius }
  for at, point in points {
    grid.cubes.get_or_insert(grid.cube_of(point), []).push((at, point))
  }

  grid
}

fn Grid.cube_of(self, point: Point) -> (Int, Int, Int) {
  (point.x.floor_div(@radius), point.y.floor_div(@radius), point.z.floor_div(@radius))
}

// The positions, in the original list, of the points that are within the radius.
fn Grid.near(self, centre: Point) -> List<Int> {
  var found = List<Int>()
  (x, y, z) = @cube_of(centre)
  for n in 0..27 {
    cube = @cubes.get((x + n / 9 - 1, y + n / 3 % 3 - 1, z + n % 3 - 1)) else continue
    for (at, point) in cube {
      if point.is_within(@radius, centre) { found.push(at) }
    }
  }

  found
}
