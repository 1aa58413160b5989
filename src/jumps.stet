// Decides which readings to blame where a track jumps. Each function takes readings in order of
// time, and returns a mark for each, which is true if it should go.

import ./records { Reading }
import ./thresholds { Thresholds }

// The best drivable route that ends at some reading.
type Route { readings: Int, length: Int, previous: Int? }

fn Route.is_better_than(self, other: Route) -> Bool {
  (@readings, other.length) > (other.readings, @length)
}

// Marks the fewest readings that leave a route which a van could drive, and of two such routes
// keeps the shorter. Judging each reading by the last one kept would be simpler, but then a bad
// reading that was kept would condemn the good ones after it.
pub fn mark_off_route(readings: [Reading], limits: Thresholds) -> List<Bool> {
  claim result.size == readings.size

  var routes = List<Route>()
  var most_so_far = List<Int>()  // The most readings in any of the routes up to each position.
  for at, reading in readings {
    var best = Route { readings: 1, length: 0, previous: none }
    for earlier in reverse 0..at {
      if most_so_far[earlier] + 1 < best.readings { break }
      if not limits.can_reach(readings[earlier], reading) { continue }

      longer = Route {
        readings: routes[earlier].readings + 1,
        length: routes[earlier].length + readings[earlier].point.distance(reading.point),
        previous: earlier,
      }

      if longer.is_better_than(best) { best = longer }
    }

    most_so_far.push(max(most_so_far.last() else 0, best.readings))
    routes.push(best)
  }

  var marks = List.filled(readings.size, true)
  var next = routes.find_max_by(route => (route.readings, -route.length))
  while next is some(at) {
    marks[at] = false
    next = routes[at].previous
  }

  marks
}
