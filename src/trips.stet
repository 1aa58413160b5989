// What counts as a trip, and how long it is. Only this module can make a Trip.

import ./geo { Point }
import ./records { Reading, Time }
import ./spans { Span, readings_during }
import ./stays { Stay }
import ./thresholds { Thresholds }

// How far the van had gone by some time.
type Mark { time: Time, length: Int }

pub type Trip {
  pub readonly span: Span,
  pub readonly limits: Thresholds,
  length: Int,
  marks: List<Mark>,
}
  claim is_drivable(@length, @span, @limits)

// The top speed allows so many centimetres in the time, plus three times the drift.
spec fn is_drivable(length: Int, span: Span, limits: Thresholds) -> Bool {
  3600 * (length - 300 * limits.drift_metres)
    <= 100_000 * limits.max_speed * (span.end - span.start)
}

// The same for whole metres, which rounding may have made one more.
pub spec fn are_drivable(metres: Int, span: Span, limits: Thresholds) -> Bool {
  is_drivable(100 * (metres - 1), span, limits)
}

// Leaving out any reading at the time `stray`, no two are further apart than drift explains.
pub spec fn stands_still(readings: [Reading], stray: Int, limits: Thresholds) -> Bool {
  every a in readings {
    every b in readings {
      a.time == stray or b.time == stray or not limits.are_apart(a.point, b.point)
    }
  }
}

// Whichever one reading is left out, two others in `period` are further apart than drift explains.
pub spec fn moves_during(period: Span, readings: [Reading], limits: Thresholds) -> Bool {
  every stray: Int {
    any a in readings {
      any b in readings {
        period.start <= a.time <= period.end
          and period.start <= b.time <= period.end
          and a.time != stray
          and b.time != stray
          and limits.are_apart(a.point, b.point)
      }
    }
  }
}

// Returns the trip from one stay to a later one, or none if the readings don't show one. They are
// those of both stays and the time between, and `halts` are the stays along the way.
pub fn Trip.between(
  origin: Stay,
  destination: Stay,
  readings: [Reading],
  halts: [Stay],
  limits: Thresholds,
) -> Trip? {
  claim if result is some(trip) {
    trip.span.start == origin.span.end
      and trip.span.end == destination.span.start
      and trip.limits == limits
  }

  // One stray reading never creates a trip.
  claim every stray: Int {
    if stands_still(readings, stray, limits) { result is none }
  }

  // A stay's centre may rest on one reading. So two have to show that the van left, and two that it
  // hadn't yet arrived, or a stray could make a trip with a parked van's drift as its witnesses.
  having_left =
    readings.count(it => it.time > origin.span.end and limits.are_apart(it.point, origin.centre))
  yet_to_arrive = readings.count(
    it => it.time < destination.span.start and limits.are_apart(it.point, destination.centre)
  )
  if having_left < 2 or yet_to_arrive < 2 { return none }
  if not shows_travel(readings, origin.centre, limits) { return none }

  // Cleaning doesn't settle this. It allows the drift anew at each step, and it sees a parked van
  // where its signal is, which may be far from the centre.
  marks = measure(route(origin, destination, readings, halts), limits)
  length = marks[marks.size - 1].length
  span = Span { start: origin.span.end, end: destination.span.start }
  if length > limits.longest_trip(span.seconds()) { return none }

  Trip { span, limits, length, marks }
}

// Looks for two readings near the origin, and two more that are apart from both. No one of the
// four is needed to show that the van moved.
fn shows_travel(readings: [Reading], origin: Point, limits: Thresholds) -> Bool {
  claim every stray: Int {
    if stands_still(readings, stray, limits) { not result }
  }

  first = readings.min_by(it => it.point.squared_distance(origin)) else return false
  others = readings.filter(it => it.time != first.time)
  second = others.min_by(it => it.point.squared_distance(origin)) else return false
  away = others.filter(it => {
    it.time != second.time
      and limits.are_apart(it.point, first.point)
      and limits.are_apart(it.point, second.point)
  })

  third = away.first() else return false
  away.any(it => it.time != third.time)
}

type Waypoint { time: Time, point: Point }

// A stay is only ever its centre here, which is why drift adds no distance.
fn route(origin: Stay, destination: Stay, readings: [Reading], halts: [Stay]) -> List<Waypoint> {
  var waypoints: List<Waypoint> = [Waypoint { time: origin.span.end, point: origin.centre }]
  for halt in halts {
    drive_to(halt, readings, edit waypoints)
    waypoints.push(Waypoint { time: halt.span.end, point: halt.centre })
  }

  drive_to(destination, readings, edit waypoints)
  waypoints
}

fn drive_to(stay: Stay, readings: [Reading], edit waypoints: List<Waypoint>) {
  left_at = waypoints[waypoints.size - 1].time
  for reading in readings_during(readings, left_at + 1, stay.span.start - 1) {
    waypoints.push(Waypoint { time: reading.time, point: reading.point })
  }

  waypoints.push(Waypoint { time: stay.span.start, point: stay.centre })
}

// Tiny steps are mostly noise, so they're put together until they amount to half the drift.
fn measure(waypoints: [Waypoint], limits: Thresholds) -> List<Mark> {
  var marks = List<Mark>(), length = 0, counted_to = waypoints[0].point
  for at, waypoint in waypoints {
    step = counted_to.distance(waypoint.point)
    if 2 * step >= limits.drift() or at == waypoints.size - 1 {
      length += step
      counted_to = waypoint.point
    }

    marks.push(Mark { time: waypoint.time, length })
  }

  marks
}

// The metres of this trip that fall in `span`. The parts of a trip add up to exactly the whole.
pub fn Trip.metres_during(self, span: Span) -> Int {
  claim if @span.covers(span) and (span.start == @span.start or span.end == @span.end) {
    are_drivable(result, span, @limits)
  }

  geo.to_metres(@length_by(span.end)) - geo.to_metres(@length_by(span.start))
}

// A leap in the readings is spread out, so that the van could have driven both the part before
// `time` and the part after it.
fn Trip.length_by(self, time: Time) -> Int {
  if time <= @span.start { return 0 }
  if time >= @span.end { return @length }

  at_least = @length - @limits.longest_trip(@span.end - time)
  min(max(@measured_by(time), at_least), @limits.longest_trip(time - @span.start))
}

fn Trip.measured_by(self, time: Time) -> Int {
  next = @marks.partition_point(mark => mark.time <= time)
  (before, after) = (@marks[next - 1], @marks[next])
  before.length + (after.length - before.length) * (time - before.time) / (after.time - before.time)
}
