// Builds tracks on a flat map, whose units are metres east and north of a depot.

import ./geo { Point }
import ./ignition
import ./parking { Parking }
import ./records { IgnitionEvent, Reading, Source }
import ./spans { Span }
import ./thresholds { Thresholds }
import ./timeline { Segment }
import ./when_parked

pub fn degrees(east: Int, north: Int) -> (F64, F64) {
  (52.0 + F64(north) / 111_267.4, 5.0 + F64(east) / 68_678.0)
}

pub fn spot(east: Int, north: Int = 0) -> Point {
  (latitude, longitude) = degrees(east, north)
  Point.from_degrees(latitude, longitude) else panic("the map is on the Earth")
}

pub fn reading(time: Int, east: Int, north: Int = 0) -> Reading {
  Reading { time, point: spot(east, north), source: Source { file: 0, line: time } }
}

// Readings along one road, at a fixed interval from time 0.
pub fn along_road(positions: [Int], interval: Int = 10) -> List<Reading> {
  List.filled_by(positions.size, at => reading(at * interval, positions[at]))
}

pub fn on(time: Int) -> IgnitionEvent { IgnitionEvent { time, is_on: true } }

pub fn off(time: Int) -> IgnitionEvent { IgnitionEvent { time, is_on: false } }

pub fn span(start: Int, end: Int) -> Span { Span { start, end } }

pub fn stop(start: Int, end: Int, east: Int = 0, is_guessed: Bool = false) -> Segment {
  Segment { span: span(start, end), from: spot(east), to: spot(east), is_guessed }
}

pub fn parkings(events: [IgnitionEvent], readings: [Reading]) -> List<Parking> {
  when_parked.find(ignition.follow(events, readings.last()?.time).spells, readings, Thresholds {})
}

// The van is switched off for each of the spans.
pub fn parked_for(spans: [Span], readings: [Reading]) -> List<Parking> {
  parkings(spans.flat_map(it => [off(it.start), on(it.end)]), readings)
}
