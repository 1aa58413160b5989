// The numbers that separate signal from noise, and the rules that follow directly from them.

import ./geo { Point, metre }
import ./records { Reading }
import ./spans { Span }

pub type DriftMetres = Int where 1 <= it <= 10_000
pub type Speed = Int where 1 <= it <= 10_000  // km/h
pub type Seconds = Int where min_halt <= it <= 86_400

// Standing for fewer seconds than this is just slow driving, or a stalled engine.
pub const min_halt = 30

// In this many seconds or fewer, a van can't get between a wait in traffic and its stop.
pub const max_unseen = 10

// A longer silence than this says that a clock was wrong, or that the files skip a month.
pub const max_silent_days = 31

pub data Thresholds {
  drift_metres: DriftMetres = 50,
  max_speed: Speed = 180,
  min_stop: Seconds = 180,
  max_silence: Seconds = 600,
  min_visits: Int = 3,
}

// How far from a standing van its readings usually fall.
pub fn Thresholds.drift(self) -> geo.Radius { @drift_metres * metre }

// How far the readings may wander and come back, before the van has been on a round trip.
pub fn Thresholds.wander(self) -> geo.Radius { 5 * @drift() }

// How far the readings may wander while the ignition is off, before the van has clearly moved.
pub fn Thresholds.parked_drift(self) -> geo.Radius { 10 * @drift() }

// Whether drift can't explain the distance, even if the two drifted in opposite directions.
pub fn Thresholds.are_apart(self, a: Point, b: Point) -> Bool { not a.is_within(2 * @drift(), b) }

// The furthest that a van could seem to go in this many seconds.
pub fn Thresholds.reach(self, seconds: Int) -> Int { @drift() + seconds * @max_speed * 250 / 9 }

// The longest that a trip could seem. Each of its ends is a stop's centre, and not a reading.
pub fn Thresholds.longest_trip(self, seconds: Int) -> Int { @reach(seconds) + 2 * @drift() }

pub fn Thresholds.can_reach(self, from: Reading, to: Reading) -> Bool {
  from.time < to.time and from.point.distance(to.point) <= @reach(to.time - from.time)
}

// Whether the wait for `to` is a gap. Time with the ignition `off` doesn't count.
pub fn Thresholds.is_silence(self, from: Reading, to: Reading, off: [Span]) -> Bool {
  Span { start: from.time, end: to.time }.seconds_outside(off) > @max_silence
}

// Whether a parked van's drift, and driving while its ignition isn't `off`, explain the distance.
pub fn Thresholds.can_wake_at(self, from: Reading, to: Reading, off: [Span]) -> Bool {
  awake = Span { start: from.time, end: to.time }.seconds_outside(off)
  from.point.distance(to.point) <= @reach(awake) + @parked_drift()
}
