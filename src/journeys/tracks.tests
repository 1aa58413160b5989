// Tracks and drawn values that the tests of several subjects use.

import random
import ../helpers { along_road, reading }
import ../records { IgnitionEvent, Reading, Source, Track }

pub type Offset = Int where -3000 <= it <= 3000  // metres
pub type Step = Int where -700 <= it <= 700      // metres
pub type Pause = Int where 0 <= it <= 900        // seconds
pub type Blip = Int where 1 <= it < 30           // seconds, too few to end a parking

// A reading every ten seconds at one position.
pub fn standing(from: Int, until: Int, east: Int) -> List<Reading> {
  List.filled_by((until - from) / 10, at => reading(from + 10 * at, east))
}

// The van stands at the depot, at `east` and at the depot again, with a long silence between each.
pub fn unseen_errand(east: Int) -> List<Reading> {
  standing(0, 300, 0) + standing(1200, 1500, east) + standing(2400, 2700, 0)
}

// A few readings at a steady speed in metres a second, which may be twice what a van can do. The
// signal may leap first, and the key may be turned.
pub type Pace = Int where -100 <= it <= 100
pub type Rate = Int where 1 <= it <= 60
pub data Run { leap: Step, pace: Pace?, interval: Rate, readings: Count, switches_on: Bool? }
pub type Count = Int where 1 <= it <= 40
pub type Runs = List<Run> where it.size <= 30  // More could leave the map.

pub fn track_of(runs: [Run], start: Int) -> Track {
  var track = Track {}, time = start, east = 0
  for run in runs {
    if run.switches_on is some(is_on) { track.events.push(IgnitionEvent { time, is_on }) }

    east += run.leap
    for _ in 0..run.readings {
      track.readings.push(reading(time, east))
      time += run.interval
      east += (run.pace else 0) * run.interval
    }
  }

  track
}

// The signal of a standing van goes further than it could have driven, and stays for an hour. On
// the way it may flicker, or spend 20 minutes 200 km off.
pub data Jump { beyond_reach: JumpMetres, flickers: Flickers, has_detour: Bool }
pub type JumpMetres = Int where 300 <= it <= 40_000
pub type Flickers = Int where 0 <= it <= 4

// Returns the track, and how far east its signal goes.
pub fn jumping_track(jump: Jump, interval: Int) -> (Track, Int) {
  far = 50 * interval + jump.beyond_reach
  var positions = List<Int>()
  for east in [0, far, 0, far, 0] {
    if not positions.is_empty() {
      for _ in 0..jump.flickers { positions += [east, far - east] }
      if jump.has_detour { positions += List.filled(1200 / interval, -200_000) }
    }

    positions += List.filled(3600 / interval, east)
  }

  (Track { readings: along_road(positions, interval) }, far)
}

// Steps and pauses that often fall on either side of 100 m, 10 seconds and three minutes.
pub fn fidgeting_track(seed: Int) -> Track {
  var rng = random.new(seed), track = Track {}, time = 85_000, east = 0, is_on = true
  for _ in 0..60 {
    time += [0, 5, 10, 11, 20, 30, 60, 120][rng.below(8)]
    if rng.chance(0.3) {
      is_on = not is_on
      track.events.push(IgnitionEvent { time, is_on })
    } else if is_on or rng.chance(0.2) {
      east += [0, 0, 0, 60, -99, 101, 300, 600][rng.below(8)]
      track.readings.push(Reading {
        ..reading(time, east),
        source: Source { file: 0, line: track.readings.size },
      })
    }
  }

  track
}
