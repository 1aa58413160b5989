// An imaginary van that the tests drive about, and the track that its tracker sends.

import ../helpers { off, on, reading }
import ../records { Track }

// Its readings are exact, unless a test says otherwise. It starts with its ignition on.
pub data Round {
  interval: Int,
  track: Track = Track { events: [on(0)] },
  time: Int = 0,
  east: Int = 0,
  north: Int = 0,
}

// Sends a reading from so far beside the van, and waits until the next is due.
pub fn Round.report(edit self, east: Int = 0, north: Int = 0) {
  @track.readings.push(reading(@time, @east + east, @north + north))
  @time += @interval
}

pub fn Round.stand(edit self, seconds: Int) {
  for _ in 0..seconds / @interval { @report() }
}

pub fn Round.drive(edit self, east: Int, north: Int) {
  steps = (east + north).ceil_div(10 * @interval)
  for _ in 0..steps {
    @report()
    @east += east / steps
    @north += north / steps
  }
}

// Lets time pass at `speed` metres a second, whether or not that ends with a reading.
pub fn Round.pass(edit self, seconds: Int, speed: Int = 0) {
  for _ in 0..seconds {
    if @time % @interval == 0 { @track.readings.push(reading(@time, @east)) }
    @time += 1
    @east += speed
  }
}

// The signal sits somewhere within 500 m of a parked van, and the tracker may then sleep.
pub type Astray = Int where -350 <= it <= 350
pub data Wander { east: Astray, north: Astray, readings: u8, sleeps: Bool }
pub type Wanders = List<Wander> where it.size <= 5

pub fn Round.wander(edit self, wanders: [Wander]) {
  for wander in wanders {
    for _ in 0..=wander.readings { @report(wander.east, wander.north) }
    if wander.sleeps { @time += 3600 }
  }
}

// The signal rests somewhere for over three minutes, and is still there at the end.
pub fn Round.rest_astray(edit self, east: Int, north: Int) {
  for _ in 0..240 / @interval { @report(east, north) }
}

// How a van gets to the next of three places. Its tracker is silent for all but the first.
pub type Passage =
  | seen
  | silent
  | strays(Minutes, Strays)  // It sends a few readings from 90 km off, this far into the silence.
  | stale_fix                // It wakes with the position that it had last.
  | slow_fix(FirstFixes)     // It wakes with this many readings 600 m off.
  | towed

pub type Minutes = Int where 1 <= it <= 14
pub type Strays = Int where 1 <= it <= 3
pub type FirstFixes = Int where 1 <= it <= 12
pub data Move { passage: Passage, skips_one: Bool }
pub type Moves = List<Move> where it.size <= 6

pub fn Round.go_to(edit self, east: Int, passage: Passage) {
  (left, set_off) = (@east, @time)
  if passage is :seen {
    @pass((east - left).abs() / 10, speed: 10 * (east - left).sign())
    return
  }

  (@time, @east) = (set_off + 900, east)
  match passage {
    :strays(minutes, count) => for at in 0..count {
      @track.readings.push(reading(set_off + 60 * minutes + 10 * at, left, 90_000))
    }
    :stale_fix => @report(east: left - east)
    :slow_fix(readings) => for _ in 0..readings { @report(north: 600) }
    :towed => @track.events += [off(set_off - @interval), on(@time)]
    :seen | :silent => {}
  }
}

pub type TownSpeed = Int where 5 <= it <= 15  // metres a second
pub type DriveSeconds = Int where 150 <= it <= 210
pub type OffSeconds = Int where 60 <= it <= 900

// A light is over ten seconds' drive from the stop, even from the edge of the drift around it.
pub type SecondsAway = Int where 16 <= it <= 45
pub type SecondsStanding = Int where 0 <= it <= 160

// On one side of a delivery, how long the van waits at a light, and how long it idles at the door.
pub data Side { light: SecondsAway, waits: SecondsStanding, idles: SecondsStanding }
