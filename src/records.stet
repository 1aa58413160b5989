// What the trackers report, and what is said about a record that can't be used.

import ./geo { Point }

// Whole seconds since 1970, in the years 0 to 9999.
pub type Time = Int where start_of_time <= it <= end_of_time

pub const start_of_time = -62_167_219_200
pub const end_of_time = 253_402_300_799

// A record has to be in the years 1 to 9998, so that both ends of its local day are Times.
pub type RecordTime = Time where -62_135_596_800 <= it <= 253_370_764_799

// The line that a record came from. `file` is its file's position on the command line.
pub data Source { file: Size, line: Int }

pub data Reading { time: Time, point: Point, source: Source }

pub spec fn are_in_time_order(readings: [Reading]) -> Bool {
  every later in 0..readings.size {
    every earlier in 0..later { readings[earlier].time < readings[later].time }
  }
}

// `microsecond` only puts the events of one second in order.
pub data IgnitionEvent { time: Time, microsecond: Int = 0, is_on: Bool }

// All that one van reported, in the order that it was read.
pub data Track { readings: List<Reading> = [], events: List<IgnitionEvent> = [] }

pub table Reason | message: Str {
  malformed_row  | "the line isn't valid CSV in UTF-8"
  wrong_width    | "the line doesn't have one cell for each column"
  no_van         | "it names no van"
  bad_time       | "the time can't be read"
  unclear_time   | "the clocks skipped or repeated this local time"
  empty_row      | "it has neither a position nor an ignition state"
  bad_ignition   | "the ignition is neither on nor off"
  bad_position   | "the position can't be read, or is out of range"
  no_fix         | "the position is 0, 0, which means that the tracker had no fix"
  duplicate      | "the van has another reading for the same second"
  jump           | "the van couldn't have got there and on in the time"
  stray          | "it lies alone, away from the readings around it"
}

// The van is empty, and the time is none, if the line didn't give one.
pub data Discard { source: Source, van: Text = "", time: Time? = none, reason: Reason }
