// Writes the rows of a tracker's file. Times are in seconds after 08:00 UTC on 1 December 2026, and
// positions in metres from the depot.

import ../helpers { degrees }

pub const headings = "van,time,lat,lon,ignition\n"

pub fn after_eight(seconds: Int) -> Text { "{Moment.from_seconds(1_796_112_000 + seconds)}" }

// Readings along a road that runs north, from the time `first`.
pub fn seen(first: Int, norths: [Int], interval: Int = 60, van: Int = 1, east: Int = 0) -> Text {
  var rows = ""
  for at, north in norths {
    (latitude, longitude) = degrees(east, north)
    time = after_eight(first + interval * at)
    rows.add("Van {van},{time},{latitude.to_fixed(6)},{longitude.to_fixed(6)},\n")
  }

  rows
}

pub fn still(readings: Int, north: Int) -> List<Int> { List.filled(readings, north) }

// The ignition is switched on at the first of these times and then off and on, unless it
// `starts_off`.
pub fn key_turns(times: [Int], van: Int = 1, starts_off: Bool = false) -> Text {
  var rows = "", is_on = not starts_off
  for time in times {
    rows.add("Van {van},{after_eight(time)},,,{if is_on { "on" } else { "off" }}\n")
    is_on = not is_on
  }

  rows
}
