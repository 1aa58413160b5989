// Analyses one van's track at the default settings, and reads the results back for the tests.

import zone { Zone }
import ../fleet { Fleet }
import ../geo { Point }
import ../helpers { along_road, spot }
import ../input { Input }
import ../logbook { Entry }
import ../records { IgnitionEvent, Reading, Track }
import ../thresholds { Thresholds }

pub fn analyse_track(track: Track, counts_gaps: Bool = false) -> Fleet {
  given = Input { tracks: Map.of_pairs([("van", track)]) }
  fleet.analyse(given, [], Thresholds {}, Zone.new_utc(), counts_gaps: counts_gaps)
}

pub fn pages_of(track: Track, counts_gaps: Bool = false) -> List<logbook.Page> {
  analyse_track(track, counts_gaps).logbooks[0].pages
}

pub fn entries_of(track: Track, counts_gaps: Bool = false) -> List<Entry> {
  pages_of(track, counts_gaps).flat_map(page => page.entries)
}

pub fn kinds_of(track: Track) -> Text { entries_of(track).map(it => it.activity.kind()).join(" ") }

pub fn shown_at(time: Int, entries: [Entry]) -> logbook.Activity? {
  entries.first_where(it => time < it.span.end)?.activity
}

pub fn trips_in(track: Track) -> Int { logbook.totals(pages_of(track)).trips }

// Where each stop was, and how long each trip.
pub fn logged(track: Track) -> (List<Point>, List<Int>) {
  entries = entries_of(track)
  var stops = entries.filter_map(it => if it.activity is :stop(at, _) { at } else { none })
  stops.dedup()

  // Midnight splits a trip into two entries.
  var distances = List<Int>()
  for run in entries.chunks_by(it => it.activity.kind()) {
    parts = run.filter_map(it => if it.activity is :trip(_, metres) { metres } else { none })
    if not parts.is_empty() { distances.push(parts.sum()) }
  }

  (stops, distances)
}

// The stops and distances, given a reading a minute along one road.
pub fn logged_along(positions: [Int], events: [IgnitionEvent]) -> (List<Point>, List<Int>) {
  logged(Track { readings: along_road(positions, interval: 60), events })
}

// The metres of each gap that --count-gaps counts.
pub fn counted_in(track: Track) -> List<Int> {
  entries_of(track, counts_gaps: true).filter(it => it.is_counted).map(it => it.counted_metres())
}

// The visits to each of these spots along the road.
pub fn visits_to(easts: [Int], track: Track) -> List<Int> {
  given = Input { tracks: Map.of_pairs([("van", track)]) }
  found = fleet.analyse(given, [], Thresholds { min_visits: 1 }, Zone.new_utc()).places.recurring
  easts.map(
    east => found.filter(it => it.centre.is_within(10_000, spot(east))).sum(it => it.visits)
  )
}

pub fn discarded_times(track: Track) -> List<Int> {
  analyse_track(track).discards.map(it => it.source.line)
}

// The readings that aren't discarded, in order of time.
pub fn kept_in(track: Track) -> List<Reading> {
  discarded = analyse_track(track).discards.map(it => it.source)
  track.readings.filter(it => not discarded.has(it.source)).sorted_by(it => it.time)
}
