// Runs every van's records through each stage, from cleaning to its logbook.

import zone { Zone }
import ./addresses { Address }
import ./calendar
import ./cleaning { Cleaned }
import ./deliveries { Checked, Outcome, is_judged }
import ./gaps { CountedGaps, UnseenDrives }
import ./guesses
import ./ignition
import ./input { Input }
import ./logbook { Page }
import ./places { Places, Stop }
import ./plan { Delivery, Line }
import ./records { Discard, IgnitionEvent, Reading, Time, Track, are_in_time_order }
import ./spans { Span }
import ./thresholds { Thresholds }
import ./timeline { Segment }
import ./when_parked
import ./whereabouts { Whereabouts }

// Without any ignition events, a van's idling time is unknown rather than zero.
pub data Logbook { van: Text, has_ignition: Bool, pages: List<Page> }

// The logbooks are in order of name, and the discards and deliveries in the order of their lines.
pub data Fleet {
  logbooks: List<Logbook>,
  places: Places,
  discards: List<Discard>,
  deliveries: List<Checked>,
  zone: Zone,
}

type Van {
  name: Text,
  has_ignition: Bool,
  segments: List<Segment>,
  unseen_drives: UnseenDrives,
  countable_gaps: CountedGaps,
  running: List<Span>,
}
  claim timeline.are_in_order(@segments)

fn Van.new(name: Str, cleaned: Cleaned, events: [IgnitionEvent], limits: Thresholds) -> Van {
  proved require are_in_time_order(cleaned.kept)
  claim result.segments.all(segment => segment.keeps_to(limits))

  engine = ignition.follow(events, cleaned.kept.last()?.time)
  parked = when_parked.find(engine.spells, cleaned.kept, limits)
  off = ignition.times_off(events)
  jumps = cleaned.lasting_jumps(off, limits)
  unmarked = timeline.cut(cleaned.kept, jumps, parked, limits)
  segments = guesses.mark(unmarked, cleaned.kept, off, limits)

  history = gaps.History { kept: cleaned.kept, jumps, off, limits }
  Van {
    name,
    has_ignition: events.size > 0,
    segments,
    unseen_drives: gaps.unseen_drives(segments, history),
    countable_gaps: gaps.countable(segments, history),
    running: engine.running,
  }
}

spec fn is_listed(reading: Reading, van: Str, discards: [Discard]) -> Bool {
  discards.any(it => it.source == reading.source and it.van == van and it.time == reading.time)
}

// Returns the readings that are kept, and adds the rest to `discards`.
fn clean_track(
  van: Str,
  track: Track,
  limits: Thresholds,
  edit discards: List<Discard>,
) -> Cleaned {
  claim result == cleaned_of(track, limits)
  claim every reading in track.readings {
    result.kept.has(reading) or is_listed(reading, van, discards)
  }

  claim every discard in old discards { discards.has(discard) }

  cleaned = cleaned_of(track, limits)
  for rejection in cleaned.rejected {
    (reading, reason) = (rejection.reading, rejection.reason)
    discards.push(Discard { source: reading.source, van, time: reading.time, reason })
  }

  cleaned
}

fn cleaned_of(track: Track, limits: Thresholds) -> Cleaned {
  cleaning.clean(track.readings, limits, ignition.times_off(track.events))
}

fn by_van(planned: [Line]) -> Map<Text, List<Delivery>> {
  claim every line in planned {
    result.get(line.delivery.van) is some(round) and round.has(line.delivery)
  }

  claim every van, round in result { round.all(delivery => delivery.van == van) }

  planned.map(line => line.delivery).group_by(delivery => delivery.van)
}

// Each address in `planned` has to be in `known`.
pub fn analyse(
  take given: Input,
  known: [Address],
  limits: Thresholds,
  take local: Zone,
  planned: [Line] = [],
  counts_gaps: Bool = false,
) -> Fleet {
  // A line that couldn't be read is still listed, and so is each reading that isn't kept.
  claim every discard in (old given).discards { result.discards.has(discard) }
  claim every van, track in (old given).tracks {
    every reading in track.readings {
      cleaned_of(track, limits).kept.has(reading) or is_listed(reading, van, result.discards)
    }
  }

  // Each trip in a logbook could have been driven in its time.
  claim every book in result.logbooks {
    every page in book.pages {
      page.entries.all(entry => entry.is_drivable(page.day.span, limits))
    }
  }

  // The stops are named from these addresses.
  claim result.places.known == known

  // Each line of the plan has a result that its own van's records bear out, at its own address.
  claim result.deliveries.map(it => it.line) == planned
  claim every it in result.deliveries {
    (old given).tracks.has(it.line.delivery.van) or it.outcome is :unknown
  }

  claim every name, track in (old given).tracks {
    if cleaned_of(track, limits) returns cleaned {
      if Van.new(name, cleaned, track.events, limits) returns van {
        every it in result.deliveries {
          it.line.delivery.van != name
            or is_judged(
              it.line.delivery,
              it.outcome,
              van.segments,
              cleaned.kept,
              addresses.by_name(known),
            )
        }
      }
    }
  }

  rounds = by_van(planned)
  entries = addresses.by_name(known)
  var outcomes = Map<Delivery, Outcome>()
  var discards = take given.discards, vans = List<Van>(), times = List<Time>()
  tracks = take given.tracks
  for name, track in tracks {
    invariant every van in vans { van.segments.all(segment => segment.keeps_to(limits)) }
    invariant every it: Delivery { tracks.has(it.van) or outcomes.get(it) is none }
    invariant every done, records in tracks {
      if cleaned_of(records, limits) returns cleaned {
        if Van.new(done, cleaned, records.events, limits) returns van {
          every line in planned {
            _rest.has(done)
              or line.delivery.van != done
              or is_judged(
                line.delivery,
                outcomes.get(line.delivery),
                van.segments,
                cleaned.kept,
                entries,
              )
          }
        }
      }
    }

    cleaned = clean_track(name, track, limits, edit discards)
    times.append(cleaned.kept.map(reading => reading.time))
    times.append(track.events.map(event => event.time))

    van = Van.new(name, cleaned, track.events, limits)
    if rounds.get(name) is some(round) {
      deliveries.judge(
        round,
        Whereabouts.new(van.segments, cleaned.kept),
        entries,
        limits,
        edit outcomes,
      )
    }

    vans.push(van)
  }

  // A van that has no records has no outcomes either.
  checked =
    planned.map(line => Checked { line, outcome: outcomes.get(line.delivery) else :unknown })

  vans.sort_by(van => van.name[..])
  discards.sort_by(discard => (discard.source.file, discard.source.line))

  // Every van gets the same days, so that a tracker that died shows up as gaps.
  days = calendar.days_covering(times, local)
  logbooks = vans.map(van => Logbook {
    van: van.name,
    has_ignition: van.has_ignition,
    pages: logbook.lay_out(
      days,
      van.segments,
      van.running,
      if counts_gaps { van.countable_gaps } else { CountedGaps {} },
    ),
  })

  var stops = List<Stop>()
  for at, van in vans {
    stops.append(places.stops_in(van.segments, van.unseen_drives, at))
  }

  Fleet {
    logbooks,
    places: Places.learn(stops, known, limits),
    discards,
    deliveries: checked,
    zone: local,
  }
}
