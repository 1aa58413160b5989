// Turns ignition events into the times when the engine ran, and the times when the van was parked.

import ./geo
import ./records { IgnitionEvent, Reading, Time }
import ./spans { Span, readings_during }
import ./thresholds { Thresholds, min_halt }

// Both lists are in order of time. At any other time, the ignition tells us nothing.
pub data Ignition { running: List<Span> = [], parked: List<Span> = [] }

// The readings have to be cleaned. The last state holds until the van's last record of any kind.
pub fn follow(events: [IgnitionEvent], readings: [Reading], limits: Thresholds) -> Ignition {
  var changes = events.sorted_by(event => event.time)
  last_event = changes.last()?.time else return Ignition {}
  last_record: Time = max(last_event, readings.last()?.time else last_event)
  changes.dedup_by(event => event.is_on)

  var ignition = Ignition {}
  for at, change in changes {
    span = Span { start: change.time, end: changes.get(at + 1)?.time else last_record }
    if change.is_on {
      ignition.running.push(span)
    } else if parked_part(span, readings, limits) is some(parked) and parked.seconds() >= min_halt {
      ignition.parked.push(parked)
    }
  }

  ignition
}

// A van can move with its ignition off, if it's towed or an event was lost. Two readings in a row
// that are far from where it was left show that, and then it's only parked until it set off.
fn parked_part(off: Span, readings: [Reading], limits: Thresholds) -> Span? {
  during = readings_during(readings, off.start, off.end - 1)
  if during.is_empty() { return off }

  left_at = geo.median(during.first_items(3).map(reading => reading.point))
  for at in 1..during.size {
    if during[at - 1..at + 1].all(it => not it.point.is_within(limits.parked_drift(), left_at)) {
      last = try during[..at].last_where(it => it.point.is_within(limits.drift(), left_at))
      return Span { start: off.start, end: last.time }
    }
  }

  off
}
