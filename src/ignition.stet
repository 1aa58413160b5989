// Puts ignition events in order, and turns them into the times when the ignition was on and off.

import ./records { IgnitionEvent, Time, end_of_time }
import ./spans { Span }

// A time with the ignition off. `said_off` is the time of its last event, since a tracker may
// repeat its state. `next_off` is when the next spell begins, or else when the van's records end.
pub data Spell { span: Span, said_off: Time, next_off: Time }

// Both lists are in order of time. At any other time, the ignition tells us nothing.
pub data Ignition { running: List<Span> = [], spells: List<Spell> = [] }

pub spec fn are_in_order(spells: [Spell]) -> Bool {
  every later in 0..spells.size {
    every earlier in 0..later { spells[earlier].span.end <= spells[later].span.start }
  }
}

// The last state holds until the van's last record of any kind.
pub fn follow(events: [IgnitionEvent], last_reading: Time?) -> Ignition {
  claim are_in_order(result.spells)

  in_order = in_time_order(events)
  last_event = in_order.last()?.time else return Ignition {}
  last_record: Time = max(last_event, last_reading else last_event)
  changes = changes_in(in_order)

  var ignition = Ignition {}
  for at, change in changes {
    invariant at == changes.size or ignition.spells.all(it => it.span.end <= changes[at].time)

    span = Span { start: change.time, end: changes.get(at + 1)?.time else last_record }
    if change.is_on {
      ignition.running.push(span)
    } else {
      so_far = in_order[..in_order.partition_point(it => it.time < span.end)]
      ignition.spells.push(Spell {
        span,
        said_off: so_far.last()?.time else span.start,
        next_off: changes.get(at + 2)?.time else last_record,
      })
    }
  }

  ignition
}

// When the events say that the ignition was off, whether or not the van stayed put.
pub fn times_off(events: [IgnitionEvent]) -> List<Span> {
  claim spans.are_in_order(result)

  changes = changes_in(in_time_order(events))
  var off = List<Span>()
  for at, change in changes {
    invariant at == changes.size or off.all(it => it.end <= changes[at].time)

    end = changes.get(at + 1)?.time else end_of_time
    if not change.is_on and change.time < end { off.push(Span { start: change.time, end }) }
  }

  off
}

fn in_time_order(events: [IgnitionEvent]) -> List<IgnitionEvent> {
  events.sorted_by(event => (event.time, event.microsecond))
}

fn changes_in(take in_order: List<IgnitionEvent>) -> List<IgnitionEvent> {
  in_order.dedup_by(event => event.is_on)
  in_order
}
