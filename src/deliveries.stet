// Gives each of a van's deliveries its result.

import ./addresses { Address }
import ./plan { Delivery, Line }
import ./records { Reading }
import ./spans { Span }
import ./thresholds { Thresholds }
import ./timeline { Segment }
import ./whereabouts { Call, Whereabouts, is_accounted_for, is_seen, is_stop_at, stops_at }

// A call that's further than this from a window has nothing to do with it.
const max_seconds_off = 12 * 3600

pub type Outcome =
  | on_time(Call)
  | early(Call, seconds: Int)
  | late(Call, seconds: Int)
  | unknown
  | passed
  | missed

// What a result is printed or counted as, in the order of the report's totals.
pub table Label | words: Str {
  on_time       | "on time"
  early         | "early"
  late          | "late"
  doubtful      | "doubtful"
  unknown       | "unknown"
  passed        | "passed"
  missed        | "missed"
}

pub table Outcome.label(self) -> Label {
  :on_time(_)  => :on_time
  :early(_, _) => :early
  :late(_, _)  => :late
  :unknown     => :unknown
  :passed      => :passed
  :missed      => :missed
}

pub fn Outcome.counted_as(self) -> Label {
  if @call() is some(call) and call.evidence.is_doubtful { :doubtful } else { @label() }
}

pub fn Outcome.call(self) -> Call? {
  match self {
    :on_time(call) | :early(call, _) | :late(call, _) => call
    :unknown | :passed | :missed => none
  }
}

pub fn Outcome.seconds_off(self) -> Int {
  if self is :early(_, seconds) | :late(_, seconds) { seconds } else { 0 }
}

pub data Checked { line: Line, outcome: Outcome }

// What has to be true of a van's timeline and kept readings, for a delivery to get this result.
pub spec fn Outcome.is_fair(
  self,
  window: Span,
  segments: [Segment],
  kept: [Reading],
  entries: [Address],
) -> Bool {
  // Any call but a halt is a stop at the address, and is doubtful just if that's guessed.
  is_real = if @call() is some(call) {
    call.evidence == :halt or is_stop_at(call, segments, entries)
  } else {
    true
  }

  // A stop there in the window is never overlooked, and an unguessed one is on time.
  counts_stops = every it in segments {
    if stops_at(it, entries) and it.span.start <= window.end and window.start <= it.span.end {
      @call() is some(call) and (it.is_guessed or self is :on_time(_) and call.evidence == :stop)
    }
  }

  is_real and counts_stops and match self {
    :on_time(call) => call.span.start <= window.end and window.start <= call.span.end
    :early(call, seconds) => call.span.end + seconds == window.start and 0 < seconds <= 43_200
    :late(call, seconds) => window.end + seconds == call.span.start and 0 < seconds <= 43_200
    :unknown => not is_accounted_for(window, segments)
    :passed => is_accounted_for(window, segments) and is_seen(window, kept, entries)
    :missed => is_accounted_for(window, segments) and not is_seen(window, kept, entries)
  }
}

pub spec fn is_judged(
  delivery: Delivery,
  outcome: Outcome?,
  segments: [Segment],
  kept: [Reading],
  known: Map<Text, List<Address>>,
) -> Bool {
  outcome is some(it)
    and known.get(delivery.address) is some(entries)
    and it.is_fair(delivery.window, segments, kept, entries)
}

// Adds the result of each of a van's deliveries to `outcomes`. They have to be in the plan's order,
// and `known` has the entries of each name.
pub fn judge(
  planned: [Delivery],
  van: Whereabouts,
  known: Map<Text, List<Address>>,
  limits: Thresholds,
  edit outcomes: Map<Delivery, Outcome>,
) {
  claim every it in planned {
    is_judged(it, outcomes.get(it), van.segments, van.kept, known)
  }

  claim every other: Delivery {
    planned.has(other) or outcomes.get(other) == (old outcomes).get(other)
  }

  groups = by_address(planned)
  for address, group in groups {
    invariant every it in planned {
      _rest.has(it.address) or is_judged(it, outcomes.get(it), van.segments, van.kept, known)
    }

    invariant every other: Delivery {
      planned.has(other) or outcomes.get(other) == (old outcomes).get(other)
    }

    entries = known.get(address) else panic("a plan only names known addresses")
    judge_address(group, van, entries, limits, edit outcomes)
  }
}

// Each delivery is there once, in the order of its first line.
fn by_address(planned: [Delivery]) -> Map<Text, List<Delivery>> {
  claim every it in planned { result.get(it.address) is some(group) and group.has(it) }
  claim every address, group in result {
    group.all(it => it.address == address and planned.has(it))
  }

  Set.of(planned).keys().group_by(delivery => delivery.address)
}

fn judge_address(
  group: [Delivery],
  van: Whereabouts,
  entries: [Address],
  limits: Thresholds,
  edit outcomes: Map<Delivery, Outcome>,
) {
  claim every it in group {
    outcomes.get(it) is some(outcome)
      and outcome.is_fair(it.window, van.segments, van.kept, entries)
  }

  claim every other: Delivery {
    group.has(other) or outcomes.get(other) == (old outcomes).get(other)
  }

  found = judge_windows(group.map(delivery => delivery.window), van, entries, limits)
  for at, delivery in group { outcomes[delivery] = found[at] }
}

// The windows are those of one address, each once, in the plan's order.
fn judge_windows(
  windows: [Span],
  van: Whereabouts,
  entries: [Address],
  limits: Thresholds,
) -> List<Outcome> {
  claim result.size == windows.size
  claim every at, it in result { it.is_fair(windows[at], van.segments, van.kept, entries) }

  var served = List<Call?>.filled(windows.size, none)
  period = period_to_search(windows, served) else return []
  stops = van.stops_at(entries, period)
  serve(windows, stops.filter(call => not call.evidence.is_doubtful), edit served)

  // Halts take far longer to find than stops, so they're only looked for where they could serve.
  if period_to_search(windows, served) is some(rest) {
    doubtful = stops.filter(call => call.evidence.is_doubtful) + van.halts_at(entries, rest, limits)
    serve(windows, doubtful.sorted_by(call => call.span.start), edit served)
  }

  List.filled_by(windows.size, at => outcome_of(windows[at], served[at], van, entries))
}

// The time in which a call could serve a window that's still open, or none if no window is.
fn period_to_search(windows: [Span], served: [Call?]) -> Span? {
  claim every at, window in windows {
    if served[at] is none { result is some(period) and period.covers(window) }
  }

  var period: Span? = none
  for at, window in windows {
    if served[at] is not none { continue }

    start = min(window.start - max_seconds_off, period?.start else window.start)
    period = Span { start, end: max(window.end + max_seconds_off, period?.end else window.end) }
  }

  period
}

// It's one of those found, within 12 hours of the window, and touches it if any of them does.
spec fn may_serve(served: Call?, window: Span, found: [Call]) -> Bool {
  (if served is some(call) {
    found.has(call) and call.span.seconds_from(window) <= 43_200
  } else {
    true
  })
    and if found.any(it => it.span.touches(window)) {
      served is some(call) and call.span.touches(window)
    } else {
      true
    }
}

// Finds a call for each window that has none in `served`, if it can. `found` is in order of time.
fn serve(windows: [Span], found: [Call], edit served: List<Call?>) {
  proved require served.size == windows.size
  claim served.size == windows.size
  claim every at, window in windows {
    if (old served)[at] is not none {
      served[at] == (old served)[at]
    } else {
      may_serve(served[at], window, found)
    }
  }

  for at, window in windows {
    if served[at] is none {
      served[at] = found.first_where(call => call.span.touches(window))
    }
  }

  spare = found.filter(call => not windows.any(window => call.span.touches(window)))
  var is_used = List.filled(spare.size, false)
  for pair in nearest_first(windows, served, spare) {
    if served[pair.window] is none and not is_used[pair.call] {
      served[pair.window] = spare[pair.call]
      is_used[pair.call] = true
    }
  }
}

// The positions of a window and a call, and the time between them.
type Pair { window: Int, call: Int, seconds: Int }

// The sort is stable, so ties go to the earlier window, and then to the earlier call.
fn nearest_first(windows: [Span], served: [Call?], spare: [Call]) -> List<Pair> {
  claim every pair in result {
    0 <= pair.window < windows.size
      and 0 <= pair.call < spare.size
      and spare[pair.call].span.seconds_from(windows[pair.window]) <= 43_200
  }

  var pairs = List<Pair>()
  for window in 0..windows.size {
    if served[window] is not none { continue }

    for call in 0..spare.size {
      seconds = spare[call].span.seconds_from(windows[window])
      if seconds <= max_seconds_off { pairs.push(Pair { window, call, seconds }) }
    }
  }

  pairs.sort_by_int(pair => pair.seconds)
  pairs
}

fn outcome_of(window: Span, served: Call?, van: Whereabouts, entries: [Address]) -> Outcome {
  match served {
    some(call) if call.span.end < window.start => :early(call, call.span.seconds_from(window))
    some(call) if call.span.start > window.end => :late(call, call.span.seconds_from(window))
    some(call) => :on_time(call)
    none if not van.are_known_throughout(window) => :unknown
    none if van.is_seen_at(entries, window) => :passed
    none => :missed
  }
}
