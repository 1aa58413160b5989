// Gives each of a van's deliveries its result.

import ./addresses { Address }
import ./plan { Delivery, Line }
import ./spans { Span }
import ./thresholds { Thresholds }
import ./whereabouts { Call, Whereabouts }

// A call that's further than this from a window has nothing to do with it.
const max_seconds_off = 12 * 3600

pub type Outcome =
  | on_time(Call)
  | early(Call, seconds: Int)
  | late(Call, seconds: Int)
  | unknown
  | passed
  | missed

pub table Outcome.words(self) -> Str {
  :on_time(_)  => "on time"
  :early(_, _) => "early"
  :late(_, _)  => "late"
  :unknown     => "unknown"
  :passed      => "passed"
  :missed      => "missed"
}

pub fn Outcome.call(self) -> Call? {
  match self {
    :on_time(call) | :early(call, _) | :late(call, _) => call
    :unknown | :passed | :missed => none
  }
}

pub fn Outcome.seconds_off(self) -> Int {
  if self is :early(_, seconds) | :late(_, seconds) { seconds } else { 0 }
}

pub data Checked { line: Line, outcome: Outcome }

// Adds the result of each of a van's deliveries to `outcomes`. They have to be in the plan's order,
// and `known` has the entries of each name.
pub fn judge(
  planned: [Delivery],
  van: Whereabouts,
  known: Map<Text, List<Address>>,
  limits: Thresholds,
  edit outcomes: Map<Delivery, Outcome>,
) {
  for address, group in Set.of(planned).keys().group_by(delivery => delivery.address) {
    entries = known.get(address) else panic("a plan only names known addresses")
    found = judge_windows(group.map(delivery => delivery.window), van, entries, limits)
    for at, delivery in group { outcomes[delivery] = found[at] }
  }
}

// The windows are those of one address, each once, in the plan's order.
fn judge_windows(
  windows: [Span],
  van: Whereabouts,
  entries: [Address],
  limits: Thresholds,
) -> List<Outcome> {
  var served = List<Call?>.filled(windows.size, none)
  period = period_to_search(windows, served) else return []
  stops = van.stops_at(entries, period)
  serve(windows, stops.filter(call => not call.evidence.is_doubtful), edit served)

  // Halts take far longer to find than stops, so they're only looked for where they could serve.
  if period_to_search(windows, served) is some(rest) {
    doubtful = stops.filter(call => call.evidence.is_doubtful) + van.halts_at(entries, rest, limits)
    serve(windows, doubtful.sorted_by(call => call.span.start), edit served)
  }

  List.filled_by(windows.size, at => outcome_of(windows[at], served[at], van, entries))
}

// The time in which a call could serve a window that's still open, or none if no window is.
fn period_to_search(windows: [Span], served: [Call?]) -> Span? {
  var period: Span? = none
  for at, window in windows {
    if served[at] is not none { continue }

    start = min(window.start - max_seconds_off, period?.start else window.start)
    period = Span { start, end: max(window.end + max_seconds_off, period?.end else window.end) }
  }

  period
}

// Finds a call for each window that has none in `served`, if it can. `found` is in order of time.
fn serve(windows: [Span], found: [Call], edit served: List<Call?>) {
  for at, window in windows {
    if served[at] is none {
      served[at] = found.first_where(call => call.span.touches(window))
    }
  }

  spare = found.filter(call => not windows.any(window => call.span.touches(window)))
  var is_used = List.filled(spare.size, false)
  for pair in nearest_first(windows, served, spare) {
    if served[pair.window] is none and not is_used[pair.call] {
      served[pair.window] = spare[pair.call]
      is_used[pair.call] = true
    }
  }
}

// The positions of a window and a call, and the time between them.
type Pair { window: Int, call: Int, seconds: Int }

// The sort is stable, so ties go to the earlier window, and then to the earlier call.
fn nearest_first(windows: [Span], served: [Call?], spare: [Call]) -> List<Pair> {
  var pairs = List<Pair>()
  for window in 0..windows.size {
    if served[window] is not none { continue }

    for call in 0..spare.size {
      seconds = spare[call].span.seconds_from(windows[window])
      if seconds <= max_seconds_off { pairs.push(Pair { window, call, seconds }) }
    }
  }

  pairs.sort_by_int(pair => pair.seconds)
  pairs
}

fn outcome_of(window: Span, served: Call?, van: Whereabouts, entries: [Address]) -> Outcome {
  match served {
    some(call) if call.span.end < window.start => :early(call, call.span.seconds_from(window))
    some(call) if call.span.start > window.end => :late(call, call.span.seconds_from(window))
    some(call) => :on_time(call)
    none if not van.are_known_throughout(window) => :unknown
    none if van.is_seen_at(entries, window) => :passed
    none => :missed
  }
}
