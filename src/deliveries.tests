import random
import zone { Zone }
import ./fleet { Fleet }
import ./geo { Point }
import ./helpers { off, on, reading, span, spot, stop }
import ./input { Input }
import ./journeys/rounds { Round }
import ./logbook
import ./records { Reading, Track }
import ./timeline { Segment }

fn guess(start: Int, end: Int) -> Segment { stop(start, end, is_guessed: true) }

// The result for each window, and the start of its call. The door is at 0, and the van has one
// reading, which is there at second 5000.
fn results(segments: [Segment], windows: [(Int, Int)]) -> Text {
  planned =
    windows.map(((from, to)) => Delivery { van: "Ada", address: "Door", window: span(from, to) })
  known = [Address { name: "Door", point: spot(0) }].group_by(address => address.name)
  var outcomes = Map<Delivery, Outcome>()
  judge(planned, Whereabouts.new(segments, [reading(5000, 0)]), known, Thresholds {}, edit outcomes)
  planned
    .map(delivery => match outcomes.get(delivery) else panic("each has a result") {
      :on_time(call) => "on time at {call.span.start}"
      :early(call, seconds) => "{seconds} early at {call.span.start}"
      :late(call, seconds) => "{seconds} late at {call.span.start}"
      :unknown => "unknown"
      :passed => "passed"
      :missed => "missed"
    })
    .join(", ")
}

test "the first call that touches a window is on time, and can do for several" {
  expect results([stop(100, 200), stop(300, 400)], [(0, 100), (200, 300), (201, 300)])
    == "on time at 100, on time at 100, on time at 300"
}

test "a call is early or late by up to 12 hours" {
  expect results([stop(0, 200)], [(43_400, 50_000)]) == "43200 early at 0"
  expect results([stop(0, 200)], [(43_401, 50_000)]) == "unknown"
  expect results([stop(43_300, 50_000)], [(0, 100)]) == "43200 late at 43300"
  expect results([stop(43_301, 50_000)], [(0, 100)]) == "unknown"
}

test "a call that's on time for one delivery isn't early for another" {
  expect results([stop(100, 200)], [(210, 300), (0, 100)]) == "unknown, on time at 100"
}

test "the nearest pair goes first, and the loser takes the next call" {
  expect results([stop(100, 200), stop(900, 1000)], [(220, 300), (0, 90)])
    == "600 late at 900, 10 late at 100"
}

test "ties go to the earlier line, and then to the earlier call" {
  expect results([stop(100, 200)], [(210, 300), (0, 90)]) == "10 early at 100, unknown"
  expect results([stop(100, 200), stop(400, 500)], [(250, 350)]) == "50 early at 100"
}

test "identical deliveries share one call, and stand at their first line" {
  expect results([stop(100, 200), stop(900, 1000)], [(210, 300), (0, 90), (210, 300)])
    == "10 early at 100, 810 late at 900, 10 early at 100"
}

test "a sure call that's late outranks a doubtful one that's on time" {
  expect results([guess(100, 200), stop(900, 1000)], [(0, 300)]) == "600 late at 900"
}

test "a doubtful call in a settled window isn't early for another" {
  expect results([stop(100, 200), guess(300, 400)], [(0, 300), (500, 600)])
    == "on time at 100, unknown"
}

test "without a call, a delivery is unknown, or else passed, or else missed" {
  expect results([stop(4000, 6000, east: 300)], [(5000, 6001), (5000, 6000), (5001, 6000)])
    == "unknown, passed, missed"
}

// Drives up and down one road, past midnight, with halts, stops, silences and a sleeping tracker.
fn restless_track(edit rng: random.Rng) -> Track {
  var van = Round { interval: [10, 15, 30][rng.below(3)], track: Track {}, time: 83_000 }
  for _ in 0..14 {
    speed = [2, 7, 10][rng.below(3)]
    van.pass(30 * rng.between(1, 4), if van.east > 500 { -speed } else { speed })
    match rng.below(7) {
      0 | 1 => van.pass(30 * rng.between(1, 3))
      2 | 3 => van.pass(240)
      4 => van.time += [700, 42_000][rng.below(2)]
      else => {
        van.track.events += [off(van.time + 5), on(van.time + 305)]
        van.time += 330
      }
    }
  }

  van.track
}

// Windows often end on a reading or just beside one, and some are repeated or 12 hours away.
fn drawn_plan(edit rng: random.Rng, tracks: Map<Text, Track>) -> List<Line> {
  var planned = List<Line>()
  for number in 2..40 {
    van = ["Ada", "Ada", "Ada", "Bea", "Bea", "Cy"][rng.below(6)]
    readings = (tracks.get(van) else tracks.get("Ada") else panic("Ada has a track")).readings
    start = readings[rng.below(readings.size)].time + [0, 0, 0, 0, 1, -43_200, 43_200][rng.below(7)]
    window = span(start, start + [0, 29, 30, 60, 600][rng.below(5)])
    address = ["Mill", "Inn", "Farm"][rng.below(3)]
    delivery = if number > 2 and rng.chance(0.1) {
      planned[rng.below(planned.size)].delivery
    } else {
      Delivery { van, address, window }
    }

    planned.push(Line { number, delivery })
  }

  planned
}

// What a reader of the logbook and the discards knows of one van. Midnight splits no entry here.
type Logged { entries: List<logbook.Entry> = [], kept: List<Reading> = [] }

fn logged_of(van: Str, tracks: Map<Text, Track>, analysed: Fleet) -> Logged {
  book = analysed.logbooks.first_where(it => it.van == van) else return Logged {}
  discarded = analysed.discards.filter(it => it.van == van).map(it => it.source)
  track = tracks.get(van) else panic("it has a logbook")
  Logged {
    entries: book.pages
      .flat_map(page => page.entries)
      .chunks_by(it => it.activity.kind())
      .map(run => logbook.Entry {
        ..run[0],
        span: span(run[0].span.start, run[run.size - 1].span.end),
      }),
    kept: track.readings.filter(it => not discarded.has(it.source)),
  }
}

// From here to the tests is a slow model of README.md's rules for deliveries.
fn reaches(doors: [Address], point: Point) -> Bool {
  doors.any(door => point.is_within(door.radius, door.point))
}

fn Logged.model_calls(self, doors: [Address]) -> List<Call> {
  var found = List<Call>()
  for entry in @entries {
    if entry.activity is :stop(at, _) and reaches(doors, at) {
      found.push(Call {
        evidence: if entry.is_guessed { :guessed } else { :stop },
        span: entry.span,
      })
    }

    if entry.activity is not :trip(_, _) { continue }

    on_trip = @kept.filter(it => entry.span.start <= it.time <= entry.span.end)
    for run in on_trip.chunks_by(it => reaches(doors, it.point)) {
      stands =
        run.any(a => run.any(b => b.time - a.time >= 30 and a.point.is_within(5000, b.point)))
      if stands and reaches(doors, run[0].point) {
        found.push(Call { evidence: :halt, span: span(run[0].time, run[run.size - 1].time) })
      }
    }
  }

  found
}

fn meets(call: Call, window: Span) -> Bool {
  max(call.span.start, window.start) <= min(call.span.end, window.end)
}

fn Logged.model_results(self, doors: [Address], windows: [Span]) -> Map<Span, Outcome> {
  var results = Map<Span, Outcome>()
  for is_sure in [true, false] {
    found = @model_calls(doors).filter(call => (call.evidence == :stop) == is_sure)
    for window in windows {
      first =
        found.filter(call => meets(call, window)).min_by(call => call.span.start) else continue
      if not results.has(window) { results[window] = :on_time(first) }
    }

    var spare = found.filter(call => windows.all(window => not meets(call, window)))
    loop {
      var pairs = List<((Int, Int, Int), Span, Call)>()
      for line, window in windows {
        for call in spare {
          seconds = min((window.start - call.span.end).abs(), (call.span.start - window.end).abs())
          if seconds <= 43_200 and not results.has(window) {
            pairs.push(((seconds, line, call.span.start), window, call))
          }
        }
      }

      ((seconds, _, start), window, call) = pairs.min_by(pair => pair.0) else break
      results[window] = if start < window.start {
        :early(call, seconds)
      } else {
        :late(call, seconds)
      }

      spare.retain(it => it != call)
    }
  }

  for window in windows {
    if not results.has(window) { results[window] = @model_without_call(doors, window) }
  }

  results
}

// Each half second stands for the moments between two whole ones.
fn Logged.model_without_call(self, doors: [Address], window: Span) -> Outcome {
  sure = @entries.filter(
    it => it.activity is :trip(_, _) or it.activity is :stop(_, _) and not it.is_guessed
  )
  for half in 2 * window.start..=2 * window.end {
    if not sure.any(it => 2 * it.span.start <= half <= 2 * it.span.end) { return :unknown }
  }

  is_seen = @kept.any(it => window.start <= it.time <= window.end and reaches(doors, it.point))
  if is_seen { :passed } else { :missed }
}

// Checks a drawn plan against the model, and returns the results. Cy has no records.
fn check_drawn_plan(seed: Int) -> List<Outcome> {
  var rng = random.new(seed)
  tracks: Map<Text, Track> =
    Map.of_pairs([("Ada", restless_track(edit rng)), ("Bea", restless_track(edit rng))])
  known = ["Mill", "Inn", "Mill", "Farm"].map(name => Address {
    name,
    point: spot(rng.between(-300, 1300)),
    radius: [4000, 10_000, 25_000][rng.below(3)],
  })

  planned = drawn_plan(edit rng, tracks)
  analysed = fleet.analyse(Input { tracks }, known, Thresholds {}, Zone.new_utc(), planned)
  expect analysed.deliveries.map(it => it.line) == planned
  for (van, address), group in analysed.deliveries.group_by(
    it => (it.line.delivery.van, it.line.delivery.address)
  ) {
    windows = group.map(it => it.line.delivery.window)
    doors = known.filter(it => it.name == address)
    results = logged_of(van, tracks, analysed).model_results(doors, windows)
    for checked in group {
      expect results.get(checked.line.delivery.window) == checked.outcome
    }
  }

  analysed.deliveries.map(it => it.outcome)
}

test "each delivery gets the result that a slow model reads from the logbook" (seed: u16) {
  _ = check_drawn_plan(seed)
}

test "the drawn plans have every result, by every kind of call" {
  var seen = Set<Text>()
  for seed in 0..30 {
    for outcome in check_drawn_plan(seed) {
      seen.add("{outcome.label().words} {outcome.call()?.evidence.name else ""}")
    }
  }

  expect seen.size == 3 * 3 + 3
}
