// Separates a van's believable readings from the rest.

import ./jumps
import ./records { Reading, Reason, are_in_time_order }
import ./spans { Span }
import ./thresholds { Thresholds }

pub data Rejection { reading: Reading, reason: Reason }

pub data Cleaned { kept: List<Reading>, rejected: List<Rejection> }

spec fn Cleaned.copies_of(self, wanted: Reading) -> Int {
  @kept.count(reading => reading == wanted)
    + @rejected.count(rejection => rejection.reading == wanted)
}

// The readings may come in any order. `off` has the times when the ignition was off, in order.
pub fn clean(readings: [Reading], limits: Thresholds, off: [Span] = []) -> Cleaned {
  // Each reading is either kept or rejected with a reason, and none is made up.
  claim every wanted: Reading {
    result.copies_of(wanted) == readings.count(reading => reading == wanted)
  }

  claim every reading in readings {
    result.kept.has(reading) or result.rejected.any(it => it.reading == reading)
  }

  // What's kept is in order of time, and a van could have driven from each reading to the next.
  claim are_in_time_order(result.kept)
  claim every at in 1..result.kept.size { limits.can_reach(result.kept[at - 1], result.kept[at]) }

  // The point is in the key so that the order of the lines can't change the outcome.
  in_order = readings.sorted_by(it => (it.time, it.point.x, it.point.y, it.point.z))
  var cleaned = Cleaned { kept: in_order, rejected: [] }
  cleaned.reject(mark_duplicates(cleaned.kept), :duplicate)
  cleaned.reject(jumps.mark_bursts(cleaned.kept, off, limits), :jump)
  cleaned.reject(jumps.mark_leaps(cleaned.kept, off, limits), :jump)
  cleaned.reject(jumps.mark_far_from_standing(cleaned.kept, off, limits), :jump)
  cleaned.reject(jumps.mark_off_route(cleaned.kept, limits), :jump)
  cleaned.reject(jumps.mark_strays(cleaned.kept, off, limits), :stray)
  cleaned.reject_unreachable(limits)
  cleaned
}

// Where the signal jumped and stayed, by the time of the kept reading that it jumped to. A
// `bridged` jump would pass for a fast drive, and a `silenced` one has left a silence.
pub data LastingJumps { bridged: Set<Int> = Set(), silenced: Set<Int> = Set() }

pub fn LastingJumps.is_bridged_at(self, time: Int) -> Bool { @bridged.has(time) }

pub fn LastingJumps.lands_at(self, time: Int) -> Bool { @bridged.has(time) or @silenced.has(time) }

pub fn Cleaned.lasting_jumps(self, off: [Span], limits: Thresholds) -> LastingJumps {
  LastingJumps { bridged: @bridged_jumps(limits), silenced: @silenced_jumps(off, limits) }
}

// If the signal jumps and stays, readings are rejected until the van could just have driven there.
// That's no evidence that it did. Returns the time at which each such leg ends.
fn Cleaned.bridged_jumps(self, limits: Thresholds) -> Set<Int> {
  var ends = Set<Int>()
  for next, dropped in @jumped_before() {
    before = @kept.get(next - 1) else continue
    after = @kept.get(next) else continue
    length = before.point.distance(after.point)
    is_fast = length > limits.wander() and 4 * length > 3 * limits.reach(after.time - before.time)

    // One reading may be a stray, which mustn't cut a fast trip in two.
    has_stayed = dropped.size > 1
      or stands_with(dropped[0], before, @kept.get(next - 2), limits)
      or stands_with(dropped[0], after, @kept.get(next + 1), limits)
    if is_fast and has_stayed { ends.add(after.time) }
  }

  ends
}

// Rejecting the readings of a jump can also leave a silence, in which the van could have driven it
// at ease. Returns the time at which each such silence ends.
fn Cleaned.silenced_jumps(self, off: [Span], limits: Thresholds) -> Set<Int> {
  var ends = Set<Int>()
  for next, dropped in @jumped_before() {
    before = @kept.get(next - 1) else continue
    after = @kept.get(next) else continue
    signal = [before] + dropped.sorted_by(it => it.time) + [after]
    if limits.is_silence(before, after, off) and jumps_across(signal, off, limits) {
      ends.add(after.time)
    }
  }

  ends
}

// The readings that were rejected as jumps, by the position of the next one that's kept.
fn Cleaned.jumped_before(self) -> Map<Int, List<Reading>> {
  jumped = @rejected.filter(it => it.reason == :jump).map(it => it.reading)
  jumped.group_by(it => @kept.partition_point(kept => kept.time < it.time))
}

// Whether the signal jumps from its first point to its last, at once or by way of somewhere else.
// It doesn't if the tracker was silent anyway, and only sent a few bad fixes meanwhile.
fn jumps_across(signal: [Reading], off: [Span], limits: Thresholds) -> Bool {
  (first, last) = (signal[0], signal[signal.size - 1])
  var jumps_at_once = false
  for at in 1..signal.size {
    (from, to) = (signal[at - 1], signal[at])
    if not limits.can_reach(from, to)
        and not limits.are_apart(from.point, first.point)
        and not limits.are_apart(to.point, last.point) {
      jumps_at_once = true
    } else if limits.is_silence(from, to, off) {
      return false
    }
  }

  awake = Span { start: first.time, end: last.time }.seconds_outside(off)
  jumps_at_once or awake - seconds_reported(signal[1..signal.size - 1], off) <= limits.max_silence
}

// Each of the readings stands for the usual wait between them, and one alone for no time.
fn seconds_reported(run: [Reading], off: [Span]) -> Int {
  if run.size < 2 { return 0 }

  whole = Span { start: run[0].time, end: run[run.size - 1].time }
  whole.seconds_outside(off) * run.size / (run.size - 1)
}

fn stands_with(reading: Reading, near: Reading, further: Reading?, limits: Thresholds) -> Bool {
  further is some(it)
    and not limits.are_apart(near.point, it.point)
    and not limits.are_apart(near.point, reading.point)
}

fn Cleaned.reject(edit self, marks: [Bool], reason: Reason) {
  require marks.size == @kept.size
  claim every wanted: Reading { @copies_of(wanted) == (old self).copies_of(wanted) }

  readings = replace(edit @kept, [])
  for at, reading in readings {
    if marks[at] { @rejected.push(Rejection { reading, reason }) } else { @kept.push(reading) }
  }
}

// This has the last word, so that no jump is left whatever the earlier passes removed.
fn Cleaned.reject_unreachable(edit self, limits: Thresholds) {
  claim every wanted: Reading { @copies_of(wanted) == (old self).copies_of(wanted) }
  claim are_in_time_order(@kept)
  claim every at in 1..@kept.size { limits.can_reach(@kept[at - 1], @kept[at]) }

  readings = replace(edit @kept, [])
  for reading in readings {
    if @kept.last() is some(last) and not limits.can_reach(last, reading) {
      @rejected.push(Rejection { reading, reason: :jump })
    } else {
      @kept.push(reading)
    }
  }
}

// Of the readings in one second, spares the one that's nearest to the reading before them.
fn mark_duplicates(readings: [Reading]) -> List<Bool> {
  claim result.size == readings.size

  var marks = List.filled(readings.size, true), first = 0, spared = 0
  for second in readings.chunks_by(reading => reading.time) {
    before = readings[spared].point
    nearest = second.find_min_by(reading => reading.point.squared_distance(before))
    spared = first + (nearest else panic("a chunk isn't empty"))
    marks[spared] = false
    first += second.size
  }

  marks
}
