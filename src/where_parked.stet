// Chooses a parked van's place, from where it stood on either side and from its first readings.

import ./geo { Point }
import ./parking { Placing, Sides, Standing, find_departure, stays_put }
import ./records { Reading, Time }
import ./spans { Span, readings_during }
import ./stays
import ./thresholds { Thresholds, max_unseen, min_halt }

// Where the van was left, or none if no reading says. It was last parked until `since`.
pub fn find(spell: Span, since: Time?, readings: [Reading], limits: Thresholds) -> Placing? {
  sides = find_sides(spell, since, readings, limits)
  choose_placing(spell, sides, readings_during(readings, spell.start, spell.end), limits)
}

// Looks for standing after `since`, and up to the last reading, which has to be by the next spell.
pub fn find_sides(spell: Span, since: Time?, readings: [Reading], limits: Thresholds) -> Sides {
  // With no gap in coverage, this reaches back at least two readings.
  first = max(spell.start - 2 * limits.max_silence, since else Int.min_value())
  earlier = readings_during(readings, first, spell.start).reversed()
  later = readings_during(readings, spell.end, Int.max_value())
  Sides {
    before: find_standing(spell.start, earlier, limits),
    after: find_standing(spell.end, later, limits),
  }
}

// The readings lead away from the moment when the key was turned.
pub fn find_standing(turned: Time, readings: [Reading], limits: Thresholds) -> Standing? {
  nearest = try readings.first()
  last = stays.last_of_cluster(readings, parked: [], limits)
  unseen = (turned - nearest.time).abs()
  if (readings[last].time - nearest.time).abs() < min_halt or unseen > limits.max_silence {
    return none
  }

  Standing { point: place_of(readings[..last + 1].first_items(3)), unseen }
}

// Weighs any standing on either side of the spell against the readings during it.
fn choose_placing(spell: Span, sides: Sides, during: [Reading], limits: Thresholds) -> Placing? {
  claim result is not none or during.is_empty()
  claim if sides.before is some(it) and it.unseen <= 10 { result?.point == it.point }

  // It isn't where the signal went later.
  claim if result is some(placing) {
    placing.point == sides.before?.point
      or placing.point == sides.after?.point
      or not during.is_empty() and placing.point == place_of(during.first_items(3))
  }

  // Nor is it a wait in traffic, if the tracker is awake to say otherwise.
  claim if result is some(placing)
      and during.first() is some(woken)
      and woken.time - spell.start <= limits.max_silence {
    not limits.are_apart(place_of(during.first_items(3)), placing.point)
      or is_sure(placing.point, sides.before, sides.after, limits)
      or is_sure(placing.point, sides.after, sides.before, limits)
  }

  Sides { before, after } = sides
  meanwhile = sides.judge_meanwhile(during, limits)

  // Where it stands afterwards says nothing about where it was left, if it was towed in between.
  was_towed = after is some(it) and meanwhile.find_departure(during, it.point, limits) is not none
  seen = [before, if was_towed { none } else { after }].filter_map(it => it)

  // The signal may be wrong from the start, so it has no say if standing alone settles the place.
  prompt = seen.first_where(it => it.unseen <= max_unseen)
  agreed = if before is some(it) and it.is_backed_by(after?.point, limits) { before } else { none }
  if (prompt else agreed) is some(standing) {
    return Placing { point: standing.point, basis: :standing, known_at: spell.start, meanwhile }
  }

  first = during.first_items(3)
  known_at = first.last()?.time else spell.start
  left_at = if first.is_empty() { none } else { some(place_of(first)) }
  backed = seen.first_where(
    it => it.is_backed_by(left_at, limits) or holds_asleep(it, spell, during, limits)
  )
  if backed is some(standing) {
    return Placing { point: standing.point, basis: :standing, known_at }
  }

  basis = if first.size == 3 { parking.Basis.first_readings } else { :positions }
  Placing { point: try left_at, basis, known_at }
}

// A tracker that sleeps until the van is switched on or has left gives no first readings to go by.
// Then standing near the turn of the key is the best that there is.
fn holds_asleep(standing: Standing, spell: Span, during: [Reading], limits: Thresholds) -> Bool {
  woken = during.first() else return standing.unseen <= min_halt
  woken.time - spell.start > limits.max_silence
    and (standing.unseen <= min_halt or standing.is_backed_by(woken.point, limits))
    and not (woken.point.is_within(limits.parked_drift(), standing.point)
      and stays_put(during, limits))
}

// Three readings outvote a stray. Two can't, so then the one nearest the turn of the key counts.
fn place_of(readings: [Reading]) -> Point {
  require not readings.is_empty()
  claim if readings.size == 3 {
    every a in 0..3 {
      every b in 0..a {
        if readings[a].point == readings[b].point { result == readings[a].point }
      }
    }
  }

  if readings.size < 3 { readings[0].point } else { geo.median(readings.map(it => it.point)) }
}

// The van stood at `point` on one side of the stop, too near the turn of the key to have driven on,
// or else about where it stood on the other side.
spec fn is_sure(point: Point, side: Standing?, other: Standing?, limits: Thresholds) -> Bool {
  side is some(it)
    and it.point == point
    and (it.unseen <= 10 or other is some(again) and not limits.are_apart(again.point, point))
}

// If the tracker is awake, then after its first three readings the signal may wander anywhere
// within 500 m of the van's place, for any time, and that stays its place. `steady` shows no tow.
pub proof fn wandering_keeps_the_place(
  spell: Span,
  sides: Sides,
  steady: [Reading],
  wandering: [Reading],
  limits: Thresholds,
) {
  require steady.size >= 3, wandering.size >= 3, steady[..3] == wandering[..3]
  require steady[0].time - spell.start <= limits.max_silence
  require if sides.after is some(it) {
    steady.all(reading => reading.point.is_within(limits.parked_drift(), it.point))
  } else {
    true
  }

  claim if choose_placing(spell, sides, steady, limits) is some(placing)
      and wandering[3..].all(it => it.point.is_within(limits.parked_drift(), placing.point)) {
    choose_placing(spell, sides, wandering, limits) == placing
  }

  prove steady.first_items(3) == wandering.first_items(3)
  prove steady[0] == wandering[0]
  prove if sides.after is some(it) { find_departure(steady, it.point, limits) is none }
  prove if sides.after is some(it)
      and wandering[3..].all(reading => reading.point.is_within(limits.parked_drift(), it.point)) {
    find_departure(wandering, it.point, limits) is none
  }

  prove sides.judge_meanwhile(steady, limits) is not :came_back
  prove if sides.before is some(a)
      and sides.after is some(b)
      and (wandering[3..].all(it => it.point.is_within(limits.parked_drift(), a.point))
        or wandering[3..].all(it => it.point.is_within(limits.parked_drift(), b.point))) {
    sides.judge_meanwhile(wandering, limits) == sides.judge_meanwhile(steady, limits)
  }
}
