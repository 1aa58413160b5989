// A van that stands at one spot on both sides of a spell switched off is there on both sides,
// wherever its signal went in between. Cleaning doesn't blame that standing for a jump, and the
// rest depends on how long the signal was far off:
//
// - If it was brief, the van never left. Its place explains every reading, however far off.
// - If it was long, the van came back. The far readings are believed, but no parking at them takes
//   in the standing, and no part of a parking that shows the van at its place is put elsewhere.

part of parking

// The van stood here with its ignition on, `unseen` seconds from the turn of the key. That may have
// been a wait in traffic, if it left time to drive.
pub data Standing { point: Point, unseen: Int }

pub fn Standing.is_backed_by(self, other: Point?, limits: Thresholds) -> Bool {
  other is some(point) and not limits.are_apart(point, @point)
}

// Where the van stood before it was switched off, and after it was switched on.
pub data Sides { before: Standing?, after: Standing? }

// Whether both are at the same spot, and at least one is seen as the key is turned.
pub fn Sides.are_one_spot(self, limits: Thresholds) -> Bool {
  @before is some(left)
    and @after is some(found)
    and left.is_backed_by(found.point, limits)
    and min(left.unseen, found.unseen) <= max_unseen
}

// What the two sides say about the time between.
pub type Meanwhile =
  | unknown     // The van isn't seen to stand at one spot on both.
  | never_left  // Its signal only wandered, however far.
  | came_back   // Its signal was far off for long enough to be believed.

// Readings that are far from both sides for longer than a silence are believed.
pub fn Sides.judge_meanwhile(self, during: [Reading], limits: Thresholds) -> Meanwhile {
  claim (result is not :unknown) == @are_one_spot(limits)
  claim if @before is some(a) and @after is some(b) and during.all(it => {
    it.point.is_within(limits.parked_drift(), a.point)
      or it.point.is_within(limits.parked_drift(), b.point)
  }) {
    result is not :came_back
  }

  (some(left), some(found)) = (@before, @after) else return :unknown
  if not @are_one_spot(limits) { return :unknown }

  far = during.filter(it => {
    not it.point.is_within(limits.parked_drift(), left.point)
      and not it.point.is_within(limits.parked_drift(), found.point)
  })

  if far.all(it => it.time - far[0].time <= limits.max_silence) { :never_left } else { :came_back }
}

// The first reading that shows the van away from `place`. A van that never left has none.
pub fn Meanwhile.find_departure(
  self,
  readings: [Reading],
  place: Point,
  limits: Thresholds,
) -> Int? {
  if self is :never_left { none } else { find_departure(readings, place, limits) }
}

// A later parking in a spell may miss the standing before it, so what an `earlier` one found holds.
pub fn Parking.following(self, earlier: Placing?) -> Parking {
  if @placing is some(own) and own.meanwhile is :unknown and earlier is some(known) {
    Parking { span: @span, placing: Placing { ..own, meanwhile: known.meanwhile } }
  } else {
    self
  }
}

// A van that's parked far off, and next stands at its first place again, came back in between. So
// that parking ends when it was last seen there, if it could otherwise take in the standing.
pub fn Parking.until_return(
  self,
  switched_on: Time,
  readings: [Reading],
  limits: Thresholds,
) -> Parking {
  if @placing is not some(placing) or placing.meanwhile is not :came_back { return self }

  back = readings_during(readings, switched_on, Int.max_value()).first() else return self
  has_time_to_drive = @span.end == switched_on and back.time - switched_on > max_unseen
  if has_time_to_drive or back.point.is_within(limits.wander(), placing.point) { return self }

  last_seen = readings_during(readings, @span.start, @span.end).last_where(it => {
    placing.explains(it.point, limits)
      and it.point.distance(placing.point) < it.point.distance(back.point)
  })

  Parking { span: Span { ..@span, end: last_seen?.time else @span.start }, placing }
}

// Whether this place holds for `part` of its parking, whose readings are around `centre`. If the
// tracker slept and woke somewhere else, only one side of that gap is at the place. But for a van
// that came back, one reading there is enough.
pub fn Placing.holds_for(
  self,
  part: Span,
  centre: Point,
  readings: [Reading],
  limits: Thresholds,
) -> Bool {
  @explains(centre, limits)
    or @meanwhile is :came_back
      and readings_during(readings, part.start - max_unseen, part.end + max_unseen)
        .any(it => not limits.are_apart(it.point, @point))
}
