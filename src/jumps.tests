import ./helpers { along_road, reading }

type Position = Int where 0 <= it <= 20
type Positions = List<Position> where it.size <= 9

// Steps of 200 m, ten seconds apart. A van goes 50 m a second, and the drift is 50 m.
fn is_drivable(positions: [Position], chosen: [Int]) -> Bool {
  every at in 1..chosen.size {
    metres = (positions[chosen[at]] - positions[chosen[at - 1]]).abs() * 200
    metres <= 50 + 500 * (chosen[at] - chosen[at - 1])
  }
}

test "no drivable choice of readings is larger than the one that's kept" (positions: Positions) {
  marks = mark_off_route(along_road(positions.map(step => step * 200)), Thresholds {})
  indexes = List.filled_by(positions.size, at => Int(at))
  kept = indexes.filter(at => not marks[at])
  expect is_drivable(positions, kept)

  for subset in 0..1 << positions.size {
    chosen = indexes.filter(at => ((subset >> at) & 1) == 1)
    expect chosen.size <= kept.size or not is_drivable(positions, chosen)
  }
}

// Tries every earlier reading for each one. Returns the size and the length of the best route.
fn best_route(readings: [Reading], limits: Thresholds) -> (Int, Int) {
  var ending_at = List<(Int, Int)>()  // The lengths are negated, so that the best is the greatest.
  for at, to in readings {
    var best = (1, 0)
    for earlier, from in readings[..at] {
      (size, length) = ending_at[earlier]
      longer = (size + 1, length - from.point.distance(to.point))
      if limits.can_reach(from, to) and longer > best { best = longer }
    }

    ending_at.push(best)
  }

  (size, length) = ending_at.max() else (0, 0)
  (size, -length)
}

// A jump, and then some readings at a steady speed in metres a second.
type Spell { jump: Jump, speed: Pace, interval: Interval, readings: Count }
type Jump = Int where -5000 <= it <= 5000
type Pace = Int where -60 <= it <= 60
type Interval = Int where 1 <= it <= 10
type Count = Int where 1 <= it <= 30
type Spells = List<Spell> where it.size <= 8

test "passing over readings never misses the best route" (spells: Spells) {
  var readings = List<Reading>(), time = 0, east = 0
  for spell in spells {
    east += spell.jump
    for _ in 0..spell.readings {
      readings.push(reading(time, east))
      time += spell.interval
      east += spell.speed * spell.interval
    }
  }

  limits = Thresholds {}
  marks = mark_off_route(readings, limits)
  kept = List.filled_by(readings.size, at => at).filter(at => not marks[at]).map(at => readings[at])
  var length = 0
  for at in 1..kept.size {
    expect limits.can_reach(kept[at - 1], kept[at])
    length += kept[at - 1].point.distance(kept[at].point)
  }

  expect (kept.size, length) == best_route(readings, limits)
}
