import ./helpers { along_road }

type Position = Int where 0 <= it <= 20
type Positions = List<Position> where it.size <= 9

// Steps of 200 m, ten seconds apart. A van goes 50 m a second, and the drift is 50 m.
fn is_drivable(positions: [Position], chosen: [Int]) -> Bool {
  every at in 1..chosen.size {
    metres = (positions[chosen[at]] - positions[chosen[at - 1]]).abs() * 200
    metres <= 50 + 500 * (chosen[at] - chosen[at - 1])
  }
}

test "no drivable choice of readings is larger than the one that's kept" (positions: Positions) {
  marks = mark_off_route(along_road(positions.map(step => step * 200)), Thresholds {})
  indexes = List.filled_by(positions.size, at => Int(at))
  kept = indexes.filter(at => not marks[at])
  expect is_drivable(positions, kept)

  for subset in 0..1 << positions.size {
    chosen = indexes.filter(at => ((subset >> at) & 1) == 1)
    expect chosen.size <= kept.size or not is_drivable(positions, chosen)
  }
}
