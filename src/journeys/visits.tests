// A van that's driven away and back has made a new visit, and a signal that jumps hasn't.

import ../helpers { along_road, off, on, reading }
import ../records { Track }
import ./results { counted_in, kinds_of, trips_in, visits_to }
import ./rounds { Moves, Round }
import ./tracks { Jump, jumping_track, unseen_errand }

test "a van that's driven away and back has made a new visit, whether or not it's seen on the way" (
  moves: Moves,
) {
  easts = [0, 1800, 3600]
  for interval in [2, 10, 60] {
    var round = Round { interval }, place = 0, drives = 0
    var calls = Set.of([(place, drives)])
    round.pass(900)
    for move in moves {
      place = (place + if move.skips_one { 2 } else { 1 }) % 3
      round.go_to(easts[place], move.passage)
      round.pass(900)
      if move.passage is not :towed { drives += 1 }
      calls.add((place, drives))
    }

    expect visits_to(easts, round.track)
      == List.filled_by(3, at => calls.count(call => call.0 == at))
  }
}

test "an unseen move has to be of over 100 m to make a visit" {
  expect visits_to([0], Track { readings: unseen_errand(99) }) == [1]
  expect visits_to([-50], Track { readings: unseen_errand(101) }) == [2]
}

test "an unseen move only makes a visit if the ignition is on for some of it" {
  (switched_on, visits) = each((1200, 1), (1199, 2))
  events = [off(290), on(switched_on), off(1490), on(2400)]
  expect visits_to([0], Track { readings: unseen_errand(2000), events }) == [visits]
}

test "hops that too few readings show are drives too" {
  doors = [reading(0, 0), reading(400, 200), reading(800, 100, 200), reading(1200, 0)]
  events = [off(0), on(300), off(340), on(700), off(740), on(1100), off(1140)]
  expect kinds_of(Track { readings: doors, events }) == "stop gap stop gap stop gap stop gap"
  expect visits_to([0, 200], Track { readings: doors, events }) == [2, 1]
  expect counted_in(Track { readings: doors, events }) == [200, 224, 224]
}

test "a signal that only jumps makes no visit, unless a jump is taken for a trip" (jump: Jump) {
  for interval in [5, 60, 200, 360, 600] {
    (track, far) = jumping_track(jump, interval)
    expect visits_to([0, far], track).all(visits => visits <= 1 + trips_in(track))
  }
}

test "a signal that slides away at 320 km/h makes no visit, and has no gap counted" {
  // It may overshoot, so that the van could have driven the straight line.
  out = List.filled_by(50, at => at * 90) + List.filled_by(each(0, 40), at => 4500 - at * 90)
  far = out[out.size - 1]
  positions =
    List.filled(200, 0) + out + List.filled(200, far) + out.reversed() + List.filled(200, 0)
  track = Track { readings: along_road(positions, interval: 1) }
  expect kinds_of(track) == "stop gap stop gap stop gap"
  expect visits_to([0, far], track) == [1, 1]
  expect counted_in(track) == []
}
