import ./helpers { along_road, off, on, reading, span }

const limits = Thresholds {}

test "events may repeat and come in any order, and the last holds until the last reading" {
  events = [off(300), on(100), on(200), off(350), on(500)]
  expect follow(events, [reading(600, 0)], limits)
    == Ignition { running: [span(100, 300), span(500, 600)], parked: [span(300, 500)] }
  expect follow([], [reading(600, 0)], limits) == Ignition {}
}

test "a stall isn't parking" {
  expect follow([off(0), on(29), off(100), on(130)], [], limits).parked == [span(100, 130)]
}

test "a wandering signal doesn't unpark a van, and nor does one far reading" {
  readings = along_road([0, 0, 0, 200, 450, 450, 900, 100, 0], interval: 60)
  expect follow([off(0)], readings, limits).parked == [span(0, 480)]
}

test "a van that leaves with its ignition off is parked only until it sets off" {
  readings = along_road([0, 0, 10, 200, 600, 1000, 1400], interval: 60)
  expect follow([off(0), on(900)], readings, limits).parked == [span(0, 120)]
}
