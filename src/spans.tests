import ./helpers { along_road }

type Second = Int where 0 <= it <= 40

test "the seconds in a list of spans match a count of them" (
  cuts: List<Second>,
  a: Second,
  b: Second,
) {
  spans = cuts.sorted().chunks(2).map(pair => Span { start: pair[0], end: pair[pair.size - 1] })
  window = Span { start: min(a, b), end: max(a, b) }

  var count = 0
  for second in window.start..window.end {
    if spans.any(span => span.start <= second < span.end) { count += 1 }
  }

  expect window.seconds_in(spans) == count
}

test "the readings at both ends are included" {
  readings = along_road([0, 0, 0, 0])
  expect readings_during(readings, 10, 20) == readings[1..3]
  expect readings_during(readings, 11, 19).is_empty()
  expect readings_during(readings, 21, 9).is_empty()
}
