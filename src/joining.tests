import ./helpers { along_road, reading, span }

const limits = Thresholds {}

fn spans_of(positions: [Int]) -> List<Span> {
  find_stays(along_road(positions), [], Borders.new(), limits).map(stay => stay.span)
}

test "a van that keeps moving has no stays" {
  expect spans_of([]) == []
  expect spans_of([0, 60, 120, 180, 240, 300, 360]) == []
}

test "a stay outlasts a signal that wanders off and comes back" {
  expect spans_of([0, 0, 0, 80, 90, 70, 0, 0]) == [span(0, 70)]
  expect spans_of([0, 0, 0, 0, 150, 200, 220, 140, 0, 0, 0, 0]) == [span(0, 110)]
}

test "a round trip ends a stay" {
  expect spans_of([0, 0, 0, 0, 150, 300, 320, 140, 0, 0, 0, 0]) == [span(0, 30), span(80, 110)]
}

// How stops of five minutes at each of the `doors`, taken as one, stand to a longer one at `next`.
fn link_to(doors: [Int], next: Int, kept_apart: Borders = Borders.new()) -> Link {
  stops = List.filled_by(doors.size, at => {
    Stay.of([reading(400 * at, doors[at]), reading(400 * at + 300, doors[at])], limits)
  })

  var here = copy stops[0]
  for later in stops[1..] { here.absorb(later, [], limits) }

  longer = Stay.of([2000, 2300, 2600].map(time => reading(time, next)), limits)
  link(here, longer, [], kept_apart, limits)
}

test "a stop goes on within 100 m, if it has room and no border divides it" {
  expect link_to([0], 99) == :same_spot
  expect link_to([0, -50], 99) == :next_door
  expect link_to([0], 99, Borders.new([1000])) == :next_door
  expect link_to([0], 101) == :elsewhere
}
