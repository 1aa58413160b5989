import ./helpers { spot, stop }

const limits = Thresholds {}

// Stops of a minute along one road, by two vans in turn.
fn stops_at(positions: [Int]) -> List<Stop> {
  List.filled_by(positions.size, at => Stop {
    van: at % 2,
    outing: at,
    point: spot(positions[at]),
    seconds: 60,
  })
}

test "three visits make a place, and the busiest is numbered first" {
  places = Places.learn(stops_at([0, 20, -30, 5000, 5000, 5040, 5000, 9000, 9000]), [], limits)
  expect places.recurring == [
    Place {
      name: "Place 1",
      is_known: false,
      centre: spot(5000),
      visits: 4,
      vans: 2,
      seconds: 240,
    },
    Place { name: "Place 2", is_known: false, centre: spot(0), visits: 3, vans: 2, seconds: 180 },
  ]

  expect places.name_of(spot(-30)) == "Place 2"
  expect places.name_of(spot(9000)) is none
}

test "neighbouring addresses are told apart, and one visit is enough to be named" {
  known = [Address { name: "Bakery", point: spot(0) }, Address { name: "Florist", point: spot(60) }]
  places = Places.learn(stops_at([0, 10, 20, 50, 900, 900, 900, 900]), known, limits)
  expect places.recurring.map(place => "{place.name} {place.is_known} {place.visits}")
    == ["Place 1 false 4", "Bakery true 3"]
  expect places.name_of(spot(20)) == "Bakery"
  expect places.name_of(spot(50)) == "Florist"
}

test "a learned place doesn't take the name of an address" {
  known = ["Place 1", "Place 3"].map(name => Address { name, point: spot(9000) })
  places = Places.learn(stops_at([0, 0, 0, 0, 900, 900, 900]), known, limits)
  expect places.recurring.map(place => place.name) == ["Place 2", "Place 4"]
  expect places.name_of(spot(0)) == "Place 2"
}

test "a street of single deliveries isn't one place" {
  groups = cluster(stops_at(List.filled_by(20, at => at * 90)), 10_000)
  expect groups.all(group => group.size <= 3)
}

test "stops that no drive divides are one visit" {
  parked = stop(0, 600)
  expect Places.learn(
    stops_in([parked, parked, parked], UnseenDrives {}, van: 0),
    [],
    limits,
  ).recurring == []
}

type Position = Int where -300 <= it <= 300

test "each stop is in one cluster, near one of its members" (positions: List<Position>) {
  stops = stops_at(positions.map(east => Int(east)))
  groups = cluster(stops, 10_000)
  expect groups.flat_map(group => group).sorted_by(stop => stop.outing) == stops
  for group in groups {
    expect group.any(seed => group.all(stop => stop.point.is_within(10_000, seed.point)))
  }
}
