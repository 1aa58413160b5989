// Learns the places that the fleet keeps returning to, and names them.

import ./addresses { Address }
import ./gaps { UnseenDrives }
import ./geo { Point }
import ./grid { Grid }
import ./thresholds { Thresholds }
import ./timeline { Segment }

// `outing` counts the van's drives so far, whether they're shown as trips or as gaps.
pub data Stop { van: Int, outing: Int, point: Point, seconds: Int }

pub fn stops_in(segments: [Segment], unseen_drives: UnseenDrives, van: Int) -> List<Stop> {
  var stops = List<Stop>(), outing = 0
  for segment in segments {
    if segment.trip is none {
      if unseen_drives.lead_to(segment) { outing += 1 }
      stops.push(Stop { van, outing, point: segment.from, seconds: segment.span.seconds() })
    } else {
      outing += 1
    }
  }

  stops
}

pub data Place { name: Text, is_known: Bool, centre: Point, visits: Int, vans: Int, seconds: Int }

// `recurring` has the most visited place first.
pub type Places {
  pub readonly recurring: List<Place>,
  pub readonly known: List<Address>,
  learned_names: Map<Point, Text>,
}
  claim every _, name in @learned_names { @known.all(address => address.name != name) }

// Stops are matched to addresses one by one, and the rest are clustered. Clustering them all first
// would give two neighbouring customers one name.
pub fn Places.learn(stops: [Stop], known: [Address], limits: Thresholds) -> Places {
  claim result.known == known

  var at_address = Map<Int, List<Stop>>(), elsewhere = List<Stop>()
  for stop in stops {
    match addresses.find(known, stop.point) {
      some(at) => at_address.get_or_insert(at, []).push(stop)
      none => elsewhere.push(stop)
    }
  }

  var all = at_address.map((at, group) => summarise(known[at].name, is_known: true, group))
  var learned_names = Map<Point, Text>(), number = 0
  for group in cluster(elsewhere, 2 * limits.drift()).sorted_by(group => -visits(group)) {
    if visits(group) < limits.min_visits { break }

    name = next_name(edit number, known)
    all.push(summarise(name, is_known: false, group))
    for stop in group { learned_names[stop.point] = name }
  }

  recurring = all.filter(place => place.visits >= limits.min_visits).sorted_by(it => -it.visits)
  Places { recurring, known, learned_names }
}

// A firm may well have copied a name such as Place 1 from an earlier report to its addresses.
fn next_name(edit number: Int, known: [Address]) -> Text {
  loop {
    number += 1
    name = "Place {number}"
    if known.all(address => address.name != name) { return name }
  }
}

// The address that a point is at, or else the recurring place that a stop there belongs to.
pub fn Places.name_of(self, point: Point) -> Text? {
  // A point only gets an address's name if it's within the radius of an address of that name.
  claim if result is some(name) and @known.any(address => address.name == name) {
    @known.any(address => address.name == name and point.is_within(address.radius, address.point))
  }

  // A point that any address reaches is named after the nearest of them.
  claim if addresses.find(@known, point) is some(at) { result == @known[at].name }

  if addresses.find(@known, point) is some(at) { return @known[at].name }
  @learned_names.get(point)
}

// A van that's parked under a flickering signal is visiting once, however many gaps that makes.
fn visits(group: [Stop]) -> Int { Set.of(group.map(stop => (stop.van, stop.outing))).size }

fn summarise(name: Str, is_known: Bool, group: [Stop]) -> Place {
  Place {
    name,
    is_known,
    centre: geo.median(group.map(stop => stop.point)),
    visits: visits(group),
    vans: Set.of(group.map(stop => stop.van)).size,
    seconds: group.sum(stop => stop.seconds),
  }
}

// The stop with the most neighbours takes them all, and so on down. Joining neighbours of
// neighbours would instead make one place of a whole street of deliveries.
fn cluster(stops: [Stop], radius: geo.Radius) -> List<List<Stop>> {
  filed = Grid.new(stops.map(stop => stop.point), side: radius)
  crowds = stops.map(stop => filed.near(radius, stop.point, 0, stops.size).size)

  var groups = List<List<Stop>>(), is_taken = List.filled(stops.size, false)
  for seed in List.filled_by(stops.size, at => at).sorted_by(at => -crowds[at]) {
    if is_taken[seed] { continue }

    members = filed.near(radius, stops[seed].point, 0, stops.size).filter(at => not is_taken[at])
    for at in members { is_taken[at] = true }
    groups.push(members.map(at => stops[at]))
  }

  groups
}
