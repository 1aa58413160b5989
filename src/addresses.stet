// The firm's known addresses, and which of them a van is at.

import ./geo { Point, metre }
import ./input
import ./records { Reason }
import ./sheet { Sheet, bad_line }

const default_radius = 100 * metre

pub data Address { name: Text, point: Point, radius: geo.Radius = default_radius }

// Returns the position in `known` of the address that a van at `point` is visiting.
pub fn find(known: [Address], point: Point) -> Int? {
  // The point is within the radius of the address that's found.
  claim if result is some(at) {
    0 <= at < known.size and point.is_within(known[at].radius, known[at].point)
  }

  // If the point is within any address's radius, one is found that's no further off.
  claim every address in known {
    if point.is_within(address.radius, address.point) {
      result is some(at)
        and point.squared_distance(known[at].point) <= point.squared_distance(address.point)
    }
  }

  var nearest: Int? = none
  for at, address in known {
    if not point.is_within(address.radius, address.point) { continue }
    if nearest is some(best)
        and point.squared_distance(known[best].point) <= point.squared_distance(address.point) {
      continue
    }

    nearest = at
  }

  nearest
}

pub fn by_name(known: [Address]) -> Map<Text, List<Address>> {
  claim every name, entries in result { entries == known.filter(address => address.name == name) }

  known.group_by(address => address.name)
}

type Columns { name: Int, latitude: Int, longitude: Int, radius: Int? }

pub fn parse(lines: [List<u8>]) -> List<Address> {
  sheet.parse_strictly(lines, find_columns, parse_row)
}

fn find_columns(rows: Sheet) -> Columns {
  Columns {
    name: rows.required_column(["name"]),
    latitude: rows.required_column(sheet.latitude_names),
    longitude: rows.required_column(sheet.longitude_names),
    radius: rows.column(["radius"]),
  }
}

fn parse_row(rows: Sheet, columns: Columns, line: Int) -> Address {
  name = rows.cell(columns.name)
  if name.is_empty() { fail bad_line(line, "the address has no name") }

  point = input.parse_point(rows.cell(columns.latitude), rows.cell(columns.longitude)) catch _ {
    fail bad_line(line, Reason.bad_position.message)
  }

  radius = rows.cell(columns.radius)
  if radius.is_empty() { return Address { name, point } }
  if radius.to_int() is some(metres) and 1 <= metres <= 100_000 {
    return Address { name, point, radius: metres * metre }
  }

  fail bad_line(line, "the radius must be a whole number of metres, from 1 to 100000")
}
