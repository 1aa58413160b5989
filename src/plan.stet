// Reads the plan, which says what each van was to deliver, and when.

import zone { Zone }
import ./addresses { Address }
import ./input
import ./records { Reason, Time }
import ./sheet { Sheet, bad_line }
import ./spans { Span }

// The window includes both its ends. `address` is a name, and means every entry of that name.
pub data Delivery { van: Text, address: Text, window: Span }

// Several lines may ask for the same delivery.
pub data Line { number: Int, delivery: Delivery }

type Columns { van: Int, address: Int, from: Int, to: Int }

// `local` is the zone of any time that has no offset.
pub fn parse(lines: [List<u8>], known: [Address], local: Zone) -> List<Line> {
  names = Set.of(known.map(address => address.name))
  sheet.parse_strictly(lines, find_columns, (rows, columns, number) => {
    delivery = parse_row(rows, columns, number, local)
    if not names.has(delivery.address) {
      fail bad_line(number, "the address isn't in the addresses file")
    }

    Line { number, delivery }
  })
}

fn find_columns(rows: Sheet) -> Columns {
  Columns {
    van: rows.required_column(["van"]),
    address: rows.required_column(["address"]),
    from: rows.required_column(["from"]),
    to: rows.required_column(["to"]),
  }
}

fn parse_row(rows: Sheet, columns: Columns, line: Int, local: Zone) -> Delivery {
  van = rows.cell(columns.van)
  if van.is_empty() { fail bad_line(line, Reason.no_van.message) }

  start = parse_time(rows.cell(columns.from), line, local)
  end = parse_time(rows.cell(columns.to), line, local)
  if end < start { fail bad_line(line, "the window ends before it begins") }

  Delivery { van, address: rows.cell(columns.address), window: Span { start, end } }
}

fn parse_time(text: Str, line: Int, local: Zone) -> Time {
  (second, _) = input.parse_time(text, local) catch reason { fail bad_line(line, reason.message) }
  second
}
