import tzdata
import ./helpers { span, spot }
import ./sheet { FileError }

fn parse_lines(lines: [Str]) -> List<Line> {
  known = [Address { name: "Smith, J", point: spot(0) }, Address { name: "Mill", point: spot(900) }]
  berlin = tzdata.load("Europe/Berlin") else panic("that's a zone")
  parse(lines.map(line => copy line.bytes), known, berlin)
}

test "a line has a van, an address and a window, in any order and among other columns" {
  planned = parse_lines([
    "Order,To,From,Address,Van",
    `41,1970-01-01T00:02:00.9Z,1970-01-01 01:01,"Smith, J", Ada `,
    "",
    "42,1970-01-01T02:00+02:00,1970-01-01T00:00Z,Mill,Bea",
  ])

  expect planned.map(line => line.number) == [2, 4]
  expect planned.map(line => line.delivery) == [
    Delivery { van: "Ada", address: "Smith, J", window: span(60, 120) },
    Delivery { van: "Bea", address: "Mill", window: span(0, 0) },
  ]
}

test "a mistake in the plan is reported with its line" {
  (row, problem) = each(
    (",Mill,2026-12-01 08:00,2026-12-01 09:00", "it names no van"),
    ("Ada,mill,2026-12-01 08:00,2026-12-01 09:00", "the address isn't in the addresses file"),
    ("Ada,,2026-12-01 08:00,2026-12-01 09:00", "the address isn't in the addresses file"),
    ("Ada,Mill,2026-12-01,2026-12-01 09:00", "the time can't be read"),
    ("Ada,Mill,2026-12-01 08:00,", "the time can't be read"),
    (
      "Ada,Mill,2026-10-25 01:00,2026-10-25 02:30",
      "the clocks skipped or repeated this local time",
    ),
    ("Ada,Mill,2026-12-01 08:00:01,2026-12-01 08:00", "the window ends before it begins"),
    ("Ada,Mill,2026-12-01 08:00", "the line doesn't have one cell for each column"),
    (`"Ada,Mill,2026-12-01 08:00,2026-12-01 09:00`, "the line isn't valid CSV in UTF-8"),
  )
  expect parse_lines(["van,address,from,to", "", row]) fails FileError {
    message: "line 3: {problem}",
  }
}

test "a plan needs its headings, but no deliveries" {
  expect parse_lines([]) fails FileError { message: "the file is empty" }
  expect parse_lines(["van,address,from"]) fails FileError { message: "there's no to column" }
  expect parse_lines(["van,address,from,to"]) == []
}
