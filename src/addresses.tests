import ./helpers { spot }
import ./sheet { FileError }

fn parse_lines(lines: [Str]) -> List<Address> { parse(lines.map(line => copy line.bytes)) }

test "an address has a name, a position and perhaps a radius" {
  expect parse_lines(["Name,Lat,Lon,Radius", `"Smith, J",52,5,`, "", "Depot,52,5,250"]) == [
    Address { name: "Smith, J", point: spot(0), radius: 100 * metre },
    Address { name: "Depot", point: spot(0), radius: 250 * metre },
  ]
}

test "a mistake in the file is reported with its line" {
  row = each(",52,5,", "A,52,,", "A,0,0,", "A,52,5,0", "A,52,5,wide", "A,52,5", `"A,52,5,`)
  _ = parse_lines(["name,lat,lon,radius", "", row]) catch e {
    expect e.message.starts_with("line 3: ")
    return
  }

  panic("the row was accepted")
}

test "a file without usable headings is refused" {
  expect parse_lines([]) fails FileError { message: "the file is empty" }
  expect parse_lines(["lat,lon"]) fails FileError { message: "there's no name column" }
}

test "the nearest address whose radius reaches the van is the one" {
  known = [
    Address { name: "Depot", point: spot(0), radius: 400 * metre },
    Address { name: "Bakery", point: spot(400) },
  ]

  expect find(known, spot(290)) == 0
  expect find(known, spot(310)) == 1
  expect find(known, spot(510)) is none
}
