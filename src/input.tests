import tzdata

fn read_lines(lines: [Str]) -> Input {
  berlin = tzdata.load("Europe/Berlin") else panic("that's a zone")
  var input = Input {}, reader = FileReader.new(0, berlin)
  for line in lines { reader.add_line(line, edit input) }
  reader.finish()
  input
}

const headings = "van,time,lat,lon,ignition"

fn reasons(row: Str) -> List<Reason> {
  read_lines([headings, row]).discards.map(discard => discard.reason)
}

test "a row holds a position, an ignition state or both" {
  input = read_lines([
    headings,
    "a,1970-01-01T00:00:10.9Z,52.5,13.4,",
    "",
    "a,1970-01-01T02:00:20+02:00,,,ON",
    ` b ,1970-01-01 01:00:30,"52.5", 13.4,0`,
  ])

  point = parse_point("52.5", "13.4")
  expect input.discards == []
  expect input.tracks.get("a") == Track {
    readings: [Reading { time: 10, point, source: Source { file: 0, line: 2 } }],
    events: [IgnitionEvent { time: 20, is_on: true }],
  }

  expect input.tracks.get("b") == Track {
    readings: [Reading { time: 30, point, source: Source { file: 0, line: 5 } }],
    events: [IgnitionEvent { time: 30, is_on: false }],
  }
}

test "columns are found by their headings, and others are ignored" {
  input = read_lines(["Speed,LNG,Latitude,Timestamp,Vehicle", "9,13.4,52.5,2026-12-01T08:00Z,a"])
  expect input.tracks.get("a")?.readings[0].point == parse_point("52.5", "13.4")
  expect read_lines(["van,time,ignition", "a,2026-12-01T08:00Z,on"]).discards == []
}

test "a file without usable headings is refused" {
  expect read_lines([]) fails FileError { message: "the file is empty" }
  expect read_lines(["time,lat,lon"]) fails FileError { message: "there's no van column" }
  expect read_lines([
    each("van,time", "van,time,lat,ignition", `"van`, "van,time,lat,lon,lng"),
  ]) fails FileError { .. }
}

test "each kind of bad row has its reason" {
  expect reasons(`a,"2026-12-01T08:00Z,52,13,`) == [:malformed_row]
  expect reasons("a,2026-12-01T08:00Z,52,13") == [:wrong_width]
  expect reasons(",2026-12-01T08:00Z,52,13,") == [:no_van]
  expect reasons("a,{each("", "noon", "2026-12-01", "9999-12-31T23:59Z")},52,13,") == [:bad_time]
  expect reasons("a,{each("2026-03-29 02:30", "2026-10-25 02:30")},52,13,") == [:unclear_time]
  expect reasons("a,2026-12-01T08:00Z,,,") == [:empty_row]
  expect reasons("a,2026-12-01T08:00Z,{each("52,", "91,13", "NaN,13", "x,13")},") == [:bad_position]
  expect reasons("a,2026-12-01T08:00Z,0,0.000,") == [:no_fix]
  expect reasons("a,2026-12-01T08:00Z,0,0,maybe") == [:no_fix, :bad_ignition]
}

test "the good half of a row is still used" {
  input = read_lines([headings, "a,2026-12-01T08:00Z,0,0,on", "a,2026-12-01T08:01Z,52,13,maybe"])
  track = input.tracks.get("a") else panic("the van was named")
  expect (track.readings.size, track.events.size) == (1, 1)
}

test "an unclosed quote costs only its own line" {
  input = read_lines([headings, `"a,2026-12-01T08:00Z,52,13,`, "a,2026-12-01T08:01Z,52,13,"])
  expect input.discards == [Discard { source: Source { file: 0, line: 2 }, reason: :malformed_row }]
  expect input.tracks.get("a")?.readings.size == 1
}

test "no damaged line vanishes" (junk: List<u8>, cut: u8) {
  good = "a,2026-12-01T08:00:00Z,52.5,13.4,on"
  at = Int(cut) % good.size
  line = concat([good[..at], junk.filter(byte => byte != '\n'), good[at + 1..]])

  var input = Input {}, reader = FileReader.new(0, Zone.new_utc())
  reader.add_line(headings, edit input)
  reader.add_line(line, edit input)
  expect input.discards.size > 0 or input.tracks.any((_, track) => track.readings.size == 1)
}
