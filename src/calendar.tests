import tzdata

// Each day's date and its length in hours.
fn days(times: [Str], zone_name: Str = "Europe/Berlin") -> List<Text> {
  seconds = times.map(text => Time((time.parse(text) else panic("that's a time")).seconds()))
  days_covering(seconds, tzdata.load(zone_name) else panic("that's a zone"))
    .map(day => "{day.date} {day.span.seconds() / 3600}")
}

test "days are local, and the quiet ones between are included" {
  expect days([]) == []
  expect days(["2026-12-03T22:59:59Z", "2026-11-30T23:00:00Z"])
    == ["2026-12-01 24", "2026-12-02 24", "2026-12-03 24"]
}

test "a day is shorter or longer when the clocks change" {
  expect days(["2026-03-29T12:00:00Z", "2026-10-25T12:00:00Z"])
    == ["2026-03-29 23", "2026-10-25 25"]
  expect days(["2011-12-29T22:00:00Z", "2011-12-30T22:00:00Z"], "Pacific/Apia")
    == ["2011-12-29 24", "2011-12-30 0", "2011-12-31 24"]
}

test "a wrong clock adds one day, and not the years between" {
  expect days(["1970-01-01T00:00:00Z", "2026-12-01T12:00:00Z"])
    == ["1970-01-01 24", "2026-12-01 24"]
  expect days(["2026-11-30T12:00:00Z", "2027-01-01T12:00:00Z"]).size == 33
  expect days(["2026-11-30T12:00:00Z", "2027-01-02T12:00:00Z"]).size == 2
}

test "the first and the last time that a record can have get their days" {
  zone_name = each("Pacific/Kiritimati", "Pacific/Pago_Pago")
  expect days(["0001-01-01T00:00:00Z", "9998-12-31T23:59:59Z"], zone_name).size == 2
}
