import tzdata

// Each day's date and its length in hours.
fn days(times: [Str], zone_name: Str = "Europe/Berlin") -> List<Text> {
  seconds = times.map(text => Time((time.parse(text) else panic("that's a time")).seconds()))
  days_covering(seconds, tzdata.load(zone_name) else panic("that's a zone"))
    .map(day => "{day.date} {day.span.seconds() / 3600}")
}

test "days are local, and the quiet ones between are included" {
  expect days([]) == []
  expect days(["2026-12-03T22:59:59Z", "2026-11-30T23:00:00Z"])
    == ["2026-12-01 24", "2026-12-02 24", "2026-12-03 24"]
}

test "a day is shorter or longer when the clocks change" {
  expect days(["2026-03-29T12:00:00Z", "2026-10-25T12:00:00Z"])
    == ["2026-03-29 23", "2026-10-25 25"]
  expect days(["2011-12-29T22:00:00Z", "2011-12-30T22:00:00Z"], "Pacific/Apia")
    == ["2011-12-29 24", "2011-12-30 0", "2011-12-31 24"]
}

test "a wrong clock adds one day, and not the years between" {
  expect days(["1970-01-01T00:00:00Z", "2026-12-01T12:00:00Z"])
    == ["1970-01-01 24", "2026-12-01 24"]
  expect days(["2026-11-30T12:00:00Z", "2027-01-01T12:00:00Z"]).size == 33
  expect days(["2026-11-30T12:00:00Z", "2027-01-02T12:00:00Z"]).size == 2
}

test "the first and the last time that a record can have get their days" {
  zone_name = each("Pacific/Kiritimati", "Pacific/Pago_Pago")
  expect days(["0001-01-01T00:00:00Z", "9998-12-31T23:59:59Z"], zone_name).size == 2
}

// Quarters of an hour from a change of the clocks, for up to 40 days either way.
type Quarters = Int where -3840 <= it <= 3840

// Where the clocks changed at midnight, by half an hour, or by a whole day.
const changes = [
  ("Europe/Berlin", "2026-10-25T01:00:00Z"),
  ("America/Havana", "2026-11-01T05:00:00Z"),
  ("America/Santiago", "2026-09-06T04:00:00Z"),
  ("America/St_Johns", "2010-11-07T02:31:00Z"),
  ("Australia/Lord_Howe", "2026-04-04T15:00:00Z"),
  ("Pacific/Apia", "2011-12-30T10:00:00Z"),
]

test "each record is in exactly one day, and days meet unless some are left out" (
  offsets: List<Quarters>,
) {
  for (zone_name, change) in changes {
    changed = (time.parse(change) else panic("that's a time")).seconds()
    times = offsets.map(quarters => Time(changed + 900 * quarters))
    found = days_covering(times, tzdata.load(zone_name) else panic("that's a zone"))
    for second in times {
      expect found.count(day => day.span.start <= second < day.span.end) == 1
    }

    for at in 1..found.size {
      (before, day) = (found[at - 1], found[at])
      if time.days_between(before.date, day.date) == 1 {
        expect before.span.end == day.span.start
      } else {
        expect before.span.end + 31 * 86_400 <= day.span.start
      }
    }
  }
}
