// The local days that the logbooks cover.

import time { Date }
import zone { Zone }
import ./records { Time }
import ./spans { Span }
import ./thresholds { max_silent_days }

// Where the clocks change, a day isn't 24 hours long.
pub data Day { date: Date, span: Span }

pub spec fn are_in_order(days: [Day]) -> Bool {
  every later in 0..days.size {
    every earlier in 0..later { days[earlier].span.end <= days[later].span.start }
  }
}

// Returns each day from the first of these times to the last. A long run of days without any is
// left out, so that a tracker whose clock fell back to 1970 doesn't add decades of empty pages.
pub fn days_covering(take times: List<Time>, local: Zone) -> List<Day> {
  times.sort()

  var days = List<Day>()
  for moment in times {
    if days.last() is some(last) and moment < last.span.end { continue }

    date = local.to_local(Moment.from_seconds(moment)).date
    var next = date
    if days.last() is some(last) and time.days_between(last.date, date) <= max_silent_days + 1 {
      next = day_after(last.date)
    }

    // The test is on the span, since the clocks may have been put back across midnight.
    while days.last() is none or days[days.size - 1].span.end <= moment {
      span = Span { start: start_of(next, local), end: start_of(day_after(next), local) }
      days.push(Day { date: next, span })
      next = day_after(next)
    }
  }

  days
}

fn day_after(date: Date) -> Date {
  date.plus_days(1) else panic("no record is in the year 9999")
}

fn start_of(date: Date, local: Zone) -> Time { local.start_of_day(date).seconds() }
