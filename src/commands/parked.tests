// Where a van is shown while it's switched off, whatever its signal does.

import server/scenarios
import ./rows { key_turns, seen, still }
import ./runs { expect_deliveries, expect_output, expect_report, one_day }
import ./towns { countryside, no_addresses }

const bakery = 3000

fn road() -> List<Int> { [600, 1200, 1800, 2400] }

// The van reaches the bakery at 08:08.
fn drive_out() -> List<Int> { still(4, 0) + road() }

fn drive_home() -> List<Int> { road().reversed() + still(4, 0) }

// The van stands at the bakery for two minutes before it's switched off, and for two after.
fn visit(signal: [Int]) -> Text {
  key_turns([0, 600, 660 + 60 * signal.size])
    + seen(0, drive_out() + still(3, bakery) + signal + still(3, bakery) + drive_home())
}

const depot_only = "name,lat,lon\nDepot,52,5\n"
const customers = "name,lat,lon\nDepot,52,5\nBakery,52.026962,5\nGarage,52.023367,5\n"

test "a signal that wanders past a parked van doesn't lengthen its trips" with scenarios {
  entries = """
    08:00:00-08:03:00  stop   0:03:00  Depot (idling 0:03:00)
    08:03:00-08:08:00  trip   0:05:00  3.00 km
    08:08:00-08:32:00  stop   0:24:00  Bakery (idling 0:04:00)
    08:32:00-08:37:00  trip   0:05:00  3.00 km
    08:37:00-08:40:00  stop   0:03:00  Depot (idling 0:03:00)
    08:40:00-24:00:00  gap   15:20:00
    """
  totals = "2 trips, 6.00 km, driving 0:10:00, stopped 0:30:00 (idling 0:10:00), gaps 23:20:00"
  signal = [3075] + still(17, 3150) + [3075]
  expect_output(visit(signal), one_day(entries, totals), customers)
}

test "a signal that wanders to a garage doesn't book the visit there" with scenarios {
  entries = """
    08:00:00-08:03:00  stop   0:03:00  Depot (idling 0:03:00)
    08:03:00-08:08:00  trip   0:05:00  3.00 km
    08:08:00-08:52:00  stop   0:44:00  Bakery (idling 0:04:00)
    08:52:00-08:57:00  trip   0:05:00  3.00 km
    08:57:00-09:00:00  stop   0:03:00  Depot (idling 0:03:00)
    09:00:00-24:00:00  gap   15:00:00
    """
  totals = "2 trips, 6.00 km, driving 0:10:00, stopped 0:50:00 (idling 0:10:00), gaps 23:00:00"
  away = [2920, 2840, 2760, 2680]
  signal = away + still(31, 2600) + away.reversed()
  expect_output(visit(signal), one_day(entries, totals), customers)
}

test "three visits make a recurring place, wherever the signal went on each" with scenarios {
  wander = [67, 133] + still(15, 200) + [133, 67]
  var rows = key_turns([0]) + seen(0, still(4, 0))
  for round, (east, north) in [(0, 1), (1, 0), (-1, 0)] {
    start = 240 + 2220 * round
    rows += seen(start, road() + still(3, bakery))
    for at, metres in wander {
      rows += seen(start + 420 + 60 * at, [bakery + north * metres], east: east * metres)
    }

    rows += seen(start + 1560, still(3, bakery) + drive_home())
    rows += key_turns([start + 360, start + 1560], starts_off: true)
  }

  expected = """
    name,lat,lon,known,visits,vans,seconds
    Depot,52.00000,5.00000,true,4,1,720
    Place 1,52.02696,5.00000,false,3,1,4320

    """
  expect_output(rows, expected, depot_only, " --csv places")
}

// The van is switched off as it reaches the bakery, and `signal` has the rows from 08:09 to 08:29.
fn off_on_arrival(signal: Str) -> Text {
  seen(0, drive_out() + [bakery])
    + signal
    + seen(1800, [bakery] + drive_home())
    + key_turns([0, 480, 1800])
}

fn day_without_idling_at_bakery(discarded: [Str] = []) -> Text {
  entries = """
    08:00:00-08:03:00  stop   0:03:00  Depot (idling 0:03:00)
    08:03:00-08:08:00  trip   0:05:00  3.00 km
    08:08:00-08:30:00  stop   0:22:00  Bakery
    08:30:00-08:35:00  trip   0:05:00  3.00 km
    08:35:00-08:38:00  stop   0:03:00  Depot (idling 0:03:00)
    08:38:00-24:00:00  gap   15:22:00
    """
  totals = "2 trips, 6.00 km, driving 0:10:00, stopped 0:28:00 (idling 0:06:00), gaps 23:22:00"
  one_day(entries, totals, discarded)
}

test "a van that's switched off on arrival is where its first readings put it" with scenarios {
  signal = seen(540, still(3, bakery))
    + seen(720, [bakery], east: 80)
    + seen(780, still(17, bakery), east: 160)
  expect_output(off_on_arrival(signal), day_without_idling_at_bakery(), customers)
}

test "one stray among a parked van's first readings doesn't move it" with scenarios {
  first = seen(540, [bakery]) + seen(600, [bakery], east: 2000) + seen(660, still(3, bakery))
  signal = first + seen(840, [3080] + still(14, 3160) + [3080])
  stray = "vans.csv:12  Van 1  2026-12-01 08:10:00  it lies alone, away from the readings around it"
  expect_output(off_on_arrival(signal), day_without_idling_at_bakery([stray]), customers)
}

test "a van that stands after it's switched on was there all along" with scenarios {
  entries = """
    08:00:00-08:22:00  stop   0:22:00  Depot (idling 0:02:00)
    08:22:00-08:27:00  trip   0:05:00  3.00 km
    08:27:00-08:30:00  stop   0:03:00  Bakery (idling 0:03:00)
    08:30:00-24:00:00  gap   15:30:00
    """
  totals = "1 trip, 3.00 km, driving 0:05:00, stopped 0:25:00 (idling 0:05:00), gaps 23:30:00"
  night = still(18, -200) + [-130, -60]
  rows = key_turns([0, 1200], starts_off: true)
    + seen(0, night + still(3, 0) + road() + still(4, bakery))
  expect_output(rows, one_day(entries, totals), customers)
}

test "a van that's towed makes a trip" with scenarios {
  entries = """
    08:00:00-08:05:00  stop   0:05:00  Depot (idling 0:02:00)
    08:05:00-08:10:00  trip   0:05:00  3.00 km
    08:10:00-08:15:00  stop   0:05:00  Bakery
    08:15:00-24:00:00  gap   15:45:00
    """
  totals = "1 trip, 3.00 km, driving 0:05:00, stopped 0:10:00 (idling 0:02:00), gaps 23:45:00"
  rows = key_turns([0, 120]) + seen(0, still(6, 0) + road() + still(6, bakery))
  expect_output(rows, one_day(entries, totals), customers)
}

// The van idles at the depot, and is switched off at 08:04. Its tracker wakes at 09:00 with so many
// fixes at the bakery, five minutes apart. The van then idles at the depot again, and drives south.
fn waking_at_bakery(bad_fixes: Int) -> Text {
  switched_on = 3600 + 300 * bad_fixes
  key_turns([0, 240, switched_on, switched_on + 600])
    + seen(0, still(3, 0), interval: 120)
    + seen(3600, still(bad_fixes, 668), interval: 300)
    + seen(switched_on, still(4, 0) + [-1001, -2003], interval: 120)
    + seen(switched_on + 900, [-2003])
}

test "a van that idles where it was left never went to its tracker's bad fixes" with scenarios {
  results = """
    Van 1  Bakery  2026-12-01 09:10:00  missed
    Van 1  Depot   2026-12-01 09:10:00  on time  08:00:00-09:16:00
    In all: 1 on time, 0 early, 0 late, 0 doubtful, 0 unknown, 0 passed, 1 missed
    """
  entries = """
    08:00:00-09:16:00  stop   1:16:00  Depot (idling 0:10:00)
    09:16:00-09:20:00  trip   0:04:00  2.00 km
    09:20:00-09:25:00  stop   0:05:00  51.98200, 5.00000
    09:25:00-24:00:00  gap   14:35:00
    """
  totals = "1 trip, 2.00 km, driving 0:04:00, stopped 1:21:00 (idling 0:10:00), gaps 22:35:00"
  deliveries = ["Bakery 09:10 09:15", "Depot 09:10 09:15"]
  expect_report(waking_at_bakery(2), countryside, deliveries, results, one_day(entries, totals))
}

test "a van that idles where it was left never went to a bad fix that passes for no stray"
    with scenarios {
  rows = key_turns([0, 300, 5040])
    + seen(0, still(10, 0), interval: 30)
    + seen(4200, [701])
    + seen(4980, [0], east: 398)
    + seen(5045, still(9, 0), interval: 30)
  entries = """
    08:00:00-09:28:05  stop   1:28:05  52.00000, 5.00000 (idling 0:09:05)
    09:28:05-24:00:00  gap   14:31:55
    """
  totals = "0 trips, 0.00 km, driving 0:00:00, stopped 1:28:05 (idling 0:09:05), gaps 22:31:55"
  expect_output(rows, one_day(entries, totals), no_addresses, " --count-gaps")
}

test "bad fixes that span 15 minutes are believed, but the idling is still at the depot"
    with scenarios {
  expected = """
    2,Van 1,Depot,<09:21:00>,<09:25:00>,on time,stop,<09:20:00>,<09:26:00>,0
    """
  expect_deliveries(waking_at_bakery(4), countryside, ["Depot 09:21 09:25"], expected)
}

test "a parked van is one stop through a turn of the key, and through fixes that are out of reach"
    with scenarios {
  expected = """
    == Logbook of Van 1 ==

    Tue 2026-12-01 UTC
      00:00:00-08:00:00  gap    8:00:00
      08:00:00-08:20:00  stop   0:20:00  52.00000, 5.00000 (idling 0:04:10)
      08:20:00-08:23:00  trip   0:03:00  2.00 km
      08:23:00-08:27:00  stop   0:04:00  52.01800, 5.00000 (idling 0:04:00)
      08:27:00-24:00:00  gap   15:33:00
      Day: 1 trip, 2.00 km, driving 0:03:00, stopped 0:24:00 (idling 0:08:10), gaps 23:33:00

    In all: 1 trip, 2.00 km, driving 0:03:00, stopped 0:24:00 (idling 0:08:10), gaps 23:33:00

    == Logbook of Van 2 ==

    Tue 2026-12-01 UTC
      00:00:00-08:00:00  gap    8:00:00
      08:00:00-08:12:00  stop   0:12:00  52.00000, 5.00000 (idling 0:09:20)
      08:12:00-24:00:00  gap   15:48:00
      Day: 0 trips, 0.00 km, driving 0:00:00, stopped 0:12:00 (idling 0:09:20), gaps 23:48:00

    In all: 0 trips, 0.00 km, driving 0:00:00, stopped 0:12:00 (idling 0:09:20), gaps 23:48:00

    == Recurring places: 0 ==

    == Discarded: 2 ==
      vans.csv:68  Van 2  2026-12-01 08:06:00  the van couldn't have got there and on in the time
      vans.csv:69  Van 2  2026-12-01 08:06:20  it lies alone, away from the readings around it

    """

  // The first van's signal is 300 m off as its key is turned. The second's jumps 3.5 km.
  rows = key_turns([0, 240, 605, 615, 1200])
    + seen(0, still(5, 0) + still(15, 300) + [0, 668, 1335] + still(5, 2003))
    + seen(0, still(31, 0), interval: 10, van: 2)
    + key_turns([0, 300], van: 2)
    + seen(360, still(2, 3561), interval: 20, van: 2)
    + key_turns([460], van: 2)
    + seen(470, still(26, 0), interval: 10, van: 2)
  expect_output(rows, expected, no_addresses)
}
