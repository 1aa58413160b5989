// Which stays are printed as one stop.

import server/scenarios
import ./rows { key_turns, seen, still }
import ./runs { expect_output, expect_report, one_day }
import ./towns { countryside, no_addresses, out_of_the_depot }

const street = "name,lat,lon\nA,52.01,5\nB,52.01055,5\nC,52.01135,5\nD,52.0119,5\n"

test "four doors along 210 m are two stops, though each is near the one before" with scenarios {
  doors = still(5, 1113) + still(6, 1174) + still(12, 1263) + still(24, 1324)
  rows = key_turns([0]) + seen(0, still(5, 0) + [556] + doors + [2003] + still(5, 2559))
  results = """
    Van 1  A  2026-12-01 08:00:00  on time          08:06:00-08:16:00
    Van 1  D  2026-12-01 08:00:00  late by 0:02:00  08:17:00-08:52:00
    In all: 1 on time, 0 early, 1 late, 0 doubtful, 0 unknown, 0 passed, 0 missed
    """
  entries = """
    08:00:00-08:04:00  stop   0:04:00  52.00000, 5.00000 (idling 0:04:00)
    08:04:00-08:06:00  trip   0:02:00  1.11 km
    08:06:00-08:16:00  stop   0:10:00  B (idling 0:10:00)
    08:16:00-08:17:00  trip   0:01:00  0.15 km
    08:17:00-08:52:00  stop   0:35:00  D (idling 0:35:00)
    08:52:00-08:54:00  trip   0:02:00  1.24 km
    08:54:00-08:58:00  stop   0:04:00  52.02300, 5.00000 (idling 0:04:00)
    08:58:00-24:00:00  gap   15:02:00
    """
  totals = "3 trips, 2.50 km, driving 0:05:00, stopped 0:53:00 (idling 0:53:00), gaps 23:02:00"
  expect_report(rows, street, ["A 08:00 08:15", "D 08:00 08:15"], results, one_day(entries, totals))
}

test "an hour switched off out of coverage isn't part of the next stop" with scenarios {
  rows = key_turns([0, 780, 4380, 4620])
    + seen(0, out_of_the_depot())
    + seen(4620, still(3, 9013), interval: 300)
  results = """
    Van 1  Farm  2026-12-01 08:00:00  unknown
    Van 1  Shop  2026-12-01 08:00:00  late by 0:32:00  09:17:00-09:27:00
    In all: 0 on time, 0 early, 1 late, 0 doubtful, 1 unknown, 0 passed, 0 missed
    """
  entries = """
    08:00:00-08:04:00  stop   0:04:00  Depot (idling 0:04:00)
    08:04:00-08:13:00  trip   0:09:00  9.01 km
    08:13:00-09:13:00  stop   1:00:00  Shop (guessed)
    09:13:00-09:17:00  gap    0:04:00
    09:17:00-09:27:00  stop   0:10:00  Shop
    09:27:00-24:00:00  gap   14:33:00
    """
  totals = "1 trip, 9.01 km, driving 0:09:00, stopped 1:14:00 (idling 0:04:00), gaps 22:37:00"
  deliveries = ["Farm 08:00 08:45", "Shop 08:00 08:45"]
  expect_report(rows, countryside, deliveries, results, one_day(entries, totals))
}

// The van is switched off again 45 seconds after a stop, and sends nothing for 20 minutes.
fn unseen_after_stop(later: [Int]) -> Text {
  key_turns([0, 540, 1140, 1185, 2385])
    + seen(0, out_of_the_depot() + [3338])
    + seen(1140, [3338])
    + seen(2440, later + [4339, 5007, 5675] + still(5, 6342))
}

test "a spell with no readings isn't part of the stop before it" with scenarios {
  entries = """
    08:00:00-08:04:00  stop   0:04:00  52.00000, 5.00000 (idling 0:04:00)
    08:04:00-08:09:00  trip   0:05:00  3.34 km
    08:09:00-08:19:00  stop   0:10:00  52.03000, 5.00000
    08:19:00-08:19:45  gap    0:00:45
    08:19:45-08:39:45  stop   0:20:00  52.03000, 5.00000 (guessed)
    08:39:45-08:43:40  trip   0:03:55  3.00 km
    08:43:40-08:47:40  stop   0:04:00  52.05700, 5.00000 (idling 0:04:00)
    08:47:40-24:00:00  gap   15:12:20
    """
  totals = "2 trips, 6.34 km, driving 0:08:55, stopped 0:38:00 (idling 0:08:00), gaps 23:13:05"
  expect_output(unseen_after_stop([]), one_day(entries, totals), no_addresses)
}

test "a spell with no readings is part of the stop before it, if the van is next seen there"
    with scenarios {
  entries = """
    08:00:00-08:04:00  stop   0:04:00  52.00000, 5.00000 (idling 0:04:00)
    08:04:00-08:09:00  trip   0:05:00  3.34 km
    08:09:00-08:41:40  stop   0:32:40  52.03000, 5.00000 (idling 0:02:40)
    08:41:40-08:45:40  trip   0:04:00  3.00 km
    08:45:40-08:49:40  stop   0:04:00  52.05700, 5.00000 (idling 0:04:00)
    08:49:40-24:00:00  gap   15:10:20
    """
  totals = "2 trips, 6.34 km, driving 0:09:00, stopped 0:40:40 (idling 0:10:40), gaps 23:10:20"
  expect_output(unseen_after_stop(still(2, 3338)), one_day(entries, totals), no_addresses)
}

test "a stop with no room for the next door is followed by a trip, or by a gap if it's within 100 m"
    with scenarios {
  expected = """
    == Logbook of Van 1 ==

    Tue 2026-12-01 UTC
      00:00:00-08:00:00  gap    8:00:00
      08:00:00-08:04:00  stop   0:04:00  52.00000, 5.00000 (idling 0:04:00)
      08:04:00-08:07:00  trip   0:03:00  2.00 km
      08:07:00-08:21:00  stop   0:14:00  52.01800, 5.00000 (idling 0:02:00)
      08:21:00-08:22:00  trip   0:01:00  0.13 km
      08:22:00-08:36:00  stop   0:14:00  52.01920, 5.00000 (idling 0:02:00)
      08:36:00-08:38:00  trip   0:02:00  1.42 km
      08:38:00-08:42:00  stop   0:04:00  52.03200, 5.00000 (idling 0:04:00)
      08:42:00-24:00:00  gap   15:18:00
      Day: 3 trips, 3.56 km, driving 0:06:00, stopped 0:36:00 (idling 0:12:00), gaps 23:18:00

    In all: 3 trips, 3.56 km, driving 0:06:00, stopped 0:36:00 (idling 0:12:00), gaps 23:18:00

    == Logbook of Van 2 ==

    Tue 2026-12-01 UTC
      00:00:00-08:00:00  gap    8:00:00
      08:00:00-08:04:00  stop   0:04:00  52.00000, 5.00000 (idling 0:04:00)
      08:04:00-08:06:00  trip   0:02:00  1.11 km
      08:06:00-08:16:00  stop   0:10:00  52.01080, 5.00000 (idling 0:10:00)
      08:16:00-08:17:00  gap    0:01:00
      08:17:00-08:23:00  stop   0:06:00  52.01160, 5.00000 (idling 0:06:00)
      08:23:00-08:25:00  trip   0:02:00  1.27 km
      08:25:00-08:29:00  stop   0:04:00  52.02300, 5.00000 (idling 0:04:00)
      08:29:00-24:00:00  gap   15:31:00
      Day: 2 trips, 2.38 km, driving 0:04:00, stopped 0:24:00 (idling 0:24:00), gaps 23:32:00

    In all: 2 trips, 2.38 km, driving 0:04:00, stopped 0:24:00 (idling 0:24:00), gaps 23:32:00

    == Recurring places: 0 ==

    == Discarded: 0 ==

    """

  // One van is switched off at six doors 45 m apart, and the other idles at three 89 m apart.
  six = [2003, 2047, 2092, 2136, 2181, 2225].flat_map(north => still(5, north))
  three = still(5, 1113) + still(6, 1202) + still(7, 1291)
  var rows = key_turns([0]) + seen(0, still(5, 0) + [668, 1335] + six + [2893] + still(5, 3560))
  for door in 0..6 {
    rows += key_turns([420 + 300 * door, 660 + 300 * door], starts_off: true)
  }

  rows += key_turns([0], van: 2)
  rows += seen(0, still(5, 0) + [556] + three + [2003] + still(5, 2559), van: 2)
  expect_output(rows, expected, no_addresses)
}
