// A wait in traffic is part of its trip, and isn't taken for the stop beside it.

import server/scenarios
import ./rows { key_turns, seen, still }
import ./runs { expect_deliveries, expect_output, one_day }

const high_street = """
  name,lat,lon
  Depot,52,5
  Garage,52.016177,5
  Bakery,52.017975,5
  School,52.035949,5
  """

// A reading every 30 seconds, and the times when the van is switched off and on again. On the high
// street, the garage is at 1800 and the bakery at 2000.
fn delivery(norths: [Int], off: Int, on: Int) -> Text {
  key_turns([0, off, on]) + seen(0, norths, interval: 30)
}

fn to_the_light() -> List<Int> { still(7, 0) + [400, 800, 1200, 1500] + still(3, 1800) }

fn to_the_bakery() -> List<Int> { still(7, 0) + [400, 800, 1200, 1600] }

fn idle_and_return() -> List<Int> { still(3, 2000) + [1600, 1200, 800, 400] + still(8, 0) }

test "a wait at a light isn't the delivery, even if the signal wanders there later" with scenarios {
  entries = """
    08:00:00-08:03:00  stop   0:03:00  Depot (idling 0:03:00)
    08:03:00-08:06:55  trip   0:03:55  2.00 km
    08:06:55-08:18:00  stop   0:11:05  Bakery (idling 0:01:25)
    08:18:00-08:20:30  trip   0:02:30  2.00 km
    08:20:30-08:24:00  stop   0:03:30  Depot (idling 0:03:30)
    08:24:00-24:00:00  gap   15:36:00
    """
  totals = "2 trips, 4.00 km, driving 0:06:25, stopped 0:17:35 (idling 0:07:55), gaps 23:36:00"
  signal = each(still(20, 2000), still(4, 2000) + [1935, 1870] + still(12, 1800) + [1870, 1935])
  expect_output(
    delivery(to_the_light() + signal + idle_and_return(), 415, 995),
    one_day(entries, totals),
    high_street,
  )
}

test "the first readings alone show that a wait at a light wasn't the delivery" with scenarios {
  entries = """
    08:00:00-08:03:00  stop   0:03:00  Depot (idling 0:03:00)
    08:03:00-08:06:55  trip   0:03:55  2.00 km
    08:06:55-08:16:35  stop   0:09:40  Bakery
    08:16:35-08:19:00  trip   0:02:25  2.00 km
    08:19:00-08:22:30  stop   0:03:30  Depot (idling 0:03:30)
    08:22:30-24:00:00  gap   15:37:30
    """
  totals = "2 trips, 4.00 km, driving 0:06:20, stopped 0:16:10 (idling 0:06:30), gaps 23:37:30"
  norths = to_the_light() + still(20, 2000) + [1750, 1400, 1000, 500] + still(8, 0)
  expect_output(delivery(norths, 415, 995), one_day(entries, totals), high_street)
}

test "a wait at a light just after leaving is part of the next trip" with scenarios {
  entries = """
    08:00:00-08:03:00  stop   0:03:00  Depot (idling 0:03:00)
    08:03:00-08:05:28  trip   0:02:28  2.00 km
    08:05:28-08:15:05  stop   0:09:37  Bakery
    08:15:05-08:18:30  trip   0:03:25  2.00 km
    08:18:30-08:22:00  stop   0:03:30  Depot (idling 0:03:30)
    08:22:00-24:00:00  gap   15:38:00
    """
  totals = "2 trips, 4.00 km, driving 0:05:53, stopped 0:16:07 (idling 0:06:30), gaps 23:38:00"
  norths = to_the_bakery() + still(20, 2000) + still(3, 1800) + [1400, 1000, 500] + still(8, 0)
  expect_output(delivery(norths, 328, 905), one_day(entries, totals), high_street)
}

test "waits at two different lights don't back each other up" with scenarios {
  entries = """
    08:00:00-08:03:00  stop   0:03:00  Depot (idling 0:03:00)
    08:03:00-08:06:55  trip   0:03:55  2.00 km
    08:06:55-08:16:35  stop   0:09:40  Bakery
    08:16:35-08:20:00  trip   0:03:25  2.00 km
    08:20:00-08:23:30  stop   0:03:30  School (idling 0:03:30)
    08:23:30-24:00:00  gap   15:36:30
    """
  totals = "2 trips, 4.00 km, driving 0:07:20, stopped 0:16:10 (idling 0:06:30), gaps 23:36:30"
  norths = to_the_light() + still(20, 2000) + still(3, 2200) + [2600, 3000, 3500] + still(8, 4000)
  expect_output(delivery(norths, 415, 995), one_day(entries, totals), high_street)
}

test "standing 10 seconds before switching off outweighs the first readings" with scenarios {
  entries = """
    08:00:00-08:03:00  stop   0:03:00  Depot (idling 0:03:00)
    08:03:00-08:05:30  trip   0:02:30  2.00 km
    08:05:30-08:16:35  stop   0:11:05  Bakery (idling 0:01:10)
    08:16:35-08:19:00  trip   0:02:25  2.00 km
    08:19:00-08:22:30  stop   0:03:30  Depot (idling 0:03:30)
    08:22:30-24:00:00  gap   15:37:30
    """
  totals = "2 trips, 4.00 km, driving 0:04:55, stopped 0:17:35 (idling 0:07:40), gaps 23:37:30"
  home = [1700, 1400, 1000, 500] + still(8, 0)
  norths = to_the_bakery() + still(3, 2000) + still(20, 1800) + home
  expect_output(delivery(norths, 400, 995), one_day(entries, totals), high_street)
}

test "standing in one spot on both sides outweighs the first readings" with scenarios {
  entries = """
    08:00:00-08:03:00  stop   0:03:00  Depot (idling 0:03:00)
    08:03:00-08:05:30  trip   0:02:30  2.00 km
    08:05:30-08:18:00  stop   0:12:30  Bakery (idling 0:02:50)
    08:18:00-08:20:30  trip   0:02:30  2.00 km
    08:20:30-08:24:00  stop   0:03:30  Depot (idling 0:03:30)
    08:24:00-24:00:00  gap   15:36:00
    """
  totals = "2 trips, 4.00 km, driving 0:05:00, stopped 0:19:00 (idling 0:09:20), gaps 23:36:00"
  norths = to_the_bakery() + still(3, 2000) + still(20, 1800) + idle_and_return()
  expect_output(delivery(norths, 415, 995), one_day(entries, totals), high_street)
}

test "a wait that's long enough is a stop of its own, before the delivery" with scenarios {
  entries = """
    08:00:00-08:03:00  stop   0:03:00  Depot (idling 0:03:00)
    08:03:00-08:05:30  trip   0:02:30  1.80 km
    08:05:30-08:08:30  stop   0:03:00  Garage (idling 0:03:00)
    08:08:30-08:08:55  trip   0:00:25  0.20 km
    08:08:55-08:20:00  stop   0:11:05  Bakery (idling 0:01:25)
    08:20:00-08:22:30  trip   0:02:30  2.00 km
    08:22:30-08:26:00  stop   0:03:30  Depot (idling 0:03:30)
    08:26:00-24:00:00  gap   15:34:00
    """
  totals = "3 trips, 4.00 km, driving 0:05:25, stopped 0:20:35 (idling 0:10:55), gaps 23:34:00"
  norths = to_the_light() + still(4, 1800) + still(20, 2000) + idle_and_return()
  expect_output(delivery(norths, 535, 1115), one_day(entries, totals), high_street)
}

test "two brief waits at a corner, around a drop up a dead end, are halts" with scenarios {
  rows = key_turns([0])
    + seen(0, still(5, 0) + [556])
    + seen(360, still(2, 1113), interval: 30)
    + seen(420, still(4, 1113), interval: 30, east: 206)
    + seen(540, still(2, 1113), interval: 30)
    + seen(630, [1669] + still(5, 2225))
  expected = """
    2,Van 1,Corner,<08:00:00>,<08:15:00>,on time,halt,<08:06:00>,<08:06:30>,0
    3,Van 1,Door,<08:00:00>,<08:15:00>,on time,halt,<08:07:00>,<08:08:30>,0
    """
  known = "name,lat,lon\nCorner,52.01,5\nDoor,52.01,5.003\n"
  expect_deliveries(rows, known, ["Corner 08:00 08:15", "Door 08:00 08:15"], expected)
}
