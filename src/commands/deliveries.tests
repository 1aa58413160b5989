// Checking a plan's deliveries.

import csv
import server/scenarios { CommandResult, run_command }
import ./rows { key_turns, seen, still }
import ./runs { check_plan, delivery_headings, expect_deliveries, one_day, plan_of, with_plan }
import ./towns { on_to_school, past_the_garage, town }

// The van parks at the bakery, which is 80 m from the florist. It waits for a minute at the
// chemist's, drives past the garage, and ends at the school.
fn shop_round() -> Text {
  key_turns([0, 365, 715]) + seen(
    0,
    still(4, 0) + [600, 1200] + still(7, 1800) + [2400, 3000, 3000, 3600, 4200] + still(5, 4800),
  )
}

const shops = """
  name,lat,lon
  Depot,52.000000,5.000000
  Bakery,52.016177,5.000000
  Florist,52.016896,5.000000
  Chemist,52.026962,5.000000
  Garage,52.032354,5.000000
  School,52.043139,5.000000
  Library,52.021570,5.014561
  """

test "a window includes its ends, and a call counts for up to 12 hours" with scenarios {
  deliveries = [
    "Bakery 07:00 08:06",
    "Bakery 08:12 09:00",
    "Florist 07:00 08:05:59",
    "School 20:22 21:00",
    "Depot 20:03:01 21:00",
    "Garage 08:16 08:16",
    "Garage 08:16:01 08:20",
  ]
  expect_deliveries(shop_round(), shops, deliveries, """
    2,Van 1,Bakery,<07:00:00>,<08:06:00>,on time,stop,<08:06:00>,<08:12:00>,0
    3,Van 1,Bakery,<08:12:00>,<09:00:00>,on time,stop,<08:06:00>,<08:12:00>,0
    4,Van 1,Florist,<07:00:00>,<08:05:59>,late,stop,<08:06:00>,<08:12:00>,1
    5,Van 1,School,<20:22:00>,<21:00:00>,early,stop,<08:18:00>,<08:22:00>,43200
    6,Van 1,Depot,<20:03:01>,<21:00:00>,unknown,,,,
    7,Van 1,Garage,<08:16:00>,<08:16:00>,passed,,,,
    8,Van 1,Garage,<08:16:01>,<08:20:00>,missed,,,,
    """)
}

test "a call that's off time serves one delivery, and identical ones share it" with scenarios {
  deliveries = [
    "Bakery 08:00 08:10",
    "Bakery 08:15 08:20",
    "Florist 08:00 08:02",
    "Florist 08:15 08:20",
    "Florist 08:15 08:20",
    "Chemist 08:17 08:20",
    "Chemist 08:00 08:12",
  ]
  expect_deliveries(shop_round(), shops, deliveries, """
    2,Van 1,Bakery,<08:00:00>,<08:10:00>,on time,stop,<08:06:00>,<08:12:00>,0
    3,Van 1,Bakery,<08:15:00>,<08:20:00>,missed,,,,
    4,Van 1,Florist,<08:00:00>,<08:02:00>,missed,,,,
    5,Van 1,Florist,<08:15:00>,<08:20:00>,early,stop,<08:06:00>,<08:12:00>,180
    6,Van 1,Florist,<08:15:00>,<08:20:00>,early,stop,<08:06:00>,<08:12:00>,180
    7,Van 1,Chemist,<08:17:00>,<08:20:00>,early,halt,<08:14:00>,<08:15:00>,120
    8,Van 1,Chemist,<08:00:00>,<08:12:00>,missed,,,,
    """)
}

test "each entry of a name counts, with its own radius, and a discarded reading doesn't"
    with scenarios {
  rows = key_turns([0])
    + seen(0, [0])
    + seen(60, [0], east: 30_000)
    + seen(120, [0, 0, 600, 1200, 1200, 1800, 2400, 3000] + still(5, 3600))
  known = """
    name,lat,lon,radius
    Hospital,52.010785,5.000000,
    Hospital,52.032354,5.000000,
    Market,52.018873,5.000000,400
    Farm,52.000000,5.436821,
    Kiosk,52.032354,5.000874,50
    """
  deliveries = [
    "Hospital 08:00 08:07",
    "Market 08:00 08:14",
    "Farm 08:00 08:14",
    "Kiosk 08:00 08:14",
  ]
  expected = """
    2,Van 1,Hospital,<08:00:00>,<08:07:00>,late,stop,<08:10:00>,<08:14:00>,180
    3,Van 1,Market,<08:00:00>,<08:14:00>,passed,,,,
    4,Van 1,Farm,<08:00:00>,<08:14:00>,missed,,,,
    5,Van 1,Kiosk,<08:00:00>,<08:14:00>,missed,,,,
    """
  expect_deliveries(
    rows,
    known,
    deliveries,
    expected,
    "trips: discarded 1, which --csv discarded lists\n",
  )
}

test "a guessed stop is a doubtful call, and leaves other deliveries unknown" with scenarios {
  rows = key_turns([0, 390, 990]) + seen(0, past_the_garage()) + seen(1040, on_to_school())
  deliveries = [
    "Garage 07:00 08:00",
    "Bakery 08:00 08:20",
    "Library 08:16:30 08:23:20",
    "Library 08:20 08:23:21",
  ]
  plan_text = plan_of(deliveries) + "Van 2,School,2026-12-01T08:00:00Z,2026-12-01T09:00:00Z\n"
  results = """
    == Deliveries: 5 ==
      Van 1  Garage   2026-12-01 07:00:00  late by 0:06:30  08:06:30-08:16:30 (guessed)
      Van 1  Bakery   2026-12-01 08:00:00  unknown
      Van 1  Library  2026-12-01 08:16:30  missed
      Van 1  Library  2026-12-01 08:20:00  unknown
      Van 2  School   2026-12-01 08:00:00  unknown
      In all: 0 on time, 0 early, 0 late, 1 doubtful, 3 unknown, 0 passed, 1 missed
    """
  with_plan(rows, "{town}\nLibrary,52.021570,5.014561", plan_text, () => {
    rest = run_command("vans.csv --addresses addresses.csv").stdout
    expect run_command(check_plan) == CommandResult { stdout: "{results}\n\n{rest}" }
  })
}

test "the trip to a guessed stop still says where the van was" with scenarios {
  rows = key_turns([0, 390, 990]) + seen(0, past_the_garage()) + seen(1040, on_to_school())
  expect_deliveries(rows, town, ["Bakery 08:00 08:06:30", "Bakery 08:00 08:06:31"], """
    2,Van 1,Bakery,<08:00:00>,<08:06:30>,missed,,,,
    3,Van 1,Bakery,<08:00:00>,<08:06:31>,unknown,,,,
    """)
}

test "the report begins with each delivery's result, and a count of them" with scenarios {
  deliveries = [
    "Bakery 08:00 08:20",
    "Florist 08:15 08:20",
    "Chemist 08:00 08:20",
    "Garage 08:00 08:20",
    "School 07:00 08:00",
    "Library 08:00 08:20",
  ]
  results = """
    == Deliveries: 6 ==
      Van 1  Bakery   2026-12-01 08:00:00  on time           08:06:00-08:12:00
      Van 1  Florist  2026-12-01 08:15:00  early by 0:03:00  08:06:00-08:12:00
      Van 1  Chemist  2026-12-01 08:00:00  on time           08:14:00-08:15:00 (halt)
      Van 1  Garage   2026-12-01 08:00:00  passed
      Van 1  School   2026-12-01 07:00:00  late by 0:18:00   08:18:00-08:22:00
      Van 1  Library  2026-12-01 08:00:00  missed
      In all: 1 on time, 1 early, 1 late, 1 doubtful, 0 unknown, 1 passed, 1 missed
    """
  entries = """
    08:00:00-08:03:00  stop   0:03:00  Depot (idling 0:03:00)
    08:03:00-08:06:00  trip   0:03:00  1.80 km
    08:06:00-08:12:00  stop   0:06:00  Bakery (idling 0:00:10)
    08:12:00-08:18:00  trip   0:06:00  3.00 km
    08:18:00-08:22:00  stop   0:04:00  School (idling 0:04:00)
    08:22:00-24:00:00  gap   15:38:00
    """
  totals = "2 trips, 4.80 km, driving 0:09:00, stopped 0:13:00 (idling 0:07:10), gaps 23:38:00"
  with_plan(shop_round(), shops, plan_of(deliveries), () => {
    expect run_command(check_plan)
      == CommandResult { stdout: "{results}\n\n{one_day(entries, totals)}" }
  })
}

// From 23:50 in Amsterdam. The van stands at the bakery from 23:56 to 00:04.
fn midnight_round() -> Text {
  key_turns([53_400])
    + seen(53_400, still(4, 0) + [600, 1200] + still(9, 1800) + [2400, 3000] + still(4, 3600))
}

const midnight_shops = "name,lat,lon\nDepot,52,5\nBakery,52.016177,5\nSchool,52.032354,5\n"
const midnight_plan = """
  order,address,van,from,to
  41,Bakery,Van 1,2026-12-02T00:02:00,2026-12-02T00:30:00
  42,School,Van 1,2026-12-01T23:00:00,2026-12-01T22:45:00Z
  """

test "a plan's times are in --zone, and midnight doesn't split a call" with scenarios {
  expected = """
    2,Van 1,Bakery,2026-12-02T00:02:00+01:00,2026-12-02T00:30:00+01:00,on time,stop,2026-12-01T23:56:00+01:00,2026-12-02T00:04:00+01:00,0
    3,Van 1,School,2026-12-01T23:00:00+01:00,2026-12-01T23:45:00+01:00,late,stop,2026-12-02T00:07:00+01:00,2026-12-02T00:10:00+01:00,1320

    """
  with_plan(midnight_round(), midnight_shops, midnight_plan, () => {
    expect run_command("{check_plan} --csv deliveries --zone Europe/Amsterdam")
      == CommandResult { stdout: delivery_headings + expected }
  })
}

test "the report gives a call's times in --zone, on either side of midnight" with scenarios {
  with_plan(midnight_round(), midnight_shops, midnight_plan, () => {
    expect run_command("{check_plan} --zone Europe/Amsterdam").stdout.lines()[1..3] == [
      "  Van 1  Bakery  2026-12-02 00:02:00  on time          23:56:00-00:04:00",
      "  Van 1  School  2026-12-01 23:00:00  late by 0:22:00  00:07:00-00:10:00",
    ]
  })
}

test "a plan adds no van or day to what else is printed, even if it's empty" with scenarios {
  (line, results) = each(
    ("", "== Deliveries: 0 ==\n  In all: 0 on time, 0 early, 0 late, 0 doubtful, 0 unknown"),
    ("Van 9,Depot,2026-12-03T08:00Z,2026-12-05T08:00Z", "== Deliveries: 1 ==\n  Van 9  Depot"),
  )
  with_plan(shop_round(), shops, "van,address,from,to\n{line}", () => {
    without = "vans.csv --addresses addresses.csv"
    (section, rest) = run_command(check_plan).stdout.cut_text("\n\n")
    expect section.starts_with(results) and rest == run_command(without).stdout
    for wanted in ["logbook", "places", "discarded"] {
      expect run_command("{check_plan} --csv {wanted}") == run_command("{without} --csv {wanted}")
    }
  })
}

test "a name in the plan can't be a formula in CSV, or put control codes in the report"
    with scenarios {
  plan_text = "van,address,from,to\n=1\u{1b},@A\u{1b},2026-12-01T08:00Z,2026-12-01T09:00Z"
  with_plan(shop_round(), "name,lat,lon\n@A\u{1b},52,5", plan_text, () => {
    row = csv.rows(run_command("{check_plan} --csv deliveries").stdout, ',')[1]
    expect row[1..3] == ["'=1\u{1b}", "'@A\u{1b}"]
    expect not run_command(check_plan).stdout.contains("\u{1b}")
  })
}

test "a bad line in the plan ends the run, whatever was to be printed" with scenarios {
  with_plan(shop_round(), shops, plan_of(["Bakery 08:00 09:00", "Butcher 08:00 09:00"]), () => {
    for wanted in ["", " --csv deliveries", " --csv logbook"] {
      expect run_command(check_plan + wanted) == CommandResult {
        exit_code: 1,
        stderr: "trips: plan.csv: line 3: the address isn't in the addresses file\n",
      }
    }
  })
}

test "--plan needs --addresses, and --csv deliveries needs --plan" with scenarios {
  (options, message) = each(
    ("--plan plan.csv", "--plan needs --addresses"),
    ("--addresses addresses.csv --csv deliveries", "--csv deliveries needs --plan"),
  )
  with_plan(shop_round(), shops, plan_of(["Bakery 08:00 09:00"]), () => {
    refused = run_command("vans.csv {options}")
    expect refused.exit_code == 2 and refused.stdout == "" and refused.stderr.contains(message)
  })
}
