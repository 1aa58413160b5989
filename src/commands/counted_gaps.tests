// What --count-gaps prints.

import server/scenarios { CommandResult, run_command }
import ../main { with_files }
import ./rows { headings, key_turns, seen, still }
import ./runs { check_plan, expect_output, one_day, plan_of, with_plan }
import ./towns { no_addresses, out_of_the_depot }

const school_run = "name,lat,lon\nDepot,52,5\nBakery,52.053924,5\nSchool,52.129418,5\n"

// The van passes the bakery in a spot with no coverage.
fn through_dead_spot() -> Text {
  key_turns([0])
    + seen(0, still(5, 0) + [600, 1200, 1800, 2400])
    + seen(1380, [11_400, 12_000, 12_600, 13_200, 13_800] + still(5, 14_400))
}

fn dead_spot_day() -> Text {
  entries = """
    08:00:00-08:04:00  stop   0:04:00  Depot (idling 0:04:00)
    08:04:00-08:08:00  trip   0:04:00  2.40 km
    08:08:00-08:23:00  gap    0:15:00  resumed 9.00 km away (counted)
    08:23:00-08:28:00  trip   0:05:00  3.00 km
    08:28:00-08:32:00  stop   0:04:00  School (idling 0:04:00)
    08:32:00-24:00:00  gap   15:28:00
    """
  one_day(
    entries,
    "2 trips, 14.40 km (9.00 km unseen), driving 0:09:00, stopped 0:08:00 (idling 0:08:00), "
      + "gaps 23:43:00",
  )
}

test "--count-gaps adds the line across a gap to the distance, and no trip or driving time"
    with scenarios {
  expect_output(through_dead_spot(), dead_spot_day(), school_run, " --count-gaps")
}

test "a delivery in a counted gap is still unknown, and identical ones each count" with scenarios {
  results = """
    == Deliveries: 3 ==
      Van 1  Bakery  2026-12-01 08:05:00  unknown
      Van 1  School  2026-12-01 08:20:00  on time  08:28:00-08:32:00
      Van 1  School  2026-12-01 08:20:00  on time  08:28:00-08:32:00
      In all: 2 on time, 0 early, 0 late, 0 doubtful, 1 unknown, 0 passed, 0 missed
    """
  deliveries = ["Bakery 08:05 08:25", "School 08:20 08:30", "School 08:20 08:30"]
  with_plan(through_dead_spot(), school_run, plan_of(deliveries), () => {
    expect run_command("{check_plan} --count-gaps")
      == CommandResult { stdout: "{results}\n\n{dead_spot_day()}" }
  })
}

// The van moves 3 km, 80 m, 300 m and 900 m, and is never seen on the road.
fn unseen_hops() -> Text {
  var rows = key_turns([0]) + seen(0, still(5, 0))
  for at, north in [3000, 3080, 3380, 4280] { rows += seen(1200 + 1200 * at, still(6, north)) }
  rows
}

test "in CSV, a counted gap has its metres, and one of 80 m has none" with scenarios {
  expected = """
    van,date,kind,start,end,seconds,metres,idling_seconds,unseen_metres,place,lat,lon,guessed
    Van 1,2026-12-01,gap,2026-12-01T00:00:00+00:00,2026-12-01T08:00:00+00:00,28800,0,,,,,,
    Van 1,2026-12-01,stop,2026-12-01T08:00:00+00:00,2026-12-01T08:04:00+00:00,240,0,240,,,52.00000,5.00000,false
    Van 1,2026-12-01,gap,2026-12-01T08:04:00+00:00,2026-12-01T08:20:00+00:00,960,3000,,3000,,,,
    Van 1,2026-12-01,stop,2026-12-01T08:20:00+00:00,2026-12-01T08:25:00+00:00,300,0,300,,,52.02696,5.00000,false
    Van 1,2026-12-01,gap,2026-12-01T08:25:00+00:00,2026-12-01T08:40:00+00:00,900,0,,80,,,,
    Van 1,2026-12-01,stop,2026-12-01T08:40:00+00:00,2026-12-01T08:45:00+00:00,300,0,300,,,52.02768,5.00000,false
    Van 1,2026-12-01,gap,2026-12-01T08:45:00+00:00,2026-12-01T09:00:00+00:00,900,300,,300,,,,
    Van 1,2026-12-01,stop,2026-12-01T09:00:00+00:00,2026-12-01T09:05:00+00:00,300,0,300,,,52.03038,5.00000,false
    Van 1,2026-12-01,gap,2026-12-01T09:05:00+00:00,2026-12-01T09:20:00+00:00,900,900,,900,,,,
    Van 1,2026-12-01,stop,2026-12-01T09:20:00+00:00,2026-12-01T09:25:00+00:00,300,0,300,,,52.03847,5.00000,false
    Van 1,2026-12-01,gap,2026-12-01T09:25:00+00:00,2026-12-02T00:00:00+00:00,52500,0,,,,,,

    """
  expect_output(unseen_hops(), expected, no_addresses, " --count-gaps --csv logbook")
}

test "a gap only counts if its line is over twice --drift" with scenarios {
  entries = """
    08:00:00-08:04:00  stop   0:04:00  52.00000, 5.00000 (idling 0:04:00)
    08:04:00-08:20:00  gap    0:16:00  resumed 3.00 km away (counted)
    08:20:00-08:25:00  stop   0:05:00  52.02696, 5.00000 (idling 0:05:00)
    08:25:00-08:40:00  gap    0:15:00
    08:40:00-08:45:00  stop   0:05:00  52.02768, 5.00000 (idling 0:05:00)
    08:45:00-09:00:00  gap    0:15:00  resumed 0.30 km away
    09:00:00-09:05:00  stop   0:05:00  52.03038, 5.00000 (idling 0:05:00)
    09:05:00-09:20:00  gap    0:15:00  resumed 0.90 km away (counted)
    09:20:00-09:25:00  stop   0:05:00  52.03847, 5.00000 (idling 0:05:00)
    09:25:00-24:00:00  gap   14:35:00
    """
  totals = "0 trips, 3.90 km (3.90 km unseen), driving 0:00:00, stopped 0:24:00 (idling 0:24:00), "
    + "gaps 23:36:00"
  expect_output(unseen_hops(), one_day(entries, totals), no_addresses, " --count-gaps --drift 200")
}

test "a counted gap says so, even if it's under 100 m" with scenarios {
  with_files([], () => {
    for (drift, details) in [(39, "  resumed 0.08 km away (counted)"), (41, "")] {
      printed =
        run_command("- --count-gaps --drift {drift}", input: headings + unseen_hops()).stdout
      expect printed.lines().has("  08:25:00-08:40:00  gap    0:15:00{details}")
    }
  })
}

test "the metres of counted gaps are added before they're rounded" with scenarios {
  rows = List.filled_by(4, call => seen(1200 * call, still(5, 104 * call))).join("")
  with_files([], () => {
    printed = run_command("- --count-gaps", input: headings + rows).stdout
    expect printed.count("resumed 0.10 km away (counted)") == 3
    expect printed.count("0 trips, 0.31 km (0.31 km unseen), ") == 2
  })
}

// From 23:30. The van moves 12 km in a gap from 23:45 to 00:15.
fn unseen_at_midnight() -> Text {
  key_turns([55_800])
    + seen(55_800, still(5, 0) + [600, 1200, 1800] + still(8, 2400))
    + seen(58_500, still(6, 14_400))
}

test "a gap over midnight is counted on the second day alone" with scenarios {
  expected = """
    == Logbook of Van 1 ==

    Tue 2026-12-01 UTC
      00:00:00-23:30:00  gap   23:30:00
      23:30:00-23:34:00  stop   0:04:00  52.00000, 5.00000 (idling 0:04:00)
      23:34:00-23:38:00  trip   0:04:00  2.40 km
      23:38:00-23:45:00  stop   0:07:00  52.02157, 5.00000 (idling 0:07:00)
      23:45:00-24:00:00  gap    0:15:00  resumed 12.00 km away
      Day: 1 trip, 2.40 km, driving 0:04:00, stopped 0:11:00 (idling 0:11:00), gaps 23:45:00

    Wed 2026-12-02 UTC
      00:00:00-00:15:00  gap    0:15:00  resumed 12.00 km away (counted)
      00:15:00-00:20:00  stop   0:05:00  52.12942, 5.00000 (idling 0:05:00)
      00:20:00-24:00:00  gap   23:40:00
      Day: 0 trips, 12.00 km (12.00 km unseen), driving 0:00:00, stopped 0:05:00 (idling 0:05:00), gaps 23:55:00

    In all: 1 trip, 14.40 km (12.00 km unseen), driving 0:04:00, stopped 0:16:00 (idling 0:16:00), gaps 47:40:00

    == Recurring places: 0 ==

    == Discarded: 0 ==

    """
  expect_output(unseen_at_midnight(), expected, no_addresses, " --count-gaps")
}

test "a gap over midnight is counted on neither day without --count-gaps" with scenarios {
  expected = """
    == Logbook of Van 1 ==

    Tue 2026-12-01 UTC
      00:00:00-23:30:00  gap   23:30:00
      23:30:00-23:34:00  stop   0:04:00  52.00000, 5.00000 (idling 0:04:00)
      23:34:00-23:38:00  trip   0:04:00  2.40 km
      23:38:00-23:45:00  stop   0:07:00  52.02157, 5.00000 (idling 0:07:00)
      23:45:00-24:00:00  gap    0:15:00  resumed 12.00 km away
      Day: 1 trip, 2.40 km, driving 0:04:00, stopped 0:11:00 (idling 0:11:00), gaps 23:45:00

    Wed 2026-12-02 UTC
      00:00:00-00:15:00  gap    0:15:00  resumed 12.00 km away
      00:15:00-00:20:00  stop   0:05:00  52.12942, 5.00000 (idling 0:05:00)
      00:20:00-24:00:00  gap   23:40:00
      Day: 0 trips, 0.00 km, driving 0:00:00, stopped 0:05:00 (idling 0:05:00), gaps 23:55:00

    In all: 1 trip, 2.40 km, driving 0:04:00, stopped 0:16:00 (idling 0:16:00), gaps 47:40:00

    == Recurring places: 0 ==

    == Discarded: 0 ==

    """
  expect_output(unseen_at_midnight(), expected, no_addresses)
}

test "a gap that ends at midnight in --zone is counted on the day before" with scenarios {
  expected = """
    van,date,kind,start,end,seconds,metres,idling_seconds,unseen_metres,place,lat,lon,guessed
    Van 1,2026-12-01,gap,2026-12-01T00:00:00+01:00,2026-12-01T23:30:00+01:00,84600,0,,,,,,
    Van 1,2026-12-01,stop,2026-12-01T23:30:00+01:00,2026-12-01T23:40:00+01:00,600,0,600,,,52.00000,5.00000,false
    Van 1,2026-12-01,gap,2026-12-01T23:40:00+01:00,2026-12-02T00:00:00+01:00,1200,5000,,5000,,,,
    Van 1,2026-12-02,stop,2026-12-02T00:00:00+01:00,2026-12-02T00:05:00+01:00,300,0,300,,,52.04494,5.00000,false
    Van 1,2026-12-02,gap,2026-12-02T00:05:00+01:00,2026-12-03T00:00:00+01:00,86100,0,,,,,,
    Van 2,2026-12-01,gap,2026-12-01T00:00:00+01:00,2026-12-01T23:30:00+01:00,84600,0,,,,,,
    Van 2,2026-12-01,stop,2026-12-01T23:30:00+01:00,2026-12-01T23:40:00+01:00,600,0,600,,,52.00000,5.00000,false
    Van 2,2026-12-01,gap,2026-12-01T23:40:00+01:00,2026-12-02T00:00:00+01:00,1200,0,,7000,,,,
    Van 2,2026-12-02,gap,2026-12-02T00:00:00+01:00,2026-12-02T00:10:00+01:00,600,7000,,7000,,,,
    Van 2,2026-12-02,stop,2026-12-02T00:10:00+01:00,2026-12-02T00:15:00+01:00,300,0,300,,,52.06291,5.00000,false
    Van 2,2026-12-02,gap,2026-12-02T00:15:00+01:00,2026-12-03T00:00:00+01:00,85500,0,,,,,,

    """
  var rows = ""
  for (van, resumed, north) in [(1, 54_000, 5000), (2, 54_600, 7000)] {
    rows += key_turns([52_200], van) + seen(52_200, still(11, 0), van: van)
    rows += seen(resumed, still(6, north), van: van)
  }

  expect_output(rows, expected, no_addresses, " --count-gaps --csv logbook --zone Europe/Amsterdam")
}

test "a gap still counts if it ends at midnight, after days that are left out" with scenarios {
  rows = headings + seen(0, still(5, 0)) + seen(57_600 + 40 * 86_400, still(5, 9000))
  with_files([], () => {
    printed = run_command("- --count-gaps", input: rows).stdout
    expect printed.contains("  08:04:00-24:00:00  gap   15:56:00  resumed 9.00 km away (counted)\n")
    expect printed.contains("In all: 0 trips, 9.00 km (9.00 km unseen), ")
  })
}

test "a jump of 5 km in a minute is shown beside its gap, and isn't counted" with scenarios {
  rows = headings + key_turns([0]) + seen(0, still(15, 0) + still(15, 5000))
  with_files([], () => {
    printed = run_command("- --count-gaps", input: rows)
    expect printed.stdout.contains("resumed 5.00 km away\n")
    expect printed == run_command("-", input: rows)
  })
}

test "a parked van's signal that wakes 700 m off, and comes back, adds no distance" with scenarios {
  rows = headings
    + key_turns([0, 240, 9000])
    + seen(0, still(8, 0))
    + seen(1800, [700, 700, 700, 0, 0], interval: 1200)
    + seen(9000, still(5, 0))
  with_files([], () => {
    printed = run_command("- --count-gaps", input: rows)
    expect printed.stdout.count("resumed 0.70 km away\n") == 2
    expect printed == run_command("-", input: rows)
  })
}

test "a drive whose `on` was lost counts, from a stop that the van was driven to" with scenarios {
  rows = key_turns([0, 550])
    + seen(0, out_of_the_depot() + still(6, 3338))
    + seen(2400, [12_351, 13_018, 13_686] + still(5, 14_353))
  entries = """
    08:00:00-08:04:00  stop   0:04:00  52.00000, 5.00000 (idling 0:04:00)
    08:04:00-08:09:00  trip   0:05:00  3.34 km
    08:09:00-08:14:00  stop   0:05:00  52.03000, 5.00000 (idling 0:00:10)
    08:14:00-08:40:00  gap    0:26:00  resumed 9.01 km away (counted)
    08:40:00-08:43:00  trip   0:03:00  2.00 km
    08:43:00-08:47:00  stop   0:04:00  52.12900, 5.00000
    08:47:00-24:00:00  gap   15:13:00
    """
  totals = "2 trips, 14.35 km (9.01 km unseen), driving 0:08:00, stopped 0:13:00 (idling 0:04:10), "
    + "gaps 23:39:00"
  expect_output(rows, one_day(entries, totals), no_addresses, " --count-gaps")
}

test "a gap that the tracker slept through isn't counted from a stop that the van was towed to"
    with scenarios {
  rows = key_turns([0, 120])
    + seen(0, out_of_the_depot() + still(6, 3338))
    + seen(2400, [12_351, 13_018, 13_686] + still(5, 14_353))
  entries = """
    08:00:00-08:04:00  stop   0:04:00  52.00000, 5.00000 (idling 0:02:00)
    08:04:00-08:09:00  trip   0:05:00  3.34 km
    08:09:00-08:14:00  stop   0:05:00  52.03000, 5.00000
    08:14:00-08:40:00  gap    0:26:00  resumed 9.01 km away
    08:40:00-08:43:00  trip   0:03:00  2.00 km
    08:43:00-08:47:00  stop   0:04:00  52.12900, 5.00000
    08:47:00-24:00:00  gap   15:13:00
    """
  totals = "2 trips, 5.34 km, driving 0:08:00, stopped 0:13:00 (idling 0:02:00), gaps 23:39:00"
  expect_output(rows, one_day(entries, totals), no_addresses, " --count-gaps")
}
