// These tests run the real main on a simulated machine. Those in commands/ do too, by subject.

import csv
import server/scenarios { CommandResult, run_command }
import ./commands/rows { headings, key_turns, seen, still }
import ./commands/runs { check_plan, expect_output, one_day, plan_of, with_plan }
import ./commands/towns { no_addresses, out_of_the_depot }

// 0.009 degrees of latitude is a kilometre here. The van halts for a minute on its way out.
const morning = """
  van,time,lat,lon,ignition
  Ada,2026-12-01T07:00:00Z,52.0000,5.0,on
  Ada,2026-12-01T07:02:00Z,52.0001,5.0,
  Ada,2026-12-01T07:04:00Z,52.0000,5.0,
  Ada,2026-12-01T07:05:00Z,52.0090,5.0,
  Ada,2026-12-01T07:06:00Z,52.0090,5.0,
  Ada,2026-12-01T07:06:30Z,53.5000,5.0,
  Ada,2026-12-01T07:07:00Z,52.0180,5.0,
  Ada,2026-12-01T07:08:00Z,52.0270,5.0,off
  Ada,2026-12-01T08:00:00Z,52.0270,5.0,on
  Ada,yesterday,52.0270,5.0,
  Ada,2026-12-01T09:00:00Z,52.0000,5.0,off
  Ada,2026-12-01T09:30:00Z,52.0000,5.0,
  """

const no_ignition = """
  van,time,lat,lon
  Bea,2026-12-01 23:55,52,5
  Bea,2026-12-02 00:05,52,5
  """

pub fn with_files(files: [(Str, [u8])], scene: fn()) {
  scenarios.run(main, autostart: false, files: files, scene)
}

fn with_tool(scene: fn()) {
  files: [(Str, [u8])] = [
    ("a.csv", morning),
    ("b.csv", no_ignition),
    ("bad.csv", "van,lat\n"),
    ("known.csv", "name,lat,lon\nDepot,52,5\nBakery,52.0275,5\n"),
    ("typo.csv", "name,lat,lon\nDepot,52;5\n"),
  ]
  with_files(files, scene)
}

test "a morning's records become a logbook" with scenarios {
  expected = """
    == Logbook of Ada ==

    Tue 2026-12-01 CET
      00:00:00-08:00:00  gap    8:00:00
      08:00:00-08:04:00  stop   0:04:00  52.00000, 5.00000 (idling 0:04:00)
      08:04:00-08:08:00  trip   0:04:00  3.00 km
      08:08:00-09:00:00  stop   0:52:00  52.02700, 5.00000
      09:00:00-10:00:00  gap    1:00:00  resumed 3.00 km away
      10:00:00-10:30:00  stop   0:30:00  52.00000, 5.00000
      10:30:00-24:00:00  gap   13:30:00
      Day: 1 trip, 3.00 km, driving 0:04:00, stopped 1:26:00 (idling 0:04:00), gaps 22:30:00

    In all: 1 trip, 3.00 km, driving 0:04:00, stopped 1:26:00 (idling 0:04:00), gaps 22:30:00

    == Recurring places: 0 ==

    == Discarded: 2 ==
      a.csv:7   Ada  2026-12-01 08:06:30  the van couldn't have got there and on in the time
      a.csv:11  Ada                       the time can't be read

    """

  with_tool(() => {
    expect run_command("a.csv --zone Europe/Berlin") == CommandResult { stdout: expected }
  })
}

test "every van gets every day, and idling is unknown without ignition events" with scenarios {
  with_tool(() => {
    lines = run_command("b.csv -", input: morning).stdout.lines().map(line => copy line)
    expect lines.filter(line => line.starts_with("==")) == [
      "== Logbook of Ada ==",
      "== Logbook of Bea ==",
      "== Recurring places: 1 ==",
      "== Discarded: 2 ==",
    ]
    expect lines.count(line => line == "Wed 2026-12-02 UTC") == 2
    expect lines.has("  00:00:00-24:00:00  gap  24:00:00")
    expect lines.has(
      "In all: 0 trips, 0.00 km, driving 0:00:00, stopped 0:10:00 (idling unknown), gaps 47:50:00"
    )
  })
}

test "a place that the vans return to is named in their logbooks" with scenarios {
  with_tool(() => {
    printed = run_command("a.csv b.csv").stdout
    expect printed.contains("  Place 1  52.00000, 5.00000  3 visits  2 vans  stopped 0:44:00\n")
    expect printed.contains("  23:55:00-24:00:00  stop   0:05:00  Place 1\n")
    expect run_command("a.csv b.csv --min-visits 4").stdout.contains("Recurring places: 0")
  })
}

test "stops at known addresses get their names" with scenarios {
  with_tool(() => {
    printed = run_command("a.csv b.csv --addresses known.csv").stdout
    expect printed.contains("== Recurring places: 1 ==\n  Depot  52.00000, 5.00000  3 visits")
    expect printed.contains("  07:08:00-08:00:00  stop   0:52:00  Bakery\n")
    expect run_command("a.csv --addresses typo.csv") == CommandResult {
      exit_code: 1,
      stderr: "trips: typo.csv: line 2: the line doesn't have one cell for each column\n",
    }
  })
}

test "the logbook can be printed as CSV" with scenarios {
  expected = """
    van,date,kind,start,end,seconds,metres,idling_seconds,unseen_metres,place,lat,lon,guessed
    Ada,2026-12-01,gap,2026-12-01T00:00:00+01:00,2026-12-01T08:00:00+01:00,28800,0,,,,,,
    Ada,2026-12-01,stop,2026-12-01T08:00:00+01:00,2026-12-01T08:04:00+01:00,240,0,240,,Depot,52.00000,5.00000,false
    Ada,2026-12-01,trip,2026-12-01T08:04:00+01:00,2026-12-01T08:08:00+01:00,240,3004,,,Bakery,52.02700,5.00000,false
    Ada,2026-12-01,stop,2026-12-01T08:08:00+01:00,2026-12-01T09:00:00+01:00,3120,0,0,,Bakery,52.02700,5.00000,false
    Ada,2026-12-01,gap,2026-12-01T09:00:00+01:00,2026-12-01T10:00:00+01:00,3600,0,,3004,,,,
    Ada,2026-12-01,stop,2026-12-01T10:00:00+01:00,2026-12-01T10:30:00+01:00,1800,0,0,,Depot,52.00000,5.00000,false
    Ada,2026-12-01,gap,2026-12-01T10:30:00+01:00,2026-12-02T00:00:00+01:00,48600,0,,,,,,

    """

  with_tool(() => {
    expect run_command("a.csv --addresses known.csv --zone Europe/Berlin --csv logbook")
      == CommandResult {
        stdout: expected,
        stderr: "trips: discarded 2, which --csv discarded lists\n",
      }
  })
}

test "the places and the discarded readings can be printed as CSV" with scenarios {
  with_tool(() => {
    expect run_command("a.csv b.csv --csv places").stdout
      == "name,lat,lon,known,visits,vans,seconds\nPlace 1,52.00000,5.00000,false,3,2,2640\n"
    expect run_command("b.csv a.csv --csv discarded").stdout == """
      file,line,van,time,reason,explanation
      a.csv,7,Ada,2026-12-01T07:06:30+00:00,jump,the van couldn't have got there and on in the time
      a.csv,11,Ada,,bad_time,the time can't be read

      """
  })
}

test "a van's name can't be a formula in CSV, or put control codes in the report" with scenarios {
  rows =
    "van,time,lat,lon\n=1+1\u{1b},2026-12-01T07:00Z,-33,-70\n=1+1\u{1b},2026-12-01T07:05Z,-33,-70"
  with_tool(() => {
    stop = csv.rows(run_command("- --csv logbook", input: rows).stdout, ',')[2]
    expect stop[0] == "'=1+1\u{1b}"
    expect stop[5..].join(",") == "300,0,,,,-33.00000,-70.00000,false"
    expect not run_command("-", input: rows).stdout.contains("\u{1b}")
  })
}

test "each threshold can be changed" with scenarios {
  with_tool(() => {
    expect run_command("a.csv --min-stop 5m").stdout.contains("(idling 0:00:00)")
    expect run_command("b.csv --max-silence 9m").stdout.contains("gaps 48:00:00")
    expect run_command("a.csv --drift 2000").stdout.contains("0 trips")
    expect run_command("a.csv --max-speed 30").stdout.contains("Discarded: 5")
  })
}

test "a file that can't be used ends the run, and nothing is printed" with scenarios {
  with_tool(() => {
    expect run_command("a.csv bad.csv")
      == CommandResult { exit_code: 1, stderr: "trips: bad.csv: there's no time column\n" }
    expect run_command("none.csv")
      == CommandResult { exit_code: 1, stderr: "trips: none.csv: no such file or folder\n" }
  })
}

test "a wrong command line is refused" with scenarios {
  with_tool(() => {
    for command in ["", "a.csv --zone Mars", "a.csv --min-stop 1s", "a.csv --drift 0"] {
      expect run_command(command).exit_code == 2
    }
  })
}

const school_run = "name,lat,lon\nDepot,52,5\nBakery,52.053924,5\nSchool,52.129418,5\n"

// The van passes the bakery in a spot with no coverage.
fn through_dead_spot() -> Text {
  key_turns([0])
    + seen(0, still(5, 0) + [600, 1200, 1800, 2400])
    + seen(1380, [11_400, 12_000, 12_600, 13_200, 13_800] + still(5, 14_400))
}

fn dead_spot_day() -> Text {
  entries = """
    08:00:00-08:04:00  stop   0:04:00  Depot (idling 0:04:00)
    08:04:00-08:08:00  trip   0:04:00  2.40 km
    08:08:00-08:23:00  gap    0:15:00  resumed 9.00 km away (counted)
    08:23:00-08:28:00  trip   0:05:00  3.00 km
    08:28:00-08:32:00  stop   0:04:00  School (idling 0:04:00)
    08:32:00-24:00:00  gap   15:28:00
    """
  one_day(
    entries,
    "2 trips, 14.40 km (9.00 km unseen), driving 0:09:00, stopped 0:08:00 (idling 0:08:00), "
      + "gaps 23:43:00",
  )
}

test "--count-gaps adds the line across a gap to the distance, and no trip or driving time"
    with scenarios {
  expect_output(through_dead_spot(), dead_spot_day(), school_run, " --count-gaps")
}

test "a delivery in a counted gap is still unknown, and identical ones each count" with scenarios {
  results = """
    == Deliveries: 3 ==
      Van 1  Bakery  2026-12-01 08:05:00  unknown
      Van 1  School  2026-12-01 08:20:00  on time  08:28:00-08:32:00
      Van 1  School  2026-12-01 08:20:00  on time  08:28:00-08:32:00
      In all: 2 on time, 0 early, 0 late, 0 doubtful, 1 unknown, 0 passed, 0 missed
    """
  deliveries = ["Bakery 08:05 08:25", "School 08:20 08:30", "School 08:20 08:30"]
  with_plan(through_dead_spot(), school_run, plan_of(deliveries), () => {
    expect run_command("{check_plan} --count-gaps")
      == CommandResult { stdout: "{results}\n\n{dead_spot_day()}" }
  })
}

// The van moves 3 km, 80 m, 300 m and 900 m, and is never seen on the road.
fn unseen_hops() -> Text {
  var rows = key_turns([0]) + seen(0, still(5, 0))
  for at, north in [3000, 3080, 3380, 4280] { rows += seen(1200 + 1200 * at, still(6, north)) }
  rows
}

test "in CSV, a counted gap has its metres, and one of 80 m has none" with scenarios {
  expected = """
    van,date,kind,start,end,seconds,metres,idling_seconds,unseen_metres,place,lat,lon,guessed
    Van 1,2026-12-01,gap,2026-12-01T00:00:00+00:00,2026-12-01T08:00:00+00:00,28800,0,,,,,,
    Van 1,2026-12-01,stop,2026-12-01T08:00:00+00:00,2026-12-01T08:04:00+00:00,240,0,240,,,52.00000,5.00000,false
    Van 1,2026-12-01,gap,2026-12-01T08:04:00+00:00,2026-12-01T08:20:00+00:00,960,3000,,3000,,,,
    Van 1,2026-12-01,stop,2026-12-01T08:20:00+00:00,2026-12-01T08:25:00+00:00,300,0,300,,,52.02696,5.00000,false
    Van 1,2026-12-01,gap,2026-12-01T08:25:00+00:00,2026-12-01T08:40:00+00:00,900,0,,80,,,,
    Van 1,2026-12-01,stop,2026-12-01T08:40:00+00:00,2026-12-01T08:45:00+00:00,300,0,300,,,52.02768,5.00000,false
    Van 1,2026-12-01,gap,2026-12-01T08:45:00+00:00,2026-12-01T09:00:00+00:00,900,300,,300,,,,
    Van 1,2026-12-01,stop,2026-12-01T09:00:00+00:00,2026-12-01T09:05:00+00:00,300,0,300,,,52.03038,5.00000,false
    Van 1,2026-12-01,gap,2026-12-01T09:05:00+00:00,2026-12-01T09:20:00+00:00,900,900,,900,,,,
    Van 1,2026-12-01,stop,2026-12-01T09:20:00+00:00,2026-12-01T09:25:00+00:00,300,0,300,,,52.03847,5.00000,false
    Van 1,2026-12-01,gap,2026-12-01T09:25:00+00:00,2026-12-02T00:00:00+00:00,52500,0,,,,,,

    """
  expect_output(unseen_hops(), expected, no_addresses, " --count-gaps --csv logbook")
}

test "a gap only counts if its line is over twice --drift" with scenarios {
  entries = """
    08:00:00-08:04:00  stop   0:04:00  52.00000, 5.00000 (idling 0:04:00)
    08:04:00-08:20:00  gap    0:16:00  resumed 3.00 km away (counted)
    08:20:00-08:25:00  stop   0:05:00  52.02696, 5.00000 (idling 0:05:00)
    08:25:00-08:40:00  gap    0:15:00
    08:40:00-08:45:00  stop   0:05:00  52.02768, 5.00000 (idling 0:05:00)
    08:45:00-09:00:00  gap    0:15:00  resumed 0.30 km away
    09:00:00-09:05:00  stop   0:05:00  52.03038, 5.00000 (idling 0:05:00)
    09:05:00-09:20:00  gap    0:15:00  resumed 0.90 km away (counted)
    09:20:00-09:25:00  stop   0:05:00  52.03847, 5.00000 (idling 0:05:00)
    09:25:00-24:00:00  gap   14:35:00
    """
  totals = "0 trips, 3.90 km (3.90 km unseen), driving 0:00:00, stopped 0:24:00 (idling 0:24:00), "
    + "gaps 23:36:00"
  expect_output(unseen_hops(), one_day(entries, totals), no_addresses, " --count-gaps --drift 200")
}

test "a counted gap says so, even if it's under 100 m" with scenarios {
  with_files([], () => {
    for (drift, details) in [(39, "  resumed 0.08 km away (counted)"), (41, "")] {
      printed =
        run_command("- --count-gaps --drift {drift}", input: headings + unseen_hops()).stdout
      expect printed.lines().has("  08:25:00-08:40:00  gap    0:15:00{details}")
    }
  })
}

// From 23:30. The van moves 12 km in a gap from 23:45 to 00:15.
fn unseen_at_midnight() -> Text {
  key_turns([55_800])
    + seen(55_800, still(5, 0) + [600, 1200, 1800] + still(8, 2400))
    + seen(58_500, still(6, 14_400))
}

test "a gap over midnight is counted on the second day alone" with scenarios {
  expected = """
    == Logbook of Van 1 ==

    Tue 2026-12-01 UTC
      00:00:00-23:30:00  gap   23:30:00
      23:30:00-23:34:00  stop   0:04:00  52.00000, 5.00000 (idling 0:04:00)
      23:34:00-23:38:00  trip   0:04:00  2.40 km
      23:38:00-23:45:00  stop   0:07:00  52.02157, 5.00000 (idling 0:07:00)
      23:45:00-24:00:00  gap    0:15:00  resumed 12.00 km away
      Day: 1 trip, 2.40 km, driving 0:04:00, stopped 0:11:00 (idling 0:11:00), gaps 23:45:00

    Wed 2026-12-02 UTC
      00:00:00-00:15:00  gap    0:15:00  resumed 12.00 km away (counted)
      00:15:00-00:20:00  stop   0:05:00  52.12942, 5.00000 (idling 0:05:00)
      00:20:00-24:00:00  gap   23:40:00
      Day: 0 trips, 12.00 km (12.00 km unseen), driving 0:00:00, stopped 0:05:00 (idling 0:05:00), gaps 23:55:00

    In all: 1 trip, 14.40 km (12.00 km unseen), driving 0:04:00, stopped 0:16:00 (idling 0:16:00), gaps 47:40:00

    == Recurring places: 0 ==

    == Discarded: 0 ==

    """
  expect_output(unseen_at_midnight(), expected, no_addresses, " --count-gaps")
}

test "a gap over midnight is counted on neither day without --count-gaps" with scenarios {
  expected = """
    == Logbook of Van 1 ==

    Tue 2026-12-01 UTC
      00:00:00-23:30:00  gap   23:30:00
      23:30:00-23:34:00  stop   0:04:00  52.00000, 5.00000 (idling 0:04:00)
      23:34:00-23:38:00  trip   0:04:00  2.40 km
      23:38:00-23:45:00  stop   0:07:00  52.02157, 5.00000 (idling 0:07:00)
      23:45:00-24:00:00  gap    0:15:00  resumed 12.00 km away
      Day: 1 trip, 2.40 km, driving 0:04:00, stopped 0:11:00 (idling 0:11:00), gaps 23:45:00

    Wed 2026-12-02 UTC
      00:00:00-00:15:00  gap    0:15:00  resumed 12.00 km away
      00:15:00-00:20:00  stop   0:05:00  52.12942, 5.00000 (idling 0:05:00)
      00:20:00-24:00:00  gap   23:40:00
      Day: 0 trips, 0.00 km, driving 0:00:00, stopped 0:05:00 (idling 0:05:00), gaps 23:55:00

    In all: 1 trip, 2.40 km, driving 0:04:00, stopped 0:16:00 (idling 0:16:00), gaps 47:40:00

    == Recurring places: 0 ==

    == Discarded: 0 ==

    """
  expect_output(unseen_at_midnight(), expected, no_addresses)
}

test "a gap that ends at midnight in --zone is counted on the day before" with scenarios {
  expected = """
    van,date,kind,start,end,seconds,metres,idling_seconds,unseen_metres,place,lat,lon,guessed
    Van 1,2026-12-01,gap,2026-12-01T00:00:00+01:00,2026-12-01T23:30:00+01:00,84600,0,,,,,,
    Van 1,2026-12-01,stop,2026-12-01T23:30:00+01:00,2026-12-01T23:40:00+01:00,600,0,600,,,52.00000,5.00000,false
    Van 1,2026-12-01,gap,2026-12-01T23:40:00+01:00,2026-12-02T00:00:00+01:00,1200,5000,,5000,,,,
    Van 1,2026-12-02,stop,2026-12-02T00:00:00+01:00,2026-12-02T00:05:00+01:00,300,0,300,,,52.04494,5.00000,false
    Van 1,2026-12-02,gap,2026-12-02T00:05:00+01:00,2026-12-03T00:00:00+01:00,86100,0,,,,,,
    Van 2,2026-12-01,gap,2026-12-01T00:00:00+01:00,2026-12-01T23:30:00+01:00,84600,0,,,,,,
    Van 2,2026-12-01,stop,2026-12-01T23:30:00+01:00,2026-12-01T23:40:00+01:00,600,0,600,,,52.00000,5.00000,false
    Van 2,2026-12-01,gap,2026-12-01T23:40:00+01:00,2026-12-02T00:00:00+01:00,1200,0,,7000,,,,
    Van 2,2026-12-02,gap,2026-12-02T00:00:00+01:00,2026-12-02T00:10:00+01:00,600,7000,,7000,,,,
    Van 2,2026-12-02,stop,2026-12-02T00:10:00+01:00,2026-12-02T00:15:00+01:00,300,0,300,,,52.06291,5.00000,false
    Van 2,2026-12-02,gap,2026-12-02T00:15:00+01:00,2026-12-03T00:00:00+01:00,85500,0,,,,,,

    """
  var rows = ""
  for (van, resumed, north) in [(1, 54_000, 5000), (2, 54_600, 7000)] {
    rows += key_turns([52_200], van) + seen(52_200, still(11, 0), van: van)
    rows += seen(resumed, still(6, north), van: van)
  }

  expect_output(rows, expected, no_addresses, " --count-gaps --csv logbook --zone Europe/Amsterdam")
}

test "a gap still counts if it ends at midnight, after days that are left out" with scenarios {
  rows = headings + seen(0, still(5, 0)) + seen(57_600 + 40 * 86_400, still(5, 9000))
  with_files([], () => {
    printed = run_command("- --count-gaps", input: rows).stdout
    expect printed.contains("  08:04:00-24:00:00  gap   15:56:00  resumed 9.00 km away (counted)\n")
    expect printed.contains("In all: 0 trips, 9.00 km (9.00 km unseen), ")
  })
}

test "the metres of counted gaps are added before they're rounded" with scenarios {
  rows = List.filled_by(4, call => seen(1200 * call, still(5, 104 * call))).join("")
  with_files([], () => {
    printed = run_command("- --count-gaps", input: headings + rows).stdout
    expect printed.count("resumed 0.10 km away (counted)") == 3
    expect printed.count("0 trips, 0.31 km (0.31 km unseen), ") == 2
  })
}

test "a jump of 5 km in a minute is shown beside its gap, and isn't counted" with scenarios {
  rows = headings + key_turns([0]) + seen(0, still(15, 0) + still(15, 5000))
  with_files([], () => {
    printed = run_command("- --count-gaps", input: rows)
    expect printed.stdout.contains("resumed 5.00 km away\n")
    expect printed == run_command("-", input: rows)
  })
}

test "a parked van's signal that wakes 700 m off, and comes back, adds no distance" with scenarios {
  rows = headings
    + key_turns([0, 240, 9000])
    + seen(0, still(8, 0))
    + seen(1800, [700, 700, 700, 0, 0], interval: 1200)
    + seen(9000, still(5, 0))
  with_files([], () => {
    printed = run_command("- --count-gaps", input: rows)
    expect printed.stdout.count("resumed 0.70 km away\n") == 2
    expect printed == run_command("-", input: rows)
  })
}

test "a drive whose `on` was lost counts, from a stop that the van was driven to" with scenarios {
  rows = key_turns([0, 550])
    + seen(0, out_of_the_depot() + still(6, 3338))
    + seen(2400, [12_351, 13_018, 13_686] + still(5, 14_353))
  entries = """
    08:00:00-08:04:00  stop   0:04:00  52.00000, 5.00000 (idling 0:04:00)
    08:04:00-08:09:00  trip   0:05:00  3.34 km
    08:09:00-08:14:00  stop   0:05:00  52.03000, 5.00000 (idling 0:00:10)
    08:14:00-08:40:00  gap    0:26:00  resumed 9.01 km away (counted)
    08:40:00-08:43:00  trip   0:03:00  2.00 km
    08:43:00-08:47:00  stop   0:04:00  52.12900, 5.00000
    08:47:00-24:00:00  gap   15:13:00
    """
  totals = "2 trips, 14.35 km (9.01 km unseen), driving 0:08:00, stopped 0:13:00 (idling 0:04:10), "
    + "gaps 23:39:00"
  expect_output(rows, one_day(entries, totals), no_addresses, " --count-gaps")
}
