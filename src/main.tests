// These tests run the real main on a simulated machine. Those in commands/ do too, by subject.

import csv
import server/scenarios { CommandResult, run_command }
import ./commands/rows { seen, still }
import ./commands/runs { expect_output }
import ./commands/towns { no_addresses }

// 0.009 degrees of latitude is a kilometre here. The van halts for a minute on its way out.
const morning = """
  van,time,lat,lon,ignition
  Ada,2026-12-01T07:00:00Z,52.0000,5.0,on
  Ada,2026-12-01T07:02:00Z,52.0001,5.0,
  Ada,2026-12-01T07:04:00Z,52.0000,5.0,
  Ada,2026-12-01T07:05:00Z,52.0090,5.0,
  Ada,2026-12-01T07:06:00Z,52.0090,5.0,
  Ada,2026-12-01T07:06:30Z,53.5000,5.0,
  Ada,2026-12-01T07:07:00Z,52.0180,5.0,
  Ada,2026-12-01T07:08:00Z,52.0270,5.0,off
  Ada,2026-12-01T08:00:00Z,52.0270,5.0,on
  Ada,yesterday,52.0270,5.0,
  Ada,2026-12-01T09:00:00Z,52.0000,5.0,off
  Ada,2026-12-01T09:30:00Z,52.0000,5.0,
  """

const no_ignition = """
  van,time,lat,lon
  Bea,2026-12-01 23:55,52,5
  Bea,2026-12-02 00:05,52,5
  """

pub fn with_files(files: [(Str, [u8])], scene: fn()) {
  scenarios.run(main, autostart: false, files: files, scene)
}

fn with_tool(scene: fn()) {
  files: [(Str, [u8])] = [
    ("a.csv", morning),
    ("b.csv", no_ignition),
    ("bad.csv", "van,lat\n"),
    ("known.csv", "name,lat,lon\nDepot,52,5\nBakery,52.0275,5\n"),
    ("typo.csv", "name,lat,lon\nDepot,52;5\n"),
  ]
  with_files(files, scene)
}

test "a morning's records become a logbook" with scenarios {
  expected = """
    == Logbook of Ada ==

    Tue 2026-12-01 CET
      00:00:00-08:00:00  gap    8:00:00
      08:00:00-08:04:00  stop   0:04:00  52.00000, 5.00000 (idling 0:04:00)
      08:04:00-08:08:00  trip   0:04:00  3.00 km
      08:08:00-09:00:00  stop   0:52:00  52.02700, 5.00000
      09:00:00-10:00:00  gap    1:00:00  resumed 3.00 km away
      10:00:00-10:30:00  stop   0:30:00  52.00000, 5.00000
      10:30:00-24:00:00  gap   13:30:00
      Day: 1 trip, 3.00 km, driving 0:04:00, stopped 1:26:00 (idling 0:04:00), gaps 22:30:00

    In all: 1 trip, 3.00 km, driving 0:04:00, stopped 1:26:00 (idling 0:04:00), gaps 22:30:00

    == Recurring places: 0 ==

    == Discarded: 2 ==
      a.csv:7   Ada  2026-12-01 08:06:30  the van couldn't have got there and on in the time
      a.csv:11  Ada                       the time can't be read

    """

  with_tool(() => {
    expect run_command("a.csv --zone Europe/Berlin") == CommandResult { stdout: expected }
  })
}

test "every van gets every day, and idling is unknown without ignition events" with scenarios {
  with_tool(() => {
    lines = run_command("b.csv -", input: morning).stdout.lines().map(line => copy line)
    expect lines.filter(line => line.starts_with("==")) == [
      "== Logbook of Ada ==",
      "== Logbook of Bea ==",
      "== Recurring places: 1 ==",
      "== Discarded: 2 ==",
    ]
    expect lines.count(line => line == "Wed 2026-12-02 UTC") == 2
    expect lines.has("  00:00:00-24:00:00  gap  24:00:00")
    expect lines.has(
      "In all: 0 trips, 0.00 km, driving 0:00:00, stopped 0:10:00 (idling unknown), gaps 47:50:00"
    )
  })
}

test "a place that the vans return to is named in their logbooks" with scenarios {
  with_tool(() => {
    printed = run_command("a.csv b.csv").stdout
    expect printed.contains("  Place 1  52.00000, 5.00000  3 visits  2 vans  stopped 0:44:00\n")
    expect printed.contains("  23:55:00-24:00:00  stop   0:05:00  Place 1\n")
    expect run_command("a.csv b.csv --min-visits 4").stdout.contains("Recurring places: 0")
  })
}

test "stops at known addresses get their names" with scenarios {
  with_tool(() => {
    printed = run_command("a.csv b.csv --addresses known.csv").stdout
    expect printed.contains("== Recurring places: 1 ==\n  Depot  52.00000, 5.00000  3 visits")
    expect printed.contains("  07:08:00-08:00:00  stop   0:52:00  Bakery\n")
    expect run_command("a.csv --addresses typo.csv") == CommandResult {
      exit_code: 1,
      stderr: "trips: typo.csv: line 2: the line doesn't have one cell for each column\n",
    }
  })
}

test "the logbook can be printed as CSV" with scenarios {
  expected = """
    van,date,kind,start,end,seconds,metres,idling_seconds,unseen_metres,place,lat,lon,guessed
    Ada,2026-12-01,gap,2026-12-01T00:00:00+01:00,2026-12-01T08:00:00+01:00,28800,0,,,,,,
    Ada,2026-12-01,stop,2026-12-01T08:00:00+01:00,2026-12-01T08:04:00+01:00,240,0,240,,Depot,52.00000,5.00000,false
    Ada,2026-12-01,trip,2026-12-01T08:04:00+01:00,2026-12-01T08:08:00+01:00,240,3004,,,Bakery,52.02700,5.00000,false
    Ada,2026-12-01,stop,2026-12-01T08:08:00+01:00,2026-12-01T09:00:00+01:00,3120,0,0,,Bakery,52.02700,5.00000,false
    Ada,2026-12-01,gap,2026-12-01T09:00:00+01:00,2026-12-01T10:00:00+01:00,3600,0,,3004,,,,
    Ada,2026-12-01,stop,2026-12-01T10:00:00+01:00,2026-12-01T10:30:00+01:00,1800,0,0,,Depot,52.00000,5.00000,false
    Ada,2026-12-01,gap,2026-12-01T10:30:00+01:00,2026-12-02T00:00:00+01:00,48600,0,,,,,,

    """

  with_tool(() => {
    expect run_command("a.csv --addresses known.csv --zone Europe/Berlin --csv logbook")
      == CommandResult {
        stdout: expected,
        stderr: "trips: discarded 2, which --csv discarded lists\n",
      }
  })
}

test "the places and the discarded readings can be printed as CSV" with scenarios {
  with_tool(() => {
    expect run_command("a.csv b.csv --csv places").stdout
      == "name,lat,lon,known,visits,vans,seconds\nPlace 1,52.00000,5.00000,false,3,2,2640\n"
    expect run_command("b.csv a.csv --csv discarded").stdout == """
      file,line,van,time,reason,explanation
      a.csv,7,Ada,2026-12-01T07:06:30+00:00,jump,the van couldn't have got there and on in the time
      a.csv,11,Ada,,bad_time,the time can't be read

      """
  })
}

test "a van's name can't be a formula in CSV, or put control codes in the report" with scenarios {
  rows =
    "van,time,lat,lon\n=1+1\u{1b},2026-12-01T07:00Z,-33,-70\n=1+1\u{1b},2026-12-01T07:05Z,-33,-70"
  with_tool(() => {
    stop = csv.rows(run_command("- --csv logbook", input: rows).stdout, ',')[2]
    expect stop[0] == "'=1+1\u{1b}"
    expect stop[5..].join(",") == "300,0,,,,-33.00000,-70.00000,false"
    expect not run_command("-", input: rows).stdout.contains("\u{1b}")
  })
}

test "each threshold can be changed" with scenarios {
  with_tool(() => {
    expect run_command("a.csv --min-stop 5m").stdout.contains("(idling 0:00:00)")
    expect run_command("b.csv --max-silence 9m").stdout.contains("gaps 48:00:00")
    expect run_command("a.csv --drift 2000").stdout.contains("0 trips")
    expect run_command("a.csv --max-speed 30").stdout.contains("Discarded: 5")
  })
}

test "a file that can't be used ends the run, and nothing is printed" with scenarios {
  with_tool(() => {
    expect run_command("a.csv bad.csv")
      == CommandResult { exit_code: 1, stderr: "trips: bad.csv: there's no time column\n" }
    expect run_command("none.csv")
      == CommandResult { exit_code: 1, stderr: "trips: none.csv: no such file or folder\n" }
  })
}

test "a wrong command line is refused" with scenarios {
  with_tool(() => {
    for command in ["", "a.csv --zone Mars", "a.csv --min-stop 1s", "a.csv --drift 0"] {
      expect run_command(command).exit_code == 2
    }
  })
}

test "a stop in which the clocks go back has its real length, on a day of 25 hours" with scenarios {
  rows = """
    van,time,lat,lon
    V,2026-10-25T00:50:00Z,52,5
    V,2026-10-25T01:00:00Z,52,5
    V,2026-10-25T01:10:00Z,52,5
    """
  expected = """
    van,date,kind,start,end,seconds,metres,idling_seconds,unseen_metres,place,lat,lon,guessed
    V,2026-10-25,gap,2026-10-25T00:00:00+02:00,2026-10-25T02:50:00+02:00,10200,0,,,,,,
    V,2026-10-25,stop,2026-10-25T02:50:00+02:00,2026-10-25T02:10:00+01:00,1200,0,,,,52.00000,5.00000,false
    V,2026-10-25,gap,2026-10-25T02:10:00+01:00,2026-10-26T00:00:00+01:00,78600,0,,,,,,

    """
  with_files([("vans.csv", rows)], () => {
    expect run_command("vans.csv --zone Europe/Amsterdam --csv logbook")
      == CommandResult { stdout: expected }
  })
}

test "several thresholds can be changed at once" with scenarios {
  rows = seen(0, still(3, 0) + [668, 1335, 2003, 2003, 1335, 668, 0]) + seen(1440, [0, 0, 1335])
  expected = """
    == Logbook of Van 1 ==

    Tue 2026-12-01 UTC
      00:00:00-08:00:00  gap    8:00:00
      08:00:00-08:02:00  stop   0:02:00  Place 1
      08:02:00-08:05:00  trip   0:03:00  2.00 km
      08:05:00-08:06:00  stop   0:01:00  52.01800, 5.00000
      08:06:00-08:09:00  trip   0:03:00  2.00 km
      08:09:00-08:25:00  stop   0:16:00  Place 1
      08:25:00-24:00:00  gap   15:35:00
      Day: 2 trips, 4.01 km, driving 0:06:00, stopped 0:19:00 (idling unknown), gaps 23:35:00

    In all: 2 trips, 4.01 km, driving 0:06:00, stopped 0:19:00 (idling unknown), gaps 23:35:00

    == Recurring places: 1 ==
      Place 1  52.00000, 5.00000  2 visits  1 van  stopped 0:18:00

    == Discarded: 1 ==
      vans.csv:14  Van 1  2026-12-01 08:26:00  the van couldn't have got there and on in the time

    """
  options = " --min-stop 1m --max-silence 20m --max-speed 60 --min-visits 2"
  expect_output(rows, expected, no_addresses, options)
}

test "a bad radius ends the run, and its line's number counts the blank lines" with scenarios {
  known = "name,lat,lon,radius\nDepot,52,5,\n\nShop,52.081,5,0\n"
  with_files([("a.csv", morning), ("known.csv", known)], () => {
    expect run_command("a.csv --addresses known.csv") == CommandResult {
      exit_code: 1,
      stderr: "trips: known.csv: line 4: "
        + "the radius must be a whole number of metres, from 1 to 100000\n",
    }
  })
}
