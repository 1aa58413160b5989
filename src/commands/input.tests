// What's made of each row of a tracker's file, whatever is wrong with it or with their order.

import csv
import server/scenarios { CommandResult, run_command }
import ../main { with_files }
import ../records { Reason }
import ./rows { after_eight, headings, seen, still }

// Each kind of row that a standing van's file may have, and why it's discarded, if it is.
table Flaw     | row: Str                     | reasons: Str {
  none_at_all  | "VAN,TIME,52,5,on"           | ""
  only_event   | "VAN,TIME,,,on"              | ""
  blank        | " "                          | ""
  open_quote   | `"VAN,TIME,52,5,`            | "malformed_row"
  short        | "VAN,TIME,52,5"              | "wrong_width"
  nameless     | ",TIME,52,5,"                | "no_van"
  timeless     | "VAN,noon,52,5,"             | "bad_time"
  skipped_hour | "VAN,2026-03-29 02:30,52,5," | "unclear_time"
  empty        | "VAN,TIME,,,"                | "empty_row"
  odd_ignition | "VAN,TIME,52,5,maybe"        | "bad_ignition"
  half_a_point | "VAN,TIME,52,,on"            | "bad_position"
  both_bad     | "VAN,TIME,0,0,maybe"         | "no_fix bad_ignition"
  repeated     | "VAN,LAST,52.0001,5,"        | "duplicate"
  far_off      | "VAN,TIME,53,5,"             | "jump"
  alone        | "VAN,TIME,52.003,5,"         | "stray"
}

// Which of two files a row is in, and which of two vans it's about.
type Flawed { flaw: Flaw, file: Either, van: Either }
type Either = Int where 0 <= it <= 1
type FlawedRows = List<Flawed> where it.size <= 16

// Each van has good readings for the first three minutes, and for two after each of the rows.
fn flawed_files(rows: [Flawed]) -> (List<Text>, List<(Int, Int, Reason)>) {
  var lines = List.filled(2, ["van,time,lat,lon,ignition"].map(it => copy it))
  var listed = List<(Int, Int, Reason)>()
  for minute in 0..4 + 3 * rows.size {
    time = after_eight(60 * minute)
    if minute < 4 or minute % 3 != 1 {
      for van in 0..2 { lines[minute % 2].push("{van},{time},52,5,") }
      continue
    }

    Flawed { flaw, file, van } = rows[minute / 3 - 1]
    last = after_eight(60 * minute - 60)
    lines[file].push(flaw.row.replace("VAN", "{van}").replace("TIME", time).replace("LAST", last))
    for name in flaw.reasons.words() {
      listed.push((file, lines[file].size, Reason.from_name(name) else panic("that's a reason")))
    }
  }

  (lines.map(it => it.join("\n")), listed.sorted_by(it => it.0))
}

test "each line that isn't used is printed with its reason, and no other is" (rows: FlawedRows)
    with scenarios {
  (texts, listed) = flawed_files(rows)
  files: [(Str, [u8])] = [("0.csv", texts[0]), ("1.csv", texts[1])]
  command = "0.csv 1.csv --zone Europe/Berlin"
  with_files(files, () => {
    sheet = csv.rows(run_command("{command} --csv discarded").stdout, ',')
    expect sheet[1..].map(row => "{row[0]} {row[1]} {row[4]}")
      == listed.map(((file, line, reason)) => "{file}.csv {line} {reason.name}")

    report = run_command(command).stdout
    printed = (report.cut_text("== Discarded: {listed.size} ==\n").1 else panic("{report}")).lines()
    expect printed.size == listed.size
    for at, (file, line, reason) in listed {
      expect printed[at].starts_with("  {file}.csv:{line} ")
        and printed[at].ends_with(reason.message)
    }

    // The rest were used, since each van stands from its first reading to its last.
    logged = run_command("{command} --csv logbook")
    stops = csv.rows(logged.stdout, ',').filter(row => row[2] == "stop")
    expect stops.map(row => row[5]) == List.filled(2, "{180 + 180 * rows.size}")
    expect logged.stderr.contains("discarded {listed.size},") == not listed.is_empty()
  })
}

// The van stands from 08:00 to 08:20, and these rows follow its readings.
fn idling_with(events: [Text]) -> Text {
  input = headings + seen(0, still(21, 0)) + events.join("\n")
  csv.rows(run_command("- --csv logbook", input: input).stdout, ',')[2][7]
}

test "an export that has the newest row first doesn't leave the engine running" with scenarios {
  events = ["08:01:00.8Z,,,off", "08:01:00.2Z,,,on", "08:00:00Z,,,on"]
  with_files([], () => {
    expect idling_with(events.map(it => "Van 1,2026-12-01T{it}")) == "60"
  })
}

// Few times make the events share a second.
type KeyTurn { minute: Few, tenth: Few, is_on: Bool }
type Few = Int where 0 <= it <= 3
type KeyTurns = List<KeyTurn> where 1 <= it.size <= 8

fn KeyTurn.row(self) -> Text { "Van 1,2026-12-01T08:0{@minute}:00.{@tenth}Z,,,{@is_on}" }

test "the latest ignition event holds, and only of two at one instant the last that's read" (
  turns: KeyTurns,
) with scenarios {
  minutes_on = List.filled_by(20, minute => {
    so_far = turns.filter(it => it.minute <= minute)
    so_far.sorted_by(it => (it.minute, it.tenth)).last()?.is_on else false
  })

  with_files([], () => {
    expect idling_with(turns.map(it => it.row())) == "{60 * minutes_on.count(it => it)}"
  })
}

test "columns go by any of their names, rows by their times, and events may have their own file"
    with scenarios {
  expected = """
    == Logbook of V ==

    Tue 2026-12-01 UTC
      00:00:00-23:50:00  gap   23:50:00
      23:50:00-23:54:00  stop   0:04:00  52.00000, 5.00000 (idling 0:04:00)
      23:54:00-24:00:00  trip   0:06:00  4.01 km
      Day: 1 trip, 4.01 km, driving 0:06:00, stopped 0:04:00 (idling 0:04:00), gaps 23:50:00

    Wed 2026-12-02 UTC
      00:00:00-00:02:00  trip   0:02:00  1.45 km
      00:02:00-00:07:00  stop   0:05:00  52.04900, 5.00000 (idling 0:01:00)
      00:07:00-24:00:00  gap   23:53:00
      Day: 1 trip, 1.45 km, driving 0:02:00, stopped 0:05:00 (idling 0:01:00), gaps 23:53:00

    In all: 1 trip, 5.45 km, driving 0:08:00, stopped 0:09:00 (idling 0:05:00), gaps 47:43:00

    == Recurring places: 0 ==

    == Discarded: 0 ==

    """
  var rows = "Speed,LNG,Latitude,Timestamp,Vehicle\n"
  for at, thousandths in reverse still(5, 0) + [6, 12, 18, 24, 30, 36, 42] + still(6, 49) {
    rows.add("40,5,52.{thousandths.zero_pad(3)},{after_eight(57_000 + 60 * at)},V\n")
  }

  events = "van,time,ignition\nV,2026-12-02T00:03:00Z,0\nV,2026-12-01T23:50:00Z,1\n"
  with_files([("keys.csv", events)], () => {
    expect run_command("- keys.csv", input: rows) == CommandResult { stdout: expected }
  })
}

test "each reason for a discard has its name and its explanation in CSV" with scenarios {
  rows = """
    van,time,lat,lon,ignition
    V,2026-12-01T08:00:00,52,5,
    V,2026-12-01T08:01:00,52,5,
    V,2026-12-01T08:02:00,52,5,
    "V,2026-12-01T08:03:00,52,5,
    V,2026-12-01T08:03:00,52,5
    ,2026-12-01T08:03:00,52,5,
    V,noon,52,5,
    V,2026-10-25T02:30:00,52,5,
    V,2026-12-01T08:03:00,,,
    V,2026-12-01T08:03:00,52,5,maybe
    V,2026-12-01T08:04:00,91,5,
    V,2026-12-01T08:04:00,0,0,
    V,2026-12-01T08:05:00,52,5,
    V,2026-12-01T08:05:00,52.0001,5,
    V,2026-12-01T08:06:00,53,5,
    V,2026-12-01T08:07:00,52,5,
    V,2026-12-01T08:08:00,52,5,
    V,2026-12-01T08:09:00,52.003,5,
    V,2026-12-01T08:10:00,52,5,
    V,2026-12-01T08:11:00,52,5,
    """
  expected = """
    file,line,van,time,reason,explanation
    vans.csv,5,,,malformed_row,the line isn't valid CSV in UTF-8
    vans.csv,6,,,wrong_width,the line doesn't have one cell for each column
    vans.csv,7,,,no_van,it names no van
    vans.csv,8,V,,bad_time,the time can't be read
    vans.csv,9,V,,unclear_time,the clocks skipped or repeated this local time
    vans.csv,10,V,2026-12-01T08:03:00+01:00,empty_row,it has neither a position nor an ignition state
    vans.csv,11,V,2026-12-01T08:03:00+01:00,bad_ignition,the ignition is neither on nor off
    vans.csv,12,V,2026-12-01T08:04:00+01:00,bad_position,"the position can't be read, or is out of range"
    vans.csv,13,V,2026-12-01T08:04:00+01:00,no_fix,"the position is 0, 0, which means that the tracker had no fix"
    vans.csv,15,V,2026-12-01T08:05:00+01:00,duplicate,the van has another reading for the same second
    vans.csv,16,V,2026-12-01T08:06:00+01:00,jump,the van couldn't have got there and on in the time
    vans.csv,19,V,2026-12-01T08:09:00+01:00,stray,"it lies alone, away from the readings around it"

    """
  with_files([("vans.csv", rows)], () => {
    expect run_command("vans.csv --zone Europe/Amsterdam --csv discarded")
      == CommandResult { stdout: expected }
  })
}
