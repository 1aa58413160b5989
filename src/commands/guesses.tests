// How a stop whose place no reading bears out is printed.

import server/scenarios { run_command }
import ../main { with_files }
import ./rows { headings, key_turns, seen, still }
import ./runs { expect_output, one_day }
import ./towns { on_to_school, past_the_garage, town }

test "a stop that's placed at a reading on the road is marked as a guess" with scenarios {
  entries = """
    08:00:00-08:03:00  stop   0:03:00  Depot (idling 0:03:00)
    08:03:00-08:06:30  trip   0:03:30  1.70 km
    08:06:30-08:16:30  stop   0:10:00  Garage (guessed)
    08:16:30-08:20:20  trip   0:03:50  2.30 km
    08:20:20-08:23:20  stop   0:03:00  School (idling 0:03:00)
    08:23:20-24:00:00  gap   15:36:40
    """
  totals = "2 trips, 4.00 km, driving 0:07:20, stopped 0:16:00 (idling 0:06:00), gaps 23:36:40"
  rows = key_turns([0, 390, 990]) + seen(0, past_the_garage()) + seen(1040, on_to_school())
  expect_output(rows, one_day(entries, totals), town)
}

fn expect_guess_at_the_light(leaving: Str, entries: Str, totals: Str) {
  arrival = """
    08:00:00-08:03:00  stop   0:03:00  Depot (idling 0:03:00)
    08:03:00-08:06:00  trip   0:03:00  1.70 km
    08:06:00-08:17:25  stop   0:11:25  Garage (guessed, idling 0:01:25)
    """
  rows = key_turns([0, 445, 1045]) + seen(0, past_the_garage() + [1700]) + leaving
  expect_output(rows, one_day("{arrival}\n{entries}", totals), town)
}

test "a stop that's placed at a wait 25 seconds before switching off is a guess" with scenarios {
  entries = """
    08:17:25-08:21:20  trip   0:03:55  2.30 km
    08:21:20-08:24:20  stop   0:03:00  School (idling 0:03:00)
    08:24:20-24:00:00  gap   15:35:40
    """
  totals = "2 trips, 4.00 km, driving 0:06:55, stopped 0:17:25 (idling 0:07:25), gaps 23:35:40"
  expect_guess_at_the_light(seen(1100, on_to_school()), entries, totals)
}

test "a reading just after switching on doesn't bear out a place 300 m from it" with scenarios {
  entries = """
    08:17:25-08:20:30  trip   0:03:05  2.30 km
    08:20:30-08:23:30  stop   0:03:00  School (idling 0:03:00)
    08:23:30-24:00:00  gap   15:36:30
    """
  totals = "2 trips, 4.00 km, driving 0:06:05, stopped 0:17:25 (idling 0:07:25), gaps 23:36:30"
  expect_guess_at_the_light(seen(1050, [2000, 2600, 3300] + still(4, 4000)), entries, totals)
}

test "a reading 10 seconds before switching off bears a stop out, and 11 doesn't" with scenarios {
  expected = """
    van,date,kind,start,end,seconds,metres,idling_seconds,unseen_metres,place,lat,lon,guessed
    Van 1,2026-12-01,gap,2026-12-01T00:00:00+00:00,2026-12-01T08:00:00+00:00,28800,0,,,,,,
    Van 1,2026-12-01,stop,2026-12-01T08:00:00+00:00,2026-12-01T08:03:00+00:00,180,0,180,,Depot,52.00000,5.00000,false
    Van 1,2026-12-01,trip,2026-12-01T08:03:00+00:00,2026-12-01T08:06:10+00:00,190,1950,,,Bakery,52.01752,5.00000,false
    Van 1,2026-12-01,stop,2026-12-01T08:06:10+00:00,2026-12-01T08:16:30+00:00,620,0,0,,Bakery,52.01752,5.00000,false
    Van 1,2026-12-01,trip,2026-12-01T08:16:30+00:00,2026-12-01T08:20:20+00:00,230,2050,,,School,52.03595,5.00000,false
    Van 1,2026-12-01,stop,2026-12-01T08:20:20+00:00,2026-12-01T08:23:20+00:00,180,0,180,,School,52.03595,5.00000,false
    Van 1,2026-12-01,gap,2026-12-01T08:23:20+00:00,2026-12-02T00:00:00+00:00,56200,0,,,,,,
    Van 2,2026-12-01,gap,2026-12-01T00:00:00+00:00,2026-12-01T08:00:00+00:00,28800,0,,,,,,
    Van 2,2026-12-01,stop,2026-12-01T08:00:00+00:00,2026-12-01T08:03:00+00:00,180,0,180,,Depot,52.00000,5.00000,false
    Van 2,2026-12-01,trip,2026-12-01T08:03:00+00:00,2026-12-01T08:06:11+00:00,191,1950,,,Bakery,52.01752,5.00000,true
    Van 2,2026-12-01,stop,2026-12-01T08:06:11+00:00,2026-12-01T08:16:30+00:00,619,0,0,,Bakery,52.01752,5.00000,true
    Van 2,2026-12-01,trip,2026-12-01T08:16:30+00:00,2026-12-01T08:20:20+00:00,230,2050,,,School,52.03595,5.00000,false
    Van 2,2026-12-01,stop,2026-12-01T08:20:20+00:00,2026-12-01T08:23:20+00:00,180,0,180,,School,52.03595,5.00000,false
    Van 2,2026-12-01,gap,2026-12-01T08:23:20+00:00,2026-12-02T00:00:00+00:00,56200,0,,,,,,

    """
  var rows = ""
  for van in 1..=2 {
    rows += key_turns([0, 369 + van, 990], van)
    rows += seen(0, still(4, 0) + [700, 1350, 1950], van: van)
      + seen(1040, on_to_school(), van: van)
  }

  expect_output(rows, expected, town, " --csv logbook")
}

test "a guess is marked on both sides of midnight, and standing on both sides is no guess"
    with scenarios {
  expected = """
    == Logbook of Van 1 ==

    Tue 2026-12-01 UTC
      00:00:00-08:00:00  gap    8:00:00
      08:00:00-08:03:00  stop   0:03:00  Depot (idling 0:03:00)
      08:03:00-08:06:00  trip   0:03:00  2.00 km
      08:06:00-08:18:40  stop   0:12:40  Bakery (idling 0:02:40)
      08:18:40-08:22:05  trip   0:03:25  1.20 km
      08:22:05-24:00:00  stop  15:37:55  52.02876, 5.00000 (guessed)
      Day: 2 trips, 3.20 km, driving 0:06:25, stopped 15:53:35 (idling 0:05:40), gaps 8:00:00

    Wed 2026-12-02 UTC
      00:00:00-08:00:00  stop   8:00:00  52.02876, 5.00000 (guessed)
      08:00:00-08:04:50  trip   0:04:50  3.20 km
      08:04:50-08:07:50  stop   0:03:00  Depot (idling 0:03:00)
      08:07:50-24:00:00  gap   15:52:10
      Day: 1 trip, 3.20 km, driving 0:04:50, stopped 8:03:00 (idling 0:03:00), gaps 15:52:10

    In all: 3 trips, 6.40 km, driving 0:11:15, stopped 23:56:35 (idling 0:08:40), gaps 23:52:10

    == Recurring places: 0 ==

    == Discarded: 0 ==

    """
  rows = key_turns([0, 440, 1040, 1325, 86_400])
    + seen(0, still(4, 0) + [700, 1350, 2000, 2000])
    + seen(1060, [2000, 2000, 2400, 2800, 3200])
    + seen(86_450, [2900, 2300, 1500, 700] + still(4, 0))
  expect_output(rows, expected, town)
}

test "the 100 m of a guess and of an unseen drive grow with --drift" with scenarios {
  // The one reading near a turn of the key is 150 m from where the van waited.
  guess = key_turns([0, 445, 1045])
    + seen(0, past_the_garage() + [1700])
    + seen(1050, [1850, 2600, 3300] + still(4, 4000))
  shuttle = List.filled_by(5, call => seen(1500 * call, still(3, call % 2 * 150), 300)).join("")
  with_files([], () => {
    for (drift, are_apart) in [(74, true), (76, false)] {
      expect run_command("- --drift {drift}", input: headings + guess).stdout.contains("guessed")
        == are_apart
      expect run_command("- --drift {drift}", input: headings + shuttle).stdout.contains("3 visits")
        == are_apart
    }
  })
}
