// The visits to each place, and the name that a stop is printed with.

import csv
import server/scenarios { CommandResult, run_command }
import ../helpers { degrees }
import ../main { with_files }
import ./rows { headings, key_turns, seen, still }
import ./runs { expect_output }
import ./towns { town }

test "a van that's never seen on the road still visits the places that it stops at" with scenarios {
  expected = """
    == Logbook of Van 1 ==

    Tue 2026-12-01 UTC
      00:00:00-08:00:00  gap    8:00:00
      08:00:00-08:20:00  stop   0:20:00  Depot
      08:20:00-08:35:00  gap    0:15:00  resumed 2.00 km away
      08:35:00-08:55:00  stop   0:20:00  Bakery
      08:55:00-09:10:00  gap    0:15:00  resumed 2.00 km away
      09:10:00-09:30:00  stop   0:20:00  Depot
      09:30:00-09:45:00  gap    0:15:00  resumed 2.00 km away
      09:45:00-10:05:00  stop   0:20:00  Bakery
      10:05:00-10:20:00  gap    0:15:00  resumed 2.00 km away
      10:20:00-10:40:00  stop   0:20:00  Depot
      10:40:00-10:55:00  gap    0:15:00  resumed 2.00 km away
      10:55:00-11:15:00  stop   0:20:00  Bakery
      11:15:00-11:30:00  gap    0:15:00  resumed 2.00 km away
      11:30:00-11:50:00  stop   0:20:00  Depot
      11:50:00-24:00:00  gap   12:10:00
      Day: 0 trips, 0.00 km, driving 0:00:00, stopped 2:20:00 (idling 0:00:00), gaps 21:40:00

    In all: 0 trips, 0.00 km, driving 0:00:00, stopped 2:20:00 (idling 0:00:00), gaps 21:40:00

    == Recurring places: 2 ==
      Depot   52.00000, 5.00000  4 visits  1 van  stopped 1:20:00
      Bakery  52.01797, 5.00000  3 visits  1 van  stopped 1:00:00

    == Discarded: 0 ==

    """
  var rows = ""
  for call in 0..7 {
    arrival = 2100 * call
    rows += key_turns([arrival, arrival + 1200], starts_off: true)
    rows += seen(arrival, still(3, call % 2 * 2000), interval: 600)
  }

  expect_output(rows, expected, town)
}

const places_headings = "name,lat,lon,known,visits,vans,seconds\n"

test "a van with no ignition events makes visits by unseen moves, and not by a silence"
    with scenarios {
  var rows = ""
  for call, north in [0, 9000, 0, 0, 9000, 9000, 0, 9000, 0] {
    rows += seen(1500 * call, still(3, north), interval: 300)
  }

  places = "Depot,52.00000,5.00000,true,4,1,3000\nPlace 1,52.08089,5.00000,false,3,1,2400\n"
  expect_output(rows, places_headings + places, town, " --csv places")
}

test "a signal that jumps makes no visit, and nor does a move with the ignition off"
    with scenarios {
  jumping = seen(0, [0, 5000, 0, 5000, 0].flat_map(north => still(15, north)))
  switched_off = key_turns([0], van: 2, starts_off: true)
    + seen(0, [4000, 2000, 4000, 2000, 4000].flat_map(north => still(2, north)), 900, van: 2)
  files: [(Str, [u8])] = [("vans.csv", headings + jumping + switched_off), ("known.csv", town)]
  with_files(files, () => {
    expect run_command("vans.csv --addresses known.csv --csv places") == CommandResult {
      stdout: places_headings,
      stderr: "trips: discarded 4, which --csv discarded lists\n",
    }
  })
}

// An address on the road north of the depot, in metres. Few names and places make them overlap.
type Door { name: DoorName, north: Block, radius: Reach }
type Block = Int where 0 <= it <= 20  // of 50 m
type Reach = Int where 0 <= it <= 5   // 25 m, and this many blocks
type Doors = List<Door> where it.size <= 5
type Calls = List<Block> where it.size <= 8

table DoorName | text: Str {
  bakery       | "Bakery"
  garage       | "Garage"
  like_a_place | "Place 1"
}

fn Door.metres_from(self, block: Int) -> Int { (@north - block).abs() * 50 }

fn Door.reaches(self, block: Int) -> Bool { @metres_from(block) <= 25 + 50 * @radius }

fn latitude(north: Int) -> Text { degrees(0, north).0.to_fixed(7) }

// The name of each stop in the report, and then in the CSV. Each call is by another van.
fn printed_names(doors: [Door], calls: [Block]) -> (List<Text>, List<Text>) {
  var known = "name,lat,lon,radius\n", rows = "van,time,lat,lon\n"
  for door in doors {
    known.add("{door.name.text},{latitude(50 * door.north)},5,{25 + 50 * door.radius}\n")
  }

  for van, block in calls {
    for minute in 0..=5 {
      rows.add("{van},2026-12-01T08:0{minute}Z,{latitude(50 * block)},5\n")
    }
  }

  var report = "", sheet = ""
  files: [(Str, [u8])] = [("vans.csv", rows), ("known.csv", known)]
  with_files(files, () => {
    report = run_command("vans.csv --addresses known.csv").stdout
    sheet = run_command("vans.csv --addresses known.csv --csv logbook").stdout
  })

  (
    report.lines().filter_map(line => line.cut_text("  stop   0:05:00  ").1.map(it => copy it)),
    csv.rows(sheet, ',').filter(row => row[2] == "stop").map(row => row[9]),
  )
}

test "a stop is printed with the name of the nearest address that reaches it, and of no other" (
  doors: Doors,
  calls: Calls,
) with scenarios {
  (in_report, in_sheet) = printed_names(doors, calls)
  expect in_report.size == calls.size and in_sheet.size == calls.size
  for at, block in calls {
    near = doors.filter(door => door.reaches(block))
    least = near.map(door => door.metres_from(block)).min()
    nearest = near.filter(door => door.metres_from(block) == least)
    for name in [in_report[at], in_sheet[at]] {
      if near.is_empty() {
        expect not doors.any(door => door.name.text == name)
      } else {
        expect nearest.any(door => door.name.text == name)
      }
    }
  }
}
