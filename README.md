# Trips and Stops

Turns a fleet's noisy positions and ignition events into a logbook for each van: its trips, stops
and gaps in coverage, with distances and idling time. It also lists the places that the fleet keeps
returning to, and every reading that it discarded, with the reason. Given a plan, it checks each
delivery against where the van was.

## Running it

    stet build -o tmp/trips
    tmp/trips example/vans.csv --addresses example/addresses.csv --zone Europe/Amsterdam

```text
== Logbook of Van 1 ==

Tue 2026-12-01 CET
  00:00:00-07:50:00  gap    7:50:00
  07:50:00-07:54:00  stop   0:04:00  Depot (idling 0:04:00)
  07:54:00-08:01:00  trip   0:07:00  3.17 km
  08:01:00-08:09:00  stop   0:08:00  Bakker Bakery
  08:09:00-08:13:00  trip   0:04:00  2.04 km
  08:13:00-08:17:00  stop   0:04:00  52.10298, 5.09603 (idling 0:04:00)
  08:17:00-08:42:00  gap    0:25:00  resumed 1.34 km away
  08:42:00-08:46:00  trip   0:04:00  1.53 km
  08:46:00-10:47:00  stop   2:01:00  Depot (idling 0:01:00)
  10:47:00-24:00:00  gap   13:13:00
  Day: 3 trips, 6.74 km, driving 0:15:00, stopped 2:17:00 (idling 0:09:00), gaps 21:28:00

In all: 3 trips, 6.74 km, driving 0:15:00, stopped 2:17:00 (idling 0:09:00), gaps 21:28:00

== Recurring places: 0 ==

== Discarded: 3 ==
  example/vans.csv:15  Van 1  2026-12-01 08:05:00  it lies alone, away from the readings around it
  example/vans.csv:19  Van 1  2026-12-01 08:11:00  the van couldn't have got there and on in the time
  example/vans.csv:23  Van 1  2026-12-01 08:15:00  the position is 0, 0, which means that the tracker had no fix
```

For a spreadsheet, print one table as CSV, with `--csv logbook`, `--csv places`, `--csv discarded` or
`--csv deliveries`:

    tmp/trips example/vans.csv --zone Europe/Amsterdam --csv logbook

It exits with 0 even if readings were discarded, with 1 if a file can't be used at all, with 2 for a
wrong option, and with 3 if the output was lost. It reads only the files that you name, and writes
none. A month of 20 vans, at a reading every 10 seconds, takes about 4 seconds and 430 MB.

## Input

Give any number of CSV files, or `-` for standard input. Their rows may come in any order, and
positions and ignition events may be in the same file or in different ones.

| Column | Holds |
|-|-|
| `van` or `vehicle` | The van's name |
| `time` or `timestamp` | ISO 8601, such as `2026-12-01T08:00:00Z`. Without an offset, it's in `--zone`, which is UTC by default |
| `lat` or `latitude`, and `lon`, `lng` or `longitude` | Degrees, or empty if the row is only an ignition event |
| `ignition` | `on`, `off`, `1`, `0`, `true`, `false` or empty. Without it, idling is unknown |

The `--addresses` file has the columns `name`, `lat` and `lon`, and perhaps `radius`, in metres, which
is 100 by default. A stop is named after the nearest address whose radius reaches it.

## Counting gaps

A van that drives through a spot with no coverage leaves a gap, such as `resumed 9.00 km away`, which
isn't in the totals. With `--count-gaps`, that straight line counts as distance if it's over 100 m, which
is twice `--drift`, whether trips or stops lie on either side. The time before a van's first trip or
stop, and after its last, has no such line.

The distance counts whole, on the day that holds the gap's last second:

- That day's row reads `resumed 9.00 km away (counted)`.
- `Day:` and `In all:` include it, and say how much came from gaps, if any did:
  `2 trips, 14.40 km (9.00 km unseen), driving 0:09:00`.
- In `--csv logbook`, that row's `metres` has it. The gap's rows on other days keep 0, and
  `unseen_metres` still has the line on each of them, so add up `metres` alone.

A counted gap is still a gap. It adds no trip and no driving time, and changes no stop, visit or
delivery's result.

Two kinds of gap aren't counted, since it may be only the signal that moved. NOTES.md has the details.

- One that's there because the signal jumped.
- One that a switched-off van's tracker slept through, unless the van is seen at both its ends, either
  on the road or standing for 30 seconds with its ignition on. At the gap's start, it's also seen at a
  stop that a trip with its ignition on led to. Nor does the way back from a spot where it isn't seen
  count, if it ends within 500 m of where the van was left.

There are limits:

- Roads aren't straight, and a van may come back within a gap, so the distance can still be short.
  It's also short by any tow, or drive whose `on` was lost, that's left out as above.
- A signal that moves in a silence with the ignition on or unknown can't be told from a drive, and is
  counted. Nor can one that's already wrong on arrival, or that's shown as a tow.

## Checking deliveries

`--plan` takes a CSV file with the columns `van`, `address`, `from` and `to`. Each line is a delivery
and its window, both ends included. Times are read as a tracker's are. An address is a name in
`--addresses`, and means every entry of that name.

    tmp/trips example/vans.csv --addresses example/addresses.csv --zone Europe/Amsterdam \
      --plan example/plan.csv

The report then begins with a row for each line, and the rest of it is unchanged. A row has the van,
the address, the window's start, the result and the times of any call:

```text
== Deliveries: 4 ==
  Van 1  Bakker Bakery  2026-12-01 08:00:00  on time          08:01:00-08:09:00
  Van 1  Bakker Bakery  2026-12-01 08:20:00  unknown
  Van 1  Bakker Bakery  2026-12-01 09:00:00  missed
  Van 1  Depot          2026-12-01 08:15:00  late by 0:06:00  08:46:00-10:47:00
  In all: 1 on time, 0 early, 1 late, 0 doubtful, 1 unknown, 0 passed, 1 missed
```

`--csv deliveries` prints `line,van,address,from,to,result,evidence,start,end,seconds_off`. `evidence`
is the kind of call, and `seconds_off` is 0 if it's on time. Without a call, the last four are empty.

A line with no van, an address that isn't listed, an unusable time, or `to` before `from` fails the
run with exit 1, and its number. `--plan` without `--addresses` exits with 2, as does `--csv deliveries`
without `--plan`. 10,000 deliveries add about 0.2 seconds to a month of ten vans.

### Calls

A van calls at an address in three ways:

- `stop`: a stop whose place is within the address's radius, even if it's named after a nearer one.
  Midnight doesn't split it.
- `guessed`: the same, but the stop is guessed.
- `halt`: an unbroken run of one trip's kept readings within the radius, two of which are at least 30
  seconds apart and within `--drift` of each other. It lasts from the run's first reading to its last.

The last two are doubtful, since the van may have been elsewhere, or in traffic. The report marks them
`(guessed)` or `(halt)`, and counts their results only under `doubtful`.

### Results

Each van and address is taken separately. Identical deliveries count as one, and share a result. Rules
1 and 2 are applied with the sure calls, and then with the doubtful ones for the deliveries that are
still open. The first result found holds.

1. `on time`, by the first call that touches the window. One call can do for several deliveries.
2. `early` or `late`, by the time between call and window, up to 12 hours. This takes a call that
   touches none of the windows, and each serves one delivery at most. The nearest pair goes first, with
   ties to the earlier line, and then the earlier call.
3. `unknown`, if some moment of the window is in none of the van's trips or unguessed stops, ends
   included. So it is for a van with no records, or one whose name is misspelled.
4. `passed`, if a kept reading in the window is within the radius.
5. `missed`.

There are limits:

- A call doesn't prove that goods changed hands.
- A van that parks outside the radius, or stays too briefly for two readings, makes no call. Its
  delivery can then be shown as passed or missed, though it was made.
- A sure call up to 12 hours off outranks a halt in the window, so that delivery is early or late.

## How it decides

| Option | Default | Meaning |
|-|-|-|
| `--max-speed` | 180 km/h | Anything faster is an impossible jump |
| `--drift` | 50 m | How far from a standing van its readings fall. A move of up to twice this isn't a trip |
| `--min-stop` | 3m | A shorter halt is part of the trip, unless the ignition is off for 30 seconds |
| `--max-silence` | 10m | A longer wait for a reading is a gap. Time with the ignition off doesn't count |
| `--min-visits` | 3 | This many visits make a recurring place. One with no address is called Place 1, Place 2 and so on |

Unless the van is switched off, only the time between consecutive kept readings within 100 m of a spot
counts towards `--min-stop` there. So two brief waits at a corner, around a drop up a dead end, are halts,
though a detour of up to 250 m stays out of the distance. The limit is that a short stop whose signal
strays can pass for a halt.

Idling is time with the ignition on during a stop, so a halt in traffic isn't idling.

Distances follow straight lines between readings, and a stop's ends are only known to the nearest
reading. So a tracker that reports once a minute understates distance a little, and misses much of
the brief idling. NOTES.md has the finer rules.

### Nearby stays

Stays within 100 m of each other are one stop, but only while each is within 100 m of that stop's place.
So a street of doors is several stops, whether the van idles at them or is switched off. A stop is where
the van was first parked in it, with standing outranking first readings, or else at the stay with the
most readings.

A door can still be further off than that. Standing at two doors is one stay if they're within about
50 m, or within 100 m if the van comes back to the first. A parked van can be placed by its standing at
the next door, and a hop that too few readings show can be lost, as below.

### Where a parked van is

A van that stands with its ignition on, just before it's switched off or just after it's switched on,
may be at its stop or waiting in traffic. The first of these that applies gives the stop's place:

1. Standing that has a reading at most 10 seconds from the turn of the key.
2. Standing that's backed up to within 100 m, by standing on the other side of the stop, or by where
   the first readings after switching off put the van.
3. Where the first three of those readings put it. One stray among them doesn't move it.

If both sides qualify in the same way, the first holds. Standing over 100 m from that place, and over
10 seconds from the turn of the key, is a wait in traffic. It belongs to the trip, and isn't idling
unless it lasts for `--min-stop` and so is a stop of its own. On that side, the stop begins or ends
with the turn of the key.

Beyond that, the signal may wander up to 500 m from the place, for any length of time and even
towards the wait, and changes no stop and no distance.

It may go further if the van stands within 100 m of one spot before it's switched off and after it's next
switched on, on at least one side within 10 seconds of the key. If the kept readings over 500 m away in
between span at most `--max-silence`, they're wandering, and the van never moved.

The readings can't always settle it, so there are limits:

- Without ignition events, a stop is at the middle of its readings. With the ignition on or unknown, a
  signal that settles over 100 m away for `--min-stop` is shown as a real move.
- If those far readings span more than `--max-silence`, they're believed, as a tow would be, and can
  make a stop and add distance. The standing is still never part of a stop over 500 m away.
- If the signal is already wrong on arrival, the rule above still applies. The stop can then be as
  far off as those readings, and the trips on either side are measured to that point.
- A wait in traffic is still taken for the stop if it meets the rule: if it's seen within 10 seconds
  of the turn of the key, which includes its first or last 50 m, if the van waits at the same light
  on its way in and out, or if the first readings are within 100 m of it.
- Real standing is taken for a wait if it's seen on one side only, over 10 seconds from the turn of
  the key, and the first readings are over 100 m off.
- A tracker that sends nothing while it's switched off has no first readings. Standing within 30
  seconds of the turn of the key then takes their place, and may have been a wait in traffic. A short
  trip to the real door may then follow. With no such standing, the stop is at the reading nearest in
  time, which at one a minute can be hundreds of metres down the road. "Guessed stops" says when
  such a stop is marked.
- A wait that's a stop of its own can swallow a delivery within 250 m that has only one reading,
  since one reading never makes a trip. So can any wait at a spot that the van passes again on its way
  out, since the reading at the door is then taken for a stray.
- If a van leaves with its ignition off, wandering in the last `--min-stop` before that can be taken
  for the start of the trip, and a real stop within the first 500 m is taken for wandering. Where a
  towed van is put down, its positions alone decide, unless it reports `off` again.
- A long crawl in traffic is a stop, if it's slow enough to stay within `--drift` of a spot for
  `--min-stop`. So 600 m in 25 minutes is three stops, and counts as idling.
- With the ignition on or unknown, a signal that goes 200 m out and back as the van leaves adds that
  way to the trip, since the van may have gone there to turn.
- If too few readings show a hop, it's a gap between its two stops. The two can still be shown as one
  if the ignition was on for under 30 seconds, if the van crawled for about 150 m or less, or if the hop
  is of up to 250 m and one of the stops has no reading in it or within 10 seconds, but isn't unseen.
- Readings are discarded before any of this, and a discarded one places no van and measures no trip.
  A leap of a parked van's signal is blamed on the readings with the ignition off. Without ignition
  events, the true readings beside it may get the blame.

### Guessed stops

A stop is guessed if the van was switched off in it, and no kept reading within 100 m of its place was
taken while it was off, or at most 10 seconds before or after that. But it's never guessed if the kept
readings in it, counting both its ends, span `--min-stop`. Here 100 m is twice `--drift`.

A spell switched off is unseen if it holds no reading, the readings on either side are over 100 m apart,
and the ignition is on for 30 seconds or more between it and the one that places it. It never shares a
stop with another spell switched off. It's a guessed stop of its own instead, with a gap between the
two, even if both are shown at one place.

The report shows `Garage (guessed)` or `Garage (guessed, idling 0:01:25)`, on both sides of midnight.
In `--csv logbook`, the last column, `guessed`, is `true` for such a stop and for the trip that leads
to it, `false` for other stops and trips, and empty for a gap. A guessed stop keeps its place, name,
times and visit.

An unmarked stop can still be off. The reading that bears it out may be wrong, or from 10 seconds down
the road, and readings that span `--min-stop` may be those of a wait in traffic.

### Visits

A van's stops at one place are one visit, unless it was driven in between. A trip shows that. So does a
gap between two stops that are over 100 m apart, which is twice `--drift`, unless the gap is there
because the signal jumped, or the ignition was off throughout it. It stays a gap, and adds no distance
without `--count-gaps`.

A signal that moves while its tracker is silent can't be told from a drive, and makes a visit too. So
does a jump that's shown as a trip. That can be one of up to 250 m, or one that takes under three
quarters of the top speed once its readings are discarded, such as 4 km at a reading a minute.

### Strays

A reading is only known to be a stray if the others contradict it. One that they don't is believed:

- Where a real drive has too few readings to be a trip, or lies in a silence, a stray can be the one
  that shows it, with the wrong distance. It can also place a van whose tracker sent nothing else, or
  be a stop of its own if a parked tracker reports less often than `--max-silence`.
- With readings about two minutes apart, a stray that falls where the van will be `--min-stop` later
  looks like a stop there, and cuts the trip in two.

It goes the other way too. The one reading at the tip of a U-turn is taken for a stray, unless the van
parked there. And if bad fixes blend into a drive with no jump, up to `--max-silence` of true readings
beside them can look like a burst, and be discarded.

## What's proved

These hold for every input. The distances and speeds are those at the default settings.

None of them says that a stop's place and times are where and when the van really stood. That's only
tested. So is that nearby stays are within 100 m of their stop, and that an unseen spell has its own.

The day
- A van's trips and stops are in order and don't overlap. A day's page shows each of those that fall
  in it, cut only at midnight, and no other. Each second of the day is in exactly one trip, stop or
  gap. Where a local day begins and ends is only tested.
- A van that's parked for 30 seconds or more is shown as stopped, wherever one kept reading follows
  another within `--max-silence` and the signal didn't jump and stay. Working out when it's parked,
  and where the signal jumped, is only tested. So is that two parkings are two stops.
- A stop lasts for `--min-stop`, or else the van is parked in it. A trip only ends at such a stop, or
  where the readings break off. So a brief halt ends no trip. How long a halt lasted is only tested,
  and so is that time away from a spot doesn't count.

Jumps and strays
- Each kept reading is within the van's reach of the one before it, at the top speed plus the drift.
- No trip in a logbook is over 151 m longer than the top speed allows in its time, and nor is its part
  on either side of midnight. Each trip is checked for this as it's made, and is left out if it fails.
  A trip's part that fills a whole day isn't covered.
- No trip rests on one reading. Whichever one is left out, two of the kept readings from the trip and
  the stops at its ends are over 100 m apart. So if all of a van's kept readings but one are within
  100 m of each other, it has no trip. That a stray doesn't cut a real trip in two, or add to a trip's
  distance or a counted gap's, is only tested.

Parked vans
- A parked van's place is where it stood just before or after it was parked, or where the first three
  readings after switching off put it. If two of the three are at one point, they outvote the third.
- If the tracker reports within `--max-silence` of switching off, the place is within 100 m of where
  those three put it. It's only elsewhere if the van stood there within 10 seconds of the turn of the
  key, or on both sides of the stop.
- With such a tracker, the later readings can wander anywhere within 500 m of the place, and it stays
  the same. This leaves out a van that may have been towed: one with a reading over 500 m from where it
  stands afterwards.
- Given when and where a van is parked, moving its later readings anywhere within 500 m of that place
  changes none of its trips and stops: no distance, position or time. Given that it never moved, they
  can be anywhere at all.
- For all four, it's only tested how the program finds where a van stood, when it was parked and that
  it never moved, and that it puts the stop at the place. The last two assume that the wandering doesn't
  change which readings are discarded, or where the signal is found to have jumped.

Counted gaps
- No gap is counted twice: a trip or a stop lies between any two counted rows. That the days are in
  order is taken as given here, and is only tested.
- A counted row has its gap's whole line. That it's on the right day is only tested.
- A total's metres are exactly those of its trips and counted gaps, so a van's days add up to its total.
- A gap only counts if its line is over 100 m, and at most 150 m longer than the top speed allows in its
  time. It never counts if the van is switched off from its start to the end of a stop that follows it.
- That the other jumps and wandering are left out, and that a real drive's gap does count, is only
  tested. So are working out when the ignition was off, passing the chosen gaps to the logbook, the
  printed totals, and that the option changes nothing else.

Guesses
- Given the kept readings and when the ignition was off, a stop is marked exactly if it's guessed,
  going by the time off that lies in the stop. A trip is marked exactly if it ends at a marked stop.
  Marking changes nothing else, and each day's part of an entry has the mark of the whole. Working out
  when the ignition was off, passing the right readings to the rule, and printing the mark are only
  tested.

Discards and names
- A position in a row of the right width becomes a reading or a discard, and each reading is kept or
  is in the list of discards. Cleaning invents none. Splitting a file into rows, reading a row's van,
  time and position, listing the lines that can't be split, and printing the list are only tested. So is
  that the discards are the bad readings.
- A point is only given an address's name if it's within the radius of an address of that name. If
  any address reaches it, it gets the name of the nearest that does. Printing that name beside the
  right stop is only tested.

Deliveries
- Each line of the plan gets one result, from its own van's trips, stops and kept readings, and the
  entries of its own address. It's `unknown` if the van has no records.
- A result by a sure call has an unguessed stop behind it, at that address and with the call's times.
  One by a `guessed` call has a guessed stop. An unguessed stop there that touches the window always
  makes the delivery on time, by a sure call.
- An on-time call touches the window. An early or late one is off by just the time given, which is at
  most 12 hours.
- A delivery is only `missed` if each moment of its window is in a trip or an unguessed stop, no kept
  reading in it is within the radius, and no stop at the address touches it. The tracker may have been
  silent for some or all of that time.
- It's only `passed` if trips and unguessed stops cover its window, and a kept reading in it is within
  the radius. It's only `unknown` if they don't cover it.
- Finding halts is only tested. So are which call is chosen, that a delivery which could be early or
  late is shown so, that a call is early or late for just one, reading the plan, and printing the
  results with their marks.

The proofs take as given the formulas for distance and for a reading's reach, and the multiples of
`--drift`, which are tested.

## What's only tested

Besides the above: that a real drive is shown as a trip, and standing with the ignition on as a stop,
which readings get the blame for a jump, that drift with the ignition on adds no distance, the
distances and idling times themselves, the clustering of places, the counting of visits, that each van
gets its own pages, and all of the output. Besides examples, the tests:

- compare whole logbooks with imaginary journeys whose truth is known, at the default settings. Some
  have a signal that wanders and leaps while the van is parked, some have lights beside the stop, and
  some have a stray anywhere in the day. Others hop along a street or turn back at a door
- check each stop's place on drawn streets, detours from a corner, deliveries out of coverage, and nights
  on which the tracker wakes with bad fixes
- check the marks on drawn rounds with a sleeping tracker, and the visits on drawn days with unseen
  drives, tows and jumps
- spoil drawn tracks with short spells of bad fixes, and check that these cost no more true readings
  than their own number
- run the command on drawn files with every kind of flawed row, and on drawn addresses, and check each
  discard and each name that it prints, in the report and in CSV
- compare the results of drawn plans with those that a slow model reads from the logbook
- check the counted gaps on drawn days with unseen drives, lost events, jumps and a parked van's
  wandering, and compare drawn tracks with and without `--count-gaps`
- run a month of ten vans through the built program, with and without 10,000 deliveries or counted
  gaps, and days of readings that are 6,600 km off
