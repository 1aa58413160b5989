# Trips and Stops

This command is for a small delivery firm whose vans carry trackers. It reads their noisy positions and
ignition events, and prints a logbook for each van: its trips, stops and gaps in coverage, with distances
and idling time. It also lists the places that the fleet keeps returning to, and every reading that it
discarded, with the reason. Given a plan, it checks each delivery against where the van was.

Start with [Running it](#running-it) and [What's proved](#whats-proved). The rules follow those, and
[Limits](#limits) lists the cases in which an answer can be wrong.

## Running it

From this folder, build the program and run it on the example, which is one van's morning:

    stet build -o tmp/trips
    tmp/trips example/vans.csv --addresses example/addresses.csv --zone Europe/Amsterdam

```text
== Logbook of Van 1 ==

Tue 2026-12-01 CET
  00:00:00-07:50:00  gap    7:50:00
  07:50:00-07:54:00  stop   0:04:00  Depot (idling 0:04:00)
  07:54:00-08:01:00  trip   0:07:00  3.17 km
  08:01:00-08:09:00  stop   0:08:00  Bakker Bakery
  08:09:00-08:13:00  trip   0:04:00  2.04 km
  08:13:00-08:17:00  stop   0:04:00  52.10298, 5.09603 (idling 0:04:00)
  08:17:00-08:42:00  gap    0:25:00  resumed 1.34 km away
  08:42:00-08:46:00  trip   0:04:00  1.53 km
  08:46:00-10:47:00  stop   2:01:00  Depot (idling 0:01:00)
  10:47:00-24:00:00  gap   13:13:00
  Day: 3 trips, 6.74 km, driving 0:15:00, stopped 2:17:00 (idling 0:09:00), gaps 21:28:00

In all: 3 trips, 6.74 km, driving 0:15:00, stopped 2:17:00 (idling 0:09:00), gaps 21:28:00

== Recurring places: 0 ==

== Discarded: 3 ==
  example/vans.csv:15  Van 1  2026-12-01 08:05:00  it lies alone, away from the readings around it
  example/vans.csv:19  Van 1  2026-12-01 08:11:00  the van couldn't have got there and on in the time
  example/vans.csv:23  Van 1  2026-12-01 08:15:00  the position is 0, 0, which means that the tracker had no fix
```

A gap is time in which the records don't show what the van did. Idling is time with the ignition on
during a stop, so a halt in traffic isn't idling.

For a spreadsheet, add `--csv logbook`, `--csv places` or `--csv discarded`, which prints that table as
CSV in place of the report.

The program exits with 0 even if readings were discarded, with 1 if a file can't be used at all, with 2 for
a wrong option, and with 3 if the output was lost. It reads only the files that you name, and writes
none. A month of 20 vans, at a reading every 10 seconds, takes about 4 seconds and 430 MB.

### Your own files

Give any number of CSV files, or `-` for standard input. Their rows may come in any order, and
positions and ignition events may be in the same file or in different ones.

| Column | Holds |
|-|-|
| `van` or `vehicle` | The van's name |
| `time` or `timestamp` | ISO 8601, such as `2026-12-01T08:00:00Z`. Without an offset, it's in `--zone`, which is UTC by default |
| `lat` or `latitude`, and `lon`, `lng` or `longitude` | Degrees, or empty if the row is only an ignition event |
| `ignition` | `on`, `off`, `1`, `0`, `true`, `false` or empty. Without it, idling is unknown |

The `--addresses` file has the columns `name`, `lat` and `lon`, and perhaps `radius`, in metres, which
is 100 by default. A stop is named after the nearest address whose radius reaches it.

### Options

| Option | Default | Meaning |
|-|-|-|
| `--max-speed` | 180 km/h | Anything faster is an impossible jump |
| `--drift` | 50 m | How far from a standing van its readings fall. A move of up to twice this isn't a trip |
| `--min-stop` | 3m | A shorter halt is part of the trip, unless the ignition is off for 30 seconds |
| `--max-silence` | 10m | A longer wait for a reading is a gap. Time with the ignition off doesn't count |
| `--min-visits` | 3 | This many visits make a recurring place. One with no address is called Place 1, Place 2 and so on |

There are also [`--plan`](#checking-deliveries) and [`--count-gaps`](#counting-gaps). The rules below are
worded for the default settings. Their distances grow with `--drift`, so 100 m means twice the drift.

## What's proved

The compiler proves these rules for every input. A reading is *kept* if it isn't discarded, and a van is
*parked* while it stays put with its ignition off.

**The day**
- Each second of a van's day is in exactly one trip, stop or gap. Its trips and stops are in order, and a
  day's page shows each of those that fall in it, cut only at midnight, and no other.
- A van that's parked for 30 seconds or more is shown as stopped, wherever one kept reading follows
  another within `--max-silence` and the signal didn't jump and stay.
- A stop lasts for `--min-stop`, or else the van is parked in it. A trip only ends at such a stop, or
  where the readings break off, so a brief halt ends no trip.

**Jumps and strays**
- Each kept reading is within the van's reach of the one before it, at the top speed plus the drift.
- No trip is over 151 m longer than the top speed allows in its time, and neither is its part on either
  side of midnight, unless that part fills a whole day. Each trip is checked for this as it's made, and
  is left out if it fails.
- No trip rests on one reading. Whichever one is left out, two of the kept readings from the trip and
  the stops at its ends are over 100 m apart. So if all of a van's kept readings but one are within
  100 m of each other, it has no trip.

**Parked vans**
- A parked van's place is where it stood just before or after it was parked, or where the first three
  readings after switching off put it. If two of the three are at one point, they outvote the third.
- If the tracker reports within `--max-silence` of switching off, the place is within 100 m of where
  those three put it. It's only elsewhere if the van stood there within 10 seconds of the turn of the
  key, or on both sides of the stop.
- With such a tracker, the later readings can wander anywhere within 500 m of the place, and it stays
  the same. This leaves out a van that may have been towed, which is one with a reading over 500 m from
  where it stands afterwards.
- Given when and where a van is parked, moving its later readings anywhere within 500 m of that place
  changes no distance, position or time of its trips and stops. Given that it never moved, they can be
  anywhere at all.
- The last two rules assume that the wandering doesn't change which readings are discarded, or where the
  signal is found to have jumped.

**Guessed stops**
- Given the kept readings and when the ignition was off, a stop is marked exactly if it's
  [guessed](#guessed-stops), going by the time off that lies in the stop. A trip is marked exactly if it
  ends at a marked stop. Marking changes nothing else, and each day's part of an entry has the mark of
  the whole.

**Discards and names**
- A position in a row of the right width becomes a reading or a discard, and each reading is kept or
  is in the list of discards. Cleaning invents no reading.
- A point is only given an address's name if it's within the radius of an address of that name. If
  any address reaches it, it gets the name of the nearest that does.

**Counted gaps**
- No gap is counted twice, since a trip or a stop lies between any two counted rows. This takes as given
  that the days are in order. A counted row has its gap's whole line.
- A total's metres are exactly those of its trips and counted gaps, so a van's days add up to its total.
- A gap only counts if its line is over 100 m, and at most 150 m longer than the top speed allows in its
  time. It never counts if the van is switched off from its start to the end of a stop that follows it.

**Deliveries**
- Each line of the plan gets one result, from its own van's trips, stops and kept readings, and the
  entries of its own address. The result is `unknown` if the van has no records.
- A result by a sure call has an unguessed stop behind it, at that address and with the call's times.
  One by a `guessed` call has a guessed stop. An unguessed stop there that touches the window always
  makes the delivery on time, by a sure call.
- An on-time call touches the window. An early or late one is off by just the time given, which is at
  most 12 hours.
- A delivery is only `missed` if each moment of its window is in a trip or an unguessed stop, no kept
  reading in it is within the radius, and no stop at the address touches it. The tracker may have been
  silent for some or all of that time.
- A delivery is only `passed` if trips and unguessed stops cover its window, and a kept reading in it is
  within the radius. It's only `unknown` if they don't cover it.

## What's only tested

No proof says that a stop's place and times are where and when the van really stood, or that a real drive
is shown as a trip. Those are only tested, like the distances and idling times themselves, and all that's
printed. The proofs take as given the formulas for distance and reach, and the multiples of `--drift`.
These jobs are only tested too:

- **Reading:** splitting a file into rows, reading a row's van, time and position, listing the lines
  that can't be split, and reading the plan.
- **Cleaning:** discarding the bad readings and not the true ones, and finding where the signal jumped.
- **Strays and drift:** keeping a stray from cutting a real trip in two, or from adding to a trip's or a
  counted gap's distance, and keeping drift with the ignition on out of the distance.
- **Parking:** working out when the ignition was off, when the van was parked, where it stood and
  whether it never moved, and then putting the stop at its place.
- **Stops:** showing standing with the ignition on as a stop, timing a halt without its time away from
  the spot, showing two parkings as two stops, keeping nearby stays within 100 m of their stop, giving
  an unseen spell its own stop, and passing the right readings to the rule for guesses.
- **Logbooks and places:** finding where each local day begins and ends, putting the days in order,
  giving each van its own pages, clustering the places and counting the visits.
- **Counted gaps:** counting a real drive's gap on the right day, leaving out the other jumps and
  wandering, passing the chosen gaps to the logbook, and changing nothing else.
- **Deliveries:** finding halts, choosing among calls, showing a delivery as early or late whenever it
  could be, and making a call early or late for just one.

`stet test --scripts` runs the tests. Those in src/fleet.tests and src/journeys drive imaginary vans
whose truth is known, spoil their signals and compare the logbooks, at the default settings. Those in
src/main.tests and src/commands check what the command prints, for examples and for drawn files and
addresses. Drawn plans are compared with a slow model. The scripts in test/ run the built program on this
page's example, on a month of ten vans, and on days of readings that are 6,600 km off.

## Checking deliveries

`--plan` takes a CSV file with the columns `van`, `address`, `from` and `to`. Each line is a delivery
and its window, both ends included. Times are read as a tracker's are. An address is a name in
`--addresses`, and means every entry of that name.

    tmp/trips example/vans.csv --addresses example/addresses.csv --zone Europe/Amsterdam \
      --plan example/plan.csv

The report then begins with a row for each line, and the rest of it is unchanged. A row has the van,
the address, the window's start, the result and the times of any call:

```text
== Deliveries: 4 ==
  Van 1  Bakker Bakery  2026-12-01 08:00:00  on time          08:01:00-08:09:00
  Van 1  Bakker Bakery  2026-12-01 08:20:00  unknown
  Van 1  Bakker Bakery  2026-12-01 09:00:00  missed
  Van 1  Depot          2026-12-01 08:15:00  late by 0:06:00  08:46:00-10:47:00
  In all: 1 on time, 0 early, 1 late, 0 doubtful, 1 unknown, 0 passed, 1 missed
```

`--csv deliveries` prints `line,van,address,from,to,result,evidence,start,end,seconds_off`. `evidence`
is the kind of call, and `seconds_off` is 0 if it's on time. Without a call, the last four are empty.

A line with no van, an address that isn't listed, an unusable time, or `to` before `from` fails the
run with exit 1, and its number. `--plan` without `--addresses` exits with 2, as does `--csv deliveries`
without `--plan`. 10,000 deliveries add under half a second to a month of ten vans.

### Calls

A van calls at an address in three ways:

- `stop`: a stop whose place is within the address's radius, even if it's named after a nearer one.
  Midnight doesn't split it.
- `guessed`: the same, but the stop is guessed.
- `halt`: an unbroken run of one trip's kept readings within the radius, two of which are at least 30
  seconds apart and within `--drift` of each other. It lasts from the run's first reading to its last.

The last two are doubtful, since the van may have been elsewhere, or in traffic. The report marks them
`(guessed)` or `(halt)`, and counts their results only under `doubtful`.

### Results

Each van and address is taken separately. Identical deliveries count as one, and share a result. Rules
1 and 2 are applied with the sure calls, and then with the doubtful ones for the deliveries that are
still open. The first result found holds.

1. `on time`, by the first call that touches the window. One call can do for several deliveries.
2. `early` or `late`, by the time between call and window, up to 12 hours. This takes a call that
   touches none of the windows, and each serves one delivery at most. The nearest pair goes first, with
   ties to the earlier line, and then the earlier call.
3. `unknown`, if some moment of the window is in none of the van's trips or unguessed stops, ends
   included. That's also the result for a van with no records, or whose name is misspelled.
4. `passed`, if a kept reading in the window is within the radius.
5. `missed`.

## Counting gaps

A van that drives through a spot with no coverage leaves a gap, such as `resumed 9.00 km away`, which
isn't in the totals. With `--count-gaps`, that straight line counts as distance if it's over 100 m, whether
trips or stops lie on either side. The time before a van's first trip or stop, and after its last, has no
such line. A counted gap is still a gap, so it adds no trip and no driving time, and changes no stop, visit
or delivery's result.

The distance counts whole, on the day that holds the gap's last second:

- That day's row reads `resumed 9.00 km away (counted)`.
- `Day:` and `In all:` include it, and say how much came from gaps, if any did:
  `2 trips, 14.40 km (9.00 km unseen), driving 0:09:00`.
- In `--csv logbook`, that row's `metres` has it, and the gap's rows on other days keep 0. The column
  `unseen_metres` has any gap's line on each of its rows, counted or not, so add up `metres` alone.

A gap isn't counted where it may be only the signal that moved:

- It isn't counted if it's there because the signal jumped.
- It isn't counted if a switched-off van's tracker slept through it, unless the van is seen at both its
  ends, either on the road or standing for 30 seconds with its ignition on. At the gap's start, the van
  is also seen at a stop that a trip with its ignition on led to.
- The way back from a spot where the van isn't seen doesn't count, if it ends within 500 m of where the
  van was left.

## How it decides

NOTES.md has the rules that are finer still.

### Stops and halts

A stay is a time in which the van stands still. It's either a stop, or a halt that's part of a trip.
Unless the van is switched off, only the time between consecutive kept readings within 100 m of a spot
counts towards `--min-stop` there. So two brief waits at a corner, around a drop up a dead end, are halts,
though a detour of up to 250 m stays out of the distance.

Stays within 100 m of each other are one stop, but only while each is within 100 m of that stop's place.
So a street of doors is several stops, whether the van idles at them or is switched off. A stop is where
the van was first parked in it, with standing outranking first readings, or else at the stay with the
most readings. Without ignition events, it's at the middle of that stay's readings.

### Where a parked van is

A van that stands with its ignition on, just before it's switched off or just after it's switched on,
may be at its stop or waiting in traffic. The first of these that applies gives the stop's place:

1. Standing that has a reading at most 10 seconds from the turn of the key.
2. Standing that's backed up to within 100 m, by standing on the other side of the stop, or by where
   the first readings after switching off put the van.
3. Where the first three of those readings put it. One stray among them doesn't move it.

If both sides qualify in the same way, the first holds. Standing over 100 m from that place, and over
10 seconds from the turn of the key, is a wait in traffic. It belongs to the trip, and isn't idling
unless it lasts for `--min-stop` and so is a stop of its own. On that side, the stop begins or ends
with the turn of the key.

Beyond that, the signal may wander up to 500 m from the place, for any length of time and even
towards the wait, and changes no stop and no distance.

It may go further if the van stands within 100 m of one spot before it's switched off and after it's next
switched on, on at least one side within 10 seconds of the key. If the kept readings over 500 m away in
between span at most `--max-silence`, they're wandering, and the van never moved. If they span more, they're
believed, as a tow would be, but the standing is never part of a stop over 500 m away.

### Guessed stops

A stop is guessed if the van was switched off in it, and no kept reading within 100 m of its place was
taken while it was off, or at most 10 seconds before or after that. But it's never guessed if the kept
readings in it, counting both its ends, span `--min-stop`.

A spell is a time with the ignition off. It's unseen if it holds no reading, the readings on either side are
over 100 m apart, and the ignition is on for 30 seconds or more between it and the one that places it. An
unseen spell never shares a stop with another spell. It's a guessed stop of its own instead, with a gap
between the two, even if both are shown at one place.

The report shows `Garage (guessed)` or `Garage (guessed, idling 0:01:25)`, on both sides of midnight.
In `--csv logbook`, the last column, `guessed`, is `true` for such a stop and for the trip that leads
to it, `false` for other stops and trips, and empty for a gap. A guessed stop keeps its place, name,
times and visit.

### Visits

A van's stops at one place are one visit, unless it was driven in between. A trip shows that it was. A gap
between two stops that are over 100 m apart shows it too, unless the gap is there because the signal
jumped, or the ignition was off throughout it.

## Limits

The readings can't always settle what happened. These are the known ways for an answer to be wrong.

**Distance**
- Distances follow straight lines between readings, and a stop's ends are only known to the nearest
  reading. A tracker that reports once a minute understates distance a little, and misses much of the
  brief idling.
- A tracker that repeats its last position as it starts loses distance, and a stray as it wakes can add
  some.
- With the ignition on or unknown, a signal that goes 200 m out and back as the van leaves adds that way
  to the trip, and one that settles over 100 m away for `--min-stop` is shown as a real move.
- Under a very poor signal, a brief turn of the key can show a false trip of 100 m or so.
- A parked van's far readings can make a stop and add distance, once they're believed.
- If a van leaves with its ignition off, wandering in the last `--min-stop` before that can be taken
  for the start of the trip, and a real stop within the first 500 m is taken for wandering. Where a
  towed van is put down, its positions alone decide, unless it reports `off` again.

**Idling**
- Idling is 0 before a van's first ignition event, and its last `on` holds for ever.
- A long crawl in traffic is a stop, if it's slow enough to stay within `--drift` of a spot for
  `--min-stop`. So 600 m in 25 minutes is three stops, and counts as idling.

**A stop's place**
- If the signal is already wrong on arrival, the stop can be as far off as those readings, and the trips
  on either side are measured to that point.
- A wait in traffic is taken for the stop if it's seen within 10 seconds of the turn of the key, which
  includes its first or last 50 m, if the van waits at the same light on its way in and out, or if the
  first readings are within 100 m of it.
- Real standing is taken for a wait if it's seen on one side only, over 10 seconds from the turn of
  the key, and the first readings are over 100 m off.
- A tracker that sends nothing while it's switched off has no first readings. Standing within 30 seconds
  of the turn of the key then takes their place. It may have been a wait in traffic, and a short trip to
  the real door may follow. With no such standing, the stop is at the reading nearest in time, which at
  one a minute can be hundreds of metres down the road.
- A stop that isn't marked as guessed can still be off. The reading that bears it out may be wrong, or
  from 10 seconds down the road, and readings that span `--min-stop` may be those of a wait in traffic.

**Stops that are lost or joined**
- A short stop whose signal strays can pass for a halt.
- A door can be over 100 m from its stop. Standing at two doors is one stay if they're within about 50 m,
  or within 100 m if the van comes back to the first. A parked van can also be placed by its standing at
  the next door.
- A hop that too few readings show is normally a gap between its two stops. They can be shown as one if
  the ignition was on for under 30 seconds, if the van crawled for about 150 m or less, or if the hop is
  of up to 250 m and one of the stops has no reading in it or within 10 seconds, but isn't unseen.
- A delivery that has only one reading can be swallowed by a wait within 250 m that's a stop of its own,
  or by any wait at a spot that the van passes again on its way out.

**Strays and discards**
- A stray that no other reading contradicts is believed. Where a real drive has too few readings to be a
  trip, or lies in a silence, a stray can be the one that shows it, with the wrong distance. It can also
  place a van whose tracker sent nothing else, or be a stop of its own if a parked tracker reports less
  often than `--max-silence`.
- With readings about two minutes apart, a stray that falls where the van will be `--min-stop` later
  looks like a stop there, and cuts the trip in two.
- True readings can be discarded, and then they place no van and measure no trip. The one reading at the
  tip of a U-turn is taken for a stray, unless the van parked there. If bad fixes blend into a drive with
  no jump, up to `--max-silence` of true readings beside them can look like a burst. Without ignition
  events, the true readings beside a leap of a parked van's signal may get the blame for it.

**Gaps**
- Two bad fixes at motorway speed, or in a silence, can leave a gap that isn't counted.
- A counted distance can be short, since roads aren't straight and a van may come back within a gap. It
  also lacks any tow, or drive whose `on` was lost, that the rules leave out.
- A signal that moves in a silence with the ignition on or unknown can't be told from a drive, and is
  counted. The same goes for one that's already wrong on arrival, or that's shown as a tow.
- `--count-gaps` counts across a clock that's years wrong.

**Visits**
- A signal that moves while its tracker is silent makes a visit. A jump makes one too if it's shown as a
  trip, as it can be if it's of up to 250 m, or takes under three quarters of the top speed once its
  readings are discarded, such as 4 km at a reading a minute.
- Two entries of one name are two places for visits.

**Deliveries**
- A call doesn't prove that goods changed hands.
- A van that parks outside the radius, or stays too briefly for two readings, makes no call. Its
  delivery can then be shown as passed or missed, though it was made.
- A sure call up to 12 hours off outranks a halt in the window, so that delivery is early or late.
