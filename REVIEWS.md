# Reviews

Each review describes the program at its commit. Of the bugs below, 4 and 6 are still open.

## 2027-01-07, at 8a4f240

Tried, on the built program: drives through spots with no coverage, with and without stops, bad fixes
and lost events; trackers that sleep, wake astray or start cold; odd times, positions, names and line
endings; clock changes; a file given twice, shuffled, linked or cut short; and the program's own output
as input. 15,000 drawn tracks with plans, at seven settings, gave no panic, hole or overlap, and
`--count-gaps` changed nothing in their CSV logbooks and deliveries but a gap's `metres`. Ten awkward
tracks of up to 600,000 rows each took under 4 seconds.

Two bugs were found. Both use the default settings, and these addresses:

```csv
name,lat,lon
Depot,52.000,5
Bakery,52.006,5
Farm,52.045,5
Shop,52.081,5
```

### Bug 1: a stop with no readings is shown as part of the next, and a late delivery as on time

The van drives 5 minutes to the Farm, where there's no coverage, and is switched off for an hour. It
then drives 4 minutes to the Shop, and arrives at 09:19. The plan has a line for each, from 08:00 to 08:45.

```csv
van,time,lat,lon,ignition
V,2026-12-01T08:00Z,52.000,5,off
V,2026-12-01T08:05Z,52.000,5,
V,2026-12-01T08:10Z,52.000,5,on
V,2026-12-01T08:15Z,,,off
V,2026-12-01T09:15Z,,,on
V,2026-12-01T09:19Z,52.081,5,off
V,2026-12-01T09:24Z,52.081,5,
V,2026-12-01T09:29Z,52.081,5,
```

**Right answer:** nothing shows the van at the Shop before 09:19, or where it was from 08:15 to 09:15.
That hour should be a gap or a guessed stop (rule 9). The Farm is then `unknown` (rule 13), and the Shop
is late by 0:34:00, or at least not surely on time. README.md lets two stops be shown as one only if the
ignition was on for under 30 seconds, or the hop was of up to 250 m. Here it's 4 minutes and 4 km.

**What it did:** nothing is marked, and the second drive counts as idling.

```text
  V  Farm  2026-12-01 08:00:00  missed
  V  Shop  2026-12-01 08:00:00  on time  08:15:00-09:29:00

  08:10:00-08:15:00  trip   0:05:00  9.01 km
  08:15:00-09:29:00  stop   1:14:00  Shop (idling 0:04:00)
```

If the first drive is the shorter, the hour is added to the stop at the Depot instead.

It also happens with full coverage, if a tracker reports every minute and sleeps while it's off. A van
was switched off at A for 20 minutes, 55 seconds after a reading. It drove 450 m to B in 45 seconds,
sent its next reading there, and was switched off for 10 minutes. That's shown as one unmarked stop of
0:30:45 at B. For a window in the first 20 minutes, A is `missed` and B is `on time`.

### Bug 2: a van that's seen standing at the Depot is shown at an address 670 m away

The van never leaves the Depot until 09:16. Its tracker sleeps, and wakes with two bad fixes. The van
then stands at the Depot for 6 minutes with its ignition on, and drives 2 km south. The plan has the
Bakery and the Depot, each from 09:10 to 09:15.

```csv
van,time,lat,lon,ignition
V,2026-12-01T08:00Z,52.000,5,on
V,2026-12-01T08:02Z,52.000,5,
V,2026-12-01T08:04Z,52.000,5,off
V,2026-12-01T09:00Z,52.006,5,
V,2026-12-01T09:05Z,52.006,5,
V,2026-12-01T09:10Z,52.000,5,on
V,2026-12-01T09:12Z,52.000,5,
V,2026-12-01T09:14Z,52.000,5,
V,2026-12-01T09:16Z,52.000,5,
V,2026-12-01T09:18Z,51.991,5,
V,2026-12-01T09:20Z,51.982,5,off
V,2026-12-01T09:25Z,51.982,5,
```

**Right answer:** from 09:10 to 09:16 the van is stopped at the Depot, as all four readings in that time
say, and the trip from there is 2.00 km (rules 7, 8 and 9). The Depot is on time, and the Bakery isn't.
That holds even if the two bad fixes are believed, and taken for a tow.

**What it did:** nothing is marked or discarded.

```text
  V  Bakery  2026-12-01 09:10:00  on time           09:00:00-09:16:00
  V  Depot   2026-12-01 09:10:00  early by 1:06:00  08:00:00-08:04:00

  09:00:00-09:16:00  stop   0:16:00  Bakery (idling 0:06:00)
  09:16:00-09:20:00  trip   0:04:00  2.67 km
```

In a like run, the answer was right with the bad fixes 499 m off, and wrong at 501 m, 600 m and 2 km.

### For the owner to decide

README.md or NOTES.md allows each of these, but they could hurt.

- **A van that never moves can gain mileage.** Its tracker sleeps, wakes with two fixes 600 m off, and
  then reports the true place, all with the ignition off. That's taken for a tow, and adds a trip of
  0.60 km. `--count-gaps` counts the way out too, so 4.00 km become 5.20 km. With an awake tracker, two
  such fixes make a trip of 1.20 km. Should rule 2 hold beyond 500 m, if the van ends up where it was?
- **`--count-gaps` leaves out some real drives,** with no sign but the missing `(counted)`:
  - 8.10 km in a 15-minute silence, since two bad fixes came in it, 5 minutes apart. With one bad fix in
    an 11-minute silence, it counts.
  - 13.00 km in which the tracker repeated its last position. Over 10 minutes of that drive are also
    shown as a stop, with idling.
  - 9.00 km whose `on` came only when coverage did, and a tow of 5.00 km. This is NOTES.md's open question.
- **`--count-gaps` counts across a wrong clock.** Five minutes of readings dated 2007, from a stop 40 km
  away, add 40.00 km to the van's first real day. Should a gap of over 31 days count?
- **A crawl in traffic is stops and idling.** 600 m in 25 minutes cut one drive into four trips, and
  added about 22 minutes of idling.
- **Two entries of one name are one address for deliveries, but two places for visits.** A Depot with two
  gates, and two visits at each, isn't among the recurring places.

## 2027-01-07, again, at 3f73a2b

The code is as it was in the last review, so its two bugs are still open. Tried, on the built program:
4,500 drawn rounds whose truth is known, with five reporting rates, trackers that sleep or send a
heartbeat, and at most one fault each (a lost event, an outage, a cold start, a repeated position, a stray
or a burst). Also 2,400 door-to-door rounds with a good signal, motorway speeds, ignition events for only
part of the month, and southern and western positions in CSV. A flickering ignition, two trackers under
one name and heavy noise, at up to 864,000 rows, each took under a second.

Four more bugs were found. Each uses the default settings, unless it says otherwise. Where readings are
given as a table, they're van V's on 2026-12-01, in UTC, at longitude 5, and each row says `on`.

### Bug 3: five stops along a street are shown as one, at the last door

The signal is perfect. The van stands at five doors, 89 m apart, and a little longer at each. There's a
reading every minute, and the addresses A to E are at the doors.

| Readings | Latitude | |
|-|-|-|
| 08:00 to 08:04 | 52.0000 | |
| 08:05 | 52.0050 | |
| 08:06 to 08:10 | 52.0100 | A, planned for 08:00 to 08:15 |
| 08:11 to 08:16 | 52.0108 | B |
| 08:17 to 08:23 | 52.0116 | C, planned for 08:00 to 08:10 |
| 08:24 to 08:31 | 52.0124 | D |
| 08:32 to 08:40 | 52.0132 | E, planned for 08:00 to 08:15 |
| 08:41 | 52.0180 | |
| 08:42 to 08:46 | 52.0230 | |

**Right answer:** A is on time, C and E are late, and the van drove 2.56 km. NOTES.md makes one stop of
those within 100 m of each other, but A is 356 m from E, and the van isn't within E's radius until 08:24
(rule 7). If the stays get shorter instead, from 9 readings to 5, the program gives just those results.

**What it did:** nothing is marked, all three results are wrong, and the total is 2.20 km. It's the same
with no ignition events.

```text
  V  A  2026-12-01 08:00:00  passed
  V  C  2026-12-01 08:00:00  missed
  V  E  2026-12-01 08:00:00  on time  08:06:00-08:40:00

  08:06:00-08:40:00  stop   0:34:00  E (idling 0:34:00)
```

It needs no special order of stays. In the drawn rounds, with doors 40 to 300 m apart, 89 of 19,200 doors
were in a stop that was shown over 120 m away, and the worst was 263 m. In some of those rounds the van
was switched off at every door. Of the four that I looked into, each had three or more doors in one stop.

### Bug 4: two bad fixes on a motorway lose the distance driven meanwhile, even with `--count-gaps`

The van drives at 140 km/h, with a reading every minute. Two of them are far off.

| Readings | Latitude |
|-|-|
| 08:00 to 08:04 | 52.000 |
| 08:05 to 08:08 | 52.021, 52.042, 52.063, 52.084 |
| 08:09 and 08:10 | 53.000 |
| 08:11 to 08:15 | 52.147, 52.168, 52.189, 52.210, 52.231 |
| 08:16 to 08:20 | 52.252 |

**Right answer:** two discards, and one trip of 28.04 km. NOTES.md makes a gap of a jump "that the signal
doesn't come back from", but this one comes back, to where the van's steady speed puts it. The wait is 3
minutes, and the speed is under `--max-speed`. At 130 km/h, the program shows one whole trip.

**What it did:** it discarded the right two, but gave 2 trips and 21.03 km. This is with `--count-gaps`:

```text
  08:04:00-08:08:00  trip   0:04:00  9.35 km
  08:08:00-08:11:00  gap    0:03:00  resumed 7.01 km away
  08:11:00-08:16:00  trip   0:05:00  11.68 km
```

Five bad fixes lose 14.02 km. With `--max-speed 130`, it happens at 100 km/h.

### Bug 5: two 30-second waits at a corner become a stop there, and a sure delivery

The van waits 30 seconds at a corner, drives 223 m up a dead end, stands at a door for 90 seconds, and
waits at the corner again on its way out. Corner is at 52.010 and Door at 52.012. Both are planned for
08:00 to 08:15.

| Readings | Latitude |
|-|-|
| 08:00:00, 08:04:00 | 52.000 |
| 08:05:00 | 52.005 |
| 08:06:00, 08:06:30 | 52.010 |
| 08:07:00, 08:07:30, 08:08:00, 08:08:30 | 52.012 |
| 08:09:00, 08:09:30 | 52.010 |
| 08:10:30 | 52.005 |
| 08:11:30, 08:15:30 | 52.000 |

**Right answer:** one trip and no stop in it, since no halt lasts for `--min-stop` (rule 6). Both
deliveries are then `on time` by a halt, and so doubtful. The program gives that with the door 256 m
off. NOTES.md does call a round trip of under 250 m drift, but here there's no stop to drift from, and
half the readings of the supposed stop are at the door.

**What it did:** two trips, 3:30 of idling, and nothing marked.

```text
  V  Corner  2026-12-01 08:00:00  on time  08:06:00-08:09:30
  V  Door    2026-12-01 08:00:00  passed

  08:06:00-08:09:30  stop   0:03:30  Corner (idling 0:03:30)
```

### Bug 6: idling is given as 0, and not as unknown, before a van's first ignition event

Give these two files together, as when the `ignition` column is added partway through a month.

```csv
van,time,lat,lon
V,2026-12-01T08:00Z,52,5
V,2026-12-01T08:10Z,52,5
```

```csv
van,time,lat,lon,ignition
V,2026-12-02T08:00Z,52,5,on
V,2026-12-02T08:10Z,52,5,
```

**Right answer:** 1 December has `idling unknown`, as it does with the first file alone. README.md says
that idling is unknown without the ignition, and nothing gives its state on that day.

**What it did:** that day has `idling 0:00:00`, and its stop's `idling_seconds` is 0 in CSV.

### More for the owner to decide

- **An `on` holds for ever.** Add a third file to bug 6's, with no `ignition` column, and the van parked
  all of 3 December. That day has `idling 23:55:00`, with no warning. Should a state lapse after a gap?
- **One stray as a tracker wakes can turn a stop into mileage.** A van with a reading a minute is off for
  an hour, and its tracker sleeps. The reading that comes with `on` is 1.5 km off, and the van leaves at
  once. The stop becomes a gap, and `--count-gaps` counts it, though the van was off for all but its first
  40 seconds. With the longer trip after it, 5.00 km become 7.51 km. A stray 3 km off is discarded, and
  does no harm. NOTES.md allows this, since the van is then "on the road", but it goes against rule 2.
- **A tracker that repeats its last position as it starts loses mileage on every trip.** With 90 seconds
  of that after each `on`, a round of four trips and 15.0 km was shown as 7.71 km, even with
  `--count-gaps`. The last review saw this in one long drive.
