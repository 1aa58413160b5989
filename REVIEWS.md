# Reviews

## 2027-01-07, at 8a4f240

Tried, on the built program: drives through spots with no coverage, with and without stops, bad fixes
and lost events; trackers that sleep, wake astray or start cold; odd times, positions, names and line
endings; clock changes; a file given twice, shuffled, linked or cut short; and the program's own output
as input. 15,000 drawn tracks with plans, at seven settings, gave no panic, hole or overlap, and
`--count-gaps` changed nothing in their CSV logbooks and deliveries but a gap's `metres`. Ten awkward
tracks of up to 600,000 rows each took under 4 seconds.

Two bugs were found. Both use the default settings, and these addresses:

```csv
name,lat,lon
Depot,52.000,5
Bakery,52.006,5
Farm,52.045,5
Shop,52.081,5
```

### Bug 1: a stop with no readings is shown as part of the next, and a late delivery as on time

The van drives 5 minutes to the Farm, where there's no coverage, and is switched off for an hour. It
then drives 4 minutes to the Shop, and arrives at 09:19. The plan has a line for each, from 08:00 to 08:45.

```csv
van,time,lat,lon,ignition
V,2026-12-01T08:00Z,52.000,5,off
V,2026-12-01T08:05Z,52.000,5,
V,2026-12-01T08:10Z,52.000,5,on
V,2026-12-01T08:15Z,,,off
V,2026-12-01T09:15Z,,,on
V,2026-12-01T09:19Z,52.081,5,off
V,2026-12-01T09:24Z,52.081,5,
V,2026-12-01T09:29Z,52.081,5,
```

**Right answer:** nothing shows the van at the Shop before 09:19, or where it was from 08:15 to 09:15.
That hour should be a gap or a guessed stop (rule 9). The Farm is then `unknown` (rule 13), and the Shop
is late by 0:34:00, or at least not surely on time. README.md lets two stops be shown as one only if the
ignition was on for under 30 seconds, or the hop was of up to 250 m. Here it's 4 minutes and 4 km.

**What it did:** nothing is marked, and the second drive counts as idling.

```text
  V  Farm  2026-12-01 08:00:00  missed
  V  Shop  2026-12-01 08:00:00  on time  08:15:00-09:29:00

  08:10:00-08:15:00  trip   0:05:00  9.01 km
  08:15:00-09:29:00  stop   1:14:00  Shop (idling 0:04:00)
```

If the first drive is the shorter, the hour is added to the stop at the Depot instead.

It also happens with full coverage, if a tracker reports every minute and sleeps while it's off. A van
was switched off at A for 20 minutes, 55 seconds after a reading. It drove 450 m to B in 45 seconds,
sent its next reading there, and was switched off for 10 minutes. That's shown as one unmarked stop of
0:30:45 at B. For a window in the first 20 minutes, A is `missed` and B is `on time`.

### Bug 2: a van that's seen standing at the Depot is shown at an address 670 m away

The van never leaves the Depot until 09:16. Its tracker sleeps, and wakes with two bad fixes. The van
then stands at the Depot for 6 minutes with its ignition on, and drives 2 km south. The plan has the
Bakery and the Depot, each from 09:10 to 09:15.

```csv
van,time,lat,lon,ignition
V,2026-12-01T08:00Z,52.000,5,on
V,2026-12-01T08:02Z,52.000,5,
V,2026-12-01T08:04Z,52.000,5,off
V,2026-12-01T09:00Z,52.006,5,
V,2026-12-01T09:05Z,52.006,5,
V,2026-12-01T09:10Z,52.000,5,on
V,2026-12-01T09:12Z,52.000,5,
V,2026-12-01T09:14Z,52.000,5,
V,2026-12-01T09:16Z,52.000,5,
V,2026-12-01T09:18Z,51.991,5,
V,2026-12-01T09:20Z,51.982,5,off
V,2026-12-01T09:25Z,51.982,5,
```

**Right answer:** from 09:10 to 09:16 the van is stopped at the Depot, as all four readings in that time
say, and the trip from there is 2.00 km (rules 7, 8 and 9). The Depot is on time, and the Bakery isn't.
That holds even if the two bad fixes are believed, and taken for a tow.

**What it did:** nothing is marked or discarded.

```text
  V  Bakery  2026-12-01 09:10:00  on time           09:00:00-09:16:00
  V  Depot   2026-12-01 09:10:00  early by 1:06:00  08:00:00-08:04:00

  09:00:00-09:16:00  stop   0:16:00  Bakery (idling 0:06:00)
  09:16:00-09:20:00  trip   0:04:00  2.67 km
```

In a like run, the answer was right with the bad fixes 499 m off, and wrong at 501 m, 600 m and 2 km.

### For the owner to decide

README.md or NOTES.md allows each of these, but they could hurt.

- **A van that never moves can gain mileage.** Its tracker sleeps, wakes with two fixes 600 m off, and
  then reports the true place, all with the ignition off. That's taken for a tow, and adds a trip of
  0.60 km. `--count-gaps` counts the way out too, so 4.00 km become 5.20 km. With an awake tracker, two
  such fixes make a trip of 1.20 km. Should rule 2 hold beyond 500 m, if the van ends up where it was?
- **`--count-gaps` leaves out some real drives,** with no sign but the missing `(counted)`:
  - 8.10 km in a 15-minute silence, since two bad fixes came in it, 5 minutes apart. With one bad fix in
    an 11-minute silence, it counts.
  - 13.00 km in which the tracker repeated its last position. Over 10 minutes of that drive are also
    shown as a stop, with idling.
  - 9.00 km whose `on` came only when coverage did, and a tow of 5.00 km. This is NOTES.md's open question.
- **`--count-gaps` counts across a wrong clock.** Five minutes of readings dated 2007, from a stop 40 km
  away, add 40.00 km to the van's first real day. Should a gap of over 31 days count?
- **A crawl in traffic is stops and idling.** 600 m in 25 minutes cut one drive into four trips, and
  added about 22 minutes of idling.
- **Two entries of one name are one address for deliveries, but two places for visits.** A Depot with two
  gates, and two visits at each, isn't among the recurring places.
