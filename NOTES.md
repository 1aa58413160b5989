# Notes

## Rules that must always hold
1. Every second of a van's day is in exactly one trip, stop or gap.
2. A parked van's wandering signal adds no distance. Once the van's place is known, it changes no trip's
   distance at all.
3. One stray reading never creates a trip.
4. No reading vanishes: it's used, or it's listed with the reason why not.
5. No van is shown making a jump that it couldn't have driven.
6. A brief halt in traffic doesn't end a trip. Time spent away from a spot never makes a stop there,
   unless the van is switched off.
7. A stop is never named after an address that it isn't near.
8. A stop is named after where the van was left, and not where its signal went or where it waited in
   traffic, or else it's marked as a guess. One whose place no reading bears out is always marked, unless
   the kept readings in it span `--min-stop`.
9. Joining nearby stays never leaves one over 100 m from its stop's place. README.md has the limits on
   hops.
10. A van that's seen to stop somewhere else and come back has made a new visit, and a signal that only
    jumps makes none, unless the jump is shown as a trip.
11. A delivery is never shown as made, unmarked, unless its van has an unguessed stop at that address.
12. A delivery is never called missed if, at any moment of its window, the van was seen there or the
    logbook can't say where it was.
13. No gap's distance is counted twice, and a van's days add up to its total, but for rounding.

## Other rules
The distances are for the default `--drift` of 50 m, and grow with it.

Readings
- Times are cut to whole seconds. Of a van's readings in one second, the one nearest to its previous
  reading is kept, and the rest are listed as duplicates.
- A local time that the clocks skipped or repeated is discarded, or in a plan is unusable. A time with an
  offset never is.
- A row's position and its ignition state are judged apart, so one can be used and the other listed.
- Of ignition events in the same second, the latest holds, and of two at one instant the last one read.
- Where a track jumps, the fewest readings go that leave a drivable route. A burst that jumps away
  and back within `--max-silence` goes whole, unless it begins in one spell with the ignition off, and
  ends with a jump of up to 1 km in a later one.
- It's only a burst if it has no more readings than the steady ones within `--max-silence` on its two
  sides, or if those after it are the van's last. Steady means in steps of up to a quarter of the
  jump. A run with a step of over half the jump is no burst.
- Where a jump lies between readings with the ignition off and those with it on, it's those with it off
  that go, if the jump is of up to 1 km. The first three after switching off count as on, up to any jump.
  If the van stands at one spot on both sides of the spell, those with it off go for a jump of any length.
- A single reading is a stray if it's over 100 m from two neighbours that agree, or if it more than
  doubles the way between them at over a third of the top speed.
- A sleeping tracker's single reading is a stray if it's over 500 m further than the van could have driven,
  both there and back, with its ignition on, unless the neighbours are that far apart too.
- Neighbours that agree make no stray if the van was moving at both, was switched off for 30 seconds in
  between, and could have driven to the reading and back at a third of the top speed.
- One bad line in the addresses file fails the run.

Trips and stops
- A trip's distance runs from the centre of one stop to the centre of the next. A nearby stay that joins
  that stop later doesn't change it.
- Nearby stays are joined in order of time, and only if no trip or gap lies between them. Where a stop has
  no room for the next stay, a new one begins. The way to it is a trip if the two places end up over 100 m
  apart and the readings show one, and else a gap.
- The 100 m of rule 9 don't bind a halt, or a stay that the signal leaps to as the key is turned, by over
  100 m in 10 seconds or less.
- A round trip needs two readings over 250 m from where it began. Anything less is drift, and adds no
  distance. If the waits on either side of it add up to `--min-stop`, it's part of that stop.
- In judging a guess, all the time that the ignition was off in the stop counts, even a stall, and no
  time outside it. A trip that a gap divides from a guessed stop doesn't lead to it.

Parked vans
- A van is seen standing if it stays put for 30 seconds, in the readings next to the turn of the key,
  and within `--max-silence` of it. Its place is the middle of the three readings nearest that moment.
- If it stands in one spot before it's switched off and in another after, and both count, the first
  holds as long as the signal stayed within 500 m of it. So a shorter tow is no trip, and nor is a
  shorter drive whose `on` was lost.
- A tracker that sleeps for over `--max-silence` after switching off, and wakes over 500 m from where
  the van stood or on the move, counts as having sent nothing. That standing also holds if the
  tracker wakes within 100 m of it.
- Where there are only two readings to place a van, the one nearest the turn of the key counts.
- Under 30 seconds with the ignition off is a stall. Wandering during one is ignored only if standing
  places the van.
- For a van that stands at one spot on both sides, as README.md says, a far reading is a kept one over
  500 m from both standings. If those are believed, its parking at them ends with the last reading there.
- Unless they're such wandering, two readings in a row over 500 m from its place mean that the van was
  towed or an event was lost. Positions alone then decide until the next `on`, with two exceptions. If
  the tracker slept through the move, the van is parked where it wakes, if it stays there. If it reports
  `off` again, it's parked from the last such event, as long as it then stays off for `--min-stop`.
  Otherwise a towed van isn't parked where it's put down, so wandering there can look like a move.
- A van that left with its ignition off set off when it was last within 50 m of its place. But if its
  signal then got no further for `--min-stop`, or took over `--max-silence` to leave the 500 m, all of
  that was wandering.
- If the ignition is on for under 30 seconds, the parking goes on, and is placed as a whole. It ends if
  the readings in that time and the nearest within a minute on each side differ by over 10 m, unless
  the signal was already over 50 m astray, and they either differ by up to 50 m or the van next stands
  within 100 m of its place.

Gaps
- The time before a van's first kept reading and after its last is a gap, whatever the ignition says.
- Time with too few readings to show a trip or a stop is a gap. A trip needs at least four, counting
  those of its stops.
- A jump of over 250 m that the signal doesn't come back from is a gap, unless the van is parked.
  If it costs just one reading, that has to lie with two more that stand together, or it's a stray.
- A trip that's over 150 m longer than the van could have driven in its time is a gap. If it stays
  within 250 m, it's drift, as long as that keeps to rule 9.
- A hop of over 100 m between two parkings that too few readings show is a gap, as long as each has a
  reading in it or within 10 seconds. Otherwise one of up to 250 m is drift, unless a spell is unseen.
- In judging whether a spell is unseen, a stall is no spell, and a spell goes on if the key is turned for
  under 30 seconds. Its stop has no readings, so the drive to or from it is a gap unless it's seen on the
  road.
- A sleeping tracker has to wake within 500 m of the van's place, plus what the van could have driven
  with the ignition on, and within 31 days. Otherwise the whole silence is a gap.
- The straight line across a gap is shown beside it if it's 100 m or more, whatever `--drift` is, or
  if it's counted.

Counted gaps
- If the day that holds a gap's last second is left out of the logbooks, the gap counts on its last row.
- A gap is there because the signal jumped in the same cases as for visits, below.
- A tracker slept through a gap if the ignition was off for 30 seconds or throughout, and on for at most
  `--max-silence`. Such a gap doesn't count if a stop at either end may be astray, which it may unless the
  ignition is on for 30 seconds between its first and last reading within 100 m.
- The stop at a gap's start isn't astray if a trip led to it, with the ignition on as it ended. That takes
  a kept reading over 100 m from the trip's start, in the trip or in the stop's first `--max-silence`. So
  a trip that only shows in the fixes of a tracker that has slept doesn't lead to a stop.
- If gaps that the tracker slept through led to stops that may be astray, the gap after those doesn't
  count either, if it ends within 500 m of where the van was before them.

Logbooks and places
- Every van gets every day from the fleet's first record to its last, except that a run of over 31
  days with no record at all is left out.
- Midnight splits an entry, with its distance and idling. A split trip counts on both days, and once
  in the van's total. Neither part gets more of the distance than could be driven in it.
- Stops at no known address are grouped within 100 m of the one with the most neighbours.
- Numbering the recurring places skips any name, such as Place 1, that's in the addresses file.
- For counting visits, a gap is there because the signal jumped if:
  - the way through it, from stop to stop, is too long for a trip in its time
  - it holds a jump that the signal doesn't come back from, or
  - it holds a silence that only comes of discarding a jump's readings. Those have to jump from one
    end of it to the other, or else be two or more that fill all but `--max-silence` of it.
- The last two don't count if the van also moved over 100 m in another silence in that gap. So a few
  bad fixes as a tracker wakes don't cost the visit.
- `--csv logbook`, `--csv places` and `--csv deliveries` say on standard error how many readings were
  discarded, if any.
- In CSV, a name that a spreadsheet would run as a formula gets a `'` in front.

Deliveries
- A plan's van and address have to be spelled as in the other files, capitals included. Other columns
  are ignored. A line's number counts the headings and any blank lines.
- A plan's times are cut to whole seconds before they're compared. Deliveries are identical if their
  times are the same moments. Each of them still has its row, and counts in the report's heading and totals.
- A bad plan fails the run whichever table is printed. One with only headings has 0 deliveries.
- A trip's readings include those at its two ends. A halt's run may pass from one entry of a name to
  another, and a stop that two entries reach is one call.
- A doubtful call that touches any window of its van and address is early or late for none, even if a
  sure call has settled that window.
- A gap of one second inside a window makes it unknown. A trip that leads to a guessed stop doesn't.
- Only a kept reading counts as the van being seen, and one that wandered from a parked van does too.
- The report gives a call's times without dates, even on another day. `--csv deliveries` has the dates.
