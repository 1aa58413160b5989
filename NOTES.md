# Notes

## Open questions
SPEC.md is a brief, so these were decided here. The owner may want them otherwise.

- **What do the trackers export?** Assumed: CSV with the columns van, time, lat, lon and ignition.
- **Is a traffic halt idling?** Assumed not. Idling is time with the ignition on during a stop.
- **Is a silent tracker a gap, if the ignition is off?** Assumed not, as long as the van turns up
  again where it was left. Many trackers sleep overnight.
- **Does the distance across a gap count?** Assumed not, since the route is unknown. The logbook
  shows the straight line beside the gap, and leaves it out of the totals.

## Rules that must always hold
1. Every second of a van's day is in exactly one trip, stop or gap.
2. A parked van's wandering signal adds no distance.
3. One stray reading never creates a trip.
4. No reading vanishes: it's used, or it's listed with the reason why not.
5. No van is shown making a jump that it couldn't have driven.
6. A brief halt in traffic doesn't end a trip.
7. A stop is never named after an address that it isn't near.
