#!/bin/sh
# A van has a reading a second for five days. On some of them its latitude and longitude are
# swapped, which is a jump of 6,600 km. Wherever they fall, sorting that out has to take seconds.
set -eu

# Takes the swapped days, and how many metres a second the van drives to and fro.
check() {
  awk -v swapped="$1" -v speed="$2" 'BEGIN {
    print "van,time,lat,lon"
    for (day = 1; day <= 5; day++) for (t = 0; t < 86400; t++) {
      lat = 52 + speed * (t % 1200 < 600 ? t % 1200 : 1200 - t % 1200) / 111267
      position = index(swapped, day) ? sprintf("5,%.6f", lat) : sprintf("%.6f,5", lat)
      printf "van,2026-12-%02dT%02d:%02d:%02dZ,%s\n", day, t / 3600, t / 60 % 60, t % 60, position
    }
  }' > vans.csv

  timeout 60 "$PROGRAM" vans.csv --csv discarded > discarded

  # Only swapped readings go, and at least a day of them.
  [ "$(grep -c ",2026-12-0[$1]T.*,jump," discarded)" -ge 86400 ]
  [ "$(grep -c ",2026-12-0[^$1]T" discarded)" = 0 ]
}

for speed in 0 20; do
  for days in 34 3 24 1 5; do check $days $speed; done
done
