#!/bin/sh
# A van stands for five days, with a reading a second. On the third and fourth its latitude and
# longitude are swapped, which is a jump of 6,600 km. Sorting that out has to take seconds.
set -eu

awk 'BEGIN {
  print "van,time,lat,lon"
  for (day = 1; day <= 5; day++) for (t = 0; t < 86400; t++) {
    position = day == 3 || day == 4 ? "5,52" : "52,5"
    printf "van,2026-12-%02dT%02d:%02d:%02dZ,%s\n", day, t / 3600, t / 60 % 60, t % 60, position
  }
}' > swapped.csv

timeout 60 "$PROGRAM" swapped.csv --csv logbook > logbook 2> errors
grep -q 'discarded 172800,' errors
[ "$(grep -c ',stop,.*,52.00000,5.00000$' logbook)" = 3 ]
