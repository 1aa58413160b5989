#!/bin/sh
# Runs a month of ten vans through the built program, with a reading every ten seconds. Each day,
# each van drives 6 km out at 08:00 and back at 09:00. One reading in 101 is 50 km off.
set -eu

awk 'BEGIN {
  print "van,time,lat,lon,ignition"
  for (day = 1; day <= 31; day++) for (t = 0; t < 86400; t += 10) for (van = 0; van < 10; van++) {
    out = t - 28800; back = t - 32400
    metres = out < 0 ? 0 : out < 600 ? out * 10 : back < 0 ? 6000 : back < 600 ? 6000 - back * 10 : 0
    ignition = out == 0 || back == 0 ? "on" : out == 600 || back == 600 ? "off" : ""
    if (t % 1010 == 500) { metres += 50000; jumps++ }
    printf "van %d,2026-12-%02dT%02d:%02d:%02dZ,%.6f,%.6f,%s\n", van, day, t / 3600, t / 60 % 60, t % 60,
      52 + metres / 111267, 5 + (rand() - 0.5) / 10000, ignition
  }
  print jumps > "jumps"
}' > month.csv

start=$(date +%s)
"$PROGRAM" month.csv > report
echo "2.7 million readings took $(( $(date +%s) - start )) s"
[ "$(grep -c '^In all: 62 trips, 37[12]\.' report)" = 10 ]
grep -qx '== Recurring places: 2 ==' report
grep -qx "== Discarded: $(cat jumps) ==" report

# Each entry starts where the one before it ended, and each of the 310 days adds up.
"$PROGRAM" month.csv --csv logbook | awk -F, '
  NR == 1 { next }
  $1 == van && $4 != end { print "a hole or an overlap: " $0; exit 1 }
  { van = $1; end = $5; seconds[$1 $2] += $6 }
  END { for (day in seconds) if (seconds[day] == 86400) whole++; if (whole != 310) exit 1 }'

# Each of 10,000 deliveries has an address of its own, on the road or 1 km beside it. Its window is
# one morning or the whole month. Only those at the road's two ends are made.
awk 'BEGIN {
  print "name,lat,lon" > "addresses.csv"
  print "van,address,from,to" > "plan.csv"
  for (at = 0; at < 10000; at++) {
    metres = 25 + 50 * (at % 121); is_beside = at % 7 == 0
    first = last = 1 + at % 31
    if (at % 3 == 0) { first = 1; last = 31 }
    printf "Door %d,%.6f,%.6f\n", at, 52 + metres / 111267, 5 + is_beside / 68.678 > "addresses.csv"
    printf "van %d,Door %d,2026-12-%02dT08:00Z,2026-12-%02dT08:30Z\n", at % 10, at, first, last > "plan.csv"
    print (is_beside ? "missed" : metres < 100 || metres > 5900 ? "on time" : "passed") > "results"
  }
}'

start=$(date +%s)
timeout 30 "$PROGRAM" month.csv --addresses addresses.csv --plan plan.csv --csv deliveries > checked
echo "with 10,000 deliveries, they took $(( $(date +%s) - start )) s"
sed 1d checked | cut -d, -f6 | cmp - results

# The vans lose coverage for 15 minutes on their way out, and 6 km of each day is then unseen.
grep -vE 'T08:(0[0-9]|1[0-4]):[0-5]0Z.*,$' month.csv | grep -v 'T08:10:00Z' |
  sed 's/\(T08:15:00Z.*,\)$/\1off/' > patchy.csv
start=$(date +%s)
"$PROGRAM" patchy.csv --count-gaps > report
echo "with 310 gaps to count, they took $(( $(date +%s) - start )) s"
[ "$(grep -c 'resumed 6.00 km away (counted)$' report)" = 310 ]
[ "$(grep -c '^In all: 31 trips, 37[12]\... km (186.0. km unseen)' report)" = 10 ]
