#!/bin/sh
# Runs the built program on the example, and checks that README.md shows what it prints.
set -eu

project=$(cd "$(dirname "$0")/.." && pwd)
here=$(pwd)
cd "$project"
set -- example/vans.csv --addresses example/addresses.csv --zone Europe/Amsterdam
"$PROGRAM" "$@" > "$here/out"

# With the plan, it shows just the first section.
"$PROGRAM" "$@" --plan example/plan.csv | sed '/^$/,$d' >> "$here/out"
sed -n '/^```text$/,/^```$/p' README.md | sed '/^```/d' | diff - "$here/out"

# It fails if it can't write its output.
if [ -c /dev/full ]; then
  code=0
  "$PROGRAM" example/vans.csv > /dev/full 2> "$here/err" || code=$?
  [ "$code" = 3 ]
fi
