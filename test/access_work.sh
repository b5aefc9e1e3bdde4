#!/bin/sh
# An ordinary access has to do the same work however many segments and gaps there are, however long
# they are, and whatever the window. `stet eval --cost` counts work and not time, so the counts are
# exactly equal.
set -eu

work() {
  stet eval tests/host.tests --cost --json "access_among($1)" | grep -o '"work":[0-9]*' | grep -o '[0-9][0-9]*'
}

# The work of 100 rounds of accesses, without that of setting the memory up.
access_work() {
  with_accesses=$(work "$1, 100")
  without=$(work "$1, 0")
  echo $((with_accesses - without))
}

small=$(access_work "1, 16, 0")
[ "$small" -gt 0 ]
for window in 0 1000000; do
  large=$(access_work "500, 256, $window")
  echo "$small units of work with one short segment, and $large with 500 long ones in window $window"
  [ "$large" -eq "$small" ]
done
