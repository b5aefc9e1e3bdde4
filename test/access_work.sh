#!/bin/sh
# An ordinary access has to do the same work however many segments and gaps there are, and however
# long they are. `stet eval --cost` counts work and not time, so the two counts are exactly equal.
set -eu

work() {
  stet eval segments.stet --cost --json "access_among($1)" | grep -o '"work":[0-9]*' | grep -o '[0-9][0-9]*'
}

# The work of 100 rounds of accesses, without that of setting the memory up.
access_work() {
  with_accesses=$(work "$1, 100")
  without=$(work "$1, 0")
  echo $((with_accesses - without))
}

small=$(access_work "1, 16")
large=$(access_work "500, 256")
echo "$small units of work with one short segment, and $large with 500 long ones"
[ "$small" -gt 0 ] && [ "$large" -eq "$small" ]
