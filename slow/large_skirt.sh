#!/bin/sh
# Wraps a level sheet of 7,381 points and 14,400 triangles around a waist of 121 places.
# It takes many minutes in an unoptimized build, so run it by hand from an empty folder, with a
# release's path in PROGRAM.
set -e
. "$(dirname "$0")/../test/grid.sh"

grid level 120 60 100 > skirt.obj

awk 'BEGIN {
  turn = atan2(0, -1) / 60
  radius = 0.005 / sin(turn / 2)
  print "point,x,y,z"
  for (at = 0; at <= 120; at++)
    printf "%d,%.9f,%.9f,1\n", at + 1, radius * cos(at * turn), radius * sin(at * turn)
}' > waist.csv

"$PROGRAM" skirt.obj --places waist.csv --weight 150 --stretch 2000 --bending 10 \
  --out result > printed
grep -q '^settled' printed
grep -q '^downward pull on the pins: 1.059 N' printed
grep -q '^greatest stretch: 0\.' printed

# The hem is 0.6 m below the waist all around.
grep '^v' result/drape.obj | tail -n 121 | awk '$4 < 0.39 || $4 > 0.41 { exit 1 }'
