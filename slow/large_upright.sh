#!/bin/sh
# Lets an upright panel of 4,753 points fall over its bottom two rows.
# It takes many minutes in an unoptimized build, so run it by hand from an empty folder, with a
# release's path in PROGRAM.
set -e

awk 'BEGIN {
  for (row = 0; row <= 96; row++) for (column = 0; column <= 48; column++)
    print "v", column / 80, 0, row / 80
  for (row = 0; row < 96; row++) for (column = 0; column < 48; column++) {
    low = row * 49 + column + 1
    print "f", low, low + 1, low + 49
    print "f", low + 1, low + 50, low + 49
  }
}' > panel.obj

"$PROGRAM" panel.obj --pins 1-98 --weight 150 --stretch 2000 --bending 10 --out result > printed
grep -q '^settled' printed

# Straight down from the pins, the hem would be at -1.175.
grep '^v' result/drape.obj | tail -n 49 | awk '$4 > -1.15 { exit 1 }'
