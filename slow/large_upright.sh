#!/bin/sh
# Lets an upright panel of 4,753 points fall over its bottom two rows.
# It takes many minutes in an unoptimized build, so run it by hand from an empty folder, with a
# release's path in PROGRAM.
set -e
. "$(dirname "$0")/../test/grid.sh"

grid upright 48 96 80 > panel.obj

"$PROGRAM" panel.obj --pins 1-98 --weight 150 --stretch 2000 --bending 10 --out result > printed
grep -q '^settled' printed

# Straight down from the pins, the hem would be at -1.175.
grep '^v' result/drape.obj | tail -n 49 | awk '$4 > -1.15 { exit 1 }'
