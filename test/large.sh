#!/bin/sh
# Hangs a sheet of 10,201 points and 20,000 triangles by its corners.
set -e
. "$(dirname "$0")/grid.sh"

grid level 100 100 100 > sheet.obj

"$PROGRAM" sheet.obj --pins 1,101,10101,10201 --weight 150 --stretch 2000 --bending 10 \
  --out result > printed
cmp printed result/summary.txt
grep -q '^settled' printed
grep -q '^downward pull on the pins: 1.471 N' printed

# A tenth of a meter would collapse nearly all of those triangles, so rounding has the most to undo.
"$PROGRAM" sheet.obj --pins 1,101,10101,10201 --weight 150 --stretch 2000 --bending 10 \
  --out sketch --decimals 1 | cmp - printed
diff -r --exclude drape.obj result sketch
test -z "$(grep '^v' sketch/drape.obj | sort | uniq -d)"
