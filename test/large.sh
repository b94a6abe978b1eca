#!/bin/sh
# Hangs a sheet of 10,201 points and 20,000 triangles by its corners.
set -e

awk 'BEGIN {
  for (row = 0; row <= 100; row++) for (column = 0; column <= 100; column++)
    print "v", column / 100, row / 100, 0
  for (row = 0; row < 100; row++) for (column = 0; column < 100; column++) {
    low = row * 101 + column + 1
    print "f", low, low + 1, low + 101
    print "f", low + 1, low + 102, low + 101
  }
}' > sheet.obj

"$PROGRAM" sheet.obj --pins 1,101,10101,10201 --weight 150 --stretch 2000 --bending 10 \
  --out result > printed
cmp printed result/summary.txt
grep -q '^settled' printed
grep -q '^downward pull on the pins: 1.471 N' printed

# A tenth of a meter would collapse nearly all of those triangles, so rounding has the most to undo.
"$PROGRAM" sheet.obj --pins 1,101,10101,10201 --weight 150 --stretch 2000 --bending 10 \
  --out sketch --decimals 1 | cmp - printed
diff -r --exclude drape.obj result sketch
test -z "$(grep '^v' sketch/drape.obj | sort | uniq -d)"
