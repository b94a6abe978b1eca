#!/bin/sh
# Runs the built program, $PROGRAM, in an empty folder.
set -e

printf 'v 0 0 0\nv 0.1 0 0\nv 0 0.1 0\nv 0.1 0.1 0\nf 1 2 3\nf 2 4 3\n' > in.obj
"$PROGRAM" in.obj --pins 1-3 --weight 150 --stretch 2000 --bending 10 --out result > printed
grep -q '^settled' printed
cmp printed result/summary.txt
