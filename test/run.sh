#!/bin/sh
# Runs the built program, $PROGRAM, in an empty folder.
set -e

printf 'v 0 0 0\nv 1 0 0\nv 0 1 0\nf 1 2 3\n' > in.obj
"$PROGRAM" in.obj --pins 1-3 | grep -q '3 points'
