#!/bin/sh
# The same input always gives the same files, however many cores share the work.
set -e
. "$(dirname "$0")/grid.sh"

# Takes a name for the results, and then the mesh and its pins.
drape_repeatedly() {
  name=$1
  shift
  for run in 1 2 3 4 5 6 7 8; do
    STET_CORES=$((run % 4 + 1)) "$PROGRAM" "$@" --weight 150 --stretch 2000 --bending 10 \
      --out "$name$run" > /dev/null
    diff -r "${name}1" "$name$run"
  done
}

# The tablecloth has many ways to fold, and a change in a last digit can lead to another.
examples=$(dirname "$0")/../examples
drape_repeatedly tablecloth "$examples/tablecloth.obj" --pins 1-127

# Nothing in the input says which way each of the curtain's folds should buckle.
drape_repeatedly curtain "$examples/curtain.obj" --places "$examples/curtain.csv"

# This strip stands exactly upright, so nothing in the input says which way it should fall.
grid upright 2 20 100 > upright.obj

drape_repeatedly upright upright.obj --pins 1-6
awk '$1 == "v" && $4 < -0.1 { has_toppled = 1 } END { exit !has_toppled }' upright1/drape.obj
