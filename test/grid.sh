# The shell scripts here and in slow/ include this.

# Prints an OBJ file of halved squares, whose points are numbered row by row. It takes `level` or
# `upright`, the counts of columns and rows, and how many squares make a meter.
grid() {
  awk -v lie="$1" -v columns="$2" -v rows="$3" -v per_meter="$4" 'BEGIN {
    for (row = 0; row <= rows; row++) for (column = 0; column <= columns; column++) {
      if (lie == "upright") print "v", column / per_meter, 0, row / per_meter
      else print "v", column / per_meter, row / per_meter, 0
    }

    for (row = 0; row < rows; row++) for (column = 0; column < columns; column++) {
      low = row * (columns + 1) + column + 1
      high = low + columns + 1
      print "f", low, low + 1, high
      print "f", low + 1, high + 1, high
    }
  }'
}
