#!/bin/sh
# Maps a hectare of 625 rooms with 40 transmitters, and then again with each wall cut in two and the
# walls in the opposite order. The whole floor is turned, so every coordinate has rounding error,
# and the transmitters are on walls and corners.
set -e

# With 1 as its argument, this draws each wall as two pieces.
floor_plan() {
  awk -v cut="$1" '
    function at(x, y) { return sprintf("%.9f %.9f", 0.8 * x - 0.6 * y, 0.6 * x + 0.8 * y) }
    function wall(x, y, dx, dy, loss,   joint) {
      if (!cut) { print "wall", at(x, y), at(x + dx, y + dy), loss; return }
      joint = at(x + dx / 7, y + dy / 7)
      print "wall", at(x, y), joint, loss
      print "wall", at(x + dx, y + dy), joint, loss
    }
    BEGIN {
      print "grid -60 0 80 140 2\nnoise -95\nloss-at-1m 40\nloss-per-decade 30"
      for (t = 0; t < 40; t++) print "transmitter", at(t * 28 % 100, t * 10 % 98), 20, t % 3
      for (n = 0; n < 625; n++) {
        room = cut ? 624 - n : n
        wall(room % 25 * 4, int(room / 25) * 4, 4, 0, 3 + room % 4)
        wall(room % 25 * 4, int(room / 25) * 4, 0, 4, 2 + room % 7)
      }
    }'
}

floor_plan 0 | "$PROGRAM" > whole.csv
floor_plan 1 | "$PROGRAM" > cut.csv
cmp whole.csv cut.csv
[ "$(awk -F, 'NF == 72' whole.csv | wc -l)" -eq 72 ]
