#!/bin/sh
# Maps a hectare of 625 rooms with 40 transmitters, and then again with each wall cut in two and the
# walls in the opposite order. The whole floor is turned, so its coordinates have rounding error,
# and the transmitters are on walls and corners.
set -e

# floor_plan COS SIN DECIMALS WALL_DECIMALS CUT
# With 1 as CUT, this draws each wall as two pieces.
floor_plan() {
  awk -v c="$1" -v s="$2" -v decimals="$3" -v wall_decimals="$4" -v cut="$5" '
    function fraction(text,   parts) { split(text, parts, "/"); return parts[1] / parts[2] }
    function at(x, y) {
      return sprintf("%." decimals "f %." decimals "f", c * x - s * y, s * x + c * y)
    }
    function wall(x, y, dx, dy, loss,   joint) {
      if (!cut) { print "wall", at(x, y), at(x + dx, y + dy), loss; return }
      joint = at(x + dx / 7, y + dy / 7)
      print "wall", at(x, y), joint, loss
      print "wall", at(x + dx, y + dy), joint, loss
    }
    BEGIN {
      c = fraction(c)
      s = fraction(s)
      print "grid -60 0 80 140 2\nnoise -95\nloss-at-1m 40\nloss-per-decade 30"
      for (t = 0; t < 40; t++) print "transmitter", at(t * 28 % 100, t * 10 % 98), 20, t % 3
      decimals = wall_decimals
      for (n = 0; n < 625; n++) {
        room = cut ? 624 - n : n
        wall(room % 25 * 4, int(room / 25) * 4, 4, 0, 3 + room % 4)
        wall(room % 25 * 4, int(room / 25) * 4, 0, 4, 2 + room % 7)
      }
    }'
}

expect_full_size() { [ "$(awk -F, 'NF == 72' "$1" | wc -l)" -eq 72 ]; }

floor_plan 4/5 3/5 9 9 0 | "$PROGRAM" > whole.csv
floor_plan 4/5 3/5 9 9 1 | "$PROGRAM" > cut.csv
cmp whole.csv cut.csv
expect_full_size whole.csv

# Neither the channels that are chosen nor the report depend on how the walls are drawn.
floor_plan 4/5 3/5 9 9 0 | "$PROGRAM" --channels 0,1,2 --report > whole.csv
floor_plan 4/5 3/5 9 9 1 | "$PROGRAM" --channels 0,1,2 --report > cut.csv
cmp whole.csv cut.csv
grep -q '^all,,,5041,' whole.csv

# At this angle even the corners have to be rounded, and many rays still go right through them.
# Walls with four decimals must give the map that precise ones do. The transmitters have four
# throughout, so that the distances are the same.
floor_plan 12/13 5/13 4 9 0 | "$PROGRAM" > precise.csv
for cut in 0 1; do
  floor_plan 12/13 5/13 4 4 $cut | "$PROGRAM" > rounded.csv
  cmp precise.csv rounded.csv
done
expect_full_size precise.csv
