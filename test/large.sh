#!/bin/sh
# Maps a hectare of 625 rooms with 40 transmitters, and then again with each wall cut in two and the
# walls in the opposite order. The whole floor is turned, so its coordinates have rounding error,
# and the transmitters are on walls and corners.
set -e
. "$(dirname "$0")/rooms.sh"

# floor_plan RUN RISE DECIMALS WALL_DECIMALS CUT
# With 1 as CUT, this draws each wall as two pieces.
floor_plan() {
  echo 'grid -60 0 80 140 2'
  rooms '
    function transmitter(x, y, t) { print "transmitter", at(x, y), 20, t % 3 }
    function wall(x, y, dx, dy, room,   loss, end, joint) {
      loss = dx ? 3 + room % 4 : 2 + room % 7
      end = at(x + 4 * dx, y + 4 * dy)
      if (!cut) { print "wall", at(x, y), end, loss; return }
      joint = at(x + 4 * dx / 7, y + 4 * dy / 7)
      print "wall", at(x, y), joint, loss
      print "wall", end, joint, loss
    }' -v run="$1" -v rise="$2" -v decimals="$3" -v wall_decimals="$4" -v cut="$5" -v backward="$5"
}

expect_full_size() { [ "$(awk -F, 'NF == 72' "$1" | wc -l)" -eq 72 ]; }

floor_plan 4 3 9 9 0 | "$PROGRAM" > whole.csv
floor_plan 4 3 9 9 1 | "$PROGRAM" > cut.csv
cmp whole.csv cut.csv
expect_full_size whole.csv

# Neither the channels that are chosen nor the report depend on how the walls are drawn.
floor_plan 4 3 9 9 0 | "$PROGRAM" --channels 0,1,2 --report > whole.csv
floor_plan 4 3 9 9 1 | "$PROGRAM" --channels 0,1,2 --report > cut.csv
cmp whole.csv cut.csv
grep -q '^all,,,5041,' whole.csv

# At this angle even the corners have to be rounded, and many rays still go right through them.
# Walls with four decimals must give the map that precise ones do. The transmitters have four
# throughout, so that the distances are the same.
floor_plan 12 5 4 9 0 | "$PROGRAM" > precise.csv
for cut in 0 1; do
  floor_plan 12 5 4 4 $cut | "$PROGRAM" > rounded.csv
  cmp precise.csv rounded.csv
done
expect_full_size precise.csv
