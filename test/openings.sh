#!/bin/sh
# Maps a turned hectare of 625 rooms, with a door or a window in each of its 1,250 walls, and then
# again with each of those cut out by hand. With four decimals, the openings are off their walls.
set -e

# floor_plan DECIMALS BY_HAND
floor_plan() {
  awk -v decimals="$1" -v by_hand="$2" '
    function at(x, y) {
      return sprintf("%." decimals "f %." decimals "f", (12 * x - 5 * y) / 13, (5 * x + 12 * y) / 13)
    }
    function wall(x, y, dx, dy, loss, opening_loss,   start, end) {
      start = at(x + dx, y + dy)
      end = at(x + 2 * dx, y + 2 * dy)
      if (by_hand) {
        print "wall", at(x, y), start, loss
        print "wall", start, end, opening_loss
        print "wall", end, at(x + 4 * dx, y + 4 * dy), loss
      } else {
        print "opening", end, start, opening_loss
        print "wall", at(x, y), at(x + 4 * dx, y + 4 * dy), loss
      }
    }
    BEGIN {
      print "grid -40 0 100 140 2\nnoise -95\nloss-at-1m 40\nloss-per-decade 30"
      for (t = 0; t < 40; t++) print "transmitter", at(t * 28 % 100, t * 10 % 98), 20, t % 3
      for (room = 0; room < 625; room++) {
        wall(room % 25 * 4, int(room / 25) * 4, 1, 0, 3 + room % 4, room % 9)
        wall(room % 25 * 4, int(room / 25) * 4, 0, 1, 2 + room % 7, room % 5)
      }
    }'
}

for decimals in 4 6; do
  floor_plan $decimals 0 | "$PROGRAM" > drawn.csv
  floor_plan $decimals 1 | "$PROGRAM" > by-hand.csv
  cmp drawn.csv by-hand.csv
done
[ "$(awk -F, 'NF == 72' drawn.csv | wc -l)" -eq 72 ]

floor_plan 4 0 | "$PROGRAM" --channels 0,1,2 --report > drawn.csv
floor_plan 4 1 | "$PROGRAM" --channels 0,1,2 --report > by-hand.csv
cmp drawn.csv by-hand.csv
grep -q '^all,,,5041,' drawn.csv
