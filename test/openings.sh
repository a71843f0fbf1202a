#!/bin/sh
# Maps a turned hectare of 625 rooms, with a door or a window in each of its 1,250 walls, and then
# again with each of those cut out by hand. With four decimals, the openings are off their walls.
set -e
. "$(dirname "$0")/rooms.sh"

# floor_plan DECIMALS BY_HAND
floor_plan() {
  echo 'grid -40 0 100 140 2'
  rooms '
    function transmitter(x, y, t) { print "transmitter", at(x, y), 20, t % 3 }
    function wall(x, y, dx, dy, room,   loss, opening_loss, start, end) {
      loss = dx ? 3 + room % 4 : 2 + room % 7
      opening_loss = dx ? room % 9 : room % 5
      start = at(x + dx, y + dy)
      end = at(x + 2 * dx, y + 2 * dy)
      if (by_hand) {
        print "wall", at(x, y), start, loss
        print "wall", start, end, opening_loss
        print "wall", end, at(x + 4 * dx, y + 4 * dy), loss
      } else {
        print "opening", end, start, opening_loss
        print "wall", at(x, y), at(x + 4 * dx, y + 4 * dy), loss
      }
    }' -v run=12 -v rise=5 -v decimals="$1" -v by_hand="$2"
}

for decimals in 4 6; do
  floor_plan $decimals 0 | "$PROGRAM" > drawn.csv
  floor_plan $decimals 1 | "$PROGRAM" > by-hand.csv
  cmp drawn.csv by-hand.csv
done
[ "$(awk -F, 'NF == 72' drawn.csv | wc -l)" -eq 72 ]

floor_plan 4 0 | "$PROGRAM" --channels 0,1,2 --report > drawn.csv
floor_plan 4 1 | "$PROGRAM" --channels 0,1,2 --report > by-hand.csv
cmp drawn.csv by-hand.csv
grep -q '^all,,,5041,' drawn.csv
