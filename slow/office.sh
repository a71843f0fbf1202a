#!/bin/sh
# Checks that choosing among three channels for 40 transmitters, 40,000 spots and 1,250 walls takes
# under a minute. Run it with the built program's full path in PROGRAM.
set -e
. "$(dirname "$0")/../test/rooms.sh"
folder=$(mktemp -d)
trap 'rm -r "$folder"' EXIT
cd "$folder"

# office FREE
# The first FREE transmitters are all on channel 1, and the rest are fixed.
office() {
  printf 'grid 0 0 99.5 99.5 0.5\nusable 15\n'
  rooms '
    function transmitter(x, y, t) {
      print "transmitter", x + 1, y + 1, 20, t < free ? 1 : (1 + t % 3 * 5) " fixed"
    }
    function wall(x, y, dx, dy, room) {
      print "wall", x, y, x + 4 * dx, y + 4 * dy, 1 + room % (dx ? 3 : 4)
    }' -v free="$1"
}

usable_spots() { "$PROGRAM" --report "$1" | awk -F, '$1 == "all" && $4 == 40000 { print $5 }'; }

office 40 > before.plan
timeout 60 "$PROGRAM" --channels 1,6,11 before.plan > after.plan
[ "$(usable_spots after.plan)" -gt "$(usable_spots before.plan)" ]
sed -E '/^transmitter/ s/ (6|11)$/ 1/' after.plan | cmp - before.plan

# With ten that aren't fixed, all 59,049 choices are tried.
office 10 > before.plan
timeout 60 "$PROGRAM" --channels 1,6,11 before.plan > after.plan
sed -E '/^transmitter/ s/ (6|11)$/ 1/' after.plan | cmp - before.plan
if cmp -s before.plan after.plan; then echo "no transmitter was moved"; exit 1; fi
