# The floor that the large tests share: a hectare of 625 rooms, with 40 transmitters.

# rooms PROGRAM AWK_OPTION...
# Runs an awk program that defines two functions, and draws the floor by calling them:
#   transmitter(x, y, t)        for each transmitter, numbered from 0
#   wall(x, y, dx, dy, room)    for two walls of each room, which go 4 m from (x, y) along (dx, dy)
# They can write a point with at(x, y), which turns it by the angle whose tangent is rise / run, and
# rounds it. The walls have wall_decimals if that's set, and the rooms may be drawn backward.
rooms() {
  program=$1
  shift
  awk "$@" "$program"'
    function at(x, y,   long, format) {
      long = sqrt(run * run + rise * rise)
      format = "%." decimals "f %." decimals "f"
      return sprintf(format, (run * x - rise * y) / long, (rise * x + run * y) / long)
    }
    BEGIN {
      print "noise -95\nloss-at-1m 40\nloss-per-decade 30"
      for (t = 0; t < 40; t++) transmitter(t * 28 % 100, t * 10 % 98, t)
      if (wall_decimals) decimals = wall_decimals
      for (n = 0; n < 625; n++) {
        room = backward ? 624 - n : n
        wall(room % 25 * 4, int(room / 25) * 4, 1, 0, room)
        wall(room % 25 * 4, int(room / 25) * 4, 0, 1, room)
      }
    }'
}
