# Floor Plan Signal Mapper

`signal-map` reads a floor plan of walls and transmitters, and prints a grid of
signal-to-interference ratios. Each compares the strongest transmitter at that spot with all the
others on its channel plus the background noise.

    $ stet build -o tmp/signal-map
    $ tmp/signal-map examples/office.plan
    y/x,1,3,5,7,9,11
    5,33.61,30.34,22.14,12.66,40.45,43.30
    3,44.40,41.34,26.93,10.51,21.00,24.22
    1,45.26,40.67,27.19,6.25,13.03,16.25

The map is CSV, in decibels, with x across the top and y down the side, greatest first. With no file
or `-`, the plan is read from standard input. The exit code is 1 for a mistake in the plan, 2 for a
wrong command line or a file that can't be read, and 3 if the map couldn't be written.

## The plan
Each line has one item, in any order, and `#` starts a comment. Lengths are in meters.

| Line | Meaning | How many |
|-|-|-|
| `grid X1 Y1 X2 Y2 STEP` | Opposite corners of the area. Spots are STEP apart, from its least x and y | one |
| `noise DBM` | The background noise | one |
| `loss-at-1m DB` | The loss at one meter | one |
| `loss-per-decade DB` | The loss for each tenfold increase in distance | one |
| `transmitter X Y DBM CHANNEL` | A transmitter's place, power and channel number | one or more |
| `wall X1 Y1 X2 Y2 DB` | A straight wall, and the loss for crossing it | any number |

At d meters, a signal is `power - loss-at-1m - loss-per-decade × log10(d) - the walls crossed`.
Nearer than a meter, d counts as 1.

- **A corner is one crossing,** at the greatest loss of the walls that meet there. So is a corner
  that the ray only grazes, a wall's free end, and a wall that's drawn twice.
- **A ray along a wall** doesn't pay for that wall, but does pay for the walls that meet it.
- **A wall that the transmitter or the spot is on** is free, on both sides. To have it shield one
  side, put the transmitter a centimeter to the other.
- **Rounding error** of up to 0.1 mm on each axis is forgiven in all of those.

Time grows with spots × transmitters × walls. 40,000 spots, 40 transmitters and 1,250 walls take
about 5 seconds on four cores.

## What's proved
These hold for the plan as it has been read, in whole micrometers, whenever the calculation finishes.
- Reordering the walls changes no spot's ratio.
- Nor does redrawing a wall as two pieces, whose joint is exactly on the wall.
- Walls that meet at one point of a ray, each to within 0.1 mm, cost just the greatest loss among
  those that the ray doesn't start on, end on or run along. That's for a corner by itself.
- In any plan, a ray pays at least the loss of each wall in its way, and no more than all of those
  together. Walls whose stretches of the ray overlap are charged once, at the greatest loss, and
  those charges add up.
- No map is begun until the whole plan has been accepted.

## What's only tested
- That the right walls are found to be in the way, and told apart, on plans with many corners. That's
  compared with exact fractions.
- Redrawing a slanted wall at a joint that had to be rounded.
- The loss over distance, choosing the strongest signal and its channel, and adding powers in linear
  units, which is compared with the formula in milliwatts.
- Reading the plan, refusing its mistakes, laying out the grid and writing the CSV.
