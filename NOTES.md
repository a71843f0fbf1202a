# Notes

## Open questions
- **How much rounding error should be forgiven?** SPEC.md gives no figure. The program forgives
  0.1 mm on each axis between a wall and a ray, which covers coordinates written with four decimals
  or more, as each is then out by 0.05 mm at most. If the wall and the transmitter are both out by
  0.1 mm, or the plan is rounded to the millimeter, walls that were meant to meet may count as apart.
- **Is a joint that was rounded off a slanted wall still "the same wall"?** It bends the wall, and a
  tolerance has to end somewhere. So the bend can still matter to a ray, a transmitter or a spot
  that's almost exactly 0.1 mm from that wall or from one of its corners.

## Rules that must always hold
1. Redrawing a wall as two joined pieces never changes the map.
2. Reordering the walls never changes the map.
3. A ray through a corner that walls share pays for one crossing, despite rounding error.
4. A signal never gets through a wall for free, and never pays for a wall that isn't in its way.
5. Each spot compares its strongest transmitter with the others on that channel plus the noise, and
   those are added as linear powers, never as decibels.
6. A plan with a mistake in it gets a message and no map.
7. Walls that a ray crosses at clearly separate places are each paid for, and adding a wall never
   lowers a ray's loss.
8. Every plan that's accepted gets a finite ratio at every spot.

## Other rules
- If several transmitters tie for strongest, the spot shows the worst of their ratios.
- Channels are whole numbers from 0 up, and only equal numbers interfere. Neighbors don't overlap.
- Numbers are rounded to six decimals as they're read, and ratios to two as they're printed. The step
  keeps twelve, and each spot is then rounded to six.
- So that the arithmetic is exact, a coordinate or a step is at most 1,000,000 m either way, and a
  power or a loss at most 10,000 dB. A loss can't be negative, and a step is at least a micrometer.
  So that their losses can be added up, a plan has at most 900 million walls.
- The grid includes its far edge only if a spot is rounded to it. Walls and transmitters may be
  outside it.
- The grid's step is taken as written. With 0.3333 for a third, spots drift further out at each step.
- A wall's loss is the same at any angle. Two walls that a ray meets within about 0.2 mm of each other
  are one crossing, and that distance is greater at a shallow angle. The ray pays for the dearest
  choice of walls of which no two are one crossing.
- A wall with no length is accepted, and blocks nothing.
- A line, and so a comment, ends with LF, CR LF or CR alone.
- Only a plan's first mistake is reported.
