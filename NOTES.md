# Notes

## Open questions
- **How much rounding error should be forgiven?** SPEC.md gives no figure. The program forgives
  0.1 mm on each axis between a wall and a ray, which covers coordinates written with four decimals
  or more, as each is then out by 0.05 mm at most. If the wall and the transmitter are both out by
  0.1 mm, or the plan is rounded to the millimeter, walls that were meant to meet may count as apart.
  The ray from (0, 0) to (9, 3) pays once for grazing a corner at (1, 0.3333), but twice at
  (1, 0.333). A wider tolerance would forgive millimeters, and join walls that are that close.
- **Is a joint that was rounded off a slanted wall still "the same wall"?** The program says no, so
  rule 1 has an exception. The joint bends the wall, which matters to a ray that passes about 0.1 mm
  from it, or to a transmitter or a spot that's about that far from it. On maps of 10,000 spots, a
  joint with four decimals changed up to three spots, by the wall's whole loss, in 8 plans of 600.
  Six decimals changed none. Three can move a wall off a transmitter that's on it, which changes much
  of the map. The alternative is to straighten such joints first, and so real slight bends too.
- **Should a wall that's almost along a ray always be added to the walls that cross the ray?** It
  counts as one crossing with any that are met within 0.1 mm of its line, even past its end, since
  that's what makes its pieces cost the same as the whole. On the ray along y = 5, `wall 22 5.0001 24
  5.0002 10` and `wall 19 0 19 10 12` cost 12 dB and not 22. At most the grazed wall's loss is left
  out, as it would be if the ray ran right along it.
- **What should a spot that's exactly on a wall show?** The wall is free there, so it doesn't shield
  the spot from either side. Midway between two equal transmitters, a 12 dB wall has 12 dB on both
  sides and 0 dB on it. A grid that lands on walls shows that as a line. It could show a side instead.

## Rules that must always hold
1. Redrawing a wall as two joined pieces never changes the map.
2. Reordering the walls never changes the map.
3. A ray through a corner that walls share pays for one crossing, despite rounding error.
4. A signal never gets through a wall for free, and never pays for a wall that isn't in its way.
5. Each spot compares its strongest transmitter with the others on that channel plus the noise, and
   those are added as linear powers, never as decibels.
6. A plan with a mistake in it gets a message and no map.
7. Walls that a ray crosses at clearly separate places are each paid for, and adding a wall never
   lowers a ray's loss.
8. Every plan that's accepted gets a finite ratio at every spot.

## Other rules
- If several transmitters tie for strongest, the spot shows the worst of their ratios.
- Channels are whole numbers from 0 up, and only equal numbers interfere. Neighbors don't overlap.
- Numbers are rounded to six decimals as they're read, and ratios to two as they're printed. The step
  keeps twelve, and each spot is then rounded to six.
- So that the arithmetic is exact, a coordinate or a step is at most 1,000,000 m either way, and a
  power or a loss at most 10,000 dB. A loss can't be negative, and a step is at least a micrometer.
  So that their losses can be added up, a plan has at most 900 million walls.
- The grid includes its far edge only if a spot is rounded to it. Walls and transmitters may be
  outside it.
- The grid's step is taken as written. With 0.3333 for a third, spots drift further out at each step.
- A wall's loss is the same at any angle. Two walls that a ray meets within about 0.2 mm of each
  other are one crossing, and that distance is greater at a shallow angle. The ray pays for the
  dearest choice of walls of which no two are one crossing.
- A wall with no length is accepted, and blocks nothing.
- A line, and so a comment, ends with LF, CR LF or CR alone.
- Only a plan's first mistake is reported.
