# Notes

## Open questions
- **How much rounding error should be forgiven?** SPEC.md gives no figure. The program forgives
  0.1 mm on each axis, which covers coordinates written with four decimals or more. In a plan that's
  rounded to the millimeter, walls that were meant to meet on a slant may count as apart.
- **Is a joint that was rounded off a slanted wall still "the same wall"?** It bends the wall, so no
  program can promise the same map for every such plan. Here the bend only matters to a ray that's
  right at the edge of the 0.1 mm.

## Rules that must always hold
1. Redrawing a wall as two joined pieces never changes the map.
2. Reordering the walls never changes the map.
3. A ray through a corner that walls share pays for one crossing, despite rounding error.
4. A signal never gets through a wall for free, and never pays for a wall that isn't in its way.
5. Each spot compares its strongest transmitter with the others on that channel plus the noise, and
   those are added as linear powers, never as decibels.
6. A plan with a mistake in it gets a message and no map.
