# Notes

## Rules that must always hold
1. Reordering the walls, or redrawing one as two joined pieces, never changes the map, the report or
   the channels chosen. A joint that was rounded off the wall makes it another wall, but with six
   decimals a transmitter, a spot or an opening that was within 0.1 mm of it stays on it.
2. A signal never gets through a wall for free, and never pays for a wall that isn't in its way. Walls
   that it crosses at clearly separate places are each paid for, and a corner that walls share is one
   crossing, despite rounding error.
3. Adding a wall never lowers a ray's loss, with or without openings. This comes before what rule 1
   says of rounded joints.
4. Every plan that's accepted gets a finite ratio at every spot. That compares the spot's strongest
   transmitter with the others on its channel plus the noise, and those are added as linear powers,
   never as decibels.
5. A plan with a mistake in it gets a message and no other output. An opening is a mistake, with a
   line number, if it has no length, doesn't lie along a wall within 0.1 mm, or lies across walls of
   different losses.
6. An opening opens every wall that it runs along within 0.2 mm. The answers are as if it had been
   moved exactly onto each, cut out by hand, and drawn in the gap as a wall with its own loss. It never
   moves a wall, and a ray that stays over a millimeter from every opening pays just what it would
   with none. Rule 1 comes first: pieces that have one loss, and that meet or overlap exactly in line,
   are cut as one wall, and an opening may span their joint.
7. The report agrees with the map: every spot is counted once, and the usable ones are just those
   that the map shows at or above the threshold.
8. Choosing changes only the channel numbers of transmitters that aren't fixed, and leaves each of
   those on a listed channel. If each was on one already, the plan comes back either with more usable
   spots or exactly as it was.

## Other rules
- Channels are whole numbers from 0 up, and only equal numbers interfere. They're compared as numbers,
  so `--channels 1,01` is a repeat. The report, and a channel that's rewritten, have no leading zeros.
- Numbers are rounded to six decimals as they're read. The step keeps twelve, and each spot is then
  rounded to six.
- So that the arithmetic is exact, a coordinate or a step is at most 1,000,000 m either way, and a
  power or a loss at most 10,000 dB. A loss can't be negative, and a step is at least a micrometer.
  So that their losses can be added up, a plan has at most 900 million walls, counted once its
  openings are cut out, and drawn on each wall that they open.
- The grid includes its far edge only if a spot is rounded to it. Walls and transmitters may be
  outside it.
- A wall's loss is the same at any angle. Two walls that a ray meets within about 0.2 mm of each
  other are one crossing, and that distance is greater at a shallow angle. The ray pays for the
  dearest choice of walls of which no two are one crossing.
- A wall with no length is accepted, and blocks nothing.
- A line, and so a comment, ends with LF, CR LF or CR alone.
- Only a plan's first mistake is reported. An opening's wall may come later, so whether it has one
  is only asked once every line has been read without a mistake.
- For openings, two points within 0.1 mm on each axis are one place. An opening that short has no
  length, a stub of wall that short isn't left beside one, and a gap that short in its wall is a joint.
- An opening runs along a wall if it's within 0.2 mm for as far as they're side by side, and is
  parallel to 1 part in 100, besides rounding. That's whatever the wall's loss, and even if it covers
  only part of the opening. Copies that are over 0.2 mm apart each charge the opening's loss.
- So that a longer wall never costs less, one that's that parallel but strays further stays shut, and
  costs at least the opening's loss where it's within 0.2 mm. A wall that's wholly within 0.2 mm of an
  opening, at any angle, costs no more than the opening.
- The threshold isn't rounded to two decimals, so `usable 20.001` needs a spot that shows 20.01.
- The possible choices number the listed channels to the power of the transmitters that aren't fixed.
  Beyond 100,000 the search starts from the plan's own channels, with the lowest listed one in place
  of any that isn't listed.
- The limit of 20 million counts fixed transmitters too, and applies with `--report` beside
  `--channels`.
