# Floor Plan Signal Mapper

`signal-map` tells a wireless installer where an office will get a usable signal, before anything is
mounted. You describe the walls, doors and transmitters in a small text file. It maps the signal
across the floor, reports how much of the floor is usable, and can choose the transmitters' channels.

## From a plan to its channels
Build the command from the top of this project.

    $ stet build -o tmp/signal-map

This plan has two transmitters on channel 1, with a wall between them. Lengths are in meters, and
powers and losses are in decibels. [The plan](#the-plan) explains each line.

    $ cat examples/office.plan
    # An office of 12 by 6 meters. A concrete wall with a door in it divides it in two.
    grid 1 1 11 5 2
    noise -95
    loss-at-1m 40
    loss-per-decade 30

    transmitter 2 2 17 1
    transmitter 10 5 14 1

    wall 6 0 6 6 12      # concrete
    opening 6 2 6 3 3    # a wooden door

First, map it. The map is CSV, with x across the top and y down the side, greatest first.

    $ tmp/signal-map examples/office.plan
    y/x,1,3,5,7,9,11
    5,28.62,25.35,17.14,17.66,35.45,38.31
    3,39.42,36.35,21.93,4.52,15.00,18.22
    1,40.28,28.68,24.19,9.25,16.03,19.25

Each number is a signal-to-interference ratio, in decibels. It compares the strongest transmitter at
that spot with all the others on its channel plus the background noise. Higher is better. **A ratio of
20 or more is usable,** unless the plan sets another threshold. At 20 the signal is 100 times as strong
as the rest, and at 0 they're equal. The worst spot here is (7, 3), where the first transmitter gets
through the door and jams the second.

Next, ask for the report, which counts the usable spots for each transmitter and for the whole floor.

    $ tmp/signal-map --report examples/office.plan
    x,y,channel,spots,usable,weak,jammed,percent
    2,2,1,9,8,0,1,88.8
    10,5,1,9,2,0,7,22.2
    all,,,18,10,0,8,55.5

Only 10 of the 18 spots are usable. The other 8 are jammed, so other channels can help. List the ones
that you may use, and you get the plan back with channels chosen from them. Here the second transmitter
moves to channel 6, and then every spot is usable.

    $ tmp/signal-map --channels 1,6,11 examples/office.plan > tmp/chosen.plan
    $ grep '^transmitter' tmp/chosen.plan
    transmitter 2 2 17 1
    transmitter 10 5 14 6
    $ tmp/signal-map --report tmp/chosen.plan
    x,y,channel,spots,usable,weak,jammed,percent
    2,2,1,9,9,0,0,100.0
    10,5,6,9,9,0,0,100.0
    all,,,18,18,0,0,100.0

With no file or `-`, the plan is read from standard input. The exit code is 1 for a mistake in the
plan, 2 for a wrong command line or a file that can't be read, and 3 if the output couldn't be written.

## The plan
Each line has one item, in any order, and `#` starts a comment. Lengths are in meters.

| Line | Meaning | How many |
|-|-|-|
| `grid X1 Y1 X2 Y2 STEP` | Opposite corners of the area. Spots are STEP apart, from its least x and y | one |
| `noise DBM` | The background noise | one |
| `loss-at-1m DB` | The loss at one meter | one |
| `loss-per-decade DB` | The loss for each tenfold increase in distance | one |
| `transmitter X Y DBM CHANNEL [fixed]` | A transmitter's place, power and channel number. With `fixed`, its channel is never changed | one or more |
| `wall X1 Y1 X2 Y2 DB` | A straight wall, and the loss for crossing it | any number |
| `opening X1 Y1 X2 Y2 DB` | A door, window or hatch along a wall, and the loss for crossing there | any number |
| `usable DB` | The least ratio that's usable, which is otherwise 20 | at most one |

At d meters, a signal is `power - loss-at-1m - loss-per-decade × log10(d) - the walls crossed`.
Nearer than a meter, d counts as 1.

### Walls and corners
A signal travels as a straight ray from the transmitter to the spot, and pays each wall's loss as it
crosses it.

- **A corner is one crossing,** at the greatest loss of the walls that meet there. So is a corner
  that the ray only grazes, a wall's free end, and a wall that's drawn twice.
- **A ray along a wall** doesn't pay for that wall, but does pay for the walls that meet it.
- **A wall that the transmitter or the spot is on** is free, on both sides. To have it shield one
  side, put the transmitter a centimeter to the other.
- **A spot on a wall may show less than either side,** since the wall shields it from neither. Midway
  between two equal transmitters, a 12 dB wall has 12 dB on both sides and 0 dB on it.

### Doors and windows
Trace each wall whole, and draw its openings on top, before or after it. The map, the report and the
channels are what they'd be if you had cut each opening out by hand, and drawn it in the gap as a wall.

- **A ray through an opening** pays its loss in place of the wall's, whether that's less or more.
  Where the opening ends and the wall goes on, it pays the greater of the two, once.
- **Both ends must be on the wall,** and may reach its ends. An opening that isn't along a wall, or
  has no length, is a mistake, and the message gives its line.
- **A wall that's drawn in pieces** with the same loss is one wall, so an opening may span a joint.
  One across walls of different losses is a mistake, so draw an opening on each side.
- **A wall that's drawn twice** is opened in both copies. Where openings overlap, the greater loss
  applies.

## The report
A spot is *usable* if its ratio, rounded as on the map, is at least the plan's `usable`. Otherwise
it's *weak* if it would fall short against the noise alone too, and *jammed* if it wouldn't. A spot
on a wall counts like any other.

Each transmitter's row counts the spots where it's strongest. A tied spot goes to the one whose
rounded ratio is worst, and then to the first in the plan. The percent is the usable share, rounded
down, and is empty if there are no spots.

## Choosing channels
`--channels` prints the plan again, with each transmitter that isn't `fixed` on one of the listed
channels. Only the channel numbers that change are rewritten. Add `--report` to get the report for the
chosen channels in its place. Giving `--channels` twice is a wrong command line.

- **With up to 100,000 possible choices,** such as ten transmitters on three channels, you get the
  one with the most usable spots. Among equals it changes the fewest transmitters, and then has the
  lowest channel for the first, for the second, and so on.
- **With more, the choice may not be the best.** It's one where no spot is gained by moving one
  transmitter to another listed channel, or by swapping the channels of two, fixed ones aside. The
  same input always gets the same answer. It may be well short of the best, such as 75 usable spots
  where 103 were possible. Marking some transmitters `fixed` can bring the choices within 100,000.
- **A plan never gets worse,** if each transmitter was fixed or on a listed channel already. It comes
  back with more usable spots, or exactly as it was.
- **Spots × transmitters may be at most 20 million,** for this option alone. A larger plan gets exit
  code 1, and needs a larger step.

## Decimals, limits and times
### How many decimals to write
A slanted wall passes through few points that have short decimals, so its points have to be rounded.
Give coordinates at least four decimals, and give six to the joints and openings in a slanted wall.

- **Rounding error of up to 0.1 mm on each axis is forgiven** at a corner, along a wall and on a wall.
  That's the wall's error and the ray's together, so it covers a plan whose coordinates all have four
  decimals. But an error in STEP adds up from spot to spot, so write a step such as a third with
  twelve decimals.
- **Just beyond 0.1 mm, it may go either way.** The limit is 0.103 mm, to leave room for rounded
  joints, and a joint can move a wall across it.
- **A transmitter on a slanted wall needs four decimals.** With three it may be behind the wall, which
  changes half the map.
- **A plan that's rounded to the millimeter may pay twice for a corner.** The ray from (0, 0) to
  (9, 3) pays once for grazing a corner at (1, 0.3333), but twice at (1, 0.333).
- **A slanted wall that's drawn twice to the millimeter** may be paid for twice, and opened in only
  one copy. Four decimals mend both.
- **A joint in a slanted wall should have six decimals.** A transmitter, a spot or an opening that's
  within 0.1 mm of the wall then stays on it. With four, a joint occasionally changes a few spots by
  the wall's whole loss. It can also move the wall off a transmitter that's barely on it, which
  changes much of the map, and with three that's common.
- **An opening in a slanted wall needs four decimals, and should have six.** With four, on the wall's
  ends too, it's accepted, and with three it may be refused. But with four, a ray right through its
  end may rarely pay the lesser of the two losses.
- **An opening's ends must be within 0.1 mm of its wall,** on each axis, and it opens every wall that
  it runs along within 0.2 mm. It counts as lying exactly on the wall, between the points nearest to
  its ends. It never moves the wall, so a ray that stays over a millimeter from every opening pays as
  if there were none.

### Rays that only just miss
- **A ray that's almost along a wall** pays for that wall, or for the walls that cross it while it's
  within 0.1 mm of that wall's line, whichever is more. That goes on past the wall's ends, so on the
  ray along y = 5, `wall 22 5.0001 24 5.0002 10` and `wall 19 0 19 10 12` cost 12 dB and not 22.
- **Such a ray may pay for a short piece of a wall that it starts or ends on,** even if the joints
  have six decimals. That takes a transmitter or a spot that's almost 0.1 mm off the wall.
- **An opening that's wholly within 0.1 mm of a ray is free,** like a wall that the ray runs along.
  The wall beside it is paid for, unless that's only a sliver of 0.1 mm before the next opening. With
  such a sliver on both sides, the ray gets through for nothing.

### How long it takes
The time for a map grows with spots × transmitters × walls. 40,000 spots, 40 transmitters and 1,250
walls take about 5 seconds on four cores.

Each opening costs as much time as two or three walls. Finding their walls takes a time that grows with
openings × walls. It's 3 seconds for 10,000 in 20,000 walls, and a minute for 50,000 in 100,000.

Choosing among three channels for 40 transmitters, 40,000 spots and 1,250 walls takes about 7 seconds
on four cores, and twice that with `--report`. At the limit of 20 million, expect up to half a minute
and 650 MB. Five transmitters take 2 seconds there, however many channels are listed. Two kinds of
plan take longer.
- Time grows with the square of the transmitters that aren't fixed, so 500 take about 40 seconds, and
  1,000 take minutes.
- Ties are slow, when there are nearly 100,000 choices and a fixed transmitter on each listed channel.
  Fifteen that tie at every spot take two and a half minutes at the limit.

## What's proved
A rule that's proved holds for every plan, and `stet prove` checks that it does. The proofs are about
the calculation, between reading the plan and printing the answer. "Within 0.1 mm" is on each axis,
and means 0.103 mm exactly. Likewise, 0.2 mm means 0.206.

**In a plan with openings, the rules about walls are proved of the pieces left after cutting.** For
the walls as you drew them, reordering and redrawing are then only tested.

**Every spot gets a ratio.** Reading any input ends in a plan or a message, and every spot of a plan
gets a finite ratio. That takes enough memory, and a `log10` and a `pow` whose answers are in range,
which is checked on every call. The report and the choice of channels aren't proved to finish, so
their rules are about the runs that do.

**Redrawing**
- Reordering the walls changes no spot's ratio.
- Nor does redrawing a wall as two pieces, whose joint is exactly on the wall.
- Neither of those changes any of the report's counts, or the channels that are chosen.
- Rounding joints to six decimals leaves a point that was 0.100 mm or less from a piece on that piece,
  which is then free for every ray that starts or ends there. The other pieces are only tested.

**Walls and corners**
- A wall is in a ray's way just when it comes within 0.1 mm of the ray, unless the ray starts on it,
  ends on it or runs along it. "On" is within 0.1 mm of the wall's line, and "along" is with both of
  the wall's ends that near the ray's line.
- An opening, or a piece that's left beside one, is in the way just when its whole wall would be, and
  the ray comes within 0.1 mm of that piece without running along it.
- A ray pays at least the loss of each wall in its way, and no more than all of those together.
- Adding walls never lowers a ray's loss.
- Walls that pass within 0.1 mm of one point of a ray are a corner. Whatever else is in the plan, a
  corner adds no more than its greatest loss.
- A ray that meets its walls at separate places pays the greatest loss at each, added up. Places a
  centimeter apart are separate, unless the ray meets a wall at under 5 degrees.
- Rounding walls, transmitters and spots to four decimals leaves a corner a corner. A wall that the
  transmitter or the spot was on is still free.

**Openings.** Before cutting, a wall that's drawn in pieces is joined into one. Joining is only
tested, and these rules are about the joined walls.
- An opening that has a length, and both ends within 0.1 mm of one wall, counts as along a wall.
- An opening that's accepted has walls along all of it, give or take 0.2 mm where each wall stops.
- An opening never moves a wall: it and every piece that's left are exactly on a wall's line. So a
  wall that the transmitter or the spot is on stays free.
- An opening is cut out of every wall that both of its ends are within 0.2 mm of, and is drawn there
  with its own loss.
- Every other piece has the loss of the wall it came from. But a wall that's wholly within 0.2 mm of
  an opening may have that opening's loss, if it's less.
- An opening only cuts what's within 0.2 mm of it. A sliver of up to 0.2 mm beside that may be dropped,
  and nothing else is. A wall that no opening reaches is unchanged.
- Whatever an opening cuts from a wall is drawn again with that opening's loss, even if it spans a
  rounded joint. So cutting leaves no hole wider than such a sliver, and every 0.2 mm of a wall still
  has a piece somewhere on it.
- Adding a wall that isn't joined to another never lowers a ray's loss.
- In a plan with no openings, the walls aren't joined or cut at all.

**The ratio**
- Each transmitter gives one signal: its power, less the loss over distance and the walls' loss.
- The ratio is a strongest signal's, against the noise and all the others on its channel, and no
  others. In a tie it's the worst such ratio.
- Those powers are added in linear units, by the usual formula in floating point. The proof doesn't
  say how accurate that is.
- A spot never looks better than the noise alone, or any one rival on the channel, would leave it.

**The report**
- Every spot is counted once, and the transmitters' rows add up to the last row.
- The last row's usable count is the number of spots whose ratio, rounded as for the map, is at or
  above the threshold.

**Choosing channels**
- A fixed transmitter keeps its channel, and each of the others gets a listed one.
- If each was fixed or on a listed channel already, the channels either stay as they were, or give
  a map with more usable spots. That's checked on every call, by counting both as the map does, and
  the plan's own channels are kept unless the new ones gain. The check is proved, and not the search.
- A plan with no mistakes is refused just when its spots × transmitters are over 20 million, with
  exit code 1 and a message.

**Mistakes.** No map, report or plan is begun until the whole plan has been accepted. A mistake
that's found in any line ends in exit code 1, with a message.

## What's only tested
These rules aren't proved. `stet test --scripts` tries them on examples and on random plans.

- The whole printed map is compared with a model that uses milliwatts and exact fractions, on plans
  with several transmitters, channels, walls and openings.
- The distance, its loss and the sum of powers are accurate.
- A slanted wall may be redrawn at a joint that had to be rounded, and a ray may run along a rounded
  wall. Those are compared with exact fractions, at four decimals and with the whole 0.1 mm of error.
  Their rays either meet a corner or miss it clearly, and one that misses by about 0.1 mm can go
  either way.
- A plan with openings gives the same answers as one that's cut by hand, and reordering or redrawing
  its walls changes nothing.
- An opening spans just the joints that it should, and ends at the wall's nearest point. It opens a
  copy that covers only part of it, and leaves alone a wall that just meets or crosses it.
- A ray that's a millimeter from every opening pays as if there were none, and no loss is lowered by
  making a wall longer in a plan with openings. Those plans crowd everything around the tolerance.
- Each line of a plan means what the table says, the wrong ones are refused, and every wall and
  opening that's read gets to the calculation.
- The grid is laid out and the CSV is written as described, with the report's percents.
- Each spot is counted in the right transmitter's row, and an unusable one is rightly weak or jammed.
- The choice of channels is the best, with its order among equals, and beyond 100,000 no move or swap
  gains. Small plans are compared with the report for each choice, or for each move and swap.
- The list of channels is read rightly, the plan or its report is printed with the ones that were
  chosen, and only the channel numbers that change are rewritten.
