# Reviews

## 2027-01-06, at d93b59f

The short plans below each need these lines too. With them a spot shows 70 dB, less its walls.

    noise -90
    loss-at-1m 40
    loss-per-decade 0

### Bugs, worst first

**1. A door in a slanted wall that's drawn twice can be accepted, and then do nothing.**

    grid 6.5 8 6.5 8 1
    transmitter 6.5 0 20 1
    wall 0 1.9262 12 4.1383 12    # the corridor's wall
    wall 4 2.6635 9 3.5852 12     # a room's copy of part of it
    opening 6 3.0323 7 3.2166 2

- Right: 68.00. Both walls are one line, rounded to four decimals. The door's ends are points of the
  first wall as it's written (y = 3.03225 and 3.216592), rounded to the four decimals that README.md
  asks for. The ticket says that an opening opens both copies. NOTES.md says that it opens every wall
  that it runs along for more than 0.1 mm, and this one is within 0.1 mm of the copy, on each axis,
  for all but 4 cm of its length.
- Seen: 58.00, with exit code 0 and no message. With `grid 0 0 12 8 0.25`, the map is the same as
  with no door, and 144 of its 1,617 spots are 10 dB too low.
- It gives 68.00 without the copy, with the door cut out of both walls by hand, or with six decimals
  on the door. Of 2,000 random plans made in this way, 17 were wrong. None was with six decimals on
  the door, or when the door was rounded from the same exact line as the walls.

**2. A four-decimal door can take a transmitter off its wall, which changes half the map.**

    grid 10 -2 10 2 4
    wall 1.068 0.2803 17.067 0.1005 12
    transmitter 10.2396 0.1773 20 1
    opening 11.7336 0.1604 12.6335 0.1503 2

- Right: 70.00 at both spots, as without the door, which neither ray goes near. The transmitter is on
  the wall to four decimals, and README.md says that such a wall is free on both sides. The door's
  ends are points of the wall as it's written (y = 0.160438 and 0.150325), rounded to four decimals.
  README.md says that this only occasionally changes "a few spots".
- Seen: 58.00 at (10, -2), with no message. With `grid 1 -4 17 4 0.25`, adding the 2 dB door makes
  1,117 of 2,145 spots 12 dB worse.
- Of 2,000 random plans made in this way, 7 were wrong, and none with six decimals on the door. A
  hand cut at the same coordinates gives the same wrong map, so this bears on the second open
  question in NOTES.md.

**3. Choosing channels for five transmitters can take minutes.** This plan is whole, and is at the
limit of 20 million. Run it with `--channels 1,2,3,4,5,6,7,8,9,10`.

    grid 0 0 99.95 99.95 0.05
    noise -95
    loss-at-1m 40
    loss-per-decade 30
    transmitter 20 20 20 1
    transmitter 80 20 20 1
    transmitter 50 50 20 1
    transmitter 20 80 20 1
    transmitter 80 80 20 1

- Right: README.md says "At the limit, expect half a minute". With an eleventh channel listed, an
  equally good answer takes 2 seconds.
- Seen: 135 seconds on four cores, to give each its own channel. It's a small matter, since few need
  so fine a step, and with 0.5 it takes a second.

### For the owner to decide
- **Adding a wall can make half the map better.** NOTES.md names this gap for "a ray that ends within
  0.2 mm of the wall", but every ray does if its transmitter is there. Take `grid 0 0 10 10 1`,
  `transmitter 5.00015 1 20 1`, `wall 5 0 5 10 12` and `opening 5.0001 8 5.0001 9 2`. Adding
  `wall 5 -10 5 0 12` makes 57 of the 121 spots 12 dB better. Is that still acceptable?
- **`--channels 1 --channels 6` uses only channel 6,** with no message. Should it be refused?

### Tried, with nothing found
- 600 random plans on whole meters, full of corners, ties, doubled walls and overlapping openings. The
  map, the report and the best choice of channels all matched a separately written model.
- 300 plans with rounded openings, whose walls were redrawn at exact joints and shuffled.
- 15 plans with over 100,000 choices. No move or swap gained a spot, and choosing again from the
  printed plan changed nothing.
- A byte order mark, bad UTF-8, UTF-16, mixed line endings, transmitters inside comments, a plan given
  twice or cut off mid-line, numbers at their limits, wrong lists, a link, a folder and a full disk.
- Five other plans at the limit of 20 million, with 1 to 200 transmitters: 3 to 50 seconds, and at
  most 560 MB.
- An opening across a gap, or a change of loss, is refused with its line number.
- A joint with three decimals, a ray almost along a wall and a spot on a wall do as README.md says.
  The owner has already chosen to keep those.

## 2027-01-06, at a2f259a

A second look at the same code, so the three bugs above still stand. The short plans need the same
three lines as those above.

### Bugs

**1. Redrawing a slanted wall can change half the map, however many decimals the joint has.**

    grid 2 -2 2 4 6
    transmitter 2 0.857 20 1
    wall 0 0 4 1.714286 12
    wall 4 1.714286 7 3 12

- Right: the same as with the one `wall 0 0 7 3 12`, which gives 70.00 at both spots. SPEC.md says
  that redrawing a wall never changes the map. NOTES.md excepts a rounded joint, but this one has the
  six decimals that README.md asks for. README.md says that four may change "a few spots", and that
  it takes three to move a wall off a transmitter. This transmitter is on the wall to the millimeter.
- Seen: 58.00 at (2, 4), with no message, and the same with the joint at 1.714285714285714. With
  `grid 0 -2 7 5 0.25`, 418 of 841 spots get 12 dB worse. With `usable 60` too, the report falls from
  100.0 to 50.2 percent.
- A six-decimal door does it too. On the whole wall, `opening 4 1.714286 5 2.142857 2` makes 418 spots
  12 dB worse. So this is related to bug 2 above, and shows that six decimals don't avoid that one.
- The joint can also get a good plan refused. `opening 2 0.857 2.8 1.2 2` is accepted on the whole
  wall, but on the two pieces it "doesn't lie along a wall".
- Of 4,000 random walls with their ends on tenths of a meter, and a transmitter on each to the
  millimeter, a six-decimal joint changed over 20 of the 425 spots in 7, and a four-decimal one did in
  129. With the transmitter to the centimeter, a four-decimal joint did in 8, and with it to four
  decimals, in none.

### For the owner to decide
- **A slanted wall that's drawn twice to the millimeter can be paid for twice, all along the copy.**
  README.md warns of this only for a corner, which costs a few spots. Take `grid 0 -2 9 6 0.25`,
  `transmitter 4 -2 20 1`, `wall 0 0 9 3 12` and a room's copy, `wall 1 0.333 7 2.333 12`. Then 630 of
  1,221 spots pay 24 dB. `opening 3 1 4.5 1.5 2` is accepted, but leaves the copy shut, so (4, 6)
  shows 56.00 and not 68.00. Four decimals mend both. Should walls this near each other be one wall,
  or get a message?
- **Just past 100,000 choices, the channels can be far from the best.** The ticket allows it, but
  README.md doesn't say by how much. In 200 random offices with eleven transmitters on three channels,
  91 missed the best, and 7 missed it by over a tenth of its usable spots. Six of those had no walls.
  One has `grid 0 0 30 30 2`, `noise -95`, `loss-at-1m 40`, `loss-per-decade 30`, and 20 dBm on
  channel 1 at (13, 1), (28, 5), (28, 1), (9, 3), (27, 24), (30, 25), (26, 17), (0, 7), (14, 8),
  (6, 25) and (14, 5). `--channels 1,6,11` gives it 75 usable spots. Marking the last one `fixed`
  gives 103, since all choices are then tried. Is that good enough?

### Tried, with nothing found
- 1,500 random plans with corners, doubled walls, overlapping openings and transmitters on walls. Each
  was turned to a slant, moved up to 999 km and rounded, to four decimals and to six. Every one was
  accepted, and kept its map.
- 300 small plans made to put ratios at the threshold or midway between hundredths, with ties. The
  choice, and the report's usable count, matched a count from the printed map of every choice.
- `--channels` on lines with form feeds, control characters and Unicode spaces. Numbers with
  exponents, signs, commas or 400 digits, and channels at and past the largest.
- Odd file names and options, a named pipe that pauses, input that's 40 seconds late, closed input and
  output, and the program piped into itself twice.
- On 40,000 spots: 500 transmitters on 3, 9 or 25 channels took 22 to 34 seconds. Ten among 490 fixed
  ones, a list of 10,000 channels, and a report with 200 that tie everywhere each took 3 seconds or
  less. None needed over 525 MB. A row or a column of a million spots took under a second.
