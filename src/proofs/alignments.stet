part of alignments

// The stretch is from the wall's nearest point to one end of the opening, to that of the other.
pub spec fn is_footprint(stretch: Stretch, opening: Segment, wall: Segment) -> Bool {
  (a, b) = (wall.foot(opening.from), wall.foot(opening.to))
  stretch.start == max(min(a, b), 0) and stretch.end == min(max(a, b), wall.extent())
}

// Both of the opening's ends are within 0.206 mm of the wall, and it isn't all past the wall's end.
pub spec fn is_along(opening: Segment, wall: Segment) -> Bool {
  opaque

  wall.extent() > 0
    and wall.holds(opening.from, opening_reach)
    and wall.holds(opening.to, opening_reach)
    and max(wall.foot(opening.from), wall.foot(opening.to)) >= 0
    and min(wall.foot(opening.from), wall.foot(opening.to)) <= wall.extent()
}

// The opening is within 0.206 mm of the wall as it passes this position.
pub spec fn passes(opening: Segment, at: Int, wall: Segment) -> Bool {
  (a, b) = (wall.foot(opening.from), wall.foot(opening.to))
  (from, to) = (wall.offset(opening.from), wall.offset(opening.to))
  (a < at < b and is_within(opening_reach * wall.extent(), from, to, at - a, b - a))
    or (b < at < a and is_within(opening_reach * wall.extent(), to, from, at - b, a - b))
}

// An offset that changes steadily is within the margin after `at` of its positions.
spec fn is_within(margin: Int, from: Int, to: Int, at: Int, positions: Int) -> Bool {
  opaque

  (from * (positions - at) + to * at).abs() <= margin * positions
}

// The opening comes within 0.206 mm of the wall's line, and the stretch goes past its ends by no
// more than rounding.
spec fn is_abreast(stretch: Stretch, opening: Segment, wall: Segment) -> Bool {
  (a, b) = (wall.foot(opening.from), wall.foot(opening.to))
  (from, to) = (wall.offset(opening.from), wall.offset(opening.to))
  min(a, b) - position_error <= stretch.start
    and stretch.end <= max(a, b) + position_error
    and min(from, to) <= opening_reach * wall.extent()
    and max(from, to) >= -opening_reach * wall.extent()
}

// The stretch is on the wall, and the opening passes all that's between its ends.
pub spec fn is_by(stretch: Stretch, opening: Segment, wall: Segment) -> Bool {
  opaque

  wall.extent() > 0
    and stretch.end <= wall.extent()
    and is_abreast(stretch, opening, wall)
    and every at in stretch.start + 1..stretch.end { passes(opening, at, wall) }
}

// An offset that starts beyond the margin gets to it between this position and the next.
spec fn is_last_out_of_reach(count: Int, from: Int, to: Int, positions: Int, margin: Int) -> Bool {
  opaque

  0 <= count <= positions
    and if from.abs() <= margin {
      count == 0
    } else {
      change = (from - to).abs()
      count * change <= (from.abs() - margin) * positions < (count + 1) * change
    }
}

proof fn reach_is_one_stretch(
  from: Int,
  to: Int,
  positions: Int,
  margin: Int,
  head: Int,
  tail: Int,
) {
  require margin >= 0, min(from, to) <= margin, max(from, to) >= -margin
  require is_last_out_of_reach(head, from, to, positions, margin)
  require is_last_out_of_reach(tail, to, from, positions, margin)
  claim head + tail <= positions
  claim every at in head + 1..positions - tail { is_within(margin, from, to, at, positions) }

  prove every at in head + 1..positions - tail { is_within(margin, from, to, at, positions) } by {
    // It's not beyond the margin on the side that it starts on.
    stays_within(from, to, positions, margin, head, at)

    // The same, from the other end.
    stays_within(to, from, positions, margin, tail, positions - at)
  }
}

// After that position, it's never again beyond the margin on the side that it came from.
proof fn stays_within(from: Int, to: Int, positions: Int, margin: Int, count: Int, at: Int) {
  require margin >= 0, min(from, to) <= margin, max(from, to) >= -margin
  require is_last_out_of_reach(count, from, to, positions, margin), count < at <= positions

  spec offset = from * (positions - at) + to * at
  claim if from >= to { offset <= margin * positions }
  claim if from <= to { offset >= -margin * positions }
}
