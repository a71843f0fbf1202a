// Which stretch of a wall an opening takes, once it's moved squarely onto the wall's line.
//
// Adding a wall may make another longer, and mustn't lower any loss. So a longer wall is never
// opened where a part of it wouldn't be, and all else here depends on its line and not on its ends.
import ./geometry { Offset, Segment }
import ./proofs/distances { opening_reach, position_error }
import ./stretches { Stretch }

part proofs/alignments

// How far an opening may be from a wall that it opens, on each axis. It may be the tolerance from
// one copy of the wall, which is as far from another.
const reach = 2 * geometry.tolerance

// An opening is parallel to a wall if it strays by one part in this many at most, besides rounding.
const parallel_ratio = 100

pub data Alignment {
  near: Stretch,     // where the wall is within the opening's reach
  runs_along: Bool,  // whether that's all of the wall that's beside the opening
}

// A quick test that settles most pairs, since nothing that's a millimeter away is within reach.
pub fn are_far_apart(a: Segment, b: Segment) -> Bool {
  min(a.from.x, a.to.x) > max(b.from.x, b.to.x) + 1000
    or min(b.from.x, b.to.x) > max(a.from.x, a.to.x) + 1000
    or min(a.from.y, a.to.y) > max(b.from.y, b.to.y) + 1000
    or min(b.from.y, b.to.y) > max(a.from.y, a.to.y) + 1000
}

// An offset changes steadily over some positions. This is how many it takes to get within a margin.
fn out_of_reach(from: Offset, to: Offset, positions: Int, margin: Int) -> Int? {
  proved require 0 <= positions <= 8 * geometry.max_coordinate
  proved require 0 <= margin <= reach * 4 * geometry.max_coordinate
  claim never panics
  claim (result is none) == (min(from, to) > margin or max(from, to) < -margin)
  claim if result is some(count) { is_last_out_of_reach(count, from, to, positions, margin) }

  if from.abs() <= margin { return 0 }
  if min(from, to) > margin or max(from, to) < -margin { return none }
  Int((from.abs() - margin) * positions / (from - to).abs())
}

fn part_of(wall: Segment, start: Int, end: Int) -> Stretch {
  Stretch { start: start.clamp(0, wall.extent()), end: end.clamp(0, wall.extent()) }
}

// There's none if the opening doesn't reach the wall, or isn't parallel to it.
pub fn align(opening: Segment, wall: Segment) -> Alignment? {
  claim never panics
  claim terminates
  claim if result is some(found) { wall.extent() > 0 and is_by(found.near, opening, wall) }
  claim if is_along(opening, wall) {
    result is some(found) and found.runs_along and is_footprint(found.near, opening, wall)
  }

  if are_far_apart(opening, wall) or wall.extent() == 0 { return none }

  from = (wall.foot(opening.from), wall.offset(opening.from))
  to = (wall.foot(opening.to), wall.offset(opening.to))
  (first, first_offset) = min(from, to)
  (last, last_offset) = max(from, to)
  allowed_drift = i128(2 * reach + (last - first) / parallel_ratio) * wall.extent()
  if (last_offset - first_offset).abs() > allowed_drift { return none }

  margin = reach * wall.extent()
  start = first + try out_of_reach(first_offset, last_offset, last - first, margin)
  end = last - try out_of_reach(last_offset, first_offset, last - first, margin)

  proof reach_is_one_stretch(
    first_offset,
    last_offset,
    last - first,
    margin,
    start - first,
    last - end,
  )

  // An opening that's past the wall's end still takes it, if the whole wall is a stub beside it.
  if start > max(wall.extent(), wall.slack()) or end < min(0, wall.extent() - wall.slack()) {
    return none
  }

  near = part_of(wall, start, end)
  Alignment { near, runs_along: near == part_of(wall, first, last) }
}

// Whether all of the wall is within the opening's reach, at whatever angle.
pub fn surrounds(opening: Segment, wall: Segment) -> Bool {
  opening.holds(wall.from, reach) and opening.holds(wall.to, reach)
}
