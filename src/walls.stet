// The loss that walls add to a ray.
//
// A ray is treated as a beam that's as wide as the tolerance. Each wall covers a stretch of that
// beam. Walls that meet at a corner inside it cover a common position, and the pieces of a wall
// together cover just what the whole would, so neither needs to be looked for.
import ./crossings { Touch }
import ./decibels { Loss }
import ./geometry { Coordinate, Offset, Point, Segment, tolerance }

part proofs/charges, proofs/redrawing

pub data Wall { line: Segment, loss: Loss }

// Where a point is, as a ray sees it.
data Place { position: Coordinate, offset: Offset }

// Positions are measured on the axis that the ray follows more closely, which keeps them exact.
fn place(ray: Segment, point: Point) -> Place {
  is_wide = (ray.to.x - ray.from.x).abs() >= (ray.to.y - ray.from.y).abs()
  Place { position: if is_wide { point.x } else { point.y }, offset: ray.offset(point) }
}

// The position, rounded down, at which the line from `right` to `left` has this offset.
fn position_at(right: Place, left: Place, offset: Offset) -> Int {
  require right.offset < left.offset, right.offset <= offset <= left.offset
  claim result == exact_position(right, left, offset)

  shift = (offset - right.offset) * (left.position - right.position)
  right.position + Int(shift.floor_div(left.offset - right.offset))
}

fn Wall.touch(self, ray: Segment) -> Touch? {
  claim never panics

  from = place(ray, @line.from)
  to = place(ray, @line.to)
  (right, left) = if from.offset < to.offset { (from, to) } else { (to, from) }
  margin: i128 = ray.margin()
  if right.offset > margin or left.offset < -margin { return none }

  // This leaves out a wall that the ray runs along, starts on or ends on.
  if not @line.separates(ray.from, ray.to) { return none }

  enters = position_at(right, left, max(right.offset, -margin))
  leaves = position_at(right, left, min(left.offset, margin))

  // Rounding can move two walls apart along the ray too, so each reaches a little further.
  Touch { start: min(enters, leaves), end: max(enters, leaves) + 2 * tolerance, loss: @loss }
}

pub fn loss_along(ray: Segment, walls: [Wall]) -> Int {
  crossings.total_loss(walls.filter_map(wall => wall.touch(ray)))
}
