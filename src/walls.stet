// The loss that walls add to a ray.
//
// A wall that's in the way covers the span of the ray that's within the tolerance of its line.
// Walls that meet at a corner on the ray all cover that corner, and a section of a wall covers just
// what the whole would, so neither corners nor joints need to be looked for.
import ./crossings { Touch }
import ./decibels { Loss }
import ./geometry { Point, Segment }
import ./proofs/distances { forgiven, plan_error }
import ./stretches { Stretch }

part proofs/charges
part proofs/nearness
part proofs/pieces
part proofs/places
part proofs/redrawing
part proofs/rounding

// A wall as the plan draws it.
pub data Wall { line: Segment, loss: Loss }

// What rays are traced against: a wall that isn't cut, what's left of one beside an opening, or the
// opening itself. It keeps its wall's whole line, and stands on a stretch of that. An uncut wall
// has no stretch, since one from end to end would make each ray slower to trace.
pub data Piece { line: Segment, loss: Loss, stretch: Stretch? }

pub fn Wall.uncut(self) -> Piece { Piece { line: @line, loss: @loss, stretch: none } }

pub fn uncut(walls: [Wall]) -> List<Piece> { walls.map(wall => wall.uncut()) }

pub const max_pieces = crossings.max_touches

// Positions go from 0 at the ray's start to its extent at its end.
fn Piece.touch(self, ray: Segment) -> Touch? {
  claim never panics
  claim terminates

  // The wall is all to one side, or the ray runs along it.
  if ray.side(@line.from) == ray.side(@line.to) { return none }
  if @stretch is some(own) and ray.side_at(@line, own.start) == ray.side_at(@line, own.end) {
    return none
  }

  // The ray doesn't get as far as the wall, or it starts or ends on it.
  if not @line.separates(ray.from, ray.to) { return none }

  // The ray's offset from the wall shrinks steadily, and is zero `before / across` of the way
  // along.
  before = @line.offset(ray.from).abs()
  across = before + @line.offset(ray.to).abs()
  start = (before - @line.margin()) * ray.extent() / across
  end = ((before + @line.margin()) * ray.extent() + across - 1) / across
  Touch { start: Int(start), end: Int(end), loss: @loss }
}

pub fn loss_along(ray: Segment, pieces: [Piece]) -> Int {
  require pieces.size <= max_pieces
  claim never panics
  claim terminates
  claim 0 <= result <= max_pieces * decibels.max_level

  // What's known of the total of the pieces' touches.
  spec touches = pieces.filter_map(piece => piece.touch(ray))
  claim result == crossings.paid_by(touches, Int.max_value())
  claim every touch in touches { touch.loss <= result }
  claim result <= touches.sum(touch => touch.loss)
  claim if crossings.all_meet(touches) {
    result == 0 or any touch in touches { touch.loss == result }
  }

  found = pieces.filter_map(piece => piece.touch(ray))
  prove found == touches
  crossings.total_loss(found)
}
