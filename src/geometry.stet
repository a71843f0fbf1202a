// Points and lines on the floor. All of it is in whole micrometers, so the arithmetic is exact.
import ./proofs/distances { position_error }

part proofs/geometry

const micrometers_per_meter = 1_000_000

// 1,000 km. A product of three lengths has to fit in an i128.
pub const max_coordinate = 1_000_000_000_000

// How far a point may be from a line that it was meant to be on, on each axis. 0.1 mm covers the
// rounding of both. The rest is for a six-decimal joint, which moves the line by up to a
// micrometer, and by more past the ends of a section.
pub const tolerance = 103

pub type Coordinate = Int where -max_coordinate <= it <= max_coordinate
pub data Point { x: Coordinate, y: Coordinate }

// Whether they're one place, once rounding is forgiven.
pub fn Point.is_close_to(self, other: Point) -> Bool {
  (@x - other.x).abs() <= tolerance and (@y - other.y).abs() <= tolerance
}

// The part of a line that's between two points.
pub data Segment { from: Point, to: Point }

const max_offset: i128 = 8 * i128(max_coordinate) * max_coordinate
pub type Offset = i128 where -max_offset <= it <= max_offset

pub type Side = left | on | right

fn side_of(offset: i128, margin: i128) -> Side {
  require margin >= 0

  if offset > margin { :left } else if offset < -margin { :right } else { :on }
}

// How far along a segment something is, from 0 at its start to its extent at its end.
pub type Position = Int where 0 <= it <= 4 * max_coordinate

// How far the point is to the left of the line, times the segment's length.
pub fn Segment.offset(self, point: Point) -> Offset {
  i128(@to.x - @from.x) * (point.y - @from.y) - i128(@to.y - @from.y) * (point.x - @from.x)
}

// The segment's width plus its height. Unlike its length, this is a whole number.
pub fn Segment.extent(self) -> Int { (@to.x - @from.x).abs() + (@to.y - @from.y).abs() }

// The largest offset that a point on the line can get from being moved by the tolerance.
pub fn Segment.margin(self) -> Int { tolerance * @extent() }

// The line goes on past the segment's ends. Every point is on a segment that has no length.
pub fn Segment.side(self, point: Point) -> Side { side_of(@offset(point), @margin()) }

// The same, for the point that's exactly at this position along another segment.
pub fn Segment.side_at(self, other: Segment, at: Position) -> Side {
  offset = @offset(other.from) * other.extent() + (@offset(other.to) - @offset(other.from)) * at
  side_of(offset, i128(@margin()) * other.extent())
}

// Whether the point is on the line, and not past either end, by more than `leeway` on each axis.
pub fn Segment.holds(self, point: Point, leeway: u16 = tolerance) -> Bool {
  min(@from.x, @to.x) - leeway <= point.x <= max(@from.x, @to.x) + leeway
    and min(@from.y, @to.y) - leeway <= point.y <= max(@from.y, @to.y) + leeway
    and @offset(point).abs() <= @extent() * leeway
}

// How far along the line the point is, from 0 at the segment's start to its extent at its end.
pub fn Segment.position(self, point: Point) -> Int {
  (@to.x - @from.x).sign() * (point.x - @from.x) + (@to.y - @from.y).sign() * (point.y - @from.y)
}

// The position of the line's nearest point, rounded. It may be past either end.
pub fn Segment.foot(self, point: Point) -> Int {
  require @extent() > 0
  claim never panics
  claim result.abs() <= 4 * max_coordinate

  @advance(point.x - @from.x, point.y - @from.y)
}

// The furthest that a point's foot can go along the line, if the point is moved by the tolerance.
pub fn Segment.slack(self) -> Position {
  require @extent() > 0
  claim never panics
  claim result <= position_error

  @advance(tolerance * (@to.x - @from.x).sign(), tolerance * (@to.y - @from.y).sign())
}

type Shift = Int where -2 * max_coordinate <= it <= 2 * max_coordinate

// How many positions a point's foot gains when the point is moved, rounded.
fn Segment.advance(self, x: Shift, y: Shift) -> Int {
  require @extent() > 0
  claim never panics
  claim result.abs() <= 2 * max(x.abs(), y.abs())
  claim if (@to.x - @from.x) * x >= 0 and (@to.y - @from.y) * y >= 0 { result >= 0 }

  (width, height) = (i128(@to.x - @from.x), i128(@to.y - @from.y))
  square = width * width + height * height
  proof advance_is_short(width, height, x, y, max(x.abs(), y.abs()))
  scaled = (width * x + height * y) * @extent()
  proof rounding_keeps_limit(scaled, square, 2 * max(x.abs(), y.abs()))
  Int((scaled + square / 2).floor_div(square))
}

// Whether the points are on opposite sides of the line, with neither of them on it.
pub fn Segment.separates(self, a: Point, b: Point) -> Bool {
  (@side(a), @side(b)) is (:left, :right) | (:right, :left)
}

pub fn Segment.length_in_meters(self) -> F64 {
  claim 0.0 <= result <= 1e7

  width = F64(@to.x - @from.x)
  height = F64(@to.y - @from.y)
  (width * width + height * height).sqrt() / F64(micrometers_per_meter)
}
