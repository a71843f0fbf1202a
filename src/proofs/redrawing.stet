part of walls

spec fn exact_position(right: Place, left: Place, offset: Int) -> Int {
  if left.offset <= right.offset { return right.position }
  shift = (offset - right.offset) * (left.position - right.position)
  right.position + rounded_down(shift, left.offset - right.offset)
}

spec fn rounded_down(numerator: Int, denominator: Int) -> Int {
  claim if denominator > 0 {
    result * denominator <= numerator < (result + 1) * denominator
  }

  if denominator > 0 { numerator.floor_div(denominator) } else { 0 }
}

pub spec fn blocks(wall: Wall, ray: Segment, at: Int, loss: Int) -> Bool {
  wall.touch(ray) is some(touch) and touch.start <= at < touch.end and touch.loss == loss
}

spec fn blocks_no_more(a: [Wall], b: [Wall], ray: Segment) -> Bool {
  every wall in a {
    if wall.touch(ray) is some(touch) {
      every at in touch.start..touch.end {
        any other in b { blocks(other, ray, at, touch.loss) }
      }
    }
  }
}

proof fn touches_are_within(a: [Wall], b: [Wall], ray: Segment) {
  require blocks_no_more(a, b, ray)
  claim crossings.is_within(
    a.filter_map(wall => wall.touch(ray)),
    b.filter_map(wall => wall.touch(ray)),
    Int.max_value(),
  )
}

proof fn same_blocks_same_loss(a: [Wall], b: [Wall], ray: Segment) {
  require blocks_no_more(a, b, ray), blocks_no_more(b, a, ray)
  claim loss_along(ray, a) == loss_along(ray, b)

  touches_are_within(a, b, ray)
  touches_are_within(b, a, ray)
  crossings.same_cover_same_cost(
    a.filter_map(wall => wall.touch(ray)),
    b.filter_map(wall => wall.touch(ray)),
    Int.max_value(),
  )
}

pub proof fn order_is_ignored(a: [Wall], b: [Wall], ray: Segment) {
  require every wall in a { b.has(wall) }, every wall in b { a.has(wall) }
  claim loss_along(ray, a) == loss_along(ray, b)

  same_blocks_same_loss(a, b, ray)
}

// The joint is exactly on the line, between its ends.
pub spec fn is_joint(line: Segment, joint: Point) -> Bool {
  line.offset(joint) == 0
    and min(line.from.x, line.to.x) <= joint.x <= max(line.from.x, line.to.x)
    and min(line.from.y, line.to.y) <= joint.y <= max(line.from.y, line.to.y)
    and joint != line.from
    and joint != line.to
}

// The piece goes in the line's direction, for `share / whole` of its length.
spec fn is_share(piece: Segment, line: Segment, share: Int, whole: Int) -> Bool {
  0 < share < whole
    and (piece.to.x - piece.from.x) * whole == (line.to.x - line.from.x) * share
    and (piece.to.y - piece.from.y) * whole == (line.to.y - line.from.y) * share
}

spec fn extent(line: Segment) -> Int {
  (line.to.x - line.from.x).abs() + (line.to.y - line.from.y).abs()
}

proof fn joint_makes_shares(line: Segment, joint: Point) {
  require is_joint(line, joint)

  spec first = Segment { from: line.from, to: joint }
  spec second = Segment { from: joint, to: line.to }
  claim extent(first) + extent(second) == extent(line)
  claim is_share(first, line, extent(first), extent(line))
  claim is_share(second, line, extent(second), extent(line))
}

proof fn piece_has_the_same_sides(piece: Segment, line: Segment, point: Point) {
  require is_share(piece, line, extent(piece), extent(line)), line.offset(piece.from) == 0
  claim piece.side(point) == line.side(point)

  prove piece.offset(point) * extent(line) == line.offset(point) * extent(piece)
  prove piece.margin() * extent(line) == line.margin() * extent(piece)

  scaled_order(
    piece.offset(point),
    piece.margin(),
    line.offset(point),
    line.margin(),
    extent(line),
    extent(piece),
  )
}

proof fn scaled_order(a: Int, b: Int, c: Int, d: Int, m: Int, n: Int) {
  require m > 0, n > 0, a * m == c * n, b * m == d * n
  claim (a > b) == (c > d) and (a < -b) == (c < -d)
}

proof fn separating_wall_is_not_parallel(line: Segment, ray: Segment) {
  require line.separates(ray.from, ray.to)
  claim ray.offset(line.from) != ray.offset(line.to)

  prove ray.offset(line.to) - ray.offset(line.from) == line.offset(ray.from) - line.offset(ray.to)
}

// `middle` is on the straight line from `right` to `left`.
spec fn is_between(right: Place, middle: Place, left: Place) -> Bool {
  right.offset < middle.offset < left.offset
    and (middle.position - right.position) * (left.offset - right.offset)
      == (middle.offset - right.offset) * (left.position - right.position)
}

proof fn joint_is_between(line: Segment, joint: Point, ray: Segment) {
  require is_joint(line, joint), line.separates(ray.from, ray.to)

  spec from = place(ray, line.from)
  spec middle = place(ray, joint)
  spec to = place(ray, line.to)
  claim is_between(from, middle, to) or is_between(to, middle, from)

  spec share = extent(Segment { from: line.from, to: joint })
  joint_makes_shares(line, joint)
  separating_wall_is_not_parallel(line, ray)
  prove (middle.position - from.position) * extent(line) == (to.position - from.position) * share
  prove (middle.offset - from.offset) * extent(line) == (to.offset - from.offset) * share
  share_is_between(from, middle, to, share, extent(line))
}

proof fn share_is_between(from: Place, middle: Place, to: Place, share: Int, whole: Int) {
  require 0 < share < whole, from.offset != to.offset
  require (middle.position - from.position) * whole == (to.position - from.position) * share
  require (middle.offset - from.offset) * whole == (to.offset - from.offset) * share
  claim is_between(from, middle, to) or is_between(to, middle, from)
}

proof fn equal_fractions(a: Int, b: Int, c: Int, d: Int, shift: Int) {
  require b > 0, d > 0, (a + shift * b) * d == c * b
  claim rounded_down(a, b) + shift == rounded_down(c, d)

  spec quotient = rounded_down(a, b) + shift
  prove quotient * b <= a + shift * b < (quotient + 1) * b
  mul_monotonic(quotient * b, a + shift * b, d)
  mul_monotonic(a + shift * b + 1, (quotient + 1) * b, d)
  prove quotient * d * b <= c * b < (quotient + 1) * d * b
  prove quotient * d <= c < (quotient + 1) * d
}

proof fn pieces_have_the_same_positions(right: Place, middle: Place, left: Place, offset: Int) {
  require is_between(right, middle, left)
  claim exact_position(right, middle, offset) == exact_position(right, left, offset)
  claim exact_position(middle, left, offset) == exact_position(right, left, offset)

  spec shift = (offset - right.offset) * (left.position - right.position)
  spec width = left.offset - right.offset
  equal_fractions(
    (offset - right.offset) * (middle.position - right.position),
    middle.offset - right.offset,
    shift,
    width,
    0,
  )
  equal_fractions(
    (offset - middle.offset) * (left.position - middle.position),
    left.offset - middle.offset,
    shift,
    width,
    middle.position - right.position,
  )
}

proof fn positions_are_in_order(right: Place, left: Place, low: Int, high: Int) {
  require right.offset < left.offset, low <= high
  claim if right.position <= left.position {
    exact_position(right, left, low) <= exact_position(right, left, high)
  } else {
    exact_position(right, left, low) >= exact_position(right, left, high)
  }
}

// Whether the part of the line from `right` to `left` that's inside the beam covers a position.
spec fn spans(right: Place, left: Place, margin: Int, at: Int) -> Bool {
  enters = exact_position(right, left, max(right.offset, -margin))
  leaves = exact_position(right, left, min(left.offset, margin))
  right.offset <= margin
    and left.offset >= -margin
    and min(enters, leaves) <= at < max(enters, leaves) + 2 * tolerance
}

proof fn pieces_span_the_whole(right: Place, middle: Place, left: Place, margin: Int, at: Int) {
  require is_between(right, middle, left), margin >= 0
  claim spans(right, left, margin, at)
    == (spans(right, middle, margin, at) or spans(middle, left, margin, at))

  spec low = max(right.offset, -margin)
  spec high = min(left.offset, margin)
  pieces_have_the_same_positions(right, middle, left, low)
  pieces_have_the_same_positions(right, middle, left, middle.offset)
  pieces_have_the_same_positions(right, middle, left, high)
  if low <= middle.offset <= high {
    positions_are_in_order(right, left, low, middle.offset)
    positions_are_in_order(right, left, middle.offset, high)
  }
}

proof fn blocks_what_it_spans(wall: Wall, ray: Segment, at: Int, loss: Int) {
  spec from = place(ray, wall.line.from)
  spec to = place(ray, wall.line.to)
  claim blocks(wall, ray, at, loss)
    == (loss == wall.loss
      and wall.line.separates(ray.from, ray.to)
      and if from.offset < to.offset {
        spans(from, to, ray.margin(), at)
      } else {
        spans(to, from, ray.margin(), at)
      })
}

proof fn pieces_block_as_the_whole(wall: Wall, joint: Point, ray: Segment, at: Int, loss: Int) {
  require is_joint(wall.line, joint)

  spec first = Wall { ..wall, line: Segment { from: wall.line.from, to: joint } }
  spec second = Wall { ..wall, line: Segment { from: joint, to: wall.line.to } }
  claim blocks(wall, ray, at, loss)
    == (blocks(first, ray, at, loss) or blocks(second, ray, at, loss))

  joint_makes_shares(wall.line, joint)
  piece_has_the_same_sides(first.line, wall.line, ray.from)
  piece_has_the_same_sides(first.line, wall.line, ray.to)
  piece_has_the_same_sides(second.line, wall.line, ray.from)
  piece_has_the_same_sides(second.line, wall.line, ray.to)
  blocks_what_it_spans(wall, ray, at, loss)
  blocks_what_it_spans(first, ray, at, loss)
  blocks_what_it_spans(second, ray, at, loss)
  if wall.line.separates(ray.from, ray.to) {
    spec from = place(ray, wall.line.from)
    spec middle = place(ray, joint)
    spec to = place(ray, wall.line.to)
    joint_is_between(wall.line, joint, ray)
    if from.offset < to.offset {
      pieces_span_the_whole(from, middle, to, ray.margin(), at)
    } else {
      pieces_span_the_whole(to, middle, from, ray.margin(), at)
    }
  }
}

proof fn direction_is_ignored(wall: Wall, ray: Segment) {
  spec back = Segment { from: wall.line.to, to: wall.line.from }
  claim Wall { ..wall, line: back }.touch(ray) == wall.touch(ray)

  prove back.offset(ray.from) == -wall.line.offset(ray.from)
  prove back.offset(ray.to) == -wall.line.offset(ray.to)
  if wall.line.separates(ray.from, ray.to) { separating_wall_is_not_parallel(wall.line, ray) }
}

// The wall runs between these points, in either direction.
pub spec fn is_drawn(wall: Wall, a: Point, b: Point, loss: Int) -> Bool {
  wall.loss == loss
    and (wall.line == Segment { from: a, to: b } or wall.line == Segment { from: b, to: a })
}

// One wall, redrawn as two joined pieces.
pub data Cut { whole: Wall, joint: Point, first: Wall, second: Wall }

// `after` has the cut's pieces in place of its whole, and the same other walls in any order.
pub spec fn is_redrawn(before: [Wall], after: [Wall], cut: Cut) -> Bool {
  is_joint(cut.whole.line, cut.joint)
    and is_drawn(cut.first, cut.whole.line.from, cut.joint, cut.whole.loss)
    and is_drawn(cut.second, cut.joint, cut.whole.line.to, cut.whole.loss)
    and before.has(cut.whole)
    and after.has(cut.first)
    and after.has(cut.second)
    and (every wall in before { wall == cut.whole or after.has(wall) })
    and (every wall in after { wall == cut.first or wall == cut.second or before.has(wall) })
}

pub proof fn cutting_is_ignored(before: [Wall], after: [Wall], cut: Cut, ray: Segment) {
  require is_redrawn(before, after, cut)
  claim loss_along(ray, before) == loss_along(ray, after)

  direction_is_ignored(cut.first, ray)
  direction_is_ignored(cut.second, ray)
  prove every at: Int {
    blocks(cut.whole, ray, at, cut.whole.loss)
      == (blocks(cut.first, ray, at, cut.whole.loss) or blocks(cut.second, ray, at, cut.whole.loss))
  } by {
    pieces_block_as_the_whole(cut.whole, cut.joint, ray, at, cut.whole.loss)
  }

  pieces_stand_in(before, after, cut, ray)
  same_blocks_same_loss(before, after, ray)
}

proof fn pieces_stand_in(before: [Wall], after: [Wall], cut: Cut, ray: Segment) {
  require before.has(cut.whole), after.has(cut.first), after.has(cut.second)
  require every wall in before { wall == cut.whole or after.has(wall) }
  require every wall in after { wall == cut.first or wall == cut.second or before.has(wall) }
  require cut.first.loss == cut.whole.loss, cut.second.loss == cut.whole.loss
  require every at: Int {
    blocks(cut.whole, ray, at, cut.whole.loss)
      == (blocks(cut.first, ray, at, cut.whole.loss) or blocks(cut.second, ray, at, cut.whole.loss))
  }

  claim blocks_no_more(before, after, ray)
  claim blocks_no_more(after, before, ray)
}
