// Reordering walls, and redrawing one as two sections, which are walls in their own right.
part of walls

spec fn touches_no_more(a: [Piece], b: [Piece], ray: Segment) -> Bool {
  every piece in a {
    piece.touch(ray) is none or any other in b { other.touch(ray) == piece.touch(ray) }
  }
}

proof fn more_touches_no_less_loss(a: [Piece], b: [Piece], ray: Segment) {
  require a.size <= max_pieces, b.size <= max_pieces, touches_no_more(a, b, ray)
  claim loss_along(ray, a) <= loss_along(ray, b)

  spec fewer = a.filter_map(piece => piece.touch(ray))
  spec more = b.filter_map(piece => piece.touch(ray))
  crossings.more_never_costs_less(fewer, Int.max_value(), more, Int.max_value())
}

proof fn same_touches_same_loss(a: [Piece], b: [Piece], ray: Segment) {
  require a.size <= max_pieces, b.size <= max_pieces
  require touches_no_more(a, b, ray), touches_no_more(b, a, ray)
  claim loss_along(ray, a) == loss_along(ray, b)

  more_touches_no_less_loss(a, b, ray)
  more_touches_no_less_loss(b, a, ray)  // Each list has all the touches of the other.
}

pub proof fn order_is_ignored(a: [Piece], b: [Piece], ray: Segment) {
  require a.size <= max_pieces, b.size <= max_pieces
  require every piece in a { b.has(piece) }, every piece in b { a.has(piece) }
  claim loss_along(ray, a) == loss_along(ray, b)

  same_touches_same_loss(a, b, ray)
}

// The joint is exactly on the line, between its ends.
pub spec fn is_joint(line: Segment, joint: Point) -> Bool {
  line.offset(joint) == 0
    and min(line.from.x, line.to.x) <= joint.x <= max(line.from.x, line.to.x)
    and min(line.from.y, line.to.y) <= joint.y <= max(line.from.y, line.to.y)
    and joint != line.from
    and joint != line.to
}

// The section goes in the line's direction, for `share / whole` of its length.
spec fn is_share(section: Segment, line: Segment, share: Int, whole: Int) -> Bool {
  0 < share < whole
    and (section.to.x - section.from.x) * whole == (line.to.x - line.from.x) * share
    and (section.to.y - section.from.y) * whole == (line.to.y - line.from.y) * share
}

proof fn joint_makes_shares(line: Segment, joint: Point) {
  require is_joint(line, joint)

  spec first = Segment { from: line.from, to: joint }
  spec second = Segment { from: joint, to: line.to }
  claim first.extent() + second.extent() == line.extent()
  claim is_share(first, line, first.extent(), line.extent())
  claim is_share(second, line, second.extent(), line.extent())
}

proof fn scaled_order(a: Int, b: Int, c: Int, d: Int, m: Int, n: Int) {
  require m > 0, n > 0, a * m == c * n, b * m == d * n
  claim (a > b) == (c > d) and (a < -b) == (c < -d)
}

proof fn section_is_to_scale(section: Segment, line: Segment, point: Point) {
  require is_share(section, line, section.extent(), line.extent()), line.offset(section.from) == 0
  claim section.offset(point) * line.extent() == line.offset(point) * section.extent()
  claim section.margin() * line.extent() == line.margin() * section.extent()
  claim section.side(point) == line.side(point)

  prove section.offset(point) * line.extent() == line.offset(point) * section.extent()

  scaled_order(
    section.offset(point),
    section.margin(),
    line.offset(point),
    line.margin(),
    line.extent(),
    section.extent(),
  )
}

// How far a ray's ends are from a line, and the line's margin. All three grow with its length.
spec data Measures { before: Int, after: Int, margin: Int }

spec fn measures(line: Segment, ray: Segment) -> Measures {
  Measures {
    before: line.offset(ray.from).abs(),
    after: line.offset(ray.to).abs(),
    margin: line.margin(),
  }
}

// The touch is the span of the ray that's within the margin, rounded outward.
spec fn is_span(touch: Touch, line: Measures, extent: Int) -> Bool {
  across = line.before + line.after
  touch.start * across <= (line.before - line.margin) * extent < (touch.start + 1) * across
    and (touch.end - 1) * across < (line.before + line.margin) * extent <= touch.end * across
}

proof fn touch_is_its_span(piece: Piece, ray: Segment) {
  claim if piece.touch(ray) is some(touch) {
    is_span(touch, measures(piece.line, ray), ray.extent())
  }
}

proof fn scale_keeps_size(a: Int, b: Int, m: Int, n: Int) {
  require m > 0, n > 0, a * m == b * n
  claim a.abs() * m == b.abs() * n
}

proof fn scale_keeps_order(k: Int, a: Int, b: Int, c: Int, d: Int, m: Int, n: Int) {
  require m > 0, n > 0, a * m == c * n, b * m == d * n
  claim (k * a <= b) == (k * c <= d) and (k * a < b) == (k * c < d)
}

proof fn span_ignores_scale(
  a: Touch,
  b: Touch,
  small: Measures,
  large: Measures,
  extent: Int,
  m: Int,
  n: Int,
) {
  require m > 0, n > 0, small.before + small.after > 0, large.before + large.after > 0
  require small.before * m == large.before * n,
    small.after * m == large.after * n,
    small.margin * m == large.margin * n
  require is_span(a, small, extent)
  require is_span(b, large, extent)
  claim a.start == b.start and a.end == b.end

  spec p = small.before + small.after
  spec q = large.before + large.after
  scale_keeps_order(
    a.start,
    p,
    (small.before - small.margin) * extent,
    q,
    (large.before - large.margin) * extent,
    m,
    n,
  )
  scale_keeps_order(
    a.start + 1,
    p,
    (small.before - small.margin) * extent,
    q,
    (large.before - large.margin) * extent,
    m,
    n,
  )
  scale_keeps_order(
    a.end - 1,
    p,
    (small.before + small.margin) * extent,
    q,
    (large.before + large.margin) * extent,
    m,
    n,
  )
  scale_keeps_order(
    a.end,
    p,
    (small.before + small.margin) * extent,
    q,
    (large.before + large.margin) * extent,
    m,
    n,
  )
}

proof fn section_has_the_same_span(section: Wall, wall: Wall, ray: Segment) {
  require is_share(section.line, wall.line, section.line.extent(), wall.line.extent())
  require wall.line.offset(section.line.from) == 0
  claim section.line.separates(ray.from, ray.to) == wall.line.separates(ray.from, ray.to)
  claim if section.uncut().touch(ray) is some(a) and wall.uncut().touch(ray) is some(b) {
    a.start == b.start and a.end == b.end
  }

  section_is_to_scale(section.line, wall.line, ray.from)
  section_is_to_scale(section.line, wall.line, ray.to)
  touch_is_its_span(section.uncut(), ray)
  touch_is_its_span(wall.uncut(), ray)
  if section.uncut().touch(ray) is some(a) and wall.uncut().touch(ray) is some(b) {
    spec m = wall.line.extent()
    spec n = section.line.extent()
    scale_keeps_size(section.line.offset(ray.from), wall.line.offset(ray.from), m, n)
    scale_keeps_size(section.line.offset(ray.to), wall.line.offset(ray.to), m, n)
    span_ignores_scale(
      a,
      b,
      measures(section.line, ray),
      measures(wall.line, ray),
      ray.extent(),
      m,
      n,
    )
  }
}

proof fn joint_is_between(line: Segment, joint: Point, ray: Segment) {
  require is_joint(line, joint)

  spec from = ray.offset(line.from)
  spec to = ray.offset(line.to)
  claim min(from, to) <= ray.offset(joint) <= max(from, to)

  share_is_smaller(
    ray.offset(joint) - from,
    to - from,
    Segment { from: line.from, to: joint }.extent(),
    line.extent(),
  )
}

proof fn share_is_smaller(a: Int, b: Int, share: Int, whole: Int) {
  require 0 < share < whole, a * whole == b * share
  claim min(0, b) <= a <= max(0, b)
}

// The sections add no touch of their own, and one of them has the whole's.
spec fn are_shared(whole: Touch?, first: Touch?, second: Touch?) -> Bool {
  (first is none or first == whole)
    and (second is none or second == whole)
    and (whole == first or whole == second)
}

proof fn sections_touch_as_the_whole(
  wall: Wall,
  first: Wall,
  second: Wall,
  joint: Point,
  ray: Segment,
) {
  require is_joint(wall.line, joint)
  require first == Wall { ..wall, line: Segment { from: wall.line.from, to: joint } }
  require second == Wall { ..wall, line: Segment { from: joint, to: wall.line.to } }
  claim are_shared(wall.uncut().touch(ray), first.uncut().touch(ray), second.uncut().touch(ray))

  joint_makes_shares(wall.line, joint)
  joint_is_between(wall.line, joint, ray)
  section_has_the_same_span(first, wall, ray)
  section_has_the_same_span(second, wall, ray)
}

proof fn direction_is_ignored(wall: Wall, other: Wall, ray: Segment) {
  require is_drawn(wall, other.line.from, other.line.to, other.loss)
  claim wall.uncut().touch(ray) == other.uncut().touch(ray)

  if wall.line != other.line {
    // Turning a line round only changes the sign of its offsets.
    prove wall.line.offset(ray.from) == -other.line.offset(ray.from)
  }
}

// The wall runs between these points, in either direction.
pub spec fn is_drawn(wall: Wall, a: Point, b: Point, loss: Int) -> Bool {
  wall.loss == loss
    and (wall.line == Segment { from: a, to: b } or wall.line == Segment { from: b, to: a })
}

// One wall, redrawn as two joined sections.
pub data Cut { whole: Wall, joint: Point, first: Wall, second: Wall }

// `after` has the cut's sections in place of its whole, and the same other pieces in any order.
pub spec fn is_redrawn(before: [Piece], after: [Piece], cut: Cut) -> Bool {
  is_joint(cut.whole.line, cut.joint)
    and is_drawn(cut.first, cut.whole.line.from, cut.joint, cut.whole.loss)
    and is_drawn(cut.second, cut.joint, cut.whole.line.to, cut.whole.loss)
    and before.has(cut.whole.uncut())
    and after.has(cut.first.uncut())
    and after.has(cut.second.uncut())
    and (every piece in before { piece == cut.whole.uncut() or after.has(piece) })
    and (every piece in after {
      piece == cut.first.uncut() or piece == cut.second.uncut() or before.has(piece)
    })
}

pub proof fn cutting_is_ignored(before: [Piece], after: [Piece], cut: Cut, ray: Segment) {
  require before.size <= max_pieces, after.size <= max_pieces, is_redrawn(before, after, cut)
  claim loss_along(ray, before) == loss_along(ray, after)

  spec first = Wall { ..cut.whole, line: Segment { from: cut.whole.line.from, to: cut.joint } }
  spec second = Wall { ..cut.whole, line: Segment { from: cut.joint, to: cut.whole.line.to } }

  // Either section may have been drawn backward.
  direction_is_ignored(cut.first, first, ray)
  direction_is_ignored(cut.second, second, ray)
  sections_touch_as_the_whole(cut.whole, first, second, cut.joint, ray)

  // So both plans have the same touches.
  sections_stand_in(before, after, cut, ray)
  same_touches_same_loss(before, after, ray)
}

proof fn sections_stand_in(before: [Piece], after: [Piece], cut: Cut, ray: Segment) {
  require before.has(cut.whole.uncut()), after.has(cut.first.uncut()), after.has(cut.second.uncut())
  require every piece in before { piece == cut.whole.uncut() or after.has(piece) }
  require every piece in after {
    piece == cut.first.uncut() or piece == cut.second.uncut() or before.has(piece)
  }

  require are_shared(
    cut.whole.uncut().touch(ray),
    cut.first.uncut().touch(ray),
    cut.second.uncut().touch(ray),
  )
  claim touches_no_more(before, after, ray)
  claim touches_no_more(after, before, ray)
}
