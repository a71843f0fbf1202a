part of walls

// The ray's ends are on opposite sides of the wall, and the wall is neither all to one side of the
// ray nor all on it.
pub spec fn is_in_the_way(line: Segment, ray: Segment) -> Bool {
  line.separates(ray.from, ray.to) and ray.side(line.from) != ray.side(line.to)
}

// The same for a piece, which may stand on just a stretch of its line.
pub spec fn blocks(piece: Piece, ray: Segment) -> Bool {
  opaque
  is_in_the_way(piece.line, ray)
    and if piece.stretch is some(own) {
      ray.side_at(piece.line, own.start) != ray.side_at(piece.line, own.end)
    }
}

// So what's proved of pieces holds for walls that aren't cut.
pub proof fn an_uncut_wall_blocks_as_drawn(wall: Wall, ray: Segment) {
  claim blocks(wall.uncut(), ray) == is_in_the_way(wall.line, ray)
}

// A ray pays at least the loss of any wall in its way, and no more than all of those together.
pub proof fn only_walls_in_the_way_count(pieces: [Piece], ray: Segment) {
  require pieces.size <= max_pieces
  claim every piece in pieces {
    if blocks(piece, ray) { piece.loss <= loss_along(ray, pieces) }
  }

  claim 0
    <= loss_along(ray, pieces)
    <= pieces.sum(piece => if blocks(piece, ray) { piece.loss } else { 0 })

  touches_add_up(pieces, ray)
}

// No wall lets a signal through the others more easily. So whatever a ray is shown to pay for some
// of a plan's walls, it pays at least that much in the whole plan.
pub proof fn more_walls_never_cost_less(fewer: [Piece], more: [Piece], ray: Segment) {
  require fewer.size <= max_pieces,
    more.size <= max_pieces,
    every piece in fewer { more.has(piece) }
  claim loss_along(ray, fewer) <= loss_along(ray, more)

  more_touches_no_less_loss(fewer, more, ray)
}

proof fn touches_add_up(pieces: [Piece], ray: Segment) {
  claim pieces.filter_map(piece => piece.touch(ray)).sum(touch => touch.loss)
    == pieces.sum(piece => if blocks(piece, ray) { piece.loss } else { 0 })

  if pieces.last() is some(last) { touches_add_up(pieces[..pieces.size - 1], ray) }
}

// The line ends at the corner, or goes through it.
pub spec fn meets(line: Segment, corner: Point) -> Bool {
  line.from == corner or line.to == corner or is_joint(line, corner)
}

// The corner is within 0.103 mm, on each axis, of the point that's `share / whole` of the way
// along.
pub spec fn is_near(corner: Point, ray: Segment, share: Int, whole: Int) -> Bool {
  whole > 0
    and ((corner.x - ray.from.x) * whole - (ray.to.x - ray.from.x) * share).abs()
      <= forgiven * whole
    and ((corner.y - ray.from.y) * whole - (ray.to.y - ray.from.y) * share).abs()
      <= forgiven * whole
}

// Walls that were meant to meet at one point of a ray cost it as much as one of them, even if
// rounding has given each a corner of its own. By the next lemma, that's the greatest loss among
// those that the ray doesn't start on, end on or run along.
pub proof fn a_corner_is_one_crossing(
  pieces: [Piece],
  corners: [Point],
  ray: Segment,
  share: Int,
  whole: Int,
) {
  require corners.size == pieces.size <= max_pieces
  require every i, piece in pieces {
    meets(piece.line, corners[i]) and is_near(corners[i], ray, share, whole)
  }

  spec loss = loss_along(ray, pieces)
  claim loss == 0 or any piece in pieces { piece.loss == loss }

  spec at = ray.extent() * share
  prove every i in 0..pieces.size {
    if pieces[i].touch(ray) is some(touch) {
      touch.start * whole <= at <= touch.end * whole and touch.loss == pieces[i].loss
    }
  } by {
    touches_its_corner(pieces[i], corners[i], ray, share, whole)
  }

  spec touches = pieces.filter_map(piece => piece.touch(ray))
  if pieces.size > 0 { common_point_meets(touches, at, whole) }
}

pub proof fn a_corner_is_never_free(
  pieces: [Piece],
  wall: Wall,
  corner: Point,
  ray: Segment,
  at: Fraction,
) {
  require pieces.size <= max_pieces, pieces.has(wall.uncut())
  require meets(wall.line, corner), is_near(corner, ray, at.share, at.whole)

  spec is_along = ray.side(wall.line.from) == :on and ray.side(wall.line.to) == :on
  claim if wall.line.separates(ray.from, ray.to) and not is_along {
    wall.loss <= loss_along(ray, pieces)
  }

  near_is_on(corner, ray, at.share, at.whole)
  if is_joint(wall.line, corner) { joint_is_between(wall.line, corner, ray) }
  an_uncut_wall_blocks_as_drawn(wall, ray)
  only_walls_in_the_way_count(pieces, ray)
}

proof fn common_point_meets(touches: [Touch], at: Int, whole: Int) {
  require whole > 0, every touch in touches { touch.start * whole <= at <= touch.end * whole }
  claim crossings.all_meet(touches)
}

proof fn small_cross_product(x: Int, y: Int, dx: Int, dy: Int, limit: Int) {
  require dx.abs() <= limit, dy.abs() <= limit
  claim (x * dy - y * dx).abs() <= limit * (x.abs() + y.abs())
}

proof fn near_line(line: Segment, corner: Point, ray: Segment, share: Int, whole: Int) {
  require is_near(corner, ray, share, whole)

  spec meant = line.offset(ray.from) * (whole - share) + line.offset(ray.to) * share
  claim -line.margin() * whole <= line.offset(corner) * whole - meant <= line.margin() * whole

  spec dx = (corner.x - ray.from.x) * whole - (ray.to.x - ray.from.x) * share
  spec dy = (corner.y - ray.from.y) * whole - (ray.to.y - ray.from.y) * share
  small_cross_product(line.to.x - line.from.x, line.to.y - line.from.y, dx, dy, forgiven * whole)
}

proof fn near_is_on(corner: Point, ray: Segment, share: Int, whole: Int) {
  require is_near(corner, ray, share, whole)
  claim ray.side(corner) == :on

  near_line(ray, corner, ray, share, whole)
}

proof fn touches_its_corner(piece: Piece, corner: Point, ray: Segment, share: Int, whole: Int) {
  require meets(piece.line, corner), is_near(corner, ray, share, whole)
  claim if piece.touch(ray) is some(touch) {
    touch.start * whole <= ray.extent() * share <= touch.end * whole
  }

  near_line(piece.line, corner, ray, share, whole)
  touch_is_its_span(piece, ray)
  prove piece.line.offset(corner) == 0
  if piece.touch(ray) is some(touch) {
    offset_in_measures(piece.line, ray, share, whole)
    span_has_point(touch, measures(piece.line, ray), ray.extent(), share, whole)
  }
}

proof fn span_has_point(touch: Touch, line: Measures, extent: Int, share: Int, whole: Int) {
  require is_span(touch, line, extent), extent >= 0, whole > 0, line.before + line.after > 0
  require (line.before * (whole - share) - line.after * share).abs() <= line.margin * whole
  claim touch.start * whole <= extent * share <= touch.end * whole

  spec across = line.before + line.after
  mul_monotonic(across * share, (line.before + line.margin) * whole, extent)
}
