// What the code's tests of sides mean on the floor. The definitions here use only coordinates, so a
// mistake in `offset`, `margin` or `side` can't change both them and the code.
part of walls

// How far along a wall and along a ray two points are, each as a share of `whole`.
pub spec data Meeting { on_wall: Int, on_ray: Int, whole: Int }

// The coordinate that's `share / whole` of the way between two others, times `whole`.
pub spec fn blend(from: Int, to: Int, share: Int, whole: Int) -> Int {
  from * whole + (to - from) * share
}

// The two points are within 0.103 mm on each axis. They may be beyond the ends.
pub spec fn lines_are_close(line: Segment, ray: Segment, at: Meeting) -> Bool {
  gap_x = blend(line.from.x, line.to.x, at.on_wall, at.whole)
    - blend(ray.from.x, ray.to.x, at.on_ray, at.whole)
  gap_y = blend(line.from.y, line.to.y, at.on_wall, at.whole)
    - blend(ray.from.y, ray.to.y, at.on_ray, at.whole)
  at.whole > 0 and gap_x.abs() <= forgiven * at.whole and gap_y.abs() <= forgiven * at.whole
}

pub spec fn is_between_ends(at: Meeting) -> Bool {
  0 <= at.on_wall <= at.whole and 0 <= at.on_ray <= at.whole
}

pub spec fn are_close(line: Segment, ray: Segment, at: Meeting) -> Bool {
  is_between_ends(at) and lines_are_close(line, ray, at)
}

pub spec data Fraction { share: Int, whole: Int }

// The point is within 0.103 mm, on each axis, of the line or of where it would go on.
pub spec fn is_on(point: Point, line: Segment) -> Bool {
  any at: Fraction { is_near(point, line, at.share, at.whole) }
}

pub spec fn comes_close(line: Segment, ray: Segment) -> Bool {
  any at: Meeting { are_close(line, ray, at) }
}

// A wall is in a ray's way just when it comes within 0.103 mm of it, unless the ray starts on it,
// ends on it or runs along it.
pub proof fn the_right_walls_are_in_the_way(line: Segment, ray: Segment) {
  spec is_free =
    is_on(ray.from, line) or is_on(ray.to, line) or (is_on(line.from, ray) and is_on(line.to, ray))
  claim is_in_the_way(line, ray) == (comes_close(line, ray) and not is_free)

  on_means_near(line, ray.from)
  on_means_near(line, ray.to)
  on_means_near(ray, line.from)
  on_means_near(ray, line.to)
  if is_in_the_way(line, ray) { in_the_way_is_close(line, ray) }
  prove every at: Meeting {
    if are_close(line, ray, at) and not is_free { is_in_the_way(line, ray) }
  } by {
    close_is_in_the_way(line, ray, at)
    if line.extent() == 0 {
      prove is_near(line.from, ray, at.on_ray, at.whole)
      near_means_on(line.from, ray, Fraction { share: at.on_ray, whole: at.whole })
    }

    if ray.extent() == 0 {
      prove is_near(ray.from, line, at.on_wall, at.whole)
      near_means_on(ray.from, line, Fraction { share: at.on_wall, whole: at.whole })
    }
  }
}

proof fn near_means_on(point: Point, line: Segment, at: Fraction) {
  require is_near(point, line, at.share, at.whole)
  claim is_on(point, line)
}

// Where the line is nearest to the point, as a share of the line's extent.
spec fn nearest(line: Segment, point: Point) -> Int {
  (if line.to.x < line.from.x { line.from.x - point.x } else { point.x - line.from.x })
    + (if line.to.y < line.from.y { line.from.y - point.y } else { point.y - line.from.y })
}

proof fn nearest_is_near(line: Segment, point: Point) {
  require line.extent() > 0, line.side(point) == :on
  claim is_near(point, line, nearest(line, point), line.extent())
}

proof fn on_means_near(line: Segment, point: Point) {
  claim if is_on(point, line) { line.side(point) == :on }
  claim if line.extent() > 0 and line.side(point) == :on { is_on(point, line) }

  prove every at: Fraction {
    if is_near(point, line, at.share, at.whole) { line.side(point) == :on }
  } by {
    near_is_on(point, line, at.share, at.whole)
  }

  if line.extent() > 0 and line.side(point) == :on { nearest_is_near(line, point) }
}

// The point is within 0.103 mm, on each axis, of the segment itself.
pub spec fn is_within(point: Point, line: Segment) -> Bool {
  any at: Fraction {
    0 <= at.share <= at.whole and is_near(point, line, at.share, at.whole)
  }
}

pub proof fn holds_just_what_is_near(line: Segment, point: Point) {
  claim line.holds(point) == is_within(point, line)

  prove every at: Fraction {
    if 0 <= at.share <= at.whole and is_near(point, line, at.share, at.whole) { line.holds(point) }
  } by {
    near_is_on(point, line, at.share, at.whole)
    near_is_between(line.from.x, line.to.x, point.x, at)
    near_is_between(line.from.y, line.to.y, point.y, at)
  }

  if line.holds(point) {
    if point.is_close_to(line.from) {
      near_means_within(point, line, Fraction { share: 0, whole: 1 })
    } else if point.is_close_to(line.to) {
      near_means_within(point, line, Fraction { share: 1, whole: 1 })
    } else {
      position_is_near(line, point)
      near_means_within(point, line, Fraction { share: line.position(point), whole: line.extent() })
    }
  }
}

proof fn position_is_near(line: Segment, point: Point) {
  require line.extent() > 0, line.side(point) == :on
  claim is_near(point, line, line.position(point), line.extent())
}

proof fn near_means_within(point: Point, line: Segment, at: Fraction) {
  require 0 <= at.share <= at.whole, is_near(point, line, at.share, at.whole)
  claim is_within(point, line)
}

proof fn near_is_between(from: Int, to: Int, near: Int, at: Fraction) {
  require 0 <= at.share <= at.whole, at.whole > 0
  require ((near - from) * at.whole - (to - from) * at.share).abs() <= forgiven * at.whole
  claim min(from, to) - forgiven <= near <= max(from, to) + forgiven
}

// The offset from the wall of the ray's point at `share / whole`, times `whole`.
pub spec fn offset_along(line: Segment, ray: Segment, share: Int, whole: Int) -> Int {
  line.offset(ray.from) * (whole - share) + line.offset(ray.to) * share
}

proof fn close_is_within_margin(line: Segment, ray: Segment, at: Meeting) {
  require lines_are_close(line, ray, at)
  claim offset_along(line, ray, at.on_ray, at.whole).abs() <= line.margin() * at.whole

  spec dx = blend(ray.from.x, ray.to.x, at.on_ray, at.whole)
    - blend(line.from.x, line.to.x, at.on_wall, at.whole)
  spec dy = blend(ray.from.y, ray.to.y, at.on_ray, at.whole)
    - blend(line.from.y, line.to.y, at.on_wall, at.whole)
  small_cross_product(line.to.x - line.from.x, line.to.y - line.from.y, dx, dy, forgiven * at.whole)
}

// A blend of two offsets that are beyond the margin on one side is too. If they're on opposite
// sides, it's only within the margin between them.
proof fn blend_within_margin(a: Int, b: Int, margin: Int, share: Int, whole: Int) {
  require whole > 0, margin >= 0, (a * (whole - share) + b * share).abs() <= margin * whole
  claim if 0 <= share <= whole { min(a, b) <= margin and max(a, b) >= -margin }
  claim if min(a, b) < -margin and max(a, b) > margin { 0 < share < whole }
}

proof fn close_is_not_to_one_side(line: Segment, ray: Segment, at: Meeting) {
  require lines_are_close(line, ray, at)
  claim if 0 <= at.on_ray <= at.whole {
    line.side(ray.from) != line.side(ray.to) or line.side(ray.from) == :on
  }

  claim if line.separates(ray.from, ray.to) { 0 < at.on_ray < at.whole }

  close_is_within_margin(line, ray, at)
  blend_within_margin(
    line.offset(ray.from),
    line.offset(ray.to),
    line.margin(),
    at.on_ray,
    at.whole,
  )
}

proof fn close_is_in_the_way(line: Segment, ray: Segment, at: Meeting) {
  require are_close(line, ray, at)
  claim is_in_the_way(line, ray)
    or line.side(ray.from) == :on
    or line.side(ray.to) == :on
    or (ray.side(line.from) == :on and ray.side(line.to) == :on)

  close_is_not_to_one_side(line, ray, at)
  close_is_not_to_one_side(ray, line, Meeting {
    on_wall: at.on_ray,
    on_ray: at.on_wall,
    whole: at.whole,
  })
}

proof fn close_means_comes_close(line: Segment, ray: Segment, at: Meeting) {
  require lines_are_close(line, ray, at),
    0 <= at.on_wall <= at.whole,
    line.separates(ray.from, ray.to)
  claim comes_close(line, ray)

  close_is_not_to_one_side(line, ray, at)
}

// The lines of two segments that aren't parallel meet exactly.
proof fn lines_cross(line: Segment, ray: Segment, at: Meeting, sign: Int) {
  require sign == 1 or sign == -1
  require at.on_wall == sign * ray.offset(line.from), at.on_ray == -sign * line.offset(ray.from)
  require at.whole == sign * (ray.offset(line.from) - ray.offset(line.to)), at.whole > 0
  claim lines_are_close(line, ray, at)
}

proof fn in_the_way_is_close(line: Segment, ray: Segment) {
  require is_in_the_way(line, ray)
  claim comes_close(line, ray) and line.extent() > 0 and ray.extent() > 0

  spec whole = ray.extent()

  // If an end of the wall is on the ray, they're close there. Otherwise they cross exactly.
  if ray.side(line.from) == :on {
    nearest_is_near(ray, line.from)
    close_means_comes_close(line, ray, Meeting {
      on_wall: 0,
      on_ray: nearest(ray, line.from),
      whole,
    })
  } else if ray.side(line.to) == :on {
    nearest_is_near(ray, line.to)
    close_means_comes_close(line, ray, Meeting {
      on_wall: whole,
      on_ray: nearest(ray, line.to),
      whole,
    })
  } else {
    spec sign = if ray.side(line.from) == :left { 1 } else { -1 }
    spec at = Meeting {
      on_wall: sign * ray.offset(line.from),
      on_ray: -sign * line.offset(ray.from),
      whole: sign * (ray.offset(line.from) - ray.offset(line.to)),
    }

    lines_cross(line, ray, at, sign)
    close_means_comes_close(line, ray, at)
  }
}
