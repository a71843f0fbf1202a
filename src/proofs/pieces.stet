// What it means on the floor for a piece of a wall to stand on just a stretch of its line.
part of walls

// The meeting's point of the wall is at these positions along it, or between them.
pub spec fn is_in_stretch(at: Meeting, line: Segment, start: Int, end: Int) -> Bool {
  start * at.whole <= at.on_wall * line.extent() <= end * at.whole
}

// Some point of the stretch is within 0.103 mm of the ray, or of where it would go on.
pub spec fn reaches(line: Segment, start: Int, end: Int, ray: Segment) -> Bool {
  any at: Meeting {
    is_in_stretch(at, line, start, end) and lines_are_close(line, ray, at)
  }
}

// A piece is in a ray's way just when the whole wall would be, and the ray comes within 0.103 mm of
// the piece itself, without running along it.
pub proof fn the_right_pieces_are_in_the_way(
  line: Segment,
  own: Stretch,
  loss: Loss,
  ray: Segment,
) {
  spec is_along = reaches(line, own.start, own.start, ray) and reaches(line, own.end, own.end, ray)
  claim blocks(Piece { line, loss, stretch: own }, ray)
    == (is_in_the_way(line, ray) and reaches(line, own.start, own.end, ray) and not is_along)

  if is_in_the_way(line, ray) {
    reaches_unless_to_one_side(line, own.start, own.end, ray)
    reaches_unless_to_one_side(line, own.start, own.start, ray)
    reaches_unless_to_one_side(line, own.end, own.end, ray)
  }
}

// The ray's offset at this position along the line, times the line's extent.
spec fn offset_at(line: Segment, at: Int, ray: Segment) -> Int {
  blend(ray.offset(line.from), ray.offset(line.to), at, line.extent())
}

spec fn is_to_one_side(line: Segment, start: Int, end: Int, ray: Segment) -> Bool {
  (first, last) = (offset_at(line, start, ray), offset_at(line, end, ray))
  min(first, last) > ray.margin() * line.extent()
    or max(first, last) < -ray.margin() * line.extent()
}

proof fn reaches_unless_to_one_side(line: Segment, start: Int, end: Int, ray: Segment) {
  require line.extent() > 0, ray.extent() > 0, start <= end
  claim reaches(line, start, end, ray) == not is_to_one_side(line, start, end, ray)

  spec from = ray.offset(line.from)
  spec to = ray.offset(line.to)
  prove every at: Meeting {
    if is_in_stretch(at, line, start, end) and lines_are_close(line, ray, at) {
      not is_to_one_side(line, start, end, ray)
    }
  } by {
    close_is_within_margin(ray, line, Meeting { ..at, on_wall: at.on_ray, on_ray: at.on_wall })
    margin_is_between(from, to, ray.margin(), line.extent(), start, end, at.on_wall, at.whole)
  }

  // If neither end is within the margin, the stretch crosses the ray's line exactly.
  if offset_at(line, start, ray).abs() <= ray.margin() * line.extent() {
    within_margin_reaches(line, start, end, ray, start, line.extent())
  } else if offset_at(line, end, ray).abs() <= ray.margin() * line.extent() {
    within_margin_reaches(line, start, end, ray, end, line.extent())
  } else if not is_to_one_side(line, start, end, ray) {
    spec sign = if from > to { 1 } else { -1 }
    zero_is_between(sign * from, sign * to, line.extent(), start, end)
    within_margin_reaches(line, start, end, ray, sign * from, sign * (from - to))
  }
}

proof fn margin_is_between(
  from: Int,
  to: Int,
  margin: Int,
  extent: Int,
  start: Int,
  end: Int,
  share: Int,
  whole: Int,
) {
  require whole > 0, extent > 0, start * whole <= share * extent <= end * whole
  require blend(from, to, share, whole).abs() <= margin * whole
  claim min(blend(from, to, start, extent), blend(from, to, end, extent)) <= margin * extent
  claim max(blend(from, to, start, extent), blend(from, to, end, extent)) >= -margin * extent

  spec (low, high) = if from <= to { (start, end) } else { (end, start) }
  spec middle = blend(from, to, share, whole)
  mul_monotonic(start * whole, share * extent, (to - from).abs())  // Offsets keep their order.
  mul_monotonic(share * extent, end * whole, (to - from).abs())  // So `middle` is between the two.
  order_is_kept(blend(from, to, low, extent), middle, margin, extent, whole)
  order_is_kept(-blend(from, to, high, extent), -middle, margin, extent, whole)
}

proof fn order_is_kept(a: Int, b: Int, limit: Int, m: Int, n: Int) {
  require m > 0, n > 0, a * n <= b * m, b <= limit * n
  claim a <= limit * m
}

proof fn zero_is_between(from: Int, to: Int, extent: Int, start: Int, end: Int) {
  require from >= to, start <= end
  require min(blend(from, to, start, extent), blend(from, to, end, extent)) < 0
  require max(blend(from, to, start, extent), blend(from, to, end, extent)) > 0
  claim from > to and start * (from - to) <= from * extent <= end * (from - to)
}

proof fn within_margin_reaches(
  line: Segment,
  start: Int,
  end: Int,
  ray: Segment,
  share: Int,
  whole: Int,
) {
  require whole > 0, ray.extent() > 0, start * whole <= share * line.extent() <= end * whole
  require blend(ray.offset(line.from), ray.offset(line.to), share, whole).abs()
    <= ray.margin() * whole
  claim reaches(line, start, end, ray)

  spec x = blend(line.from.x, line.to.x, share, whole) - ray.from.x * whole
  spec y = blend(line.from.y, line.to.y, share, whole) - ray.from.y * whole
  spec width = ray.to.x - ray.from.x
  spec height = ray.to.y - ray.from.y
  spec at = Meeting {
    on_wall: share * ray.extent(),
    on_ray: (if width < 0 { -x } else { x }) + (if height < 0 { -y } else { y }),
    whole: whole * ray.extent(),
  }

  gaps_are_the_offset(x, y, width, height, at.on_ray, ray.extent())

  // That meeting is the one that `reaches` asks for.
  prove is_in_stretch(at, line, start, end) and lines_are_close(line, ray, at)
}

proof fn gaps_are_the_offset(x: Int, y: Int, width: Int, height: Int, along: Int, extent: Int) {
  require along == (if width < 0 { -x } else { x }) + (if height < 0 { -y } else { y })
  require extent == width.abs() + height.abs()
  claim (x * extent - width * along).abs() == (width * y - height * x).abs()
  claim (y * extent - height * along).abs() == (width * y - height * x).abs()
}
