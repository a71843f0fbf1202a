// Why four decimals are enough, even though the wall and the ray are both rounded.
part of walls

// A segment as it was meant to be, in units that may be any fraction of a micrometer.
pub spec data Meant { from_x: Int, from_y: Int, to_x: Int, to_y: Int }

// No coordinate is more than `error` micrometers out, where a micrometer is `scale` units.
pub spec fn is_rounded(line: Segment, meant: Meant, scale: Int, error: Int) -> Bool {
  (line.from.x * scale - meant.from_x).abs() <= error * scale
    and (line.from.y * scale - meant.from_y).abs() <= error * scale
    and (line.to.x * scale - meant.to_x).abs() <= error * scale
    and (line.to.y * scale - meant.to_y).abs() <= error * scale
}

pub spec fn meet_exactly(line: Meant, ray: Meant, at: Meeting) -> Bool {
  at.whole > 0
    and is_between_ends(at)
    and blend(line.from_x, line.to_x, at.on_wall, at.whole)
      == blend(ray.from_x, ray.to_x, at.on_ray, at.whole)
    and blend(line.from_y, line.to_y, at.on_wall, at.whole)
      == blend(ray.from_y, ray.to_y, at.on_ray, at.whole)
}

// A wall that was meant to meet a ray still passes that same point of it, if its error and the
// ray's add up to 0.103 mm at most. With four decimals, each is at most 0.05 mm.
pub proof fn rounding_is_forgiven(
  line: Segment,
  ray: Segment,
  meant_line: Meant,
  meant_ray: Meant,
  at: Meeting,
  scale: Int,
  wall_error: Int,
) {
  require scale > 0, meet_exactly(meant_line, meant_ray, at)
  require is_rounded(line, meant_line, scale, wall_error)
  require is_rounded(ray, meant_ray, scale, forgiven - wall_error)
  claim passes(line, ray, at.on_ray, at.whole)

  // A wall that the transmitter or the spot was meant to be on is free.
  claim if at.on_ray == 0 or at.on_ray == at.whole { not is_in_the_way(line, ray) }

  blend_keeps_error(
    line.from.x, line.to.x, meant_line.from_x, meant_line.to_x, at.on_wall, at.whole, scale,
    wall_error,
  )
  blend_keeps_error(
    line.from.y, line.to.y, meant_line.from_y, meant_line.to_y, at.on_wall, at.whole, scale,
    wall_error,
  )
  blend_keeps_error(
    ray.from.x,
    ray.to.x,
    meant_ray.from_x,
    meant_ray.to_x,
    at.on_ray,
    at.whole,
    scale,
    forgiven - wall_error,
  )
  blend_keeps_error(
    ray.from.y,
    ray.to.y,
    meant_ray.from_y,
    meant_ray.to_y,
    at.on_ray,
    at.whole,
    scale,
    forgiven - wall_error,
  )
  errors_add_up(
    blend(line.from.x, line.to.x, at.on_wall, at.whole),
    blend(ray.from.x, ray.to.x, at.on_ray, at.whole),
    blend(meant_ray.from_x, meant_ray.to_x, at.on_ray, at.whole),
    at.whole,
    scale,
    wall_error,
  )
  errors_add_up(
    blend(line.from.y, line.to.y, at.on_wall, at.whole),
    blend(ray.from.y, ray.to.y, at.on_ray, at.whole),
    blend(meant_ray.from_y, meant_ray.to_y, at.on_ray, at.whole),
    at.whole,
    scale,
    wall_error,
  )
  close_is_not_to_one_side(line, ray, at)
}

// The point is within 0.1 mm, on each axis, of this point between the segment's ends.
pub spec fn is_beside(point: Point, meant: Meant, scale: Int, at: Fraction) -> Bool {
  gap_x = point.x * at.whole * scale - blend(meant.from_x, meant.to_x, at.share, at.whole)
  gap_y = point.y * at.whole * scale - blend(meant.from_y, meant.to_y, at.share, at.whole)
  at.whole > 0
    and 0 <= at.share <= at.whole
    and max(gap_x.abs(), gap_y.abs()) <= plan_error * scale * at.whole
}

// A transmitter, a spot or an opening's end that's within 0.1 mm of a section of a wall is still on
// that section once its joints are rounded to six decimals, whether up or down.
pub proof fn a_rounded_joint_leaves_a_point_on_its_wall(
  section: Segment,
  meant: Meant,
  scale: Int,
  point: Point,
  at: Fraction,
) {
  require scale > 0, is_beside(point, meant, scale, at), is_rounded(section, meant, scale, 1)
  claim section.holds(point)
  claim every ray: Segment {
    if ray.from == point or ray.to == point { not is_in_the_way(section, ray) }
  }

  joint_moves_little(section.from.x, section.to.x, meant.from_x, meant.to_x, point.x, at, scale)
  joint_moves_little(section.from.y, section.to.y, meant.from_y, meant.to_y, point.y, at, scale)
  holds_just_what_is_near(section, point)
}

proof fn joint_moves_little(
  from: Int,
  to: Int,
  meant_from: Int,
  meant_to: Int,
  point: Int,
  at: Fraction,
  scale: Int,
) {
  require scale > 0, at.whole > 0, 0 <= at.share <= at.whole
  require (from * scale - meant_from).abs() <= scale, (to * scale - meant_to).abs() <= scale

  spec meant = blend(meant_from, meant_to, at.share, at.whole)

  require (point * at.whole * scale - meant).abs() <= plan_error * scale * at.whole

  claim ((point - from) * at.whole - (to - from) * at.share).abs() <= forgiven * at.whole

  blend_keeps_error(from, to, meant_from, meant_to, at.share, at.whole, scale, 1)
}

proof fn blend_keeps_error(
  from: Int,
  to: Int,
  meant_from: Int,
  meant_to: Int,
  share: Int,
  whole: Int,
  scale: Int,
  error: Int,
) {
  require 0 <= share <= whole
  require (from * scale - meant_from).abs() <= error * scale
  require (to * scale - meant_to).abs() <= error * scale
  claim (blend(from, to, share, whole) * scale - blend(meant_from, meant_to, share, whole)).abs()
    <= error * scale * whole
}

proof fn errors_add_up(a: Int, b: Int, meant: Int, whole: Int, scale: Int, error: Int) {
  require scale > 0
  require (a * scale - meant).abs() <= error * scale * whole
  require (b * scale - meant).abs() <= (forgiven - error) * scale * whole
  claim (a - b).abs() <= forgiven * whole
}
