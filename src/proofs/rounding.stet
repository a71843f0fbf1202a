// Why four decimals are enough, even though the wall and the ray are both rounded.
part of walls

// A segment as it was meant to be, in units that may be any fraction of a micrometer.
pub spec data Meant { from_x: Int, from_y: Int, to_x: Int, to_y: Int }

// No coordinate is more than `error` micrometers out, where a micrometer is `scale` units.
pub spec fn is_rounded(line: Segment, meant: Meant, scale: Int, error: Int) -> Bool {
  (line.from.x * scale - meant.from_x).abs() <= error * scale
    and (line.from.y * scale - meant.from_y).abs() <= error * scale
    and (line.to.x * scale - meant.to_x).abs() <= error * scale
    and (line.to.y * scale - meant.to_y).abs() <= error * scale
}

pub spec fn meet_exactly(line: Meant, ray: Meant, at: Meeting) -> Bool {
  at.whole > 0
    and is_between_ends(at)
    and blend(line.from_x, line.to_x, at.on_wall, at.whole)
      == blend(ray.from_x, ray.to_x, at.on_ray, at.whole)
    and blend(line.from_y, line.to_y, at.on_wall, at.whole)
      == blend(ray.from_y, ray.to_y, at.on_ray, at.whole)
}

// A wall that was meant to meet a ray still passes that same point of it, if its error and the
// ray's add up to 0.1 mm at most. With four decimals, each is at most 0.05 mm.
pub proof fn rounding_is_forgiven(
  line: Segment,
  ray: Segment,
  meant_line: Meant,
  meant_ray: Meant,
  at: Meeting,
  scale: Int,
  wall_error: Int,
) {
  require scale > 0, meet_exactly(meant_line, meant_ray, at)
  require is_rounded(line, meant_line, scale, wall_error)
  require is_rounded(ray, meant_ray, scale, 100 - wall_error)
  claim passes(line, ray, at.on_ray, at.whole)

  // A wall that the transmitter or the spot was meant to be on is free.
  claim if at.on_ray == 0 or at.on_ray == at.whole { not is_in_the_way(line, ray) }

  blend_keeps_error(
    line.from.x, line.to.x, meant_line.from_x, meant_line.to_x, at.on_wall, at.whole, scale,
    wall_error,
  )
  blend_keeps_error(
    line.from.y, line.to.y, meant_line.from_y, meant_line.to_y, at.on_wall, at.whole, scale,
    wall_error,
  )
  blend_keeps_error(
    ray.from.x,
    ray.to.x,
    meant_ray.from_x,
    meant_ray.to_x,
    at.on_ray,
    at.whole,
    scale,
    100 - wall_error,
  )
  blend_keeps_error(
    ray.from.y,
    ray.to.y,
    meant_ray.from_y,
    meant_ray.to_y,
    at.on_ray,
    at.whole,
    scale,
    100 - wall_error,
  )
  errors_add_up(
    blend(line.from.x, line.to.x, at.on_wall, at.whole),
    blend(ray.from.x, ray.to.x, at.on_ray, at.whole),
    blend(meant_ray.from_x, meant_ray.to_x, at.on_ray, at.whole),
    at.whole,
    scale,
    wall_error,
  )
  errors_add_up(
    blend(line.from.y, line.to.y, at.on_wall, at.whole),
    blend(ray.from.y, ray.to.y, at.on_ray, at.whole),
    blend(meant_ray.from_y, meant_ray.to_y, at.on_ray, at.whole),
    at.whole,
    scale,
    wall_error,
  )
  close_is_not_to_one_side(line, ray, at)
}

proof fn blend_keeps_error(
  from: Int,
  to: Int,
  meant_from: Int,
  meant_to: Int,
  share: Int,
  whole: Int,
  scale: Int,
  error: Int,
) {
  require 0 <= share <= whole
  require (from * scale - meant_from).abs() <= error * scale
  require (to * scale - meant_to).abs() <= error * scale
  claim (blend(from, to, share, whole) * scale - blend(meant_from, meant_to, share, whole)).abs()
    <= error * scale * whole
}

proof fn errors_add_up(a: Int, b: Int, meant: Int, whole: Int, scale: Int, error: Int) {
  require scale > 0
  require (a * scale - meant).abs() <= error * scale * whole
  require (b * scale - meant).abs() <= (100 - error) * scale * whole
  claim (a - b).abs() <= 100 * whole
}
