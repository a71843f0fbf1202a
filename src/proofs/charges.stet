part of walls

// The ray's ends are on opposite sides of the wall, and the wall isn't all to one side of the ray.
pub spec fn is_in_the_way(line: Segment, ray: Segment) -> Bool {
  line.separates(ray.from, ray.to)
    and (ray.side(line.from) == :on or ray.side(line.from) != ray.side(line.to))
}

proof fn touches_if_in_the_way(wall: Wall, ray: Segment) {
  claim (wall.touch(ray) is not none) == is_in_the_way(wall.line, ray)
  claim if wall.touch(ray) is some(touch) { touch.loss == wall.loss }
}

// A ray pays at least the loss of any wall in its way, and no more than all of those together.
pub proof fn only_walls_in_the_way_count(walls: [Wall], ray: Segment) {
  claim every wall in walls {
    if is_in_the_way(wall.line, ray) { wall.loss <= loss_along(ray, walls) }
  }

  claim 0
    <= loss_along(ray, walls)
    <= walls.sum(wall => if is_in_the_way(wall.line, ray) { wall.loss } else { 0 })

  prove every wall in walls {
    if is_in_the_way(wall.line, ray) { wall.touch(ray) is some(touch) and touch.loss == wall.loss }
  } by {
    touches_if_in_the_way(wall, ray)
  }

  touches_add_up(walls, ray)
}

proof fn touches_add_up(walls: [Wall], ray: Segment) {
  claim walls.filter_map(wall => wall.touch(ray)).sum(touch => touch.loss)
    == walls.sum(wall => if is_in_the_way(wall.line, ray) { wall.loss } else { 0 })

  if walls.last() is some(last) {
    touches_add_up(walls[..walls.size - 1], ray)
    touches_if_in_the_way(last, ray)
  }
}

// The line ends at the corner, or goes through it.
pub spec fn meets(line: Segment, corner: Point) -> Bool {
  line.from == corner or line.to == corner or is_joint(line, corner)
}

// Walls that share a corner cost a ray as much as one of them, even if rounding has moved the
// corner from `meant`, which is on the ray, by up to 0.1 mm on each axis.
pub proof fn a_corner_is_one_crossing(walls: [Wall], ray: Segment, corner: Point, meant: Point) {
  require every wall in walls { meets(wall.line, corner) }
  require ray.offset(meant) == 0,
    (corner.x - meant.x).abs() <= 100,
    (corner.y - meant.y).abs() <= 100

  spec loss = loss_along(ray, walls)
  claim loss == 0 or any wall in walls { wall.loss == loss }
  claim every wall in walls {
    if wall.line.separates(ray.from, ray.to) { wall.loss <= loss }
  }

  rounding_stays_on(ray, corner, meant)
  spec at = place(ray, corner).position
  prove every wall in walls {
    if wall.line.separates(ray.from, ray.to) { blocks(wall, ray, at, wall.loss) }
  } by {
    blocks_its_corner(wall, ray, corner)
  }

  spec touches = walls.filter_map(wall => wall.touch(ray))
  prove every touch in touches { touch.start <= at < touch.end }
  prove crossings.all_overlap(touches)
}

proof fn rounding_stays_on(ray: Segment, corner: Point, meant: Point) {
  require ray.offset(meant) == 0,
    (corner.x - meant.x).abs() <= 100,
    (corner.y - meant.y).abs() <= 100
  claim ray.side(corner) == :on
}

proof fn blocks_its_corner(wall: Wall, ray: Segment, corner: Point) {
  require meets(wall.line, corner), ray.side(corner) == :on, wall.line.separates(ray.from, ray.to)
  claim blocks(wall, ray, place(ray, corner).position, wall.loss)

  spec from = place(ray, wall.line.from)
  spec middle = place(ray, corner)
  spec to = place(ray, wall.line.to)
  blocks_what_it_spans(wall, ray, middle.position, wall.loss)
  separating_wall_is_not_parallel(wall.line, ray)
  if is_joint(wall.line, corner) { joint_is_between(wall.line, corner, ray) }
  if from.offset < to.offset {
    spans_its_places(from, middle, to, ray.margin())
  } else {
    spans_its_places(to, middle, from, ray.margin())
  }
}

proof fn spans_its_places(right: Place, middle: Place, left: Place, margin: Int) {
  require right.offset < left.offset, -margin <= middle.offset <= margin
  require middle == right or middle == left or is_between(right, middle, left)
  claim spans(right, left, margin, middle.position)

  equal_fractions(
    0,
    1,
    (middle.offset - right.offset) * (left.position - right.position),
    left.offset - right.offset,
    middle.position - right.position,
  )
  positions_are_in_order(right, left, max(right.offset, -margin), middle.offset)
  positions_are_in_order(right, left, middle.offset, min(left.offset, margin))
}
