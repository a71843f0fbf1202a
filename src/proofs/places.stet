// What a ray pays in a plan that has any number of walls and corners.
part of walls

// The wall comes within 0.103 mm of the ray's point that's `share / whole` of the way along.
pub spec fn passes(line: Segment, ray: Segment, share: Int, whole: Int) -> Bool {
  any at: Meeting {
    at.on_ray == share and at.whole == whole and are_close(line, ray, at)
  }
}

// Like `offset_along`, but positive on the side that the ray starts on.
pub spec fn still_ahead(line: Segment, ray: Segment, share: Int, whole: Int) -> Int {
  offset = offset_along(line, ray, share, whole)
  if line.offset(ray.from) > 0 { offset } else { -offset }
}

proof fn offset_in_measures(line: Segment, ray: Segment, share: Int, whole: Int) {
  require line.separates(ray.from, ray.to)

  spec sizes = measures(line, ray)
  claim still_ahead(line, ray, share, whole) == sizes.before * (whole - share) - sizes.after * share
}

proof fn touch_has_point(piece: Piece, ray: Segment, share: Int, whole: Int) {
  require passes(piece.line, ray, share, whole)
  claim whole > 0
  claim offset_along(piece.line, ray, share, whole).abs() <= piece.line.margin() * whole
  claim if piece.touch(ray) is some(touch) {
    touch.start * whole <= ray.extent() * share <= touch.end * whole
  }

  prove every at: Meeting {
    if at.on_ray == share and at.whole == whole and are_close(piece.line, ray, at) {
      offset_along(piece.line, ray, share, whole).abs() <= piece.line.margin() * whole
    }
  } by {
    close_is_within_margin(piece.line, ray, at)
  }

  if piece.touch(ray) is some(touch) {
    offset_in_measures(piece.line, ray, share, whole)
    span_has_point(touch, measures(piece.line, ray), ray.extent(), share, whole)
  }
}

// Whatever else is in the plan, the walls of a corner add no more than the greatest of their
// losses.
pub proof fn a_corner_adds_one_crossing(
  others: [Piece],
  corner: [Piece],
  ray: Segment,
  share: Int,
  whole: Int,
  greatest: Loss,
) {
  require others.size + corner.size <= max_pieces
  require every piece in corner {
    passes(piece.line, ray, share, whole) and piece.loss <= greatest
  }

  claim loss_along(ray, others + corner) <= loss_along(ray, others) + greatest

  spec touches = corner.filter_map(piece => piece.touch(ray))
  spec rest = others.filter_map(piece => piece.touch(ray))
  prove every piece in corner {
    whole > 0
      and piece.touch(ray) returns _
      and if piece.touch(ray) is some(touch) {
        touch.start * whole <= ray.extent() * share <= touch.end * whole and touch.loss <= greatest
      }
  } by {
    touch_has_point(piece, ray, share, whole)
  }

  if corner.size > 0 { common_point_meets(touches, ray.extent() * share, whole) }
  crossings.one_crossing(touches)
  crossings.a_union_costs_no_more(rest + touches, rest, touches, Int.max_value())
}

// A point of a ray where it meets a wall or a corner, `share / whole` of the way along. The span is
// the part of the ray around it, with the greatest loss there.
pub spec data Place { share: Int, whole: Int, span: crossings.Span }

// At the span's start the ray is still over 0.103 mm short of the wall's line, and at its end it's
// over 0.103 mm past it.
pub spec fn is_crossed_within(line: Segment, ray: Segment, span: crossings.Span) -> Bool {
  clearance = line.margin() * ray.extent()
  still_ahead(line, ray, span.start, ray.extent()) > clearance
    and still_ahead(line, ray, span.end, ray.extent()) < -clearance
}

pub spec fn is_met_at(piece: Piece, ray: Segment, place: Place) -> Bool {
  blocks(piece, ray)
    and passes(piece.line, ray, place.share, place.whole)
    and is_crossed_within(piece.line, ray, place.span)
    and piece.loss <= place.span.loss
}

// If the ray meets its walls at separate places, it pays for each place once, at the greatest loss
// there, however many walls share it.
pub proof fn each_place_is_paid_once(pieces: [Piece], ray: Segment, places: [Place]) {
  require pieces.size <= max_pieces
  require every j in 0..places.size {
    every i in 0..j { places[i].span.end < places[j].span.start }
  }

  require every piece in pieces {
    if blocks(piece, ray) {
      any place in places { is_met_at(piece, ray, place) }
    }
  }

  require every place in places {
    any piece in pieces {
      is_met_at(piece, ray, place) and piece.loss == place.span.loss
    }
  }

  claim loss_along(ray, pieces) == places.sum(place => place.span.loss)

  spec touches = pieces.filter_map(piece => piece.touch(ray))
  spec spans = places.map(place => place.span)
  touches_find_places(pieces, ray, places)
  places_find_touches(pieces, ray, places)
  prove every i in 0..places.size { crossings.is_one_crossing(touches, spans[i]) } by {
    place_is_one_crossing(touches, ray.extent(), places, i)
  }

  crossings.each_span_pays_once(touches, spans)
}

// An ordinary plan meets those conditions, so they aren't empty. It has a corner 3 m along the ray,
// whose walls end on either side of it, and a wall by itself a centimeter later.
pub proof fn an_example_has_places() {
  spec ray = Segment { from: Point { x: 0, y: 0 }, to: Point { x: 10_000_000, y: 0 } }
  spec up = upright(3_000_050, 80, 1_000_000, 3)
  spec down = upright(2_999_950, -80, -1_000_000, 10)
  spec later = upright(3_010_000, -1_000_000, 1_000_000, 4)
  claim loss_along(ray, [up.uncut(), later.uncut(), down.uncut()]) == 14

  spec corner = Place {
    share: 300,
    whole: 1000,
    span: crossings.Span { start: 2_995_050, end: 3_004_950, loss: 10 },
  }

  spec alone = Place {
    share: 301,
    whole: 1000,
    span: crossings.Span { start: 3_005_050, end: 3_014_950, loss: 4 },
  }

  spec at_corner = Meeting { on_wall: 0, on_ray: 300, whole: 1000 }
  prove are_close(up.line, ray, at_corner) and are_close(down.line, ray, at_corner)
  prove are_close(later.line, ray, Meeting { on_wall: 500, on_ray: 301, whole: 1000 })

  // The example is here to show that these calls are allowed, so keep them.
  a_centimeter_is_enough(up.line, ray, corner)
  a_centimeter_is_enough(down.line, ray, corner)
  a_centimeter_is_enough(later.line, ray, alone)
  each_place_is_paid_once([up.uncut(), later.uncut(), down.uncut()], ray, [corner, alone])
}

spec fn upright(
  x: geometry.Coordinate,
  from: geometry.Coordinate,
  to: geometry.Coordinate,
  loss: Loss,
) -> Wall {
  Wall { line: Segment { from: Point { x, y: from }, to: Point { x, y: to } }, loss }
}

spec fn is_touch_at(touch: Touch, extent: Int, place: Place) -> Bool {
  crossings.is_inside(touch, place.span)
    and place.whole > 0
    and touch.start * place.whole <= extent * place.share <= touch.end * place.whole
    and touch.loss <= place.span.loss
}

proof fn met_means_touched(piece: Piece, ray: Segment, place: Place) {
  require is_met_at(piece, ray, place)
  claim piece.touch(ray) returns _
  claim piece.touch(ray) is some(touch)
    and is_touch_at(touch, ray.extent(), place)
    and touch.loss == piece.loss

  touch_has_point(piece, ray, place.share, place.whole)
  if piece.touch(ray) is some(touch) {
    offset_in_measures(piece.line, ray, place.span.start, ray.extent())
    offset_in_measures(piece.line, ray, place.span.end, ray.extent())
    span_is_inside(touch, measures(piece.line, ray), ray.extent(), place.span)
  }
}

proof fn span_is_inside(touch: Touch, line: Measures, extent: Int, span: crossings.Span) {
  require is_span(touch, line, extent), line.before + line.after > 0
  require line.before * (extent - span.start) - line.after * span.start > line.margin * extent
  require line.before * (extent - span.end) - line.after * span.end < -line.margin * extent
  claim crossings.is_inside(touch, span)
}

proof fn touches_find_places(pieces: [Piece], ray: Segment, places: [Place]) {
  require every piece in pieces {
    if blocks(piece, ray) {
      any place in places { is_met_at(piece, ray, place) }
    }
  }

  claim every touch in pieces.filter_map(piece => piece.touch(ray)) {
    any place in places { is_touch_at(touch, ray.extent(), place) }
  }

  prove every piece in pieces {
    if piece.touch(ray) is some(touch) {
      any place in places { is_touch_at(touch, ray.extent(), place) }
    }
  } by {
    if places.first_where(place => is_met_at(piece, ray, place)) is some(place) {
      met_means_touched(piece, ray, place)
    }
  }
}

proof fn places_find_touches(pieces: [Piece], ray: Segment, places: [Place]) {
  require every place in places {
    any piece in pieces {
      is_met_at(piece, ray, place) and piece.loss == place.span.loss
    }
  }

  spec touches = pieces.filter_map(piece => piece.touch(ray))
  claim every place in places {
    any touch in touches {
      crossings.is_inside(touch, place.span) and touch.loss == place.span.loss
    }
  }

  prove every place in places {
    any touch in touches {
      crossings.is_inside(touch, place.span) and touch.loss == place.span.loss
    }
  } by {
    if pieces.first_where(piece => is_met_at(piece, ray, place) and piece.loss == place.span.loss)
        is some(piece) {
      met_means_touched(piece, ray, place)
    }
  }
}

proof fn place_is_one_crossing(touches: [Touch], extent: Int, places: [Place], at: Int) {
  require 0 <= at < places.size
  require every j in 0..places.size {
    every i in 0..j { places[i].span.end < places[j].span.start }
  }

  require every touch in touches {
    any place in places { is_touch_at(touch, extent, place) }
  }

  require any touch in touches {
    crossings.is_inside(touch, places[at].span) and touch.loss == places[at].span.loss
  }

  claim crossings.is_one_crossing(touches, places[at].span)
}

// The sine of the angle between the two is at least a twelfth, as it is from 5 degrees up.
pub spec fn is_steep(line: Segment, ray: Segment) -> Bool {
  (wall_x, wall_y) = (line.to.x - line.from.x, line.to.y - line.from.y)
  (ray_x, ray_y) = (ray.to.x - ray.from.x, ray.to.y - ray.from.y)
  cross = wall_x * ray_y - wall_y * ray_x
  144 * (cross * cross) >= (wall_x * wall_x + wall_y * wall_y) * (ray_x * ray_x + ray_y * ray_y)
}

// The span goes on for 4,950 positions on each side of the point. A position is a micrometer or
// less, so points that are a centimeter apart can have such spans with a gap between them.
pub spec fn has_room(place: Place, extent: Int) -> Bool {
  (place.span.start + 4950) * place.whole
    <= extent * place.share
    <= (place.span.end - 4950) * place.whole
}

// So places that are a centimeter apart are separate, unless the ray meets a wall at under 5
// degrees.
pub proof fn a_centimeter_is_enough(line: Segment, ray: Segment, place: Place) {
  require is_in_the_way(line, ray), passes(line, ray, place.share, place.whole)
  require is_steep(line, ray), has_room(place, ray.extent())
  claim is_crossed_within(line, ray, place.span)

  touch_has_point(Wall { line, loss: 0 }.uncut(), ray, place.share, place.whole)
  offset_in_measures(line, ray, place.share, place.whole)
  steep_is_quickly_crossed(line, ray)
  room_clears_margin(measures(line, ray), ray.extent(), place)
}

proof fn steep_is_quickly_crossed(line: Segment, ray: Segment) {
  require line.separates(ray.from, ray.to), is_steep(line, ray)

  spec sizes = measures(line, ray)
  claim sizes.margin * ray.extent() <= 24 * forgiven * (sizes.before + sizes.after)

  spec wall_x = line.to.x - line.from.x
  spec wall_y = line.to.y - line.from.y
  spec ray_x = ray.to.x - ray.from.x
  spec ray_y = ray.to.y - ray.from.y
  spec cross = wall_x * ray_y - wall_y * ray_x
  compare_by_squares(
    line.extent(),
    ray.extent(),
    wall_x * wall_x + wall_y * wall_y,
    ray_x * ray_x + ray_y * ray_y,
    cross,
  )
}

proof fn compare_by_squares(a: Int, b: Int, p: Int, q: Int, cross: Int) {
  require a >= 0, b >= 0, a * a <= 2 * p, b * b <= 2 * q, p * q <= 144 * (cross * cross)
  claim a * b <= 24 * cross.abs()

  mul_monotonic(a * a, 2 * p, b * b)
  smaller_square(a * b, 24 * cross.abs())
}

proof fn smaller_square(a: Int, b: Int) {
  require b >= 0, a * a <= b * b
  claim a <= b
}

proof fn room_clears_margin(line: Measures, extent: Int, place: Place) {
  require extent >= 0, place.whole > 0, has_room(place, extent), line.before + line.after > 0
  require line.margin * extent <= 24 * forgiven * (line.before + line.after)
  require (line.before * (place.whole - place.share) - line.after * place.share).abs()
    <= line.margin * place.whole

  spec span = place.span
  claim line.before * (extent - span.start) - line.after * span.start > line.margin * extent
  claim line.before * (extent - span.end) - line.after * span.end < -line.margin * extent

  spec across = line.before + line.after
  mul_monotonic(across * place.share, (line.before + line.margin) * place.whole, extent)
}
