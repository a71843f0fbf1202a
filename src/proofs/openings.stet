part of openings

spec fn is_by_any(at: Int, line: Segment, walls: [Wall]) -> Bool {
  any wall in walls { overlaps.runs_by(wall.line, at, line) }
}

spec fn stands_at(piece: Piece, at: Int) -> Bool {
  if piece.stretch is some(own) { own.has(at, 0) }
}

// Some of the piece is among the `width` positions that follow this one, or at it.
spec fn stands_in(piece: Piece, at: Int, width: Int) -> Bool {
  if piece.stretch is some(own) { own.meets(at, width) }
}

spec fn avoids(piece: Piece, gap: Stretch) -> Bool {
  piece.stretch is some(own) and own.end <= piece.line.extent() and stretches.are_apart(own, gap)
}

spec fn is_opened(stretch: Stretch, line: Segment, openings: [Opening]) -> Bool {
  line.extent() > 0 and stretch.end <= line.extent() and any opening in openings {
    align(opening.line, line) is some(found) and found.runs_along and found.near == stretch
  }
}

// The piece is an opening that's been moved onto the line.
spec fn is_drawn(piece: Piece, line: Segment, openings: [Opening]) -> Bool {
  piece.line == line and piece.stretch is some(own) and any opening in openings {
    piece.loss == opening.loss and alignments.is_by(own, opening.line, line)
  }
}

// If the opening is along the line, the pieces have the whole of it, with its own loss.
spec fn is_drawn_in(opening: Opening, line: Segment, pieces: [Piece]) -> Bool {
  if alignments.is_along(opening.line, line) {
    any piece in pieces {
      piece.line == line
        and piece.loss == opening.loss
        and piece.stretch is some(own)
        and alignments.is_footprint(own, opening.line, line)
    }
  }
}

spec fn is_among(opening: Opening, line: Segment, gaps: [Stretch]) -> Bool {
  if alignments.is_along(opening.line, line) {
    any gap in gaps { alignments.is_footprint(gap, opening.line, line) }
  }
}

// It's the wall's own loss, unless all of the wall is within 0.206 mm of an opening that has less.
spec fn may_have_loss(wall: Wall, loss: Int, openings: [Opening]) -> Bool {
  loss == wall.loss or any opening in openings {
    loss == opening.loss < wall.loss
      and opening.line.holds(wall.line.from, opening_reach)
      and opening.line.holds(wall.line.to, opening_reach)
  }
}

// The piece is a part of the wall that doesn't reach into any opening that's along it.
spec fn is_left_of(piece: Piece, wall: Wall, openings: [Opening]) -> Bool {
  piece.line == wall.line
    and may_have_loss(wall, piece.loss, openings)
    and every opening in openings {
      if alignments.is_along(opening.line, wall.line) {
        (a, b) = (wall.line.foot(opening.line.from), wall.line.foot(opening.line.to))
        piece.stretch is some(own)
          and (own.end <= max(min(a, b), 0) or min(max(a, b), wall.line.extent()) <= own.start)
      }
    }
}

spec fn is_piece_of(piece: Piece, wall: Wall, openings: [Opening]) -> Bool {
  is_left_of(piece, wall, openings) or is_drawn(piece, wall.line, openings)
}

spec fn misses(opening: Opening, line: Segment) -> Bool {
  align(opening.line, line) is none and not alignments.surrounds(opening.line, line)
}

spec fn is_unopened(wall: Wall, openings: [Opening]) -> Bool {
  every opening in openings { misses(opening, wall.line) }
}

// The position is in an opening, or within a rounding error of one.
spec fn is_by_a_gap(at: Int, line: Segment, openings: [Opening]) -> Bool {
  any opening in openings {
    align(opening.line, line) is some(found)
      and found.runs_along
      and found.near.has(at, position_error)
  }
}

spec fn is_cut(wall: Wall, pieces: [Piece], openings: [Opening]) -> Bool {
  (if is_unopened(wall, openings) { pieces.has(wall.uncut()) })
    and (every opening in openings { is_drawn_in(opening, wall.line, pieces) })
    and every at in 0..=wall.line.extent() {
      is_by_a_gap(at, wall.line, openings)
        or any piece in pieces { is_left_of(piece, wall, openings) and stands_at(piece, at) }
    }
}

// By `is_cut`, these gaps are all that's taken from a wall. The opening may cover only a part of
// the wall, or the wall only a part of the opening.
spec fn fills_its_gap(opening: Opening, line: Segment, pieces: [Piece]) -> Bool {
  if align(opening.line, line) is some(found) and found.runs_along {
    pieces.has(Piece { line, loss: opening.loss, stretch: found.near })
  }
}

spec fn has_no_hole(line: Segment, pieces: [Piece]) -> Bool {
  every at in 0..=line.extent() - position_error {
    any piece in pieces { piece.line == line and stands_in(piece, at, position_error) }
  }
}

// Each wall is cut by itself, so adding one takes nothing from the others, and no ray pays less.
pub proof fn more_walls_never_open_more(
  fewer: [Wall],
  more: [Wall],
  openings: [Opening],
  ray: Segment,
) {
  require every wall in fewer { more.has(wall) }
  claim if cut_into(fewer, openings) returns before and cut_into(more, openings) returns after {
    if max(before.size, after.size) <= walls.max_pieces {
      walls.loss_along(ray, before) <= walls.loss_along(ray, after)
    }
  }

  if cut_into(fewer, openings) returns before and cut_into(more, openings) returns after {
    prove every piece in before { after.has(piece) }
    if max(before.size, after.size) <= walls.max_pieces {
      walls.more_walls_never_cost_less(before, after, ray)
    }
  }
}

// A wall that the transmitter or the spot is on stays free, however its openings are rounded.
pub proof fn openings_put_no_wall_in_the_way(whole: [Wall], openings: [Opening], ray: Segment) {
  require every wall in whole { not walls.is_in_the_way(wall.line, ray) }
  claim if cut_into(whole, openings) returns pieces {
    every piece in pieces { not walls.blocks(piece, ray) }
  }
}
