part of openings

// One of the others runs along this position of the line, give or take rounding.
spec fn is_by_any(at: Int, line: Segment, others: [Wall]) -> Bool {
  any other in others {
    overlap(line, other.line) is some(cover) and overlaps.almost_spans(cover, at, line)
  }
}

spec fn is_unopened(wall: Wall, openings: [Wall]) -> Bool {
  every opening in openings { overlap(wall.line, opening.line) is none }
}

// The piece is on the wall and has its loss, and doesn't reach into any of the openings.
spec fn is_left_of(piece: Wall, wall: Wall, openings: [Wall]) -> Bool {
  piece.loss == wall.loss and is_held(piece.line, wall.line) and every opening in openings {
    if overlap(wall.line, opening.line) is some(gap) {
      overlaps.are_apart(piece.line, gap, wall.line)
    }
  }
}

// Each position along the wall is by an opening, or in one of the wall's pieces.
spec fn is_kept(wall: Wall, pieces: [Wall], openings: [Wall]) -> Bool {
  every at in 0..=wall.line.extent() {
    is_by_any(at, wall.line, openings) or any piece in pieces {
      is_left_of(piece, wall, openings) and overlaps.spans(piece.line, at, wall.line)
    }
  }
}
