part of overlaps

pub spec fn has_length(line: Segment) -> Bool { not line.from.is_close_to(line.to) }

// Both of the piece's ends are on the line, and not past its ends.
pub spec fn is_held(piece: Segment, line: Segment) -> Bool {
  line.holds(piece.from) and line.holds(piece.to)
}

// It's on the line, runs the same way, and isn't wholly past either end.
spec fn is_cover(cover: Segment, line: Segment) -> Bool {
  is_held(cover, line)
    and max(line.position(cover.from), 0) <= min(line.position(cover.to), line.extent())
}

// If another segment ends on the line but past one of its ends, it holds that end.
proof fn overhang_holds_the_end(line: Segment, other: Segment, end: Point) {
  require end == other.from or end == other.to, line.holds(end)
  claim if line.position(end) < 0 { other.holds(line.from) }
  claim if line.position(end) > line.extent() { other.holds(line.to) }

  if line.position(end) < 0 { close_to_an_end(other, end, line.from) }
  if line.position(end) > line.extent() { close_to_an_end(other, end, line.to) }
}

proof fn close_to_an_end(line: Segment, end: Point, point: Point) {
  require end == line.from or end == line.to, point.is_close_to(end)
  claim line.holds(point)
}

// The piece includes this position along the line.
pub spec fn spans(piece: Segment, at: Int, line: Segment) -> Bool {
  line.position(piece.from) <= at <= line.position(piece.to)
}

// A position adds up both axes, so 0.103 mm on each comes to 206.
pub spec fn almost_spans(piece: Segment, at: Int, line: Segment) -> Bool {
  line.position(piece.from) - 206 <= at <= line.position(piece.to) + 206
}

pub spec fn are_apart(a: Segment, b: Segment, line: Segment) -> Bool {
  line.position(a.to) <= line.position(b.from) or line.position(b.to) <= line.position(a.from)
}

spec fn is_piece(piece: Segment, line: Segment, covers: [Segment]) -> Bool {
  is_held(piece, line)
    and 0 <= line.position(piece.from) < line.position(piece.to) <= line.extent()
    and every cover in covers { are_apart(piece, cover, line) }
}

spec fn is_accounted_for(at: Int, line: Segment, pieces: [Segment], covers: [Segment]) -> Bool {
  (any piece in pieces { spans(piece, at, line) })
    or any cover in covers { almost_spans(cover, at, line) }
}
