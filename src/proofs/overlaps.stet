part of overlaps

pub spec fn has_length(line: Segment) -> Bool { not line.from.is_close_to(line.to) }

// Both ends of the first are on the line, and not past its ends.
pub spec fn is_held(inner: Segment, line: Segment) -> Bool {
  line.holds(inner.from) and line.holds(inner.to)
}

// It's on the line, runs the same way, and isn't wholly past either end.
spec fn is_cover(cover: Segment, line: Segment) -> Bool {
  is_held(cover, line)
    and max(line.position(cover.from), 0) <= min(line.position(cover.to), line.extent())
}

// If another segment ends on the line but past one of its ends, it holds that end.
proof fn overhang_holds_the_end(line: Segment, other: Segment, end: Point) {
  require end == other.from or end == other.to, line.holds(end)
  claim if line.position(end) < 0 { other.holds(line.from) }
  claim if line.position(end) > line.extent() { other.holds(line.to) }

  if line.position(end) < 0 { close_to_an_end(other, end, line.from) }
  if line.position(end) > line.extent() { close_to_an_end(other, end, line.to) }
}

proof fn close_to_an_end(line: Segment, end: Point, point: Point) {
  require end == line.from or end == line.to, point.is_close_to(end)
  claim line.holds(point)
}

// The cover includes this position along the line.
pub spec fn spans(cover: Segment, at: Int, line: Segment) -> Bool {
  line.position(cover.from) <= at <= line.position(cover.to)
}

// The same, give or take rounding.
pub spec fn almost_spans(cover: Segment, at: Int, line: Segment) -> Bool {
  line.position(cover.from) - position_error <= at <= line.position(cover.to) + position_error
}

// The other segment runs along this position of the line, give or take rounding.
pub spec fn runs_by(other: Segment, at: Int, line: Segment) -> Bool {
  overlap(line, other) is some(cover) and almost_spans(cover, at, line)
}

// The cover doesn't go from this position to the next.
pub spec fn skips(cover: Segment, at: Int, line: Segment) -> Bool {
  line.position(cover.to) <= at or at < line.position(cover.from)
}

spec fn is_skipped(at: Int, line: Segment, covers: [Segment]) -> Bool {
  every cover in covers { skips(cover, at, line) }
}
