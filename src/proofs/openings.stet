part of openings

// One of the others runs along this position of the line, give or take rounding.
spec fn is_by_any(at: Int, line: Segment, others: [Wall]) -> Bool {
  any other in others {
    overlap(line, other.line) is some(cover) and overlaps.almost_spans(cover, at, line)
  }
}
