// Where segments run along each other, despite rounding error.
import ./geometry { Point, Segment }

// Sorts points along a line. The offset settles a tie, so that a list's order never does.
fn rank(line: Segment, point: Point) -> (Int, i128) { (line.position(point), line.offset(point)) }

// The stretch that two segments share, in the first one's direction. There's none if they only meet
// or cross. A short segment's line soon strays when its ends are rounded, so this never follows a
// line past its ends.
pub fn overlap(line: Segment, other: Segment) -> Segment? {
  ends = [line.from, line.to].filter(end => other.holds(end))
    + [other.from, other.to].filter(end => line.holds(end))
  if ends.all(a => ends.all(b => a.is_close_to(b))) { return none }
  from = try ends.min_by(end => rank(line, end))
  to = try ends.max_by(end => rank(line, end))
  Segment { from, to }
}

// Whether more than a rounding error is left between two points of a line.
fn has_room(line: Segment, from: Point, to: Point) -> Bool {
  line.position(from) < line.position(to) and not from.is_close_to(to)
}

// The pieces of a segment that none of the others runs along. They end just where those others do.
pub fn uncovered(line: Segment, others: [Segment]) -> List<Segment> {
  covers = others.filter_map(other => overlap(line, other))
  if covers.is_empty() { return [line] }

  var pieces = List<Segment>(), from = line.from
  for cover in covers.sorted_by(cover => rank(line, cover.from)) {
    if has_room(line, from, cover.from) { pieces.push(Segment { from, to: cover.from }) }
    if rank(line, cover.to) > rank(line, from) { from = cover.to }
  }

  if has_room(line, from, line.to) { pieces.push(Segment { from, to: line.to }) }
  pieces
}
