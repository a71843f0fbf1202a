// Where segments run along each other, despite rounding error.
import ./geometry { Point, Segment }

part proofs/overlaps

// Sorts points along a line. The offset settles a tie, so that a list's order never does.
fn rank(line: Segment, point: Point) -> (Int, i128) { (line.position(point), line.offset(point)) }

// The ends of each segment that are on the other.
fn shared_ends(line: Segment, other: Segment) -> List<Point> {
  claim every end in result { line.holds(end) and other.holds(end) }
  claim every end in result { [line.from, line.to, other.from, other.to].has(end) }
  claim if other.holds(line.from) { result.has(line.from) }
  claim if other.holds(line.to) { result.has(line.to) }
  claim if line.holds(other.from) { result.has(other.from) }
  claim if line.holds(other.to) { result.has(other.to) }

  [line.from, line.to].filter(end => other.holds(end))
    + [other.from, other.to].filter(end => line.holds(end))
}

fn outermost(points: [Point], line: Segment) -> Segment {
  require not points.is_empty()
  claim points.has(result.from) and points.has(result.to)
  claim every point in points { spans(result, line.position(point), line) }

  from = points.min_by(point => rank(line, point)) else panic("there's a point")
  to = points.max_by(point => rank(line, point)) else panic("there's a point")
  Segment { from, to }
}

// The stretch that two segments share, in the first one's direction. There's none if they only meet
// or cross. A short segment's line soon strays when its ends are rounded, so this never follows a
// line past its ends.
pub fn overlap(line: Segment, other: Segment) -> Segment? {
  claim never panics
  claim terminates
  claim if result is some(shared) { is_cover(shared, line) and is_held(shared, other) }
  claim if has_length(line) and is_held(line, other) {
    result is some(shared) and spans(shared, 0, line) and spans(shared, line.extent(), line)
  }

  claim if has_length(other) and is_held(other, line) {
    result is some(shared)
      and spans(shared, line.position(other.from), line)
      and spans(shared, line.position(other.to), line)
  }

  ends = shared_ends(line, other)
  if ends.all(a => ends.all(b => a.is_close_to(b))) { return none }
  proof if line.holds(other.from) { overhang_holds_the_end(line, other, other.from) }
  proof if line.holds(other.to) { overhang_holds_the_end(line, other, other.to) }
  outermost(ends, line)
}

// Whether more than a rounding error is left between two points of a line.
fn has_room(line: Segment, from: Point, to: Point) -> Bool {
  line.position(from) < line.position(to) and not from.is_close_to(to)
}

// The pieces of a segment that none of the others runs along. They end just where those others do.
pub fn uncovered(line: Segment, others: [Segment]) -> List<Segment> {
  claim never panics
  claim terminates
  claim if every other in others { overlap(line, other) is none } { result == [line] }

  // The pieces are on the segment, and none reaches into a stretch that's covered.
  claim every piece in result { is_held(piece, line) }
  claim every other in others {
    if overlap(line, other) is some(cover) {
      every piece in result { are_apart(piece, cover, line) }
    }
  }

  // No hole is left anywhere else.
  claim every at in 0..=line.extent() {
    (any piece in result { spans(piece, at, line) }) or any other in others {
      overlap(line, other) is some(cover) and almost_spans(cover, at, line)
    }
  }

  claim if has_length(line) and any other in others { is_held(line, other) } { result.is_empty() }

  var covers = others.filter_map(other => overlap(line, other))
  if covers.is_empty() { return [line] }
  covers.sort_by(cover => rank(line, cover.from))
  between(covers, line)
}

fn between(covers: [Segment], line: Segment) -> List<Segment> {
  proved require not covers.is_empty(), every cover in covers { is_cover(cover, line) }
  proved require every i, cover in covers {
    every later in covers[i..] { line.position(cover.from) <= line.position(later.from) }
  }

  claim never panics
  claim terminates
  claim every piece in result { is_piece(piece, line, covers) }
  claim every at in 0..=line.extent() { is_accounted_for(at, line, result, covers) }

  var pieces = List<Segment>(), from = line.from
  for index, cover in covers {
    invariant line.holds(from) and line.position(from) >= 0
    invariant every done in covers[..index] { line.position(done.to) <= line.position(from) }
    invariant every piece in pieces { is_piece(piece, line, covers) }
    invariant if index == 0 {
      from == line.from
    } else {
      every at in 0..=line.position(from) { is_accounted_for(at, line, pieces, covers) }
    }

    invariant index == 0 or any done in covers { spans(done, line.position(from), line) }

    if has_room(line, from, cover.from) { pieces.push(Segment { from, to: cover.from }) }
    if rank(line, cover.to) > rank(line, from) { from = cover.to }
  }

  if has_room(line, from, line.to) { pieces.push(Segment { from, to: line.to }) }
  pieces
}
