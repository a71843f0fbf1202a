// Whether walls run along all of an opening, despite rounding error. That decides if it's accepted.
// Several walls may share an opening, so all of them are measured by positions along the opening.
import ./geometry { Point, Segment }
import ./proofs/distances { position_error }

part proofs/overlaps

// Sorts points along a line. Of two at one position, just one may be close to the next wall's end.
// So the offset settles a tie, or the order of the walls would decide if an opening is accepted.
fn rank(line: Segment, point: Point) -> (Int, i128) { (line.position(point), line.offset(point)) }

// The ends of each segment that are on the other.
fn shared_ends(line: Segment, other: Segment) -> List<Point> {
  claim every end in result { line.holds(end) and other.holds(end) }
  claim every end in result { [line.from, line.to, other.from, other.to].has(end) }
  claim if other.holds(line.from) { result.has(line.from) }
  claim if other.holds(line.to) { result.has(line.to) }
  claim if line.holds(other.from) { result.has(other.from) }
  claim if line.holds(other.to) { result.has(other.to) }

  [line.from, line.to].filter(end => other.holds(end))
    + [other.from, other.to].filter(end => line.holds(end))
}

fn outermost(points: [Point], line: Segment) -> Segment {
  require not points.is_empty()
  claim points.has(result.from) and points.has(result.to)
  claim every point in points { spans(result, line.position(point), line) }

  from = points.min_by(point => rank(line, point)) else panic("there's a point")
  to = points.max_by(point => rank(line, point)) else panic("there's a point")
  Segment { from, to }
}

// The part that two segments share, in the first one's direction. There's none if they only meet
// or cross. A short segment's line soon strays when its ends are rounded, so this never follows a
// line past its ends.
pub fn overlap(line: Segment, other: Segment) -> Segment? {
  claim never panics
  claim terminates
  claim if result is some(shared) { is_cover(shared, line) and is_held(shared, other) }
  claim if has_length(line) and is_held(line, other) {
    result is some(shared) and spans(shared, 0, line) and spans(shared, line.extent(), line)
  }

  claim if has_length(other) and is_held(other, line) {
    result is some(shared)
      and spans(shared, line.position(other.from), line)
      and spans(shared, line.position(other.to), line)
  }

  ends = shared_ends(line, other)
  if ends.all(a => ends.all(b => a.is_close_to(b))) { return none }
  proof if line.holds(other.from) { overhang_holds_the_end(line, other, other.from) }
  proof if line.holds(other.to) { overhang_holds_the_end(line, other, other.to) }
  outermost(ends, line)
}

// Whether more than a rounding error is left between two points of a line.
fn is_gap(line: Segment, from: Point, to: Point) -> Bool {
  line.position(from) < line.position(to) and not from.is_close_to(to)
}

// Whether the others, taken together, run along the whole segment.
pub fn is_covered(line: Segment, others: [Segment]) -> Bool {
  claim never panics
  claim terminates
  claim if has_length(line) and any other in others { is_held(line, other) } { result }
  claim if result {
    every at in 0..=line.extent() {
      any other in others { runs_by(other, at, line) }
    }
  }

  // It's only refused if there's a step along it that none of them takes.
  claim if not result and line.extent() > 0 {
    any at in 0..line.extent() {
      every other in others {
        if overlap(line, other) is some(cover) { skips(cover, at, line) }
      }
    }
  }

  var covers = others.filter_map(other => overlap(line, other))
  if covers.is_empty() { return false }
  covers.sort_by(cover => rank(line, cover.from))
  not has_gap(line, covers)
}

fn has_gap(line: Segment, covers: [Segment]) -> Bool {
  proved require not covers.is_empty(), every cover in covers { is_cover(cover, line) }
  proved require every i, cover in covers {
    every later in covers[i..] { line.position(cover.from) <= line.position(later.from) }
  }

  claim never panics
  claim terminates
  claim if result {
    any at in 0..line.extent() { is_skipped(at, line, covers) }
  } else {
    every at in 0..=line.extent() {
      any cover in covers { almost_spans(cover, at, line) }
    }
  }

  var reached = line.from
  for index, cover in covers {
    invariant every done in covers[..index] { line.position(done.to) <= line.position(reached) }
    invariant if index == 0 {
      reached == line.from
    } else {
      every at in 0..=line.position(reached) {
        any done in covers { almost_spans(done, at, line) }
      }
    }

    invariant index == 0 or any done in covers { spans(done, line.position(reached), line) }

    if is_gap(line, reached, cover.from) {
      prove is_skipped(line.position(reached), line, covers)
      return true
    }

    if rank(line, cover.to) > rank(line, reached) { reached = cover.to }
  }

  prove is_skipped(line.position(reached), line, covers)
  is_gap(line, reached, line.to)
}
