// Parts of a wall, given by their positions along it. A slanted line passes through few points
// that have whole coordinates, so a part that had ends of its own would be bent off it.
import ./geometry { Position }

pub data Stretch { start: Position, end: Position } where start <= end

pub spec fn Stretch.has(self, at: Int, give: Int) -> Bool { @start - give <= at <= @end + give }

// Some of the stretch is among the `width` positions that follow this one, or at it.
pub spec fn Stretch.meets(self, at: Int, width: Int) -> Bool { @start - width <= at <= @end }

pub spec fn are_apart(a: Stretch, b: Stretch) -> Bool { a.end <= b.start or b.end <= a.start }

spec fn is_clear(piece: Stretch, gaps: [Stretch], extent: Int) -> Bool {
  piece.end <= extent and every gap in gaps { are_apart(piece, gap) }
}

spec fn is_accounted_for(at: Int, left: [Stretch], gaps: [Stretch], stub: Int) -> Bool {
  (any piece in left { piece.has(at, 0) }) or any gap in gaps { gap.has(at, stub) }
}

spec fn is_met(at: Int, width: Int, left: [Stretch], gaps: [Stretch]) -> Bool {
  (any piece in left { piece.meets(at, width) }) or any gap in gaps { gap.meets(at, width) }
}

// What the gaps leave of a segment. No stretch that's as short as `stub` is left.
pub fn between(gaps: [Stretch], extent: Position, stub: Position) -> List<Stretch> {
  proved require not gaps.is_empty(), every gap in gaps { gap.end <= extent }
  claim never panics
  claim terminates

  // What's left is on the segment, and doesn't reach into a gap.
  claim every piece in result { is_clear(piece, gaps, extent) }

  // All that's dropped is beside a gap, and is no wider than a stub.
  claim every at in 0..=extent { is_accounted_for(at, result, gaps, stub) }
  claim every at in 0..=extent - stub { is_met(at, stub, result, gaps) }

  sorted = gaps.sorted_by(gap => gap.start)
  var left = List<Stretch>(), start: Position = 0
  for index, gap in sorted {
    invariant every done in sorted[..index] { done.end <= start }
    invariant if index == 0 {
      start == 0
    } else {
      gaps.any(done => done.end == start)
        and every at in 0..=start { is_accounted_for(at, left, gaps, stub) }
    }

    invariant index == 0 or every at in 0..=start { is_met(at, stub, left, gaps) }

    if gap.start - start > stub { left.push(Stretch { start, end: gap.start }) }
    start = max(start, gap.end)
  }

  if extent - start > stub { left.push(Stretch { start, end: extent }) }
  left
}
