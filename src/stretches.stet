// Parts of a segment, given by their positions along it. A slanted line passes through few points
// that have whole coordinates, so a part that had ends of its own would be bent off it.
import ./geometry { Position }

pub data Stretch { start: Position, end: Position } where start <= end

// What the gaps leave of a segment. No stretch that's as short as `stub` is left.
pub fn between(gaps: [Stretch], extent: Position, stub: Position) -> List<Stretch> {
  var left = List<Stretch>(), start: Position = 0
  for gap in gaps.sorted_by(gap => gap.start) {
    if gap.start - start > stub { left.push(Stretch { start, end: gap.start }) }
    start = max(start, gap.end)
  }

  if extent - start > stub { left.push(Stretch { start, end: extent }) }
  left
}
