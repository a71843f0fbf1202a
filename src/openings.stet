// Doors, windows and hatches. Each is cut out of the walls that it lies along, and drawn in the gap
// on the wall's own line, so nothing that traces a ray needs to know of them.
import ./alignments { align }
import ./geometry { Segment }
import ./overlaps { has_length, is_held, overlap, uncovered }
import ./stretches { Stretch }
import ./walls { Wall }

part proofs/openings

// Whether the whole line is on one wall. That may be drawn in pieces, which have the same loss.
pub fn is_along_a_wall(line: Segment, walls: [Wall]) -> Bool {
  claim if has_length(line) and any wall in walls { is_held(line, wall.line) } { result }

  // No part of an opening that's accepted is in the open air.
  claim if result {
    every at in 0..=line.extent() { is_by_any(at, line, walls) }
  }

  along = walls.filter(wall => overlap(line, wall.line) is not none)
  for index, wall in along {
    invariant if has_length(line) {
      every done in along[..index] { not is_held(line, done.line) }
    }

    if is_covered(line, along.filter(piece => piece.loss == wall.loss)) { return true }
  }

  false
}

fn is_covered(line: Segment, walls: [Wall]) -> Bool {
  claim if has_length(line) and any wall in walls { is_held(line, wall.line) } { result }
  claim if result {
    every at in 0..=line.extent() { is_by_any(at, line, walls) }
  }

  uncovered(line, walls.map(wall => wall.line)).is_empty()
}

// What's left of the wall, and its openings. Openings that overlap are all drawn, and a ray pays
// once for them, as for a wall that's drawn twice.
fn pieces_of(wall: Wall, openings: [Wall]) -> List<Wall> {
  var drawn = List<Wall>(), gaps = List<Stretch>(), loss = wall.loss
  for opening in openings {
    // Rounded joints can turn a very short wall so far that it isn't parallel to its opening.
    if alignments.surrounds(opening.line, wall.line) { loss = min(loss, opening.loss) }

    alignment = align(opening.line, wall.line) else continue
    if alignment.runs_along { gaps.push(alignment.near) }

    // It's drawn even with no gap, or making a wall longer could take away its steel door.
    drawn.push(Wall { line: wall.line, loss: opening.loss, stretch: alignment.near })
  }

  what_is_left(Wall { ..wall, loss }, gaps) + drawn
}

fn what_is_left(wall: Wall, gaps: [Stretch]) -> List<Wall> {
  if gaps.is_empty() { return [wall] }
  left = stretches.between(gaps, wall.line.extent(), wall.line.slack())
  left.map(stretch => Wall { ..wall, stretch })
}

pub fn cut_into(walls: [Wall], openings: [Wall]) -> List<Wall> {
  walls.flat_map(wall => pieces_of(wall, openings))
}
