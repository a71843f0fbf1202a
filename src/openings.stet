// Doors, windows and hatches. Each is cut out of the walls that it lies along, and drawn in the gap
// as a wall with its own loss, so nothing that traces a ray needs to know of them.
import ./geometry { Segment }
import ./overlaps { has_length, is_held, overlap, uncovered }
import ./walls { Wall }

part proofs/openings

// Whether the whole line is on one wall. That may be drawn in pieces, which have the same loss.
pub fn is_along_a_wall(line: Segment, walls: [Wall]) -> Bool {
  claim if has_length(line) and any wall in walls { is_held(line, wall.line) } { result }

  // No part of an opening that's accepted is in the open air.
  claim if result {
    every at in 0..=line.extent() { is_by_any(at, line, walls) }
  }

  along = walls.filter(wall => overlap(line, wall.line) is not none)
  for index, wall in along {
    invariant if has_length(line) {
      every done in along[..index] { not is_held(line, done.line) }
    }

    if is_covered(line, along.filter(piece => piece.loss == wall.loss)) { return true }
  }

  false
}

fn is_covered(line: Segment, walls: [Wall]) -> Bool {
  claim if has_length(line) and any wall in walls { is_held(line, wall.line) } { result }
  claim if result {
    every at in 0..=line.extent() { is_by_any(at, line, walls) }
  }

  uncovered(line, walls.map(wall => wall.line)).is_empty()
}

fn what_is_left(wall: Wall, openings: [Wall]) -> List<Wall> {
  claim every piece in result { is_left_of(piece, wall, openings) }
  claim if is_unopened(wall, openings) { result == [wall] }
  claim is_kept(wall, result, openings)

  uncovered(wall.line, openings.map(opening => opening.line)).map(line => Wall { ..wall, line })
}

// Openings that overlap are all drawn. A ray pays once for them, as for a wall that's drawn twice.
pub fn cut_into(walls: [Wall], openings: [Wall]) -> List<Wall> {
  claim every opening in openings { result.has(opening) }

  // All else that's drawn is a part of some wall that no opening replaces.
  claim every piece in result {
    openings.has(piece) or any wall in walls { is_left_of(piece, wall, openings) }
  }

  // Other walls are left alone, and no wall loses more than its openings.
  claim every wall in walls {
    if is_unopened(wall, openings) { result.has(wall) }
  }

  claim every wall in walls { is_kept(wall, result, openings) }

  walls.flat_map(wall => what_is_left(wall, openings)) + openings
}
