// Doors, windows and hatches. Each is cut out of the walls that it lies along, and drawn in the gap
// as a wall with its own loss, so nothing that traces a ray needs to know of them.
import ./geometry { Segment }
import ./overlaps { overlap, uncovered }
import ./walls { Wall }

// Whether the whole line is on one wall. That may be drawn in pieces, which have the same loss.
pub fn is_along_a_wall(line: Segment, walls: [Wall]) -> Bool {
  along = walls.filter(wall => overlap(line, wall.line) is not none)
  along.any(wall => {
    pieces = along.filter(piece => piece.loss == wall.loss)
    uncovered(line, pieces.map(piece => piece.line)).is_empty()
  })
}

// Openings that overlap are all drawn. A ray pays once for them, as for a wall that's drawn twice.
pub fn cut_into(walls: [Wall], openings: [Wall]) -> List<Wall> {
  gaps = openings.map(opening => opening.line)
  walls.flat_map(wall => uncovered(wall.line, gaps).map(line => Wall { ..wall, line })) + openings
}
