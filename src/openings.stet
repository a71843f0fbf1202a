// Doors, windows and hatches. Each is cut out of the walls that it lies along, and drawn in the gap
// on the wall's own line, so nothing that traces a ray needs to know of them.
//
// Accepting an opening and cutting it are two questions, so they're measured in two ways.
// - It's accepted if walls cover all of it. That's asked of several walls together, so `overlap`
//   measures each along the opening. It uses `position`, which goes with an error on each axis, and
//   the plain tolerance, so that a mistyped opening is refused.
// - It's cut out of each wall by itself, even one that covers just a part of it. So `align`
//   measures along the wall, which mustn't move. It uses `foot`, to put the opening squarely on the
//   wall, and twice the tolerance, to reach every copy of that wall.
import ./alignments { align }
import ./decibels { Loss }
import ./geometry { Segment }
import ./joints
import ./overlaps { has_length, is_held, overlap }
import ./proofs/distances { opening_reach, position_error }
import ./stretches { Stretch }
import ./walls { Piece, Wall }

part proofs/openings

// An opening as the plan writes it, which may be a little off its wall.
pub data Opening { line: Segment, loss: Loss }

// Whether the whole line is on one wall. That may be drawn in sections, which have the same loss.
fn is_along_a_wall(line: Segment, walls: [Wall]) -> Bool {
  claim if has_length(line) and any wall in walls { is_held(line, wall.line) } { result }

  // No part of an opening that's accepted is in the open air.
  claim if result {
    every at in 0..=line.extent() { is_by_any(at, line, walls) }
  }

  along = walls.filter(wall => overlap(line, wall.line) is not none)
  for index, wall in along {
    invariant if has_length(line) {
      every done in along[..index] { not is_held(line, done.line) }
    }

    alike = along.filter(other => other.loss == wall.loss).map(other => other.line)

    // This step keeps the proof quick.
    prove every other in alike { walls.any(one => one.line == other) }
    if overlaps.is_covered(line, alike) { return true }
  }

  false
}

fn gaps_in(wall: Segment, openings: [Opening]) -> List<Stretch> {
  claim every gap in result { is_opened(gap, wall, openings) }
  claim every opening in openings { is_among(opening, wall, result) }

  openings.filter_map(opening => {
    alignment = try align(opening.line, wall)
    if alignment.runs_along { alignment.near } else { none }
  })
}

// An opening that makes no gap is drawn too, or making a wall longer could take away its steel
// door. So are all that overlap, and a ray pays once for them, as for a wall that's drawn twice.
fn draw_on(wall: Segment, openings: [Opening]) -> List<Piece> {
  claim every piece in result { is_drawn(piece, wall, openings) }
  claim every opening in openings { is_drawn_in(opening, wall, result) }
  claim every opening in openings { fills_its_gap(opening, wall, result) }

  openings.filter_map(opening => {
    alignment = try align(opening.line, wall)
    Piece { line: wall, loss: opening.loss, stretch: alignment.near }
  })
}

// Rounded joints can turn a very short wall so far that it isn't parallel to its opening, and isn't
// cut. So a wall that an opening surrounds costs no more than that opening.
fn lowered_loss(wall: Wall, openings: [Opening]) -> Loss {
  claim may_have_loss(wall, result, openings)
  claim if is_unopened(wall, openings) { result == wall.loss }

  around = openings.filter(opening => alignments.surrounds(opening.line, wall.line))
  cheapest = around.min_by(opening => opening.loss) else return wall.loss
  min(wall.loss, cheapest.loss)
}

// What's left of the wall, and its openings.
fn pieces_of(wall: Wall, openings: [Opening]) -> List<Piece> {
  claim never panics
  claim terminates
  claim every piece in result { is_piece_of(piece, wall, openings) }
  claim is_cut(wall, result, openings)
  claim every opening in openings { fills_its_gap(opening, wall.line, result) }
  claim has_no_hole(wall.line, result)

  nearby = openings.filter(opening => not alignments.are_far_apart(opening.line, wall.line))
  prove every opening in openings { nearby.has(opening) or misses(opening, wall.line) }

  loss = lowered_loss(wall, nearby)
  gaps = gaps_in(wall.line, nearby)
  left = what_is_left(Wall { ..wall, loss }, gaps)
  drawn = draw_on(wall.line, nearby)

  // What's known for the nearby openings holds for them all.
  prove may_have_loss(wall, loss, openings)
  prove every gap in gaps { is_opened(gap, wall.line, openings) }
  prove every opening in openings { is_among(opening, wall.line, gaps) }
  prove every piece in left { is_left_of(piece, wall, openings) }
  prove every piece in drawn { is_drawn(piece, wall.line, openings) }
  prove every opening in openings { is_drawn_in(opening, wall.line, drawn) }
  prove every opening in openings { fills_its_gap(opening, wall.line, drawn) }
  prove every gap in gaps {
    drawn.any(piece => piece.line == wall.line and piece.stretch == gap)
  }

  left + drawn
}

fn what_is_left(wall: Wall, gaps: [Stretch]) -> List<Piece> {
  proved require every gap in gaps { wall.line.extent() > 0 and gap.end <= wall.line.extent() }
  claim never panics
  claim terminates
  claim if gaps.is_empty() { result == [wall.uncut()] }
  claim every piece in result {
    piece.line == wall.line and piece.loss == wall.loss and every gap in gaps { avoids(piece, gap) }
  }

  claim every at in 0..=wall.line.extent() {
    (any piece in result { stands_at(piece, at) })
      or any gap in gaps { gap.has(at, position_error) }
  }

  claim every at in 0..=wall.line.extent() - position_error {
    (any piece in result { stands_in(piece, at, position_error) })
      or any gap in gaps { gap.meets(at, position_error) }
  }

  if gaps.is_empty() { return [wall.uncut()] }
  left = stretches.between(gaps, wall.line.extent(), wall.line.slack())
  left.map(stretch => Piece { line: wall.line, loss: wall.loss, stretch })
}

pub fn cut_into(walls: [Wall], openings: [Opening]) -> List<Piece> {
  // All that's drawn is exactly on some wall, and is either an opening or a part that none
  // replaces.
  claim every piece in result {
    any wall in walls { is_piece_of(piece, wall, openings) }
  }

  // Other walls are left alone, and no wall loses more than its openings.
  claim every wall in walls { is_cut(wall, result, openings) }

  // Whatever an opening cuts from a wall is drawn again, with that opening's loss.
  claim every wall in walls {
    every opening in openings { fills_its_gap(opening, wall.line, result) }
  }

  // However the openings lie, nothing wider than a rounding error is missing from any wall.
  claim every wall in walls { has_no_hole(wall.line, result) }

  walls.flat_map(wall => pieces_of(wall, openings))
}

// The first of the openings that doesn't lie along a wall.
pub data Stray { index: Size }

// The pieces that a plan's walls and openings come to.
pub fn open_walls(drawn: [Wall], openings: [Opening]) -> List<Piece> {
  claim if fails Stray(stray) { stray.index < openings.size }
  claim if openings.is_empty() { succeeds and result == walls.uncut(drawn) }
  claim if not openings.is_empty() {
    whole = joints.join(drawn)
    succeeds == openings.all(opening => is_along_a_wall(opening.line, whole))
      and if succeeds { result == cut_into(whole, openings) }
  }

  if openings.is_empty() { return walls.uncut(drawn) }

  joined = joints.join(drawn)
  for index, opening in openings {
    if not is_along_a_wall(opening.line, joined) { fail Stray { index } }
  }

  cut_into(joined, openings)
}
