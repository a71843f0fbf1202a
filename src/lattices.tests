// Lays strokes out on the floor, at any size and angle, and rounds them as a plan would.
import random
import ./geometry { Coordinate, Point, Segment }
import ./strokes { Stroke }
import ./walls { Wall }

// Where the lattice starts, and one step along its first axis, in micrometers.
pub data Lattice { origin: (F64, F64) = (0.0, 0.0), step: (F64, F64), decimals: Int = 6 }

// A lattice for strokes that are counted in twelfths, with this many meters to twelve steps.
pub fn turned(angle: F64, meters: F64) -> Lattice {
  length = meters * 1e6 / 12.0
  Lattice { step: (length * angle.cos(), length * angle.sin()) }
}

fn Lattice.round(self, micrometers: F64) -> Coordinate {
  unit = Int(10).pow(6 - @decimals)
  unit * ((micrometers / F64(unit) + 0.5).floor().to_int() else panic("a lattice is finite"))
}

fn Lattice.point(self, x: Int, y: Int) -> Point {
  (run, rise) = @step
  Point {
    x: @round(@origin.0 + F64(x) * run - F64(y) * rise),
    y: @round(@origin.1 + F64(x) * rise + F64(y) * run),
  }
}

pub fn Lattice.line(self, stroke: Stroke) -> Segment {
  Segment { from: @point(stroke.x1, stroke.y1), to: @point(stroke.x2, stroke.y2) }
}

pub fn Lattice.wall(self, stroke: Stroke) -> Wall {
  Wall { line: @line(stroke), loss: stroke.loss }
}

// Moves each coordinate by just that many micrometers, in a direction of its own.
pub fn off_by(edit rng: random.Rng, point: Point, error: Int) -> Point {
  Point { x: point.x + [-error, error][rng.below(2)], y: point.y + [-error, error][rng.below(2)] }
}
