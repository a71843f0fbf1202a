// Short ways for a test to write a segment.
import ./geometry { Coordinate, Point, Segment }

// In micrometers, as the program has them.
pub fn segment(x1: Coordinate, y1: Coordinate, x2: Coordinate, y2: Coordinate) -> Segment {
  Segment { from: Point { x: x1, y: y1 }, to: Point { x: x2, y: y2 } }
}

pub fn in_meters(x1: F64, y1: F64, x2: F64, y2: F64) -> Segment {
  segment(micrometers(x1), micrometers(y1), micrometers(x2), micrometers(y2))
}

fn micrometers(meters: F64) -> Coordinate {
  (meters * 1e6).round().to_int() else panic("a test's lengths are finite")
}
