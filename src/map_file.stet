// Writes a plan's map as CSV, laid out as the floor is: x grows to the right, and y grows upward.
import decimal
import parallel
import ./decibels
import ./geometry { Coordinate, Point }
import ./plans { Plan }

// How many spots of a row are worked out together, on all cores.
const batch_size = 4096

pub fn meters_text(coordinate: Coordinate) -> Text {
  decimal.text(coordinate, 6).without_trailing_zeros()
}

// Going by way of an integer keeps a ratio that's just below zero from printing as -0.00.
fn ratio_text(ratio: F64) -> Text {
  proved require -1e14 <= ratio <= 1e14
  claim never panics

  decimal.text(decibels.hundredths(ratio), 2)
}

// The map is passed to `add` a piece at a time, so it needn't fit in memory.
pub fn write<E>(plan: Plan, add: fn([u8]) fails E) {
  grid = plan.grid
  add("y/x")
  for column in 0..grid.x.count() { add(",{meters_text(grid.x.at(column))}") }
  add("\n")

  for row in reverse 0..grid.y.count() {
    y = grid.y.at(row)
    add(meters_text(y))
    for first in 0..grid.x.count() by batch_size {
      count = min(batch_size, grid.x.count() - first)
      ratios = parallel.filled_by(count, at => plan.ratio_at(Point { x: grid.x.at(first + at), y }))
      for ratio in ratios { add(",{ratio_text(ratio)}") }
    }

    add("\n")
  }
}
