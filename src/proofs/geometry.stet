part of geometry

proof fn rounding_keeps_limit(scaled: Int, square: Int, limit: Int) {
  require square > 0, scaled.abs() <= limit * square
  claim -limit <= (scaled + square / 2).floor_div(square) <= limit
}

proof fn advance_is_short(width: Int, height: Int, x: Int, y: Int, most: Int) {
  require width != 0 or height != 0, x.abs() <= most, y.abs() <= most

  spec extent = width.abs() + height.abs()
  spec square = width * width + height * height
  claim square > 0 and ((width * x + height * y) * extent).abs() <= 2 * most * square

  prove extent * extent <= 2 * square
  mul_monotonic((width * x + height * y).abs(), most * extent, extent)
}
