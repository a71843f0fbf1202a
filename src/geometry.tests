import ./shapes { segment }

test "a point is on a line up to 0.103 mm away, and no further" {
  east = segment(0, 0, 1_000_000, 0)
  expect east.side(Point { x: 5_000_000, y: 104 }) == :left
  expect east.side(Point { x: 5_000_000, y: 103 }) == :on
  expect east.side(Point { x: 5_000_000, y: -103 }) == :on
  expect east.side(Point { x: 5_000_000, y: -104 }) == :right
}

type Nudge = Int where -103 <= it <= 103

test "a point on any line stays on it when it's nudged" (x: i16, y: i16, dx: Nudge, dy: Nudge) {
  expect segment(0, 0, x, y).side(Point { x: Int(x) * 7 + dx, y: Int(y) * 7 + dy }) == :on
}

test "a segment holds a point up to 0.103 mm past its ends, and no further" {
  (x, y) = each((1, 0), (0, -1), (-1, 1))
  line = segment(0, 0, 5000 * x, 5000 * y)
  for along in [-104, -103, 2500, 5103, 5104] {
    expect line.holds(Point { x: along * x, y: along * y }) == (-103 <= along <= 5103)
  }

  expect not segment(0, 0, 5000, 5000).holds(Point { x: 2000, y: 2207 })
}

test "a line separates only points that are clear of it on both sides" {
  north = segment(0, 0, 0, 1000)
  west = Point { x: -500, y: 9000 }
  east = Point { x: 500, y: 0 }
  expect north.separates(west, east) and north.separates(east, west)
  expect not north.separates(west, west)
  expect not north.separates(west, Point { x: 50, y: 0 })
  expect not segment(0, 0, 0, 0).separates(west, east)
}

test "the farthest points don't overflow" {
  far = max_coordinate
  expect segment(-far, -far, far, far).side(Point { x: -far, y: far }) == :left
  expect segment(-far, 0, far, 0).length_in_meters() == 2_000_000.0
}

expect segment(1_000_000, 0, 4_000_000, -4_000_000).length_in_meters() == 5.0
