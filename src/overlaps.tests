import ./geometry { Coordinate }

fn segment(x1: Coordinate, y1: Coordinate, x2: Coordinate, y2: Coordinate) -> Segment {
  Segment { from: Point { x: x1, y: y1 }, to: Point { x: x2, y: y2 } }
}

fn east(from: Coordinate, to: Coordinate) -> Segment { segment(from, 0, to, 0) }

const whole = east(0, 9000)

test "segments overlap where they run together, whichever way the other is drawn" {
  expect overlap(whole, each(east(1000, 2000), east(2000, 1000))) == east(1000, 2000)
  expect overlap(whole, east(12_000, 8000)) == east(8000, 9000)
  expect overlap(east(2000, 1000), whole) == east(2000, 1000)
  expect overlap(whole, segment(1000, 100, 2000, -100)) == segment(1000, 100, 2000, -100)
}

test "segments that only meet, cross or pass don't overlap" {
  other = each(
    east(9000, 12_000),
    east(8900, 12_000),
    segment(100, -100, 100, 5000),
    segment(4000, -5000, 4000, 5000),
    segment(1000, 0, 2000, 104),
    segment(1000, 104, 2000, 104),
  )
  expect overlap(whole, other) is none and overlap(other, whole) is none
}

test "what's uncovered is between the covers, which may be nested and in any order" {
  covers = [east(7000, 6000), east(2000, 2500), east(1000, 4000), east(3000, 5000)]
  expect uncovered(whole, covers) == [east(0, 1000), east(5000, 6000), east(7000, 9000)]
  expect uncovered(whole, [east(-1000, 4000), east(4000, 9000)]).is_empty()
}

test "a stub of 0.103 mm isn't left beside a cover, but a longer one is" {
  expect uncovered(whole, [east(103, 4000), east(4103, 8897)]).is_empty()
  expect uncovered(whole, [east(104, 4000), east(4104, 8896)])
    == [east(0, 104), east(4000, 4104), east(8896, 9000)]
}

test "a segment that nothing covers is left whole, however short it is" {
  line = east(0, each(0, 50, 9000))
  expect uncovered(line, [segment(0, -5000, 0, 5000)]) == [line]
}

test "the order of the covers doesn't settle a tie" {
  (above, below) = (segment(1000, 50, 2000, 50), segment(1000, -50, 2000, -50))
  expect uncovered(whole, [above, below]) == uncovered(whole, [below, above])
}

test "the longest segment doesn't overflow" {
  far = geometry.max_coordinate
  expect uncovered(segment(-far, far, far, -far), [segment(far, -far, 0, 0)])
    == [segment(-far, far, 0, 0)]
}
