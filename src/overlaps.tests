import ./geometry { Coordinate }
import ./shapes { segment }

fn east(from: Coordinate, to: Coordinate) -> Segment { segment(from, 0, to, 0) }

const whole = east(0, 9000)

test "segments overlap where they run together, whichever way the other is drawn" {
  expect overlap(whole, each(east(1000, 2000), east(2000, 1000))) == east(1000, 2000)
  expect overlap(whole, east(12_000, 8000)) == east(8000, 9000)
  expect overlap(east(2000, 1000), whole) == east(2000, 1000)
  expect overlap(whole, segment(1000, 100, 2000, -100)) == segment(1000, 100, 2000, -100)
}

test "segments that only meet, cross or pass don't overlap" {
  other = each(
    east(9000, 12_000),
    east(8900, 12_000),
    segment(100, -100, 100, 5000),
    segment(4000, -5000, 4000, 5000),
    segment(1000, 0, 2000, 104),
    segment(1000, 104, 2000, 104),
  )
  expect overlap(whole, other) is none and overlap(other, whole) is none
}

test "the covers may be nested and in any order, but every gap between them has to be filled" {
  covers: List<Segment> = [east(7000, 6000), east(2000, 2500), east(1000, 4000), east(3000, 5000)]
  var fillers: List<Segment> = [east(0, 1000), east(5000, 6000), east(7000, 9000)]
  expect is_covered(whole, covers + fillers)
  _ = fillers.remove(each(0..3))
  expect not is_covered(whole, covers + fillers)
  expect is_covered(whole, [east(-1000, 4000), east(4000, 9000)])
}

test "a gap of 0.103 mm is forgiven, but a longer one isn't" {
  expect is_covered(whole, [east(103, 4000), east(4103, 8897)])
  (start, middle, end) = each((104, 4103, 8897), (103, 4104, 8897), (103, 4103, 8896))
  expect not is_covered(whole, [east(start, 4000), east(middle, end)])
}

test "a segment that nothing runs along isn't covered, however short it is" {
  expect not is_covered(east(0, each(0, 50, 9000)), [segment(0, -5000, 0, 5000)])
}

test "the order of the covers doesn't settle a tie" {
  // These end at one position, and the rest of the wall is close to just one of them.
  (above, below) = (segment(0, 100, 2000, 100), segment(0, -100, 2000, -100))
  y = each(100, -100)
  rest = segment(2050, y, 9000, y)
  expect is_covered(whole, each([above, below, rest], [rest, below, above])) == (y == 100)
}

test "the longest segment doesn't overflow" {
  far = geometry.max_coordinate
  (line, half) = (segment(-far, far, far, -far), segment(far, -far, 0, 0))
  expect not is_covered(line, [half])
  expect is_covered(line, [half, segment(-far, far, 0, 0)])
}
