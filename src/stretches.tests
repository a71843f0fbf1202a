fn stretch(start: Position, end: Position) -> Stretch { Stretch { start, end } }

test "the gaps may be nested, and in any order" {
  gaps = [stretch(6000, 7000), stretch(2000, 2500), stretch(1000, 4000), stretch(3000, 5000)]
  expect between(gaps, 9000, 100) == [stretch(0, 1000), stretch(5000, 6000), stretch(7000, 9000)]
  expect between([stretch(0, 4000), stretch(4000, 9000)], 9000, 100).is_empty()
}

test "a stub isn't left beside a gap, but a longer stretch is" {
  expect between([stretch(100, 4000), stretch(4100, 8900)], 9000, 100).is_empty()
  expect between([stretch(101, 4000), stretch(4101, 8899)], 9000, 100)
    == [stretch(0, 101), stretch(4000, 4101), stretch(8899, 9000)]
}
