fn touch(start: Int, end: Int, loss: Loss) -> Touch { Touch { start, end, loss } }

expect total_loss([]) == 0

test "touches with a gap between them each pay" {
  expect total_loss([touch(6, 9, 3), touch(0, 5, 10)]) == 13
}

test "touches that overlap or adjoin pay the greatest loss once" {
  expect total_loss([touch(0, 5, 3), touch(0, 5, 10), touch(4, 9, 7)]) == 10
  expect total_loss([touch(0, 5, 3), touch(5, 9, 10)]) == 10
}

test "a long touch joins the short ones inside it" {
  expect total_loss([touch(0, 20, 1), touch(2, 3, 5), touch(10, 11, 4)]) == 5
}

type Position = Int where 0 <= it < 20
type Length = Int where 1 <= it <= 4

test "matches painting each position and adding up the runs" (drawn: [(Position, Length, u8)]) {
  var painted: List<Int?> = List.filled(24, none)
  for (start, length, loss) in drawn {
    for at in start..start + length { painted[at] = max(painted[at] else 0, Int(loss)) }
  }

  var expected = 0, heaviest = 0
  for paint in painted {
    if paint is some(loss) {
      heaviest = max(heaviest, loss)
    } else {
      expected += heaviest
      heaviest = 0
    }
  }

  touches = drawn.map(((start, length, loss)) => touch(start, start + length, loss))
  expect total_loss(touches) == expected
}
