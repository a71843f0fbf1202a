fn touch(start: Int, end: Int, loss: Loss) -> Touch { Touch { start, end, loss } }

expect total_loss([]) == 0

test "touches with a gap between them each pay" {
  expect total_loss([touch(6, 9, 3), touch(0, 5, 10)]) == 13
}

test "touches that overlap or adjoin pay the greatest loss once" {
  expect total_loss([touch(0, 5, 3), touch(0, 5, 10), touch(4, 9, 7)]) == 10
  expect total_loss([touch(0, 5, 3), touch(5, 9, 10)]) == 10
}

test "a long touch doesn't join the short ones inside it" {
  expect total_loss([touch(0, 20, 1), touch(2, 3, 5), touch(10, 11, 4)]) == 9
  expect total_loss([touch(0, 20, 12), touch(2, 3, 5), touch(10, 11, 4)]) == 12
}

type Position = Int where 0 <= it < 20
type Length = Int where 1 <= it <= 4

// Tries each touch both charged and not, in the order given. Charging one rules out all that meet
// it.
fn dearest_choice(touches: [Touch]) -> Int {
  first = touches.first() else return 0
  apart = touches[1..].filter(other => other.end < first.start or first.end < other.start)
  max(dearest_choice(touches[1..]), first.loss + dearest_choice(apart))
}

test "matches trying every choice of touches that are apart" (drawn: [(Position, Length, u8)]) {
  touches = drawn.map(((start, length, loss)) => touch(start, start + length, loss))
  expect total_loss(touches) == dearest_choice(touches)
}
