import random
import ./decibels { Loss }
import ./geometry { Coordinate }
import ./strokes { Stroke, random_stroke }

fn wall(x1: Coordinate, y1: Coordinate, x2: Coordinate, y2: Coordinate, loss: Loss = 4) -> Wall {
  Wall { line: Segment { from: Point { x: x1, y: y1 }, to: Point { x: x2, y: y2 } }, loss }
}

test "pieces that meet or overlap in line are one wall" {
  pieces = [wall(9, 1, 6, 2), wall(0, 4, 3, 3), wall(12, 0, 3, 3), wall(5, 5, 5, 5)]
  expect join(pieces) == [wall(0, 4, 12, 0)]
  expect join([wall(2, 9, 2, 5), wall(2, 0, 2, 5)]) == [wall(2, 0, 2, 9)]
}

test "a gap, a bend, a step aside or another loss keeps walls apart" {
  other = each(wall(6, 0, 9, 0), wall(5, 0, 9000, 1), wall(5, 1, 9, 1), wall(5, 0, 9, 0, 5))
  expect join([wall(0, 0, 5, 0), other]) == [wall(0, 0, 5, 0), other]
}

test "the longest walls don't overflow" {
  far = geometry.max_coordinate
  pieces = [wall(-far, far, 0, 1), wall(0, 1, far, 2 - far)]
  expect join(pieces) == [wall(-far, far, far, 2 - far)]
}

// The part of a stroke that's between two of its twelfths. The strokes' lattice has 0.3 mm steps,
// so that many rays are just inside or outside the tolerance.
fn Stroke.piece(self, start: Int, end: Int) -> Wall {
  (width, height) = (25 * (@x2 - @x1), 25 * (@y2 - @y1))
  (x, y) = (300 * @x1, 300 * @y1)
  wall(x + start * width, y + start * height, x + end * width, y + end * height, 1 + @loss % 2)
}

test "joining changes no ray's loss, and gives the same walls however they're drawn" (seed: u64) {
  var rng = random.new(seed), whole = List<Wall>(), pieces = List<Wall>()
  for _ in 0..20 {
    stroke = random_stroke(edit rng)
    joint = rng.between(1, 11)
    whole.push(stroke.piece(0, 12))
    pieces.extend([stroke.piece(0, joint), stroke.piece(12, joint)])
  }

  rng.shuffle(edit pieces)
  joined = join(pieces)
  expect Set.of(joined) == Set.of(join(whole))
  for _ in 0..50 {
    ray = random_stroke(edit rng).piece(-12, 24).line
    expect walls.loss_along(ray, joined) == walls.loss_along(ray, whole)
  }
}
