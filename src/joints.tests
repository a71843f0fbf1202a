import random
import ./decibels { Loss }
import ./geometry { Coordinate }
import ./lattices { Lattice }
import ./shapes { segment }
import ./strokes { Stroke, random_stroke }
import ./walls { loss_along, uncut }

fn wall(x1: Coordinate, y1: Coordinate, x2: Coordinate, y2: Coordinate, loss: Loss = 4) -> Wall {
  Wall { line: segment(x1, y1, x2, y2), loss }
}

test "sections that meet or overlap in line are one wall" {
  sections = [wall(9, 1, 6, 2), wall(0, 4, 3, 3), wall(12, 0, 3, 3), wall(5, 5, 5, 5)]
  expect join(sections) == [wall(0, 4, 12, 0)]
  expect join([wall(2, 9, 2, 5), wall(2, 0, 2, 5)]) == [wall(2, 0, 2, 9)]
}

test "a gap, a bend, a step aside or another loss keeps walls apart" {
  other = each(wall(6, 0, 9, 0), wall(5, 0, 9000, 1), wall(5, 1, 9, 1), wall(5, 0, 9, 0, 5))
  expect join([wall(0, 0, 5, 0), other]) == [wall(0, 0, 5, 0), other]
}

test "the longest walls don't overflow" {
  far = geometry.max_coordinate
  sections = [wall(-far, far, 0, 1), wall(0, 1, far, 2 - far)]
  expect join(sections) == [wall(-far, far, far, 2 - far)]
}

// The strokes' points are 0.3 mm apart, so that many rays are just inside or outside the tolerance.
const fine = Lattice { step: (25.0, 0.0) }

test "joining changes no ray's loss, and gives the same walls however they're drawn" (seed: u64) {
  var rng = random.new(seed), whole = List<Wall>(), sections = List<Wall>()
  for _ in 0..20 {
    stroke = Stroke { ..random_stroke(edit rng), loss: rng.between(1, 2) }
    joint = rng.between(1, 11)
    whole.push(fine.wall(stroke.twelfths()))
    sections.extend([fine.wall(stroke.twelfths(0, joint)), fine.wall(stroke.twelfths(12, joint))])
  }

  rng.shuffle(edit sections)
  joined = join(sections)
  expect Set.of(joined) == Set.of(join(whole))
  for _ in 0..50 {
    ray = fine.line(random_stroke(edit rng).twelfths(-12, 24))
    expect loss_along(ray, uncut(joined)) == loss_along(ray, uncut(whole))
  }
}
