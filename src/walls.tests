import random
import ./lattices { Lattice, off_by, turned }
import ./shapes { in_meters }
import ./strokes { Stroke, model_loss, random_stroke }

// Lengths here are in meters. Only the sum of the losses matters, so they have no unit.
fn wall(x1: F64, y1: F64, x2: F64, y2: F64, loss: Loss) -> Wall {
  Wall { line: in_meters(x1, y1, x2, y2), loss }
}

fn cost(ray: Segment, walls: [Wall]) -> Int { loss_along(ray, uncut(walls)) }

const east = in_meters(0, 0, 10, 0)

test "a ray pays for each wall in its way, and no other" {
  expect cost(east, [wall(2, -1, 2, 1, 3), wall(5, 1, 7, -1, 10)]) == 13
  expect cost(east, [wall(-1, -1, -1, 1, 3), wall(11, -1, 11, 1, 3)]) == 0
  expect cost(east, [wall(2, 1, 2, 2, 3), wall(0, 1, 10, 1, 3)]) == 0
}

test "a corner of any shape pays its greatest loss once" {
  up = wall(5, 0, 4, 1, 3)
  expect cost(east, [up, wall(5, 0, 4, -1, 10)]) == 10
  expect cost(east, [up, wall(5, 0, 6, 1, 10)]) == 10  // The ray only grazes this one.
  expect cost(east, [up, wall(4, -1, 6, 1, 10)]) == 10
  expect cost(east, [wall(4, 1, 6, -1, 12), wall(4, -1, 6, 1, 10)]) == 12
}

test "a corner is recognized despite rounding error" {
  // The ray passes through (1, 1/3), which no decimal can name.
  ray = in_meters(0, 0, 3, 1)
  y = each(0.3333, 0.333333, 0.3334)
  other_y = each(0.3333, 0.333333, 0.3334)
  other_x = each(0.9999, 1.0, 1.0001)
  expect cost(ray, [wall(1, y, 1, 5, 3), wall(other_x, other_y, 5, 0.3333, 10)]) == 10
  expect cost(ray, [wall(1, y, 1, 5, 3), wall(other_x, other_y, -5, 0.3333, 10)]) == 10
}

test "a ray that misses a corner by a millimeter pays for both walls or neither" {
  expect cost(east, [wall(5, -0.001, 4, 1, 3), wall(5, -0.001, 6, 1, 10)]) == 13
  expect cost(east, [wall(5, 0.001, 4, 1, 3), wall(5, 0.001, 6, 1, 10)]) == 0
}

test "a ray along a wall pays only for the walls that meet it" {
  along = wall(1, 0, 9, 0, 20)
  expect cost(east, [along]) == 0
  expect cost(east, [along, wall(3, 0, 3, 1, 3), wall(6, 0, 6, -1, 4)]) == 7
}

test "a ray along a slanted wall doesn't pay for a short section with a rounded joint" {
  ray = in_meters(0, 0, 60, 20)
  (x, y) = each((30.01, 10.003333), (31.0, 10.3333), (30.000001, 10.0))
  expect cost(ray, [wall(30, 10, 45, 15, 5)]) == 0
  expect cost(ray, [wall(30, 10, x, y, 5), wall(x, y, 45, 15, 5)]) == 0
}

test "a shallow crossing pays once, even with joints beside the ray" {
  expect cost(east, [wall(0, -0.001, 10, 0.001, 5)]) == 5
  sections = [
    wall(0, -0.001, 4.75, -0.00005, 5),
    wall(4.75, -0.00005, 5.25, 0.00005, 5),
    wall(5.25, 0.00005, 10, 0.001, 5),
  ]
  expect cost(east, sections) == 5
}

test "a wall that's almost along a ray doesn't hide the walls that cross it" {
  // Each of these lines is within 0.1 mm of the ray from 3 m to 7 m.
  grazed = each(wall(1, -0.0002, 9, 0.0002, 3), wall(7, 0.0001, 9, 0.0002, 3))
  expect cost(east, [grazed]) == 3
  expect cost(east, [wall(3.5, -1, 3.5, 1, 12), wall(6.5, -1, 6.5, 1, 12), grazed]) == 24
}

test "a wall that a ray starts or ends on is free" {
  expect cost(east, [wall(0, -1, 0, 1, 3), wall(9, -1, 11, 1, 3)]) == 0
  expect cost(east, [wall(0.001, -1, 0.001, 1, 3), wall(9.999, -1, 9.999, 1, 4)]) == 7
  expect cost(in_meters(1, 0.333333, 1, each(-5.0, 5.0)), [wall(0, 0, 3, 1, 3)]) == 0
}

test "a wall that's drawn twice pays once, and one with no length is free" {
  expect cost(east, [wall(2, -1, 2, 1, 3), wall(2, 4, 2, -4, 3)]) == 3
  expect cost(east, [wall(2, 0, 2, 0, 3)]) == 0
  expect cost(in_meters(2, 0, 2, 0), [wall(2, -1, 2, 1, 3)]) == 0
}

test "a stretch of a wall costs what a wall between the same two points would" (seed: u64) {
  var rng = random.new(seed)
  for _ in 0..200 {
    (run, rise) = (rng.between(-9, 9), rng.between(-9, 9))
    start = rng.below(100)
    end = rng.between(start, 100)
    points = [0, start, end, 100].map(steps => Point { x: steps * run, y: steps * rise })
    step = run.abs() + rise.abs()
    stretch = Stretch { start: start * step, end: end * step }
    piece = Piece { line: Segment { from: points[0], to: points[3] }, loss: 3, stretch }
    drawn = Wall { line: Segment { from: points[1], to: points[2] }, loss: 3 }
    ends = List.filled_by(2, _ => Point { x: rng.between(-999, 999), y: rng.between(-999, 999) })
    ray = Segment { from: ends[0], to: ends[1] }
    expect piece.touch(ray) == drawn.uncut().touch(ray)
  }
}

test "the longest ray and wall don't overflow" {
  expect cost(in_meters(-1e6, -1e6, 1e6, 1e6), [wall(-1e6, 1e6, 1e6, -1e6, 3)]) == 3
}

test "a ray costs the same both ways" (ray: Segment, walls: [Wall], pieces: [Piece]) {
  all = uncut(walls) + pieces
  expect loss_along(ray, all) == loss_along(Segment { from: ray.to, to: ray.from }, all)
}

// Eight walls and a ray cost what the model says, whether each wall is drawn whole or in two. Each
// coordinate of the ray, and of the walls, is first moved by that many micrometers.
fn expect_model_loss(edit rng: random.Rng, lattice: Lattice, ray_error: Int, wall_error: Int) {
  var strokes = List<Stroke>(), whole = List<Wall>(), redrawn = List<Wall>()
  for _ in 0..8 {
    stroke = random_stroke(edit rng)
    joint = rng.between(1, 11)
    drawn = [(0, 12), (0, joint), (12, joint)].map(((start, end)) => Wall {
      line: with_error(edit rng, lattice.line(stroke.twelfths(start, end)), wall_error),
      loss: stroke.loss,
    })

    strokes.push(stroke)
    whole.push(drawn[0])
    redrawn.extend(drawn[1..])
  }

  rng.shuffle(edit redrawn)
  ray = random_stroke(edit rng)
  line = with_error(edit rng, lattice.line(ray.twelfths()), ray_error)
  expect cost(line, whole) == model_loss(ray, strokes)
  expect cost(line, redrawn) == model_loss(ray, strokes)
}

fn with_error(edit rng: random.Rng, line: Segment, error: Int) -> Segment {
  Segment { from: off_by(edit rng, line.from, error), to: off_by(edit rng, line.to, error) }
}

// A turned lattice has rounding error in every coordinate.
test "matches exact fractions, however the plan is turned, cut and ordered" (seed: u64) {
  var rng = random.new(seed)
  for round in 0..100 {
    angle = if round % 2 == 0 { 0.0 } else { rng.float() * 7.0 }
    expect_model_loss(edit rng, turned(angle, 1.0), 0, 0)
  }
}

// It's shifted, turned and from a meter to a kilometer in scale. Its points are exact in
// micrometers, but not in four decimals.
fn exact_lattice(edit rng: random.Rng) -> Lattice {
  angle = if rng.chance(0.2) { 0.0 } else { rng.float() * 7.0 }
  (run, rise) = turned(angle, F64(10).pow(3.0 * rng.float())).step
  shifts = List.filled_by(2, _ => F64(rng.between(-5_000_000_000, 5_000_000_000)))
  Lattice { origin: (shifts[0], shifts[1]), step: (run.round(), rise.round()) }
}

test "matches exact fractions with four decimals, and with the whole 0.1 mm of error" (seed: u64) {
  // 50 micrometers on both is the worst that four decimals can do.
  roundings = [(4, 0, 0), (6, 50, 50), (6, 0, 100), (6, 100, 0)]
  var rng = random.new(seed)
  for round in 0..100 {
    (decimals, ray_error, wall_error) = roundings[round % roundings.size]
    lattice = Lattice { ..exact_lattice(edit rng), decimals }
    expect_model_loss(edit rng, lattice, ray_error, wall_error)
  }
}

// A point that's within 0.4 mm of `east`, so a wall between two of them is almost along it.
fn beside_east(edit rng: random.Rng) -> Point {
  Point { x: rng.between(0, 10_000_000), y: rng.between(-400, 400) }
}

test "walls that are a meter apart are each paid for, whatever else the ray grazes" (seed: u64) {
  var rng = random.new(seed)
  across = List.filled_by(9, at => wall(F64(at + 1), -1, F64(at + 1), 1, rng.below(20)))
  grazed = List.filled_by(rng.between(1, 4), _ => Wall {
    line: Segment { from: beside_east(edit rng), to: beside_east(edit rng) },
    loss: rng.below(20),
  })

  expect cost(east, across + grazed) >= across.sum(crossed => crossed.loss)
}
