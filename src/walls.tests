import random
import ./geometry { Coordinate }
import ./strokes { Stroke, model_loss, random_stroke }

// Lengths here are in meters. Only the sum of the losses matters, so they have no unit.
fn point(x: F64, y: F64) -> Point { Point { x: micrometers(x), y: micrometers(y) } }

fn micrometers(meters: F64) -> Coordinate {
  (meters * 1e6).round().to_int() else panic("a test's lengths are finite")
}

fn segment(x1: F64, y1: F64, x2: F64, y2: F64) -> Segment {
  Segment { from: point(x1, y1), to: point(x2, y2) }
}

fn wall(x1: F64, y1: F64, x2: F64, y2: F64, loss: Loss) -> Wall {
  Wall { line: segment(x1, y1, x2, y2), loss }
}

const east = segment(0, 0, 10, 0)

test "a ray pays for each wall in its way, and no other" {
  expect loss_along(east, [wall(2, -1, 2, 1, 3), wall(5, 1, 7, -1, 10)]) == 13
  expect loss_along(east, [wall(-1, -1, -1, 1, 3), wall(11, -1, 11, 1, 3)]) == 0
  expect loss_along(east, [wall(2, 1, 2, 2, 3), wall(0, 1, 10, 1, 3)]) == 0
}

test "a corner of any shape pays its greatest loss once" {
  up = wall(5, 0, 4, 1, 3)
  expect loss_along(east, [up, wall(5, 0, 4, -1, 10)]) == 10
  expect loss_along(east, [up, wall(5, 0, 6, 1, 10)]) == 10  // The ray only grazes this one.
  expect loss_along(east, [up, wall(4, -1, 6, 1, 10)]) == 10
  expect loss_along(east, [wall(4, 1, 6, -1, 12), wall(4, -1, 6, 1, 10)]) == 12
}

test "a corner is recognized despite rounding error" {
  // The ray passes through (1, 1/3), which no decimal can name.
  ray = segment(0, 0, 3, 1)
  y = each(0.3333, 0.333333, 0.3334)
  other_y = each(0.3333, 0.333333, 0.3334)
  other_x = each(0.9999, 1.0, 1.0001)
  expect loss_along(ray, [wall(1, y, 1, 5, 3), wall(other_x, other_y, 5, 0.3333, 10)]) == 10
  expect loss_along(ray, [wall(1, y, 1, 5, 3), wall(other_x, other_y, -5, 0.3333, 10)]) == 10
}

test "a ray that misses a corner by a millimeter pays for both walls or neither" {
  expect loss_along(east, [wall(5, -0.001, 4, 1, 3), wall(5, -0.001, 6, 1, 10)]) == 13
  expect loss_along(east, [wall(5, 0.001, 4, 1, 3), wall(5, 0.001, 6, 1, 10)]) == 0
}

test "a ray along a wall pays only for the walls that meet it" {
  along = wall(1, 0, 9, 0, 20)
  expect loss_along(east, [along]) == 0
  expect loss_along(east, [along, wall(3, 0, 3, 1, 3), wall(6, 0, 6, -1, 4)]) == 7
}

test "a ray along a slanted wall doesn't pay for a short piece with a rounded joint" {
  ray = segment(0, 0, 60, 20)
  (x, y) = each((30.01, 10.003333), (31.0, 10.3333), (30.000001, 10.0))
  expect loss_along(ray, [wall(30, 10, 45, 15, 5)]) == 0
  expect loss_along(ray, [wall(30, 10, x, y, 5), wall(x, y, 45, 15, 5)]) == 0
}

test "a shallow crossing pays once, even with joints beside the ray" {
  expect loss_along(east, [wall(0, -0.001, 10, 0.001, 5)]) == 5
  pieces = [
    wall(0, -0.001, 4.75, -0.00005, 5),
    wall(4.75, -0.00005, 5.25, 0.00005, 5),
    wall(5.25, 0.00005, 10, 0.001, 5),
  ]
  expect loss_along(east, pieces) == 5
}

test "a wall that's almost along a ray doesn't hide the walls that cross it" {
  // Each of these lines is within 0.1 mm of the ray from 3 m to 7 m.
  grazed = each(wall(1, -0.0002, 9, 0.0002, 3), wall(7, 0.0001, 9, 0.0002, 3))
  expect loss_along(east, [grazed]) == 3
  expect loss_along(east, [wall(3.5, -1, 3.5, 1, 12), wall(6.5, -1, 6.5, 1, 12), grazed]) == 24
}

test "a wall that a ray starts or ends on is free" {
  expect loss_along(east, [wall(0, -1, 0, 1, 3), wall(9, -1, 11, 1, 3)]) == 0
  expect loss_along(east, [wall(0.001, -1, 0.001, 1, 3), wall(9.999, -1, 9.999, 1, 4)]) == 7
  expect loss_along(segment(1, 0.333333, 1, each(-5.0, 5.0)), [wall(0, 0, 3, 1, 3)]) == 0
}

test "a wall that's drawn twice pays once, and one with no length is free" {
  expect loss_along(east, [wall(2, -1, 2, 1, 3), wall(2, 4, 2, -4, 3)]) == 3
  expect loss_along(east, [wall(2, 0, 2, 0, 3)]) == 0
  expect loss_along(segment(2, 0, 2, 0), [wall(2, -1, 2, 1, 3)]) == 0
}

test "a stretch of a wall costs what a wall between the same two points would" (seed: u64) {
  var rng = random.new(seed)
  for _ in 0..200 {
    (run, rise) = (rng.between(-9, 9), rng.between(-9, 9))
    start = rng.below(100)
    end = rng.between(start, 100)
    points = [0, start, end, 100].map(steps => Point { x: steps * run, y: steps * rise })
    step = run.abs() + rise.abs()
    stretch = Stretch { start: start * step, end: end * step }
    piece = Wall { line: Segment { from: points[0], to: points[3] }, loss: 3, stretch }
    drawn = Wall { line: Segment { from: points[1], to: points[2] }, loss: 3 }
    ends = List.filled_by(2, _ => Point { x: rng.between(-999, 999), y: rng.between(-999, 999) })
    ray = Segment { from: ends[0], to: ends[1] }
    expect piece.touch(ray) == drawn.touch(ray)
  }
}

test "the longest ray and wall don't overflow" {
  expect loss_along(segment(-1e6, -1e6, 1e6, 1e6), [wall(-1e6, 1e6, 1e6, -1e6, 3)]) == 3
}

test "a ray costs the same both ways" (ray: Segment, walls: [Wall]) {
  expect loss_along(ray, walls) == loss_along(Segment { from: ray.to, to: ray.from }, walls)
}

// The point that's `share` of the way along, on a lattice that's turned by `angle`. It's rounded to
// a micrometer, so a turned lattice has rounding error in every coordinate.
fn Stroke.point_at(self, share: F64, angle: F64) -> Point {
  x = F64(@x1) + share * F64(@x2 - @x1)
  y = F64(@y1) + share * F64(@y2 - @y1)
  point(x * angle.cos() - y * angle.sin(), x * angle.sin() + y * angle.cos())
}

fn Stroke.piece(self, start: F64, end: F64, angle: F64) -> Wall {
  Wall { line: Segment { from: @point_at(start, angle), to: @point_at(end, angle) }, loss: @loss }
}

test "matches exact fractions, however the plan is turned, cut and ordered" (seed: u64) {
  var rng = random.new(seed)
  for round in 0..100 {
    angle = if round % 2 == 0 { 0.0 } else { rng.float() * 7.0 }
    ray = random_stroke(edit rng)
    var strokes = List<Stroke>(), whole = List<Wall>(), pieces = List<Wall>()
    for _ in 0..8 {
      stroke = random_stroke(edit rng)
      joint = F64(1 + rng.below(11)) / 12.0
      strokes.push(stroke)
      whole.push(stroke.piece(0.0, 1.0, angle))
      pieces.push(stroke.piece(0.0, joint, angle))
      pieces.push(stroke.piece(1.0, joint, angle))
    }

    rng.shuffle(edit pieces)
    line = ray.piece(0.0, 1.0, angle).line
    expect loss_along(line, whole) == model_loss(ray, strokes)
    expect loss_along(line, pieces) == model_loss(ray, strokes)
  }
}

// A lattice that's shifted, stretched and turned, so that its points are exact in micrometers but
// not in four decimals. `east` is a twelfth of its step, which is from a meter to a kilometer.
data Lattice { origin: Point, east: Point }

fn random_lattice(edit rng: random.Rng) -> Lattice {
  step = F64(10).pow(3.0 * rng.float())
  angle = if rng.chance(0.2) { 0.0 } else { rng.float() * 7.0 }
  Lattice {
    origin: point(rng.float() * 1e4 - 5e3, rng.float() * 1e4 - 5e3),
    east: point(step * angle.cos() / 12.0, step * angle.sin() / 12.0),
  }
}

// The part of a stroke that's between two of its twelfths.
fn Lattice.segment(self, stroke: Stroke, start: Int, end: Int) -> Segment {
  Segment { from: @point_on(stroke, start), to: @point_on(stroke, end) }
}

fn Lattice.point_on(self, stroke: Stroke, twelfths: Int) -> Point {
  x = 12 * stroke.x1 + twelfths * (stroke.x2 - stroke.x1)
  y = 12 * stroke.y1 + twelfths * (stroke.y2 - stroke.y1)
  Point { x: @origin.x + x * @east.x - y * @east.y, y: @origin.y + x * @east.y + y * @east.x }
}

// `off_by` moves each coordinate by just that many micrometers, in a direction of its own.
type Rounding = four_decimals | off_by(Int)

fn Rounding.coordinate(self, exact: Coordinate, edit rng: random.Rng) -> Coordinate {
  match self {
    :four_decimals => (exact + 50).floor_div(100) * 100
    :off_by(error) => if rng.chance(0.5) { exact + error } else { exact - error }
  }
}

fn Rounding.segment(self, exact: Segment, edit rng: random.Rng) -> Segment {
  Segment {
    from: Point { x: @coordinate(exact.from.x, edit rng), y: @coordinate(exact.from.y, edit rng) },
    to: Point { x: @coordinate(exact.to.x, edit rng), y: @coordinate(exact.to.y, edit rng) },
  }
}

test "matches exact fractions with four decimals, and with the whole 0.1 mm of error" (seed: u64) {
  roundings: List<(Rounding, Rounding)> = [
    (:four_decimals, :four_decimals),
    (:off_by(50), :off_by(50)),  // This is the worst that four decimals can do.
    (:off_by(0), :off_by(100)),
    (:off_by(100), :off_by(0)),
  ]
  var rng = random.new(seed)
  for round in 0..100 {
    (of_ray, of_walls) = roundings[round % roundings.size]
    lattice = random_lattice(edit rng)
    ray = random_stroke(edit rng)
    var strokes = List<Stroke>(), whole = List<Wall>(), pieces = List<Wall>()
    for _ in 0..8 {
      stroke = random_stroke(edit rng)
      joint = rng.between(1, 11)
      drawn = [(0, 12), (0, joint), (12, joint)].map(((start, end)) => Wall {
        line: of_walls.segment(lattice.segment(stroke, start, end), edit rng),
        loss: stroke.loss,
      })

      strokes.push(stroke)
      whole.push(drawn[0])
      pieces.extend(drawn[1..])
    }

    rng.shuffle(edit pieces)
    line = of_ray.segment(lattice.segment(ray, 0, 12), edit rng)
    expect loss_along(line, whole) == model_loss(ray, strokes)
    expect loss_along(line, pieces) == model_loss(ray, strokes)
  }
}

// A point that's within 0.4 mm of `east`, so a wall between two of them is almost along it.
fn beside_east(edit rng: random.Rng) -> Point {
  Point { x: rng.between(0, 10_000_000), y: rng.between(-400, 400) }
}

test "walls that are a meter apart are each paid for, whatever else the ray grazes" (seed: u64) {
  var rng = random.new(seed)
  across = List.filled_by(9, at => wall(F64(at + 1), -1, F64(at + 1), 1, rng.below(20)))
  grazed = List.filled_by(rng.between(1, 4), _ => Wall {
    line: Segment { from: beside_east(edit rng), to: beside_east(edit rng) },
    loss: rng.below(20),
  })

  expect loss_along(east, across + grazed) >= across.sum(crossed => crossed.loss)
}
