// The rules that must hold however an opening is rounded. These plans crowd their walls, openings
// and rays into a fraction of a millimeter around one line, so that many are at a tolerance's edge.
import random
import ./drawn_plans { Sketch }
import ./geometry { Point, Segment }
import ./lattices { off_by }
import ./openings { Opening }
import ./walls { Wall, loss_along, uncut }

fn wall_between(from: Point, to: Point, loss: Int) -> Wall {
  Wall { line: Segment { from, to }, loss }
}

fn opening_between(ends: [Point], loss: Int) -> Opening {
  Opening { line: Segment { from: ends[0], to: ends[1] }, loss }
}

const origin = Point { x: 0, y: 0 }

fn nudged(edit rng: random.Rng, point: Point, most: Int) -> Point {
  Point { x: point.x + rng.between(-most, most), y: point.y + rng.between(-most, most) }
}

// Points that are exactly in line, so that a wall can be redrawn or made longer.
data Row { start: Point, step: Point }

fn Row.at(self, steps: Int) -> Point {
  Point { x: @start.x + steps * @step.x, y: @start.y + steps * @step.y }
}

// Each wall goes from its row's start for some number of steps.
data Tangle { sketch: Sketch, rows: List<(Row, Int)> }

fn random_tangle(edit rng: random.Rng) -> Tangle {
  var main = Row { start: origin, step: nudged(edit rng, origin, Int(10).pow(rng.between(1, 6))) }
  if rng.chance(0.3) { main.step.y = 0 }
  var sketch = Sketch { walls: [] }, rows = List<(Row, Int)>(), end = origin
  for _ in 0..rng.between(1, 6) {
    row = Row {
      start: if rng.chance(0.5) { end } else { nudged(edit rng, main.at(rng.below(30)), 150) },
      step: nudged(edit rng, main.step, [0, 2, 10, 50, 5000][rng.below(5)]),
    }

    steps = rng.between(2, [3, 30][rng.below(2)])
    end = row.at(steps)
    rows.push((row, steps))
    sketch.walls.push(wall_between(row.start, end, [7, 12, 12][rng.below(3)]))
  }

  for _ in 0..12 {
    first = rng.below(30)
    ends = [first, first + rng.between(-12, 12)].map(steps => nudged(edit rng, main.at(steps), 100))
    sketch.openings.push(opening_between(ends, rng.below(20)))
    if not sketch.is_accepted() { _ = sketch.openings.pop() }
  }

  Tangle { sketch, rows }
}

fn near_an_end(edit rng: random.Rng, sketch: Sketch) -> Point {
  lines = sketch.walls.map(wall => wall.line) + sketch.openings.map(opening => opening.line)
  line = rng.choice(lines) else panic("there's a wall")
  nudged(edit rng, if rng.chance(0.5) { line.from } else { line.to }, 250)
}

// It starts at or passes the end of a wall or an opening, and often almost runs along them.
fn random_ray(edit rng: random.Rng, sketch: Sketch) -> Segment {
  start = near_an_end(edit rng, sketch)
  aim = if rng.chance(0.3) { near_an_end(edit rng, sketch) } else { nudged(edit rng, start, 9000) }
  row = Row { start, step: Point { x: aim.x - start.x, y: aim.y - start.y } }
  Segment { from: row.at(-rng.below(3)), to: row.at(rng.between(1, 3)) }
}

// These two use floats, and none of the program's geometry.
fn distance(point: Point, line: Segment) -> F64 {
  (run, rise) = (F64(line.to.x - line.from.x), F64(line.to.y - line.from.y))
  (x, y) = (F64(point.x - line.from.x), F64(point.y - line.from.y))
  if line.from == line.to { return x.hypot(y) }
  share = ((x * run + y * rise) / (run * run + rise * rise)).clamp(0.0, 1.0)
  (x - share * run).hypot(y - share * rise)
}

fn straddles(line: Segment, other: Segment) -> Bool {
  (run, rise) = (F64(other.to.x - other.from.x), F64(other.to.y - other.from.y))
  turns = [line.from, line.to].map(
    end => run * F64(end.y - other.from.y) - rise * F64(end.x - other.from.x)
  )
  turns[0] * turns[1] < 0.0
}

fn are_a_millimeter_apart(a: Segment, b: Segment) -> Bool {
  gaps = [distance(a.from, b), distance(a.to, b), distance(b.from, a), distance(b.to, a)]
  gaps.all(gap => gap > 1000.0) and not (straddles(a, b) and straddles(b, a))
}

test "a ray that's a millimeter from every opening pays as if there were none" (seed: u64) {
  var rng = random.new(seed)
  sketch = random_tangle(edit rng).sketch
  opened = sketch.read()
  for _ in 0..300 {
    ray = random_ray(edit rng, sketch)
    if sketch.openings.all(opening => are_a_millimeter_apart(ray, opening.line)) {
      expect loss_along(ray, opened) == loss_along(ray, uncut(sketch.walls))
    }
  }
}

test "adding a wall never lowers a ray's loss, even if it makes another longer" (seed: u64) {
  var rng = random.new(seed)
  Tangle { sketch, rows } = random_tangle(edit rng)
  for at, (row, _) in rows {
    longer = wall_between(row.at(-rng.below(9)), row.at(rng.below(40)), sketch.walls[at].loss)
    sketches = [
      Sketch { ..sketch, walls: sketch.walls.filter(wall => wall != sketch.walls[at]) },
      sketch,
      Sketch { ..sketch, walls: sketch.walls + [longer] },
    ]
    plans = sketches.filter(one => one.is_accepted()).map(one => one.read())
    for _ in 0..200 {
      ray = random_ray(edit rng, sketch)
      expect plans.map(plan => loss_along(ray, plan)).is_sorted()
    }
  }
}

test "reordering walls, or redrawing them at exact joints, changes no ray's loss" (seed: u64) {
  var rng = random.new(seed), sections = List<Wall>()
  Tangle { sketch, rows } = random_tangle(edit rng)
  for at, (row, steps) in rows {
    joint = row.at(rng.between(1, steps - 1))
    sections.extend([0, steps].map(end => wall_between(row.at(end), joint, sketch.walls[at].loss)))
  }

  rng.shuffle(edit sections)
  (whole, redrawn) = (sketch.read(), Sketch { ..sketch, walls: sections }.read())
  for _ in 0..300 {
    ray = random_ray(edit rng, sketch)
    expect loss_along(ray, redrawn) == loss_along(ray, whole)
  }
}

test "an opening that's beside its wall counts as one cut by hand exactly on it" (seed: u64) {
  var rng = random.new(seed)
  row = Row { start: origin, step: Point { x: rng.between(-5, 5), y: rng.between(1, 5) } }
  [a, b, c, d] =
    [0, 1, 2, 3].map(at => row.at(200_000 * at + rng.below(199_000))) else panic("four")
  square = Point { x: -row.step.y, y: row.step.x }
  ends = [b, c].map(start => Row { start, step: square }.at(rng.between(-20, 20)))
  loss = rng.below(20)
  sketch = Sketch { walls: [wall_between(a, d, 12)], openings: [opening_between(ends, loss)] }

  by_hand = [wall_between(a, b, 12), wall_between(b, c, loss), wall_between(c, d, 12)]
  opened = sketch.read()
  for _ in 0..300 {
    ray = random_ray(edit rng, sketch)
    expect loss_along(ray, opened) == loss_along(ray, uncut(by_hand))
  }
}

// A row whose steps are a decimeter or so, in any direction.
fn random_row(edit rng: random.Rng) -> Row {
  step = Point { x: rng.between(-100_000, 100_000), y: rng.between(50_000, 100_000) }
  Row { start: origin, step: if rng.chance(0.5) { step } else { Point { x: step.y, y: step.x } } }
}

// Each coordinate is as far out as it may be, or else somewhere in between.
fn misplaced(edit rng: random.Rng, point: Point, most: Int) -> Point {
  if rng.chance(0.5) { nudged(edit rng, point, most) } else { off_by(edit rng, point, most) }
}

// It goes through the point, squarely across the row.
fn Row.ray_through(self, point: Point) -> Segment {
  across = Row { start: point, step: Point { x: -@step.y, y: @step.x } }
  Segment { from: across.at(-9), to: across.at(9) }
}

test "a ray through an opening pays for no wall that's within 0.2 mm of it" (seed: u64) {
  var rng = random.new(seed)
  row = random_row(edit rng)
  var walls: List<Wall> = [wall_between(row.at(0), row.at(30), 12)]
  for _ in 0..4 {
    start = rng.below(30)
    ends = [start, rng.between(start + 1, 30)].map(steps => misplaced(edit rng, row.at(steps), 100))
    walls.push(wall_between(ends[0], ends[1], rng.below(20)))
  }

  ends = [10, 20].map(steps => misplaced(edit rng, row.at(steps), 100))
  door = opening_between(ends, rng.below(20))
  opened = Sketch { walls, openings: [door] }.read()
  for steps in 11..20 {
    expect loss_along(row.ray_through(nudged(edit rng, row.at(steps), 30_000)), opened) == door.loss
  }
}

// Each joint is somewhere between two of the row's points, and is rounded to a micrometer.
fn Row.redrawn(self, edit rng: random.Rng, steps: Int) -> List<Wall> {
  sevenths = List.filled_by(rng.between(1, 4), _ => rng.between(1, 7 * steps - 1)).sorted()
  ends = ([0] + sevenths + [7 * steps]).map(at => Point {
    x: @start.x + (2 * at * @step.x + 7).floor_div(14),
    y: @start.y + (2 * at * @step.y + 7).floor_div(14),
  })

  List.filled_by(ends.size - 1, at => wall_between(ends[at], ends[at + 1], 12))
}

test "what's within 0.1 mm of a wall stays on it, with six-decimal joints" (seed: u64) {
  var rng = random.new(seed)
  row = random_row(edit rng)
  sections = row.redrawn(edit rng, 30)
  for steps in 0..=30 {
    from = misplaced(edit rng, row.at(steps), 100)
    across = row.ray_through(nudged(edit rng, row.at(rng.below(30)), 100_000))
    for to in [across.from, across.to] {
      expect loss_along(Segment { from, to }, uncut(sections)) == 0
      expect loss_along(Segment { from: to, to: from }, uncut(sections)) == 0
    }
  }

  first = rng.below(29)
  last = rng.between(first + 2, 30)
  ends = [first, last].map(steps => misplaced(edit rng, row.at(steps), 100))
  opened = Sketch { walls: sections, openings: [opening_between(ends, 2)] }.read()
  for steps in 0..=30 {
    if steps == first or steps == last { continue }
    expected = if first < steps < last { 2 } else { 12 }
    expect loss_along(row.ray_through(row.at(steps)), opened) == expected
  }
}
