// These read whole plans, since reading is what joins the walls and cuts the openings.
import random
import ./drawn_plans { Sketch, read_pieces }
import ./geometry { Point }
import ./lattices { Lattice, turned }
import ./mistakes { Mistake }
import ./strokes { Stroke, bricks, model_loss, model_walls, place, random_openings, random_stroke }

// What the ray pays, in decibels, as it goes north from (x, -1) to (x, 1).
fn loss_at(micrometers: Int, lines: [Text]) -> Int {
  from = Point { x: micrometers, y: -1_000_000 }
  walls.loss_along(Segment { from, to: Point { ..from, y: 1_000_000 } }, read_pieces(lines))
    / 1_000_000
}

test "a ray at an opening's end pays the greater loss, but only if the wall goes on" {
  lines: List<Text> = ["wall 0 0 9 0 12", "opening {each("0", "0.0001", "-0.0001")} 0 2 0 3"]
  expect [0, 1_999_896, 1_999_897, 2_000_103].map(x => loss_at(x, lines)) == [3, 3, 12, 12]
  expect loss_at(2_000_000, lines + ["opening 2 0 4 0 5"]) == 5
}

test "an opening ends at its wall's nearest point, and not where it's written" {
  lines: List<Text> = ["wall -0.5 -0.5 0.5 0.5 12", "opening 0.0001 -0.0001 0.3 0.3 3"]
  expect [-200, 0, 100, 200].map(x => loss_at(x, lines)) == [12, 12, 12, 3]
}

test "a wall that meets or crosses an opening is still paid for" {
  other: Text = each("wall 3 0 4 5 7", "wall 2 -1 4 1 7", "wall 3 0.0001 9 0.1 7")
  expect loss_at(3_000_000, ["wall 0 0 9 0 12", "opening 2 0 4 0 1", other]) == 7
}

test "an opening opens a copy that covers only part of it, but not the other skin of a double wall" {
  lines: List<Text> = ["wall 0 0 9 0 12", "opening 2 0 4 0 1"]
  expect loss_at(3_500_000, lines + ["wall 3 0 9 0 20"]) == 1
  expect loss_at(3_500_000, lines + ["wall 0 0.001 9 0.001 20"]) == 21
}

test "a wall that crosses an opening at a very shallow angle isn't opened" {
  expect loss_at(3_000_000, ["wall 0 0 9 0 12", "opening 2 0 4 0 1", "wall 0 -0.003 6 0.003 7"])
    == 7
}

test "a tiny section of wall is opened, however rounding has turned it" {
  joint = each("3.00005 0.000001", "3.002 0.0001", "3.0001 0.0001")
  lines: List<Text> = [
    "wall 0 0 3 0 12",
    "wall 3 0 {joint} 12",
    "wall {joint} 9 0 12",
    "opening 2 0 4 0 1",
  ]
  for x in 2_999_800..3_002_200 by 25 { expect loss_at(x, lines) == 1 }
}

test "a tiny opening opens its wall, however rounding has turned it" {
  expect loss_at(3_000_500, ["wall 0 0 9 0 12", "opening 3 0.0001 3.001 -0.0001 1"]) == 1
}

test "a ray along a steel door pays only for the wall that meets it" {
  ray = Segment { from: Point { x: 0, y: each(0, 50) }, to: Point { x: 9_000_000, y: 0 } }
  opened = read_pieces(["wall 0 0 9 0 12", "opening 2 0 4 0 30", "wall 3 0 9 0.2 7"])
  expect walls.loss_along(ray, opened) == 7_000_000
}

test "the longest wall and opening don't overflow" {
  expect loss_at(0, ["wall -1e6 -1e6 1e6 1e6 12", "opening 1e6 1e6 -999999 -999999 1"]) == 1
}

fn random_lattice(edit rng: random.Rng) -> Lattice {
  angle = if rng.chance(0.3) { 0.0 } else { rng.float() * 7.0 }
  Lattice { ..turned(angle, F64(10).pow(2.0 * rng.float())), decimals: [4, 6][rng.below(2)] }
}

// It's counted in twelfths, so that it has many bricks.
fn random_wall(edit rng: random.Rng) -> Stroke { random_stroke(edit rng).twelfths() }

// Half of the walls are drawn in two.
fn draw(edit rng: random.Rng, lattice: Lattice, strokes: [Stroke], openings: [Stroke]) -> Sketch {
  var drawn = List<Stroke>()
  for stroke in strokes {
    if rng.chance(0.5) and rng.choice(bricks(stroke)) is some(brick) {
      drawn.push(Stroke { ..stroke, x2: brick.x1, y2: brick.y1 })
      drawn.push(Stroke { ..stroke, x1: brick.x1, y1: brick.y1 })
    } else {
      drawn.push(stroke)
    }
  }

  Sketch {
    walls: drawn.map(stroke => lattice.wall(stroke)),
    openings: openings.map(stroke => Opening { line: lattice.line(stroke), loss: stroke.loss }),
  }
}

fn passes_an_end(ray: Stroke, opening: Stroke) -> Bool {
  ends = [(opening.x1, opening.y1), (opening.x2, opening.y2)]
  ends.any(((x, y)) => (x - ray.x1) * (ray.y2 - ray.y1) == (y - ray.y1) * (ray.x2 - ray.x1))
}

test "rays pay as in the model, however the plan is turned, rounded, cut and ordered" (seed: u64) {
  var rng = random.new(seed)
  lattice = random_lattice(edit rng)
  var strokes = List.filled_by(8, _ => random_wall(edit rng))
  copies = random_openings(edit rng, strokes, 3)
  strokes.extend(copies)
  openings = random_openings(edit rng, strokes, 8)

  var lines = draw(edit rng, lattice, strokes, openings).lines()
  rng.shuffle(edit lines)
  opened = read_pieces(lines)
  expected = model_walls(strokes, openings)
  for _ in 0..40 {
    ray = random_wall(edit rng)

    // An opening's end has its wall's rounding as well as its own, which leaves none for the ray.
    decimals = if openings.any(opening => passes_an_end(ray, opening)) {
      6
    } else {
      lattice.decimals
    }

    line = Lattice { ..lattice, decimals }.line(ray)
    expect walls.loss_along(line, opened) == model_loss(ray, expected)
  }
}

test "an opening is accepted just when walls of one loss have all of its bricks" (seed: u64) {
  var rng = random.new(seed)
  for _ in 0..20 {
    lattice = random_lattice(edit rng)
    whole = random_wall(edit rng)
    opening = random_openings(edit rng, [whole], 1).pop() else continue
    strokes = random_openings(edit rng, [whole], 5).map(run => Stroke { ..run, loss: run.loss % 2 })
    is_along = [0, 1].any(loss => {
      built = strokes.filter(stroke => stroke.loss == loss).flat_map(stroke => bricks(stroke))
      bricks(opening).all(brick => built.any(other => place(other) == place(brick)))
    })

    lines = draw(edit rng, lattice, strokes, [opening]).lines()
    if is_along { _ = read_pieces(lines) } else { expect read_pieces(lines) fails Mistake { .. } }
  }
}
