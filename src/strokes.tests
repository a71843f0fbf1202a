// Helpers for tests that draw on a small lattice, where corners, overlaps and rays along walls are
// common. They call none of the program's code, so that they can't share its mistakes.
import random
import ./decibels { Loss }

pub data Stroke { x1: Int, y1: Int, x2: Int, y2: Int, loss: Loss }

pub fn random_stroke(edit rng: random.Rng) -> Stroke {
  Stroke {
    x1: rng.below(6),
    y1: rng.below(6),
    x2: rng.below(6),
    y2: rng.below(6),
    loss: rng.below(20),
  }
}

// The stroke from one of its twelfths to another, on a lattice that's twelve times as fine.
pub fn Stroke.twelfths(self, start: Int = 0, end: Int = 12) -> Stroke {
  (width, height) = (@x2 - @x1, @y2 - @y1)
  Stroke {
    x1: 12 * @x1 + start * width,
    y1: 12 * @y1 + start * height,
    x2: 12 * @x1 + end * width,
    y2: 12 * @y1 + end * height,
    loss: @loss,
  }
}

// The textbook way, with exact fractions and no tolerance: find how far along the ray each wall
// meets it, and pay the greatest loss at each of those points.
pub fn model_loss(ray: Stroke, strokes: [Stroke]) -> Int {
  var worst = Map<(Int, Int), Int>()
  for stroke in strokes {
    (ray_x, ray_y) = (ray.x2 - ray.x1, ray.y2 - ray.y1)
    (wall_x, wall_y) = (stroke.x2 - stroke.x1, stroke.y2 - stroke.y1)
    (gap_x, gap_y) = (stroke.x1 - ray.x1, stroke.y1 - ray.y1)
    determinant = ray_x * wall_y - ray_y * wall_x
    whole = determinant.abs()
    on_ray = (gap_x * wall_y - gap_y * wall_x) * determinant.sign()
    on_wall = (gap_x * ray_y - gap_y * ray_x) * determinant.sign()
    if 0 < on_ray < whole and 0 <= on_wall <= whole {
      common = on_ray.gcd(whole)
      edit loss = worst.get_or_insert((on_ray / common, whole / common), 0)
      loss = max(loss, stroke.loss)
    }
  }

  worst.values().sum()
}

// The shortest pieces that a stroke can be drawn as, from one point of the lattice to the next.
pub fn bricks(stroke: Stroke) -> List<Stroke> {
  (width, height) = (stroke.x2 - stroke.x1, stroke.y2 - stroke.y1)
  count = width.gcd(height)
  List.filled_by(count, at => {
    (x1, y1) = (stroke.x1 + width / count * at, stroke.y1 + height / count * at)
    Stroke { x1, y1, x2: x1 + width / count, y2: y1 + height / count, loss: stroke.loss }
  })
}

fn reversed(stroke: Stroke) -> Stroke {
  Stroke { ..stroke, x1: stroke.x2, y1: stroke.y2, x2: stroke.x1, y2: stroke.y1 }
}

// It's the same whichever way the brick runs.
pub fn place(brick: Stroke) -> (Int, Int, Int, Int) {
  min((brick.x1, brick.y1, brick.x2, brick.y2), (brick.x2, brick.y2, brick.x1, brick.y1))
}

// Up to `count` openings, each of which is a run of one wall's bricks.
pub fn random_openings(edit rng: random.Rng, walls: [Stroke], count: Int) -> List<Stroke> {
  var openings = List<Stroke>()
  for _ in 0..count {
    row = bricks(rng.choice(walls) else break)
    if row.is_empty() { continue }
    first = rng.below(row.size)
    last = row[rng.between(first, row.size - 1)]
    opening = Stroke { ..row[first], x2: last.x2, y2: last.y2, loss: rng.below(20) }
    openings.push(if rng.chance(0.5) { opening } else { reversed(opening) })
  }

  openings
}

// Each brick of each wall has the greatest loss of the openings that it's in, or else the wall's.
pub fn model_walls(walls: [Stroke], openings: [Stroke]) -> List<Stroke> {
  var opened = Map<(Int, Int, Int, Int), Loss>()
  for brick in openings.flat_map(opening => bricks(opening)) {
    edit loss = opened.get_or_insert(place(brick), 0)
    loss = max(loss, brick.loss)
  }

  walls
    .flat_map(wall => bricks(wall))
    .map(brick => Stroke { ..brick, loss: opened.get(place(brick)) else brick.loss })
}
