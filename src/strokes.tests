// Helpers for tests that draw on a small lattice, where corners, overlaps and rays along walls are
// common. They call none of the program's code, so that they can't share its mistakes.
import random
import ./decibels { Loss }

pub data Stroke { x1: Int, y1: Int, x2: Int, y2: Int, loss: Loss }

pub fn random_stroke(edit rng: random.Rng) -> Stroke {
  Stroke {
    x1: rng.below(6),
    y1: rng.below(6),
    x2: rng.below(6),
    y2: rng.below(6),
    loss: rng.below(20),
  }
}

// The textbook way, with exact fractions and no tolerance: find how far along the ray each wall
// meets it, and pay the greatest loss at each of those points.
pub fn model_loss(ray: Stroke, strokes: [Stroke]) -> Int {
  var worst = Map<(Int, Int), Int>()
  for stroke in strokes {
    (ray_x, ray_y) = (ray.x2 - ray.x1, ray.y2 - ray.y1)
    (wall_x, wall_y) = (stroke.x2 - stroke.x1, stroke.y2 - stroke.y1)
    (gap_x, gap_y) = (stroke.x1 - ray.x1, stroke.y1 - ray.y1)
    determinant = ray_x * wall_y - ray_y * wall_x
    whole = determinant.abs()
    on_ray = (gap_x * wall_y - gap_y * wall_x) * determinant.sign()
    on_wall = (gap_x * ray_y - gap_y * ray_x) * determinant.sign()
    if 0 < on_ray < whole and 0 <= on_wall <= whole {
      common = on_ray.gcd(whole)
      edit loss = worst.get_or_insert((on_ray / common, whole / common), 0)
      loss = max(loss, stroke.loss)
    }
  }

  worst.values().sum()
}
