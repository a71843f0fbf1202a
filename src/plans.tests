const decibel = decibels.units_per_decibel

fn point(x: Int, y: Int) -> Point { Point { x: x * 1_000_000, y: y * 1_000_000 } }

test "an axis includes its end only if a step lands on it" {
  exact = Axis { low: -10, high: 20, step: 10 * picometers_per_micrometer }
  expect exact.count() == 4 and exact.at(0) == -10 and exact.at(3) == 20
  expect Axis { ..exact, high: 19 }.count() == 3
  expect Axis { ..exact, high: -10 }.count() == 1
}

test "a wall weakens the signal on one side and the interference on the other" {
  origin = Axis { low: 0, high: 0, step: picometers_per_micrometer }
  wall = walls.Wall { line: Segment { from: point(5, -1), to: point(5, 1) }, loss: 7 * decibel }
  plan = Plan {
    grid: Grid { x: origin, y: origin },
    noise: -200 * decibel,
    path_loss: PathLoss { at_one_meter: 40 * decibel, per_decade: 20 * decibel },
    transmitters: [
      Transmitter { spot: point(0, 0), power: 20 * decibel, channel: 1 },
      Transmitter { spot: point(11, 0), power: 15 * decibel, channel: 1 },
    ],
    pieces: [wall.uncut()],
  }

  expect plan.ratio_at(point(1, 0)).to_fixed(2) == "32.00"   // -20 dBm against -52 dBm
  expect plan.ratio_at(point(10, 0)).to_fixed(2) == "22.00"  // -25 dBm against -47 dBm
}

test "any plan gives a finite ratio at any spot" (plan: Plan, spot: Point) {
  expect plan.ratio_at(spot).is_finite()
}
