// Compares all that the command prints with a model that's written from SPEC.md and README.md
// alone. The model works in milliwatts, and calls none of the program's code.
import random
import server/scenarios { run_command }
import ./main
import ./strokes { Stroke, model_loss, model_walls, random_openings, random_stroke }

// Places are on the strokes' lattice, and powers and losses are in halves of a decibel.
data Radio { x: Int, y: Int, power: Int, channel: Int }

data Floor {
  spacing: F64,  // meters between the lattice's points
  area: Stroke,
  step: Int,
  noise: Int,
  at_one_meter: Int,
  per_decade: Int,
  radios: List<Radio>,
  walls: List<Stroke>,
  openings: List<Stroke>,
}

// Few powers and channels make ties and interference common, and the noise is often loud enough to
// matter.
fn random_floor(edit rng: random.Rng) -> Floor {
  walls = List.filled_by(rng.below(12), _ => random_stroke(edit rng))
  count = if rng.chance(0.5) { 0 } else { rng.between(1, 6) }
  Floor {
    spacing: [0.7, 1.0, 12.3][rng.below(3)],
    area: if rng.chance(0.5) {
      random_stroke(edit rng)
    } else {
      Stroke { x1: 0, y1: 0, x2: 5, y2: 5, loss: 0 }
    },
    step: rng.between(1, 2),
    noise: rng.between(-200, -60),
    at_one_meter: rng.between(0, 90),
    per_decade: rng.between(0, 80),
    radios: List.filled_by(rng.between(1, 6), _ => Radio {
      x: rng.below(6),
      y: rng.below(6),
      power: [-7, 33, 40, 40][rng.below(4)],
      channel: [0, 1, 11][rng.below(3)],
    }),
    walls,
    openings: random_openings(edit rng, walls, count),
  }
}

fn meters_text(meters: F64) -> Text { meters.to_fixed(1).without_trailing_zeros() }

fn decibels_text(halves: Int) -> Text { (F64(halves) / 2.0).to_fixed(1) }

// The origin is inside the lattice, and not at the same place on both axes.
fn Floor.x_text(self, x: Int) -> Text { meters_text(F64(x - 2) * @spacing) }
fn Floor.y_text(self, y: Int) -> Text { meters_text(F64(y - 3) * @spacing) }

fn Floor.ends_text(self, stroke: Stroke) -> Text {
  "{@x_text(stroke.x1)} {@y_text(stroke.y1)} {@x_text(stroke.x2)} {@y_text(stroke.y2)}"
}

fn Floor.lines(self) -> List<Text> {
  var lines: List<Text> = [
    "grid {@ends_text(@area)} {meters_text(F64(@step) * @spacing)}",
    "noise {decibels_text(@noise)}",
    "loss-at-1m {decibels_text(@at_one_meter)}",
    "loss-per-decade {decibels_text(@per_decade)}",
  ]
  for radio in @radios {
    place = "{@x_text(radio.x)} {@y_text(radio.y)}"
    lines.push("transmitter {place} {decibels_text(radio.power)} {radio.channel}")
  }

  for wall in @walls {
    lines.push("wall {@ends_text(wall)} {decibels_text(wall.loss)}")
  }

  for opening in @openings {
    lines.push("opening {@ends_text(opening)} {decibels_text(opening.loss)}")
  }

  lines
}

fn linear(halves: Int) -> F64 { F64(10).pow(F64(halves) / 20.0) }

fn Floor.milliwatts(self, radio: Radio, x: Int, y: Int) -> F64 {
  meters = F64((x - radio.x).pow(2) + (y - radio.y).pow(2)).sqrt() * @spacing
  spreading = linear(@at_one_meter) * max(meters, 1.0).pow(F64(@per_decade) / 20.0)
  ray = Stroke { x1: radio.x, y1: radio.y, x2: x, y2: y, loss: 0 }
  linear(radio.power) / spreading / linear(model_loss(ray, model_walls(@walls, @openings)))
}

// A strongest radio's ratio, and what it would be against the noise alone.
data Reception { radio: Int, ratio: F64, alone: F64 }

fn Floor.receptions(self, x: Int, y: Int) -> List<Reception> {
  received = @radios.map(radio => @milliwatts(radio, x, y))
  var found = List<Reception>()
  for at, wanted in received {
    if received.any(other => other > wanted * (1.0 + 1e-12)) { continue }
    var unwanted = linear(@noise)
    for other, radio in @radios {
      if other != at and radio.channel == @radios[at].channel { unwanted += received[other] }
    }

    ratio = 10.0 * (wanted / unwanted).log10()
    found.push(Reception { radio: at, ratio, alone: 10.0 * (wanted / linear(@noise)).log10() })
  }

  found
}

fn Floor.ratio(self, x: Int, y: Int) -> F64 {
  @receptions(x, y).map(reception => reception.ratio).min() else panic("there's a radio")
}

fn samples(a: Int, b: Int, step: Int) -> List<Int> {
  var found = List<Int>()
  for at in min(a, b)..=max(a, b) by step { found.push(at) }
  found
}

// Each ratio is nudged by `nudge` decibels before it's rounded.
fn Floor.map(self, nudge: F64) -> List<List<Text>> {
  columns = samples(@area.x1, @area.x2, @step)
  var rows: List<List<Text>> = [["y/x"] + columns.map(x => @x_text(x))]
  for y in reverse samples(@area.y1, @area.y2, @step) {
    cells = columns.map(x => (@ratio(x, y) + nudge).to_fixed(2).replace("-0.00", "0.00"))
    rows.push([@y_text(y)] + cells)
  }

  rows
}

test "the printed map matches a model in milliwatts" (seed: u64) with scenarios {
  var rng = random.new(seed)
  scenarios.run(
    main.main,
    autostart: false,
    () => for _ in 0..10 {
      floor = random_floor(edit rng)
      var lines = floor.lines()
      rng.shuffle(edit lines)
      outcome = run_command("", input: lines.join("\n"))
      expect outcome.exit_code == 0 and outcome.stderr == ""

      // The program rounds each signal to a millionth of a decibel, so a ratio that's within two of
      // those of halfway between two hundredths may be printed as either.
      low = floor.map(-2e-6)
      high = floor.map(2e-6)
      printed = outcome.stdout.lines().map(line => line.split(',').list())
      expect printed.map(row => row.size) == low.map(row => row.size)
      for y, row in printed {
        for x, cell in row { expect cell == low[y][x] or cell == high[y][x] }
      }
    },
  )
}

fn rounded(ratio: F64) -> F64 { (ratio * 100.0).round() / 100.0 }

fn row_of(kinds: [Str]) -> Text {
  usable = kinds.count(kind => kind == "usable")
  weak = kinds.count(kind => kind == "weak")
  jammed = kinds.count(kind => kind == "jammed")
  if kinds.is_empty() { return "0,0,0,0," }
  tenths = usable * 1000 / kinds.size
  "{kinds.size},{usable},{weak},{jammed},{tenths / 10}.{tenths % 10}"
}

// There's none if a ratio is so near halfway between two hundredths that it may be rounded to
// either.
fn Floor.report(self, threshold: F64) -> Text? {
  var kinds = List.filled(@radios.size, List<Str>())
  for y in samples(@area.y1, @area.y2, @step) {
    for x in samples(@area.x1, @area.x2, @step) {
      tied = @receptions(x, y)
      for ratio in tied.flat_map(one => [one.ratio, one.alone]) {
        if rounded(ratio - 2e-6) != rounded(ratio + 2e-6) { return none }
      }

      worst = tied.min_by(one => (rounded(one.ratio), one.radio)) else panic("there's a radio")
      shortfall = if rounded(worst.alone) < threshold { "weak" } else { "jammed" }
      kinds[worst.radio].push(if rounded(worst.ratio) >= threshold { "usable" } else { shortfall })
    }
  }

  var report = "x,y,channel,spots,usable,weak,jammed,percent\n"
  for at, radio in @radios {
    report.add("{@x_text(radio.x)},{@y_text(radio.y)},{radio.channel},{row_of(kinds[at])}\n")
  }

  "{report}all,,,{row_of(kinds.flat_map(own => own))}\n"
}

test "the report matches the model, and agrees with the printed map" (seed: u64) with scenarios {
  var rng = random.new(seed)
  scenarios.run(
    main.main,
    autostart: false,
    () => for _ in 0..5 {
      floor = random_floor(edit rng)
      plan = floor.lines().join("\n")
      rows = run_command("", input: plan).stdout.lines().map(row => "{row}")
      cells =
        rows[1..].flat_map(row => row.split(',').list()[1..].filter_map(cell => cell.to_float()))

      // The threshold is just at, or just above, something that the map shows.
      threshold = cells[rng.below(cells.size)] + [0.0, 0.001][rng.below(2)]
      report = run_command("--report", input: "{plan}\nusable {threshold.to_fixed(3)}").stdout
      expect report.contains("\nall,,,{cells.size},{cells.count(cell => cell >= threshold)},")
      if floor.report(threshold) is some(expected) { expect report == expected }
    },
  )
}
