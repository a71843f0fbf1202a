import random
import ./drawn_plans { plan_of }
import ./stretches { Stretch }

const smallest = """
  grid 4 0 0 2 0.5
  noise -95
  loss-at-1m 40
  loss-per-decade 30.5
  transmitter 1 -2 20 06
  """

fn mistake_in(text: Str) -> Text {
  _ = plan_of(text) catch mistake { return mistake.message }
  "no mistake"
}

test "every kind of line is read" {
  expect plan_of("{smallest}\nwall 0.30000000000000004 1e1 -0.6666666 +2 3.5") == Plan {
    grid: Grid {
      x: Axis { low: 0, high: 4_000_000, step: 500_000_000_000 },
      y: Axis { low: 0, high: 2_000_000, step: 500_000_000_000 },
    },
    noise: -95_000_000,
    path_loss: PathLoss { at_one_meter: 40_000_000, per_decade: 30_500_000 },
    transmitters: [
      Transmitter { spot: Point { x: 1_000_000, y: -2_000_000 }, power: 20_000_000, channel: 6 },
    ],
    pieces: [
      Wall {
        line: Segment {
          from: Point { x: 300_000, y: 10_000_000 },
          to: Point { x: -666_667, y: 2_000_000 },
        },
        loss: 3_500_000,
      }.uncut(),
    ],
  }
}

test "the threshold is 20 dB, unless one line gives another" {
  expect plan_of(smallest).threshold == 20_000_000
  expect plan_of("{smallest}\nusable -2.505").threshold == -2_505_000
  expect plan_of("{smallest}\nusable 10000").threshold == 10_000_000_000
  expect mistake_in("{smallest}\nusable 20\nusable 20") == "line 7: there's already a usable line"
}

test "a transmitter is fixed if its line ends with that word" {
  plan = plan_of("{smallest} # fixed\ntransmitter 1 -2 20 6 fixed# the landlord's")
  expect not plan.transmitters[0].is_fixed
  expect plan.transmitters[1] == Transmitter { ..plan.transmitters[0], is_fixed: true }
}

test "comments, spacing, line order and a Windows editor's habits change nothing" {
  lines = smallest.replace(" ", " \t").lines().reversed().join(" # note\r\n\r\n")
  expect plan_of(concat(["\u{feff}# caf", [0xe9], "\r\n", lines])) == plan_of(smallest)
}

test "a comment ends at a carriage return, and doesn't swallow the walls after it" {
  expect plan_of("{smallest}\n# walls\rwall 2 -1 2 1 10\rwall 3 -1 3 1 10\r").pieces.size == 2
}

test "any mix of line endings and comments gives the same plan and line numbers" (seed: u64) {
  var rng = random.new(seed), text = ""
  endings: List<Text> = ["\n", "\r\n", "\r"]
  plain = "{smallest}\nwall 2 -1 2 1 10\n# a note\nwall 3 -1 3 1 10"
  for line in plain.lines() {
    text.add("{line}{if rng.chance(0.5) { " # note" } else { "" }}{endings[rng.below(3)]}")
  }

  expect mistake_in("{text}door").starts_with("line 9: 'door' ")
  expect plan_of(text) == plan_of(plain)
}

test "a mistake is reported with its line" {
  (line, message) = each(
    ("wall 0 0 1 1", "expected 'wall X1 Y1 X2 Y2 DB'"),
    ("wall 0 0 1 1 3 4", "expected 'wall X1 Y1 X2 Y2 DB'"),
    ("wall 0 0 1,5 1 3", "a coordinate must be a number, not '1,5'"),
    ("wall 0 0 nan 1 3", "a coordinate must be a number, not 'nan'"),
    ("wall 0 0 1e308 1 3", "a coordinate must be from -1000000 to 1000000, not 1e308"),
    ("wall 0 0 1 1 -3", "a loss must be from 0 to 10000, not -3"),
    ("transmitter 0 0 10001 1", "a power must be from -10000 to 10000, not 10001"),
    ("transmitter 0 0 20 1.5", "'1.5' isn't a channel number"),
    ("transmitter 0 0 20 -1", "'-1' isn't a channel number"),
    ("grid 0 0 1 1 0", "the step must be from 0.000001 to 1000000, not 0"),
    ("grid 0 0 1 1 1", "there's already a grid line"),
    ("noise -90", "there's already a noise line"),
    ("loss-at-1m 1", "there's already a loss-at-1m line"),
    ("loss-per-decade 1", "there's already a loss-per-decade line"),
    ("transmitter 0 0 20 1 stuck", "expected 'transmitter X Y DBM CHANNEL [fixed]'"),
    ("transmitter 0 0 20 1 fixed fixed", "expected 'transmitter X Y DBM CHANNEL [fixed]'"),
    ("transmitter 0 0 20 fixed", "'fixed' isn't a channel number"),
    ("wall 0 0 1 1 3 fixed", "expected 'wall X1 Y1 X2 Y2 DB'"),
    ("opening 0 0 1 1", "expected 'opening X1 Y1 X2 Y2 DB'"),
    ("opening 0 0 1e7 1 3", "a coordinate must be from -1000000 to 1000000, not 1e7"),
    ("opening 0 0 1 1 -3", "a loss must be from 0 to 10000, not -3"),
    ("opening 0 0 1 1 3", "the opening doesn't lie along a wall"),
    ("opening 1 1 1 1 3", "the opening has no length"),
    ("opening 1 1 1.0001 0.9999 3", "the opening has no length"),
    ("usable", "expected 'usable DB'"),
    ("usable -10001", "a ratio must be from -10000 to 10000, not -10001"),
    (
      "door",
      "'door' isn't one of grid, noise, loss-at-1m, loss-per-decade, transmitter, wall, opening, "
        + "usable",
    ),
  )
  expect mistake_in("{smallest}\n\n{line}") == "line 7: {message}"
}

test "the ends of each range are allowed" {
  expect mistake_in("{smallest}\nwall -1e6 -1e6 1e6 1e6 10000\nwall 0 0 1 1 0") == "no mistake"
  expect mistake_in(smallest.replace("0.5\n", "0.000001\n")) == "no mistake"
}

test "a plan may have as many walls as the limit, and no more" {
  var draft = Draft {}
  for index, line in smallest.lines() { draft.add_line(line, index + 1) }
  for line_number in 6..=7 { draft.add_line("wall 0 0 1 1 3", line_number) }
  expect draft.finish(piece_limit: 2).plan.pieces.size == 2
  expect draft.finish(piece_limit: 1) fails Mistake { message: "the plan has more than 1 walls" }
}

test "the limit counts the walls that there are once the openings are cut" {
  var draft = Draft {}
  for index, line in "{smallest}\nwall 0 0 3 0 3\nopening 1 0 2 0 1".lines() {
    draft.add_line(line, index + 1)
  }

  expect draft.finish(piece_limit: 3).plan.pieces.size == 3
  expect draft.finish(piece_limit: 2) fails Mistake { message: "the plan has more than 2 walls" }
}

test "an opening is cut out of its wall as it's read, and drawn in the gap" {
  plan = plan_of(
    "{smallest}\n{each("wall 0 0 9 0 4\nopening 3 0 2 0 1", "opening 3 0 2 0 1\nwall 0 0 9 0 4")}"
  )
  whole = plan_of("{smallest}\nwall 0 0 9 0 4")
  pieces = [(0, 2, 4), (3, 9, 4), (2, 3, 1)].map(((start, end, loss)) => Piece {
    line: whole.pieces[0].line,
    loss: loss * 1_000_000,
    stretch: Stretch { start: start * 1_000_000, end: end * 1_000_000 },
  })

  expect plan == Plan { ..whole, pieces }
}

test "an opening's ends may be 0.103 mm off its wall, and no further" {
  start = "{smallest}\nwall 5 0 5 6 12\nopening"
  expect mistake_in("{start} 5.000103 -0.000103 4.999897 6.000103 2") == "no mistake"
  ends = each("5.000104 1 5 2", "5 1 4.999896 2", "5 -0.000104 5 1", "5 5 5 6.000104", "5 7 5 8")
  expect mistake_in("{start} {ends} 2") == "line 7: the opening doesn't lie along a wall"
}

test "an opening may span a joint, but not a gap, a bend or a change of loss" {
  start = "{smallest}\nopening 2 0 4 0 1\nwall 0 0 3 0 4\nwall"
  expect mistake_in("{start} {each("3 0 9 0", "9 0 2.5 0", "3.0001 0.0001 9 0")} 4") == "no mistake"
  expect mistake_in("{start} {each("3.001 0 9 0 4", "3 0 9 0.01 4", "3 0 9 0 5")}")
    == "line 6: the opening doesn't lie along a wall"
}

test "a joint changes nothing, even beside or inside an opening that's off its wall" {
  start = "{smallest}\nopening 2 0.0001 4 -0.0001 1"
  joint = each("1", "1.99995", "2", "2.00005", "3", "4.00015", "8")
  expect plan_of("{start}\nwall 9 0 {joint} 0 4\nwall 0 0 {joint} 0 4")
    == plan_of("{start}\nwall 0 0 9 0 4")
}

test "an opening can't stand in for another's wall, and the first without one is reported" {
  lines = "wall 0 0 3 0 4\nopening 1 0 3 0 4\nopening 2 0 4 0 4\nopening 2 0 4 0 4"
  expect mistake_in("{smallest}\n{lines}") == "line 8: the opening doesn't lie along a wall"
}

test "an opening isn't blamed for a mistake in its wall's line" {
  expect mistake_in("{smallest}\nopening 1 0 2 0 1\nwall 0 0 3 0")
    == "line 7: expected 'wall X1 Y1 X2 Y2 DB'"
}

test "nothing but the walls, the openings and the threshold may be left out" {
  expect mistake_in(smallest) == "no mistake"
  word = each("grid", "noise", "loss-at-1m", "loss-per-decade", "transmitter")
  expect mistake_in(smallest.replace(word, "#")).starts_with("the plan needs a line '{word} ")
}

test "a damaged plan is refused, or gives a finite ratio" (position: u16, new_byte: u8?) {
  var input = concat([smallest, "\nwall 0 -1 3 -1e0 5"])
  index = Int(position) % input.size
  if new_byte is some(byte) { input[index] = byte } else { input.truncate(index) }
  plan = plan_of(input) catch _ { return }
  expect plan.ratio_at(Point { x: 0, y: 0 }).is_finite()
}

test "a step that divides the area evenly puts every spot in place, edge to edge" (seed: u64) {
  var rng = random.new(seed)
  low = rng.between(-1_000_000_000, 1_000_000_000)
  width = rng.between(10_000, Int(10).pow(rng.between(5, 11)))
  steps = rng.between(1, 5000)
  (from, to) = (F64(low) / 1e6, F64(low + width) / 1e6)
  step = F64(width) / 1e6 / F64(steps)
  grid = plan_of(smallest.replace("4 0 0 2 0.5", "{from} {from} {to} {to} {step}")).grid
  for axis in [grid.x, grid.y] {
    expect axis.count() == steps + 1 and axis.at(steps) == low + width
    for index in 0..steps {
      // It's less than a micrometer from `width * index / steps` along.
      expect ((axis.at(index) - low) * steps - width * index).abs() < steps
    }
  }
}
