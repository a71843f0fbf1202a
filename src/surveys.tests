import ./drawn_plans { plan_of }

fn plan_with(grid: Str, transmitters: Int) -> Plan {
  lines = "transmitter 0 0 0 1 fixed\n".repeat(transmitters)
  plan_of("grid {grid}\nnoise -90\nloss-at-1m 40\nloss-per-decade 20\n{lines}")
}

test "spots times transmitters may come to 20 million, and no more" {
  expect count_spots(plan_with("1 1 2000 5000 1", 2)) == 10_000_000
  expect count_spots(plan_with("0 0 666666.5 0 0.1", 3)) == 6_666_666

  // The last has more spots than an Int can count.
  (grid, transmitters) =
    each(("0 0 666666.6 0 0.1", 3), ("0 0 1e6 0 0.05", 1), ("-1e6 -1e6 1e6 1e6 1e-6", 1))
  expect count_spots(plan_with(grid, transmitters)) fails Mistake { .. }
}

test "a survey counts the spots that the report would, on any channels" {
  plan = plan_of("""
    grid 0 0 9 4 1
    noise -70
    loss-at-1m 40
    loss-per-decade 30
    usable 12
    transmitter 0 0 0 1
    transmitter 8 3 3 1
    transmitter 4 4 0 1
    wall 5 0 5 3 6
    """)
  channels: List<Channel> = [1, each(1, 6), each(1, 6, 11)]
  expect Survey.of(plan).count_usable(channels)
    == coverage.measure(plan.with_channels(channels)).all.usable
}
