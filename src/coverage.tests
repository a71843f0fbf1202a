import ./drawn_plans { plan_of }

fn units(level: F64) -> Int {
  (level * 1e6).round().to_int() else panic("a level is finite")
}

// Each signal is a level in dBm and a channel. The noise is -90 dBm.
fn verdict_of(signals: [(F64, Int)], threshold: F64 = 20.0) -> (Int, Quality) {
  received = signals.map(((dbm, channel)) => Signal { level: units(dbm), channel })
  verdict = judge(received, units(-90.0), units(threshold))
  (verdict.server, verdict.quality)
}

test "the ratio is rounded before it's compared, and the threshold isn't" {
  expect verdict_of([(-70.004, 1)]) == (0, :usable)
  expect verdict_of([(-70.006, 1)]) == (0, :weak)
  expect verdict_of([(-69.996, 1)], threshold: 20.001) == (0, :weak)
  expect verdict_of([(-69.994, 1)], threshold: 20.001) == (0, :usable)
  expect verdict_of([(-93.004, 1)], threshold: -3.001) == (0, :usable)
  expect verdict_of([(-93.006, 1)], threshold: -3.009) == (0, :weak)
}

test "a spot is jammed only if it would be usable against the noise alone" {
  expect verdict_of([(-75.0, 1), (-70.004, 1)]) == (1, :jammed)
  expect verdict_of([(-75.0, 1), (-70.006, 1)]) == (1, :weak)
  expect verdict_of([(-75.0, 6), (-70.004, 1)]) == (1, :usable)
}

test "a tied spot goes to the worst rounded ratio, and then to the first" {
  expect verdict_of([(-50.0, 1), (-50.0, 6), (-55.0, 6)]) == (1, :jammed)
  expect verdict_of([(-60.0, 11), (-50.0, 1), (-50.0, 6)]) == (1, :usable)

  // The second is worse, but not once it's rounded.
  expect verdict_of([(-50.0, 1), (-50.0, 6), (-130.0, 6)]) == (0, :usable)

  // A weaker signal with the same rounded ratio isn't in the tie.
  expect verdict_of([(-50.001, 1), (-50.0, 6)]) == (1, :usable)
}

test "a floor that's larger than a batch has every spot counted once" {
  last = each(batch_size / 2 - 1, batch_size / 2, batch_size + 1)
  plan = plan_of(
    "grid 0 0 {last} 1 1\nnoise -20\nloss-at-1m 0\nloss-per-decade 20\ntransmitter {last} 1 0 1"
  )
  counts = Counts { usable: 3, weak: 2 * (last + 1) - 3 }
  expect measure(plan) == Coverage { served: [counts], all: counts }
}
