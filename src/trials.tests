import random
import ./drawn_plans { plan_of, random_plan }
import ./decibels

// The plain way, which works out every spot's ratio for each trial.
fn expect_exact_counts(survey: Survey, start: [Channel], trials: [Trial]) {
  expected = trials.map(trial => {
    var channels = copy start
    for move in trial { channels[move.transmitter] = move.channel }
    survey.count_usable(channels)
  })

  expect usable_by_trial(survey, zones.divide(survey), start, trials) == expected
}

fn random_trials(edit rng: random.Rng, transmitters: Int) -> List<Trial> {
  List.filled_by(20, _ => List.filled_by(rng.below(4), _ => Move {
    transmitter: rng.below(transmitters),
    channel: [1, 6, 11, 3][rng.below(4)],
  }))
}

test "each trial's count is the plain one, whatever was tried before it" (seed: u64) {
  var rng = random.new(seed)
  plan = random_plan(edit rng, rng.between(1, 9))
  expect_exact_counts(
    Survey.of(plan),
    plan.channels(),
    random_trials(edit rng, plan.transmitters.size),
  )
}

test "the counts are exact where a ratio is about halfway between two hundredths" (seed: u64) {
  var rng = random.new(seed)
  threshold = [20_000_000, 20_000_001, 0, -3_010_000, -2_999_999, 9_000_000_000][rng.below(6)]
  halfway = threshold.ceil_div(10_000) * 10_000 - 5000
  noise = [-90_000_000, -9_999_000_000][rng.below(2)]

  // One or two rivals, or the noise, are just what the first transmitter can bear, or almost.
  var levels = List.filled(4, List<decibels.Received>())
  for _ in 0..100 {
    bearable = noise + [0, 0, 200_000_000, 300_000_001][rng.below(4)]
    levels[0].push(bearable + halfway + [0, 0, 1, -1][rng.below(4)])
    for rival in 1..4 {
      levels[rival].push(
        bearable - [0, 3_010_300, 70_000_000, 100_000_000, 900_000_000][rng.below(5)]
      )
    }
  }

  survey = Survey { spots: 100, levels, noise, threshold }
  expect_exact_counts(survey, [1, 1, 6, 6], random_trials(edit rng, 4))
}

test "the counts are exact in large zones, and with every number at its limit" {
  var rng = random.new(1)
  radios = "transmitter 0 0 10000 1\ntransmitter 0 0 10000 1\ntransmitter 50 9 -10000 1"
  plan = plan_of(
    each(
      "grid 0 0 60 60 1\nnoise -90\nloss-at-1m 40\nloss-per-decade 30\nusable 6\n"
        + "transmitter 0 0 20 1\ntransmitter 60 60 20 1\ntransmitter 50 9 0 1",
      "grid -1e6 0 1e6 0 1e5\nnoise -10000\nloss-at-1m 0\nloss-per-decade 10000\nusable -10000\n{radios}",
      "grid -1e6 0 1e6 0 1e5\nnoise -10000\nloss-at-1m 10000\nloss-per-decade 0\nusable 10000\n{radios}",
    )
  )
  expect_exact_counts(Survey.of(plan), plan.channels(), random_trials(edit rng, 3))
}
