// The choices are judged by the report, which shares neither the survey nor the search.
import random
import ./drawn_plans { plan_of, random_plan }

fn list_of(text: Str) -> ChannelList { ChannelList.read(text) else panic("the list is right") }

fn random_list(edit rng: random.Rng) -> ChannelList {
  list_of(["6", "6,1", "11,1,6", "11,1,6", "0,1,6,11"][rng.below(5)])
}

fn usable_on(plan: Plan, channels: [Channel]) -> Int {
  coverage.measure(plan.with_channels(channels)).all.usable
}

fn every_choice(plan: Plan, list: ChannelList) -> List<List<Channel>> {
  var choices: List<List<Channel>> = [[]]
  for transmitter in plan.transmitters {
    options: List<Channel> = if transmitter.is_fixed {
      [transmitter.channel]
    } else {
      list.ascending
    }

    choices = choices.flat_map(choice => options.map(channel => choice + [channel]))
  }

  choices
}

test "the most usable spots win, then the fewest changes, then the lowest channels" (seed: u64) {
  var rng = random.new(seed)
  plan = random_plan(edit rng, rng.between(1, 5))
  list = random_list(edit rng)
  ranked = every_choice(plan, list).map(choice => {
    var changes = 0
    for at, channel in plan.channels() {
      if choice[at] != channel { changes += 1 }
    }

    (-usable_on(plan, choice), changes, choice)
  })

  // There are just as many choices as the limit allows.
  expect choose(plan, list, choice_limit: ranked.size) == ranked.sorted()[0].2
}

test "with exactly 100,000 choices, they're all tried" {
  var text = "grid 0 0 8 0 2\nnoise -95\nloss-at-1m 40\nloss-per-decade 20\n"
  for at in 0..5 { text.add("transmitter {2 * at} 1 20 1\n") }
  plan = plan_of(text)
  list = list_of("1,2,3,4,5,6,7,8,9,10")
  expect choose(plan, list) == [1, 2, 3, 4, 5]
  expect choose(plan, list, choice_limit: 99_999) != [1, 2, 3, 4, 5]
}

fn expect_no_gain_nearby(plan: Plan, list: ChannelList, chosen: [Channel]) {
  usable = usable_on(plan, chosen)
  for at, transmitter in plan.transmitters {
    if transmitter.is_fixed {
      expect chosen[at] == transmitter.channel
      continue
    }

    expect list.ascending.has(chosen[at])
    for channel in list.ascending {
      var moved = copy chosen
      moved[at] = channel
      expect usable_on(plan, moved) <= usable
    }

    for other in 0..at {
      var swapped = copy chosen
      swapped.swap(at, other)
      expect plan.transmitters[other].is_fixed or usable_on(plan, swapped) <= usable
    }
  }
}

test "beyond the limit, no move or swap gains a spot" (seed: u64) {
  var rng = random.new(seed)
  plan = random_plan(edit rng, rng.between(1, 12))
  list = random_list(edit rng)
  expect_no_gain_nearby(plan, list, choose(plan, list, choice_limit: 0))
}

test "more choices than an Int can count are beyond the limit" {
  var rng = random.new(1)
  plan = random_plan(edit rng, 40)
  list = list_of("1,2,3,4,5,6,7,8,10,11")
  expect_no_gain_nearby(plan, list, choose(plan, list))
}

test "a plan comes back better or as it was, and choosing again changes nothing" (seed: u64) {
  var rng = random.new(seed)
  plan = random_plan(edit rng, rng.between(1, 8))
  list = list_of("1,6,9,11")
  choice_limit = [0, 300][rng.below(2)]
  chosen = choose(plan, list, choice_limit)
  expect chosen == plan.channels() or usable_on(plan, chosen) > usable_on(plan, plan.channels())
  expect choose(plan.with_channels(chosen), list, choice_limit) == chosen
}

// Counting each choice by itself would take minutes.
test "a long list takes little time, since spare channels are all alike" {
  set_time_limit(30s)
  (count, channels) = each((1, 100_000), (2, 316), (3, 46), (4, 17), (5, 10), (5, 20_000))
  var text = "grid 0 0 399 399 1\nnoise -150\nloss-at-1m 40\nloss-per-decade 30\n"
  text.add("transmitter 200 200 20 2 fixed\n")
  for at in 0..count { text.add("transmitter {90 * at} {at % 2 * 399} 20 2\n") }
  list = list_of(List.filled_by(channels, at => "{at + 1}").join(","))
  expect choose(plan_of(text), list).sorted() == List.filled_by(count + 1, at => at + 1)
}
