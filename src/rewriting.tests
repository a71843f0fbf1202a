import random
import ./drawn_plans { plan_of }

fn pick(edit rng: random.Rng, texts: [Str]) -> Text { "{texts[rng.below(texts.size)]}" }

// What comes between two items, perhaps with a comment that looks like one or isn't UTF-8.
fn random_break(edit rng: random.Rng) -> List<u8> {
  comment = pick(edit rng, ["#", " # transmitter 1 1 1 1", "\t#1 fixed #"])
  junk = List.filled_by(rng.below(3), _ => [u8(0xe9), 0xf0, 0x80, 0][rng.below(4)])
  ending = pick(edit rng, ["\n", "\r\n", "\r", " \n\n", "\u{c}\r\r\n"])
  if rng.chance(0.5) { concat([comment, junk, ending]) } else { concat([ending]) }
}

test "only the channel numbers that change are rewritten" (seed: u64) {
  var rng = random.new(seed), channels = List<Channel>()
  var before = concat(["\u{feff}".repeat(rng.below(3))])
  var after = copy before
  var others: List<Text> = [
    "grid 4 0 0 2 0.5",
    "noise -95",
    "loss-at-1m 40",
    "loss-per-decade 30.5",
  ]
  var left = rng.between(1, 4)
  while left + others.size > 0 {
    var ending = if left + others.size == 1 and rng.chance(0.5) {
      []
    } else {
      random_break(edit rng)
    }

    if rng.below(left + others.size) < left {
      left -= 1
      gap = pick(edit rng, [" ", "\t", "  \u{c}"])
      start = "{gap.repeat(rng.below(2))}transmitter{gap}1 1.0{gap}1{gap}"
      (word, number) = [("1", 1), ("011", 11), ("0", 0)][rng.below(3)]
      channel = [0, 1, 11, 1234][rng.below(4)]
      channels.push(channel)
      before.extend("{start}{word}")
      after.extend(if channel == number { "{start}{word}" } else { "{start}{channel}" })
      if rng.chance(0.3) { ending = concat([gap, "fixed", ending]) }
    } else {
      ending = concat([others.remove(0), ending])
    }

    before.extend(ending)
    after.extend(ending)
  }

  expect rewrite_channels(before, plan_file.parse(before), channels) == after
  expect plan_of(after) == plan_of(before).with_channels(channels)
}
