// What a ray pays for the walls that it touches. Two touches that overlap or adjoin are one
// crossing, so only one of them can be charged. The ray pays for the dearest choice of touches that
// are all apart, and so a long touch never joins two others into one crossing.
import ./decibels { Loss }

part proofs/crossings, proofs/totals

// A wall covers the positions `start..end` along a ray.
pub data Touch { start: Int, end: Int, loss: Loss } where start < end

// The greatest total of any touches that are all apart, and end by `at`.
pub spec fn paid_by(touches: [Touch], at: Int) -> Int { dearest(touches, at, touches.size) }

// The same, where the last one that's charged is among the first `count` in the list.
spec fn dearest(touches: [Touch], at: Int, count: Int) -> Int {
  require 0 <= count <= touches.size
  decreases (at - Int.min_value() + 1, count)
  claim result >= 0

  if count == 0 { return 0 }
  last = touches[count - 1]
  others = dearest(touches, at, count - 1)
  if last.end > at { return others }
  max(others, dearest(touches, last.start - 1, touches.size) + last.loss)
}

pub spec fn all_meet(touches: [Touch]) -> Bool {
  every a in touches {
    every b in touches { a.start <= b.end }
  }
}

// The losses of more touches than this might add up to more than an Int can hold.
pub const max_touches = 900_000_000

pub fn total_loss(touches: [Touch]) -> Int {
  require touches.size <= max_touches
  claim never panics
  claim terminates
  claim result <= touches.size * decibels.max_level

  claim result == paid_by(touches, Int.max_value())

  // No touch is free, and none is paid for twice.
  claim result >= 0 and every touch in touches { touch.loss <= result }
  claim result <= touches.sum(touch => touch.loss)

  // Touches that all overlap or adjoin cost as much as one of them.
  claim if all_meet(touches) {
    result == 0 or any touch in touches { touch.loss == result }
  }

  var sorted = copy touches
  sorted.sort_by_int(touch => touch.end)

  // `totals[n]` is what the first n touches would cost by themselves.
  var totals = List.filled(sorted.size + 1, 0)
  for index, touch in sorted {
    invariant every n in 0..=index { totals[n] == paid_by(sorted[..n], Int.max_value()) }
    invariant every n in 0..=index { 0 <= totals[n] <= sorted[..index].sum(done => done.loss) }

    apart = sorted[..index].partition_point(done => done.end < touch.start)
    proof one_more(sorted[..index], touch, apart)
    totals[index + 1] = max(totals[index], totals[apart] + touch.loss)
  }

  proof more_never_costs_less(sorted, Int.max_value(), touches, Int.max_value())
  proof more_never_costs_less(touches, Int.max_value(), sorted, Int.max_value())
  proof ends_with_a_touch(touches, Int.max_value())
  proof if all_meet(touches) { one_crossing(touches) }
  totals[sorted.size]
}
