// What a ray pays for the walls that it touches. Touches that overlap or adjoin are one crossing,
// which costs the greatest of their losses.
import ./decibels { Loss }

part proofs/crossings, proofs/totals

// A wall covers the positions `start..end` along a ray.
pub data Touch { start: Int, end: Int, loss: Loss } where start < end

pub spec fn is_covered(touches: [Touch], at: Int) -> Bool {
  any touch in touches { touch.start <= at < touch.end }
}

// The greatest loss that covers a position, or 0.
pub spec fn heaviest(touches: [Touch], at: Int) -> Int {
  claim result >= 0
  claim every touch in touches {
    if touch.start <= at < touch.end { touch.loss <= result }
  }

  claim result == 0
    or any touch in touches { touch.start <= at < touch.end and touch.loss == result }

  last = touches.last() else return 0
  before = heaviest(touches[..touches.size - 1], at)
  if last.start <= at < last.end { max(before, last.loss) } else { before }
}

// The greatest loss since the last position that nothing covers.
pub spec fn charge_at(touches: [Touch], at: Int) -> Int {
  decreases at - Int.min_value() + 1
  claim result >= 0

  if at < Int.min_value() or not is_covered(touches, at) { return 0 }
  max(charge_at(touches, at - 1), heaviest(touches, at))
}

// Walks the ray one position at a time, and pays whenever the crossing that it's in gets dearer.
pub spec fn paid_by(touches: [Touch], at: Int) -> Int {
  decreases at - Int.min_value() + 1

  if at < Int.min_value() { return 0 }
  paid_by(touches, at - 1) + max(charge_at(touches, at) - charge_at(touches, at - 1), 0)
}

pub spec fn all_meet(touches: [Touch]) -> Bool {
  every a in touches {
    every b in touches { a.start <= b.end }
  }
}

// The losses of more touches than this might add up to more than an Int can hold.
pub const max_touches = 900_000_000

pub fn total_loss(touches: [Touch]) -> Int {
  require touches.size <= max_touches
  claim never panics
  claim terminates
  claim result <= touches.size * decibels.max_level

  claim result == paid_by(touches, Int.max_value())

  // No touch is free, and none is paid for twice.
  claim result >= 0 and every touch in touches { touch.loss <= result }
  claim result <= touches.sum(touch => touch.loss)

  // Touches that all overlap or adjoin cost as much as one of them.
  claim if all_meet(touches) {
    result == 0 or any touch in touches { touch.loss == result }
  }

  var sorted = copy touches
  sorted.sort_by_int(touch => touch.start)

  // The latest crossing ends at `reach`, and `charged` is the part of the total that's for it.
  var total = 0, charged = 0, reach = Int.min_value()
  spec var latest = Int.min_value()
  for index, touch in sorted {
    // The walk has got as far as the latest start, and nothing that's left begins before that.
    invariant is_swept(sorted[..index], latest, reach)
    invariant total == paid_by(sorted[..index], latest)
    invariant charged == charge_at(sorted[..index], latest)

    invariant 0 <= charged <= total <= sorted[..index].sum(done => done.loss)
    invariant if all_meet(sorted) {
      total == charged and (total == 0 or any done in sorted { done.loss == total })
    }

    proof one_more(sorted[..index], touch, latest, reach)

    if touch.start > reach { charged = 0 }
    if touch.loss > charged {
      total += touch.loss - charged
      charged = touch.loss
    }

    reach = max(reach, touch.end)
    spec latest = touch.start
  }

  proof after_the_last_start(sorted, latest, reach, Int.max_value())
  proof same_cover_same_cost(sorted, touches, Int.max_value())
  total
}
