part of crossings

// What the ray pays as far as this touch, if it's charged.
spec fn paid_with(touches: [Touch], last: Touch) -> Int {
  paid_by(touches, last.start - 1) + last.loss
}

// The ray pays the most that any choice of a last touch would make it, or nothing.
proof fn ends_with_a_touch(touches: [Touch], at: Int) {
  spec paid = paid_by(touches, at)
  claim every touch in touches {
    if touch.end <= at { paid_with(touches, touch) <= paid }
  }

  claim paid == 0 or any touch in touches { touch.end <= at and paid_with(touches, touch) == paid }

  dearest_is_the_greatest(touches, at, touches.size)
}

proof fn dearest_is_the_greatest(touches: [Touch], at: Int, count: Int) {
  require 0 <= count <= touches.size
  decreases count

  spec paid = dearest(touches, at, count)
  claim every i in 0..count {
    if touches[i].end <= at { paid_with(touches, touches[i]) <= paid }
  }

  claim paid == 0 or any i in 0..count {
    touches[i].end <= at and paid_with(touches, touches[i]) == paid
  }

  if count > 0 { dearest_is_the_greatest(touches, at, count - 1) }
}

spec fn last_charged(touches: [Touch], at: Int) -> Touch? {
  touches.first_where(
    touch => touch.end <= at and paid_with(touches, touch) == paid_by(touches, at)
  )
}

// `b` has, by `b_at`, each touch that `a` has by `a_at`.
pub proof fn more_never_costs_less(a: [Touch], a_at: Int, b: [Touch], b_at: Int) {
  require every touch in a {
    if touch.end <= a_at { b.has(touch) and touch.end <= b_at }
  }

  decreases a_at - Int.min_value() + 1
  claim paid_by(a, a_at) <= paid_by(b, b_at)

  ends_with_a_touch(a, a_at)
  ends_with_a_touch(b, b_at)
  if last_charged(a, a_at) is some(last) {
    more_never_costs_less(a, last.start - 1, b, last.start - 1)
  }
}

// A touch that ends last is either left out, or charged after the ones that it's apart from.
proof fn one_more(done: [Touch], next: Touch, apart: Int) {
  require 0 <= apart <= done.size
  require every i, touch in done {
    touch.end <= next.end and (i < apart) == (touch.end < next.start)
  }

  spec end = Int.max_value()
  claim paid_by(done + [next], end)
    == max(paid_by(done, end), paid_by(done[..apart], end) + next.loss)

  spec all = done + [next]
  ends_with_a_touch(all, end)
  ends_with_a_touch(done, end)
  more_never_costs_less(done, end, all, end)
  more_never_costs_less(done[..apart], end, all, next.start - 1)
  more_never_costs_less(all, next.start - 1, done[..apart], end)
  if last_charged(all, end) is some(last) {
    more_never_costs_less(all, last.start - 1, done, last.start - 1)
  }
}
